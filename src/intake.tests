import sim
import system { FakeDisk }
import ./sample_files { cells_of, odd_cells, stock_header, stock_line }
import ./stock { Timber }
import ./units

with Fs, Disk, FileInfo, FileControl = FakeDisk.new()

fn contents(list: Shortlist) -> (List<Timber>, Map<units.Depth, Int>) {
  places = List<Size>.filled_by(list.entries.size, place => place)
  (places.sorted_by(it => list.entries[it].line).map(it => list.timber(it)), list.left_out)
}

// Returns whether the text was read, and checks what was read against the csv library.
fn is_read(text: [u8], piece_size: Size) -> Bool {
  Fs.files["stock.csv"] = copy text
  (list, other) = read("stock.csv", () => 7, piece_size) else return false
  expect other == 7
  expect contents(list) == contents(Shortlist.of(stock.read(text.utf8() else "")))
  true
}

fn any_line(ending: Str) -> Text {
  grade = sim.one_of(["C16", "C24", "Seven 7", "Eight 88", "Épicéa", "Long ".repeat(70) + "name"])
  price = sim.one_of(["0", "9.5", "9.50", "10", "12345.67", "{Sim.below(30)}.{Sim.below(100)}"])
  shear = sim.one_of(["4", "4.0", "3.25", "4", "4", ""])
  size = "{sim.one_of([38, 45])},{sim.one_of([95, 195])},{sim.one_of([600, 4800, 12_000])}"
  "{grade},{size},{price},24,{shear},11000,420{ending}"
}

test "reads what the library does, wherever the pieces end" (count: u8, piece_size: u8) {
  ending = sim.one_of(["\n", "\r\n", "\n\n"])
  var text = "{sim.one_of(["", "\u{feff}"])}{stock_header}{ending}"
  for _ in 0..Int(count) % 40 { text.add(any_line(ending)) }
  if Sim.below(3) == 0 {
    text.add("\"A, b\", 45,95,600,123456.78,24,4,11000,420\n,,,,,,,,\n")
  }

  text.add(any_line(sim.one_of(["", ending])))
  expect is_read(text, 20 + 3 * Int(piece_size))
}

test "reads more than a batch, with the columns in any order and others among them" {
  rows =
    List.filled_by(400, n => "{n},420,11000,4,24,{900 - n}.{n % 7},{1 + n % 150},195,45,G{n},\n")
  names = stock_header.split(',').list().reversed().join(",")
  expect is_read("code,{names},note\n{rows.join("")}", each(1, 5000, 65_536))
}

test "agrees with the library or gives up, whatever a cell holds" {
  column = each(0..9)
  for odd in odd_cells.split('|') {
    var row = cells_of(stock_line)
    row[column] = odd
    for ending in ["\n", ""] {
      text = "{stock_header}\n{stock_line}\n{row.join(",")}{ending}"
      expect is_read(text, 65_536) == ({ stock.read(text).size > 0 } catch _ { false })
    }
  }
}

test "gives up on a list that it can't judge" {
  text = each(
    concat([""]),
    concat([stock_header]),
    concat(["{stock_header}\n\n"]),
    concat(["\n{stock_header}\n{stock_line}\n"]),
    concat(["{stock_header},Price\n{stock_line},1\n"]),
    concat(["{stock_header.replace("price", "cost")}\n{stock_line}\n"]),
    concat(["{stock_header},note\n{stock_line},", [0xff], "\n"]),
    concat(["{stock_header},note\n{stock_line},\"{"{stock_line},\n".repeat(9)}\"\n"]),
  )
  expect not is_read(text, 64) and read("absent.csv", () => 7) is none
}

test "cores that take pieces at the same time read each line once" {
  rows = List.filled_by(12, n => "G{n},45,195,4800,{9 - n % 5},24,{["4", ""][n % 2]},11000,420\n")
  simulate(only: [], () => { expect is_read("{stock_header}\n{rows.join("")}", 40) })
}

test "a read that fails gives no list, and never part of one" {
  rows = List.filled_by(6, n => "G{n},45,195,{4800 + n},9,24,4,11000,420\n")
  simulate(() => { _ = is_read("{stock_header}\n{rows.join("")}", 60) })
}
