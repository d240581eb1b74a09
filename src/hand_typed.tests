// What people type into the three kinds of file, whether each line of it counts, and what the rest
// costs in memory.
import sim
import tasks
import ./loads
import ./rooms
import ./sample_files {
  cells_of, example_rooms, example_stock, loads_header, rooms_header, stock_header,
}
import ./samples { hall }
import ./stock

type File = rooms | stock | loads

// Its header, and a line with a # where its name may vary.
fn File.sample(self) -> (Str, Str) {
  match self {
    :rooms => (rooms_header, "Den#,3000,2000,50,0.5,1.5,2.4,600,300,8")
    :stock => (stock_header, "C#,45,195,4800,27.60,24,,11000,420")
    :loads => (loads_header, "Hall,Box#,1,0,10,0,10")
  }
}

// The header and `count` lines, each with a name of its own.
fn File.rows(self, count: Size) -> List<List<Text>> {
  (header, sample) = @sample()
  lines = [Text(header)] + List.filled_by(count, n => sample.replace("#", "{n}"))
  lines.map(line => cells_of(line))
}

// Returns how many rooms, lines of stock or loads are read.
fn File.count(self, rows: [List<Text>], ending: Str = "\n") -> Size {
  text = rows.map(row => row.join(",")).join(ending)
  match self {
    :rooms => rooms.read(text).size
    :stock => stock.read(text).size
    :loads => {
      var floor = [hall()]
      loads.add(edit floor, text)
      floor[0].loads.size
    }
  }
}

// Returns how many rooms or lines there are, or 0 if the text is refused.
fn count_read(is_stock: Bool, text: Str) -> Size {
  (if is_stock { stock.read(text).size } else { rooms.read(text).size }) catch _ { 0 }
}

test "every line counts or the file is refused, wherever it has ditto marks" (
  file: File,
  marks: u8,
) {
  var rows = file.rows(2 + Sim.below(4))
  for column in 0..rows[0].size {
    var marked = copy rows
    for _ in 0..Int(marks) % 5 {
      at = if Sim.below(4) == 3 { Sim.below(rows[0].size) } else { column }
      marked[1 + Sim.below(rows.size - 1)][at] =
        sim.one_of(["\"", "\"", "\"\"", "\"same", "same\""])
    }

    // Any column may be the first or the last.
    turn = Sim.below(rows[0].size)
    turned = marked.map(row => row[turn..] + row[..turn])
    count = file.count(turned, sim.one_of(["\n", "\r\n"])) catch _ { continue }
    expect count == rows.size - 1
  }
}

test "a last line needs no newline" {
  file = each(File.all)
  expect file.count(file.rows(3), each("\n", "\r\n")) == 3
}

test "a line break anywhere in a name is refused with the line where its record starts" {
  (file, column) = each((File.rooms, 0), (File.stock, 0), (File.loads, 0), (File.loads, 1))
  var rows = file.rows(3)
  name = each("|Hall", "Ha|ll", "Hall|", " | Hall", "|").replace("|", each("\n", "\r\n", "\r"))
  if each(false, true) { rows[2] = List.filled(rows[2].size, "") }
  rows[2][column] = "\"{name}\""
  problem = "{file.count(rows)} are read" catch e { "{e}" }
  if rows[2][0] == "" {
    expect problem == "room: can't be blank, on line 3"  // That comes before the load's name.
  } else {
    expect problem == "{rows[0][column]}: can't have a line break, on line 3"
  }
}

test "the stock's ignored columns may have line breaks, even in a line that's otherwise blank" {
  var rows = File.stock.rows(2)
  rows.push(List.filled(rows[0].size, ""))
  for at, note in ["note", "\"Kiln dried,\nto order\"", "\"\r\n\"", "\"\n\""] {
    rows[at].push(note)
  }

  expect File.stock.count(rows) == 2
}

test "what isn't a room or a line takes no more than a few times its size in memory" {
  (is_stock, example, count) = each((false, example_rooms, 3), (true, example_stock, 14))
  sample = example.utf8_lossy()
  commas = ",".repeat(sample.lines()[0].count(","))
  (filler, is_skipped) = each(
    (Text("\n"), true),
    (Text("\r\n"), true),
    ("{commas}\n", true),
    (Text("x\n"), false),
    (Text("\"\n\""), false),
    (Text(","), false),
  )
  text = sample + filler.repeat(100_000 / filler.size)
  found =
    tasks.isolated(limits: tasks.Limits { memory: 8 * text.size }, () => count_read(is_stock, text))
  expect found == if is_skipped { count } else { 0 }
}
