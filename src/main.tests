// Runs the real main on a simulated machine, for the tests in end_to_end/.
import tasks
import server/scenarios { CommandResult, run_command, start_command, write_file }
import ./sample_files { example_rooms, example_stock, loads_header, rooms_header, stock_header }

const plans = embed "end_to_end/plans/"

// The scene starts with the example's rooms.csv and stock.csv.
pub fn with_tool(scene: fn()) {
  scenarios.run(main, autostart: false, () => {
    write_file("rooms.csv", example_rooms)
    write_file("stock.csv", example_stock)
    scene()
  })
}

pub fn write_lines(name: Str, header: Str, lines: [Text]) {
  write_file(name, "{header}\n{lines.map(line => "{line}\n").join("")}")
}

pub fn write_rooms(lines: [Text]) { write_lines("rooms.csv", rooms_header, lines) }

pub fn write_stock(lines: [Text]) { write_lines("stock.csv", stock_header, lines) }

pub fn write_loads(lines: [Text], name: Str = "loads.csv") {
  write_lines(name, loads_header, lines)
}

// Plans from rooms.csv and stock.csv. `shows` has the lines that the test is about, and `whole`
// names the file in end_to_end/plans/ that has all of the output.
pub fn expect_plan(options: Str = "", shows: [Str], whole: Str) {
  answer = run_command("plan rooms.csv stock.csv {options}")
  for line in shows { expect answer.stdout.lines().has(line) }
  (_, expected) = plans.first_where(((name, _)) => name == whole) else panic("there's no such plan")
  expect answer == CommandResult { stdout: expected.utf8_lossy() }
}

// What `plan` answers if no depth suits every room.
pub fn no_plan(stdout: Str) -> CommandResult {
  stderr = "joists: no depth suits every room, and `joists compare` shows why\n"
  CommandResult { exit_code: 1, stdout, stderr }
}

pub fn refused(message: Str) -> CommandResult {
  CommandResult { exit_code: 2, stderr: "joists: {message}\n" }
}

test "bad input is refused with its file and line" with scenarios {
  with_tool(() => {
    expect run_command("compare x stock.csv") == refused("x: no such file or folder")
    expect run_command("compare stock.csv rooms.csv")
      == refused("stock.csv: there's no column called grade")
    expect run_command("compare rooms.csv stock.csv --room Attic")
      == refused("there's no room called Attic")
    expect run_command("compare rooms.csv stock.csv --spacings 0").exit_code == 2

    write_file("stock.csv", "{stock_header}\nC24,45,0,4800,9,24,4,11000,420\n")
    expect run_command("compare rooms.csv stock.csv")
      == refused("stock.csv: depth_mm: must be 1 to 2000, on line 2")
  })
}

test "both commands ignore other columns of one name, and still name a mistake's line"
    with scenarios {
  with_tool(() => {
    (command, line) = (each("plan", "compare"), "C24,45,245,4800,38.40,24,4,11000,420")
    write_file("plain.csv", "{stock_header}\n{line}\n")
    wide = "\u{feff}\"Sold\nby\",{stock_header},\"Sold\nby\"\nA,{line},B\n"
    write_file("stock.csv", wide)
    expect run_command("{command} rooms.csv stock.csv")
      == CommandResult { stdout: run_command("{command} rooms.csv plain.csv").stdout }

    write_file("stock.csv", "{wide}A,{line.replace("245", "0")},B\n")
    expect run_command("{command} rooms.csv stock.csv")
      == refused("stock.csv: depth_mm: must be 1 to 2000, on line 5")
  })
}

test "a reader that goes away ends the tool with 141" with scenarios {
  with_tool(() => {
    process = start_command("{each("plan", "compare")} rooms.csv stock.csv")
    process.close_output()
    expect process.wait_for_exit(1m) == 141
  })
}

// Returns how many rooms or lines there are, or 0 if the text is refused.
fn count_read(is_stock: Bool, text: Str) -> Size {
  (if is_stock { stock.read(text).size } else { rooms.read(text).size }) catch _ { 0 }
}

test "what isn't a room or a line takes no more than a few times its size in memory" {
  (is_stock, example, count) = each((false, example_rooms, 3), (true, example_stock, 14))
  sample = example.utf8_lossy()
  commas = ",".repeat(sample.lines()[0].count(","))
  (filler, is_skipped) = each(
    (Text("\n"), true),
    (Text("\r\n"), true),
    ("{commas}\n", true),
    (Text("x\n"), false),
    (Text("\"\n\""), false),
    (Text(","), false),
  )
  text = sample + filler.repeat(100_000 / filler.size)
  found =
    tasks.isolated(limits: tasks.Limits { memory: 8 * text.size }, () => count_read(is_stock, text))
  expect found == if is_skipped { count } else { 0 }
}

test "ditto marks for a load's name are refused, and don't swallow a wall" with scenarios {
  with_tool(() => {
    write_lines("loads.csv", loads_header, [
      "Living room,Wall,2.5,2950,3050,0,4200",
      "Living room,\",2.5,1150,1250,0,4200",
      "Living room,\",2.5,4150,4250,0,4200",
    ])
    expect run_command("{each("plan", "compare")} rooms.csv stock.csv --loads loads.csv")
      == refused("loads.csv: load: can't have a line break, on line 3")
  })
}

test "ditto marks for a grade are refused, even at the ends of lines" with scenarios {
  with_tool(() => {
    write_lines("stock.csv", "{stock_header.trim_prefix("grade,")},grade", [
      "45,245,4800,38.40,24,4,11000,420,C24", "45,220,4800,32.10,24,4,11000,420,\"",
      "45,195,4800,27.60,24,4,11000,420,\"",
    ])
    expect run_command("{each("plan", "compare")} rooms.csv stock.csv")
      == refused("stock.csv: grade: can't have a line break, on line 3")
  })
}

test "ditto marks for a room's name are refused" with scenarios {
  with_tool(() => {
    rest = ",3000,2500,50,0.5,1.5,2.4,600,300,8"
    write_lines("rooms.csv", rooms_header, ["Bedroom{rest}", "\"{rest}", "\"{rest}"])
    expect run_command("{each("plan", "compare")} rooms.csv stock.csv")
      == refused("rooms.csv: room: can't have a line break, on line 3")
  })
}
