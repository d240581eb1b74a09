// Runs the real main on a simulated machine, for the tests in end_to_end/.
import server/scenarios { CommandResult, run_command, write_file }
import ./sample_files { example_rooms, example_stock, loads_header, rooms_header, stock_header }

const plans = embed "end_to_end/plans/"

// The scene starts with the example's rooms.csv and stock.csv.
pub fn with_tool(scene: fn()) {
  scenarios.run(main, autostart: false, () => {
    write_file("rooms.csv", example_rooms)
    write_file("stock.csv", example_stock)
    scene()
  })
}

pub fn write_lines(name: Str, header: Str, lines: [Text]) {
  write_file(name, "{header}\n{lines.map(line => "{line}\n").join("")}")
}

pub fn write_rooms(lines: [Text]) { write_lines("rooms.csv", rooms_header, lines) }

pub fn write_stock(lines: [Text]) { write_lines("stock.csv", stock_header, lines) }

pub fn write_loads(lines: [Text], name: Str = "loads.csv") {
  write_lines(name, loads_header, lines)
}

// Plans from rooms.csv and stock.csv. `shows` has the lines that the test is about, and `whole`
// names the file in end_to_end/plans/ that has all of the output.
pub fn expect_plan(options: Str = "", shows: [Str], whole: Str) {
  answer = run_command("plan rooms.csv stock.csv {options}")
  for line in shows { expect answer.stdout.lines().has(line) }
  (_, expected) = plans.first_where(((name, _)) => name == whole) else panic("there's no such plan")
  expect answer == CommandResult { stdout: expected.utf8_lossy() }
}

// What `plan` answers if no depth suits every room.
pub fn no_plan(stdout: Str) -> CommandResult {
  stderr = "joists: no depth suits every room, and `joists compare` shows why\n"
  CommandResult { exit_code: 1, stdout, stderr }
}

pub fn refused(message: Str) -> CommandResult {
  CommandResult { exit_code: 2, stderr: "joists: {message}\n" }
}
