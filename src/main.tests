// Runs the real main on a simulated machine, for the tests in end_to_end/.
import tasks
import server/scenarios { CommandResult, run_command, start_command, write_file }
import ./sample_files { example_rooms, example_stock, loads_header, rooms_header, stock_header }

const example_plan: [u8] = embed "../examples/plan.txt"

const plans = embed "end_to_end/plans/"

// The scene starts with the example's rooms.csv and stock.csv.
pub fn with_tool(scene: fn()) {
  scenarios.run(main, autostart: false, () => {
    write_file("rooms.csv", example_rooms)
    write_file("stock.csv", example_stock)
    scene()
  })
}

pub fn write_lines(name: Str, header: Str, lines: [Text]) {
  write_file(name, "{header}\n{lines.map(line => "{line}\n").join("")}")
}

pub fn write_rooms(lines: [Text]) { write_lines("rooms.csv", rooms_header, lines) }

pub fn write_stock(lines: [Text]) { write_lines("stock.csv", stock_header, lines) }

pub fn write_loads(lines: [Text], name: Str = "loads.csv") {
  write_lines(name, loads_header, lines)
}

// Plans from rooms.csv and stock.csv. `shows` has the lines that the test is about, and `whole`
// names the file in end_to_end/plans/ that has all of the output.
pub fn expect_plan(options: Str, shows: [Str], whole: Str) {
  answer = run_command("plan rooms.csv stock.csv {options}")
  for line in shows { expect answer.stdout.lines().has(line) }
  (_, expected) = plans.first_where(((name, _)) => name == whole) else panic("there's no such plan")
  expect answer == CommandResult { stdout: expected.utf8_lossy() }
}

// What `plan` answers if no depth suits every room.
pub fn no_plan(stdout: Str) -> CommandResult {
  stderr = "joists: no depth suits every room, and `joists compare` shows why\n"
  CommandResult { exit_code: 1, stdout, stderr }
}

pub fn refused(message: Str) -> CommandResult {
  CommandResult { exit_code: 2, stderr: "joists: {message}\n" }
}

test "plan prints the example's layouts and cutting list" with scenarios {
  with_tool(() => {
    expect run_command("plan rooms.csv stock.csv")
      == CommandResult { stdout: example_plan.utf8_lossy() }
  })
}

test "plan follows --depth, --spacings and --kerf" with scenarios {
  with_tool(() => {
    expect run_command("plan rooms.csv stock.csv --depth 195").stdout
      .contains("Cutting list for depth 195\n")
    expect run_command("plan rooms.csv stock.csv --spacings 300-600").stdout
      .contains("Store        0 483 966 1449 1932 2415\n")
    expect run_command("plan rooms.csv stock.csv --depth 200")
      == refused("no timber is 200 mm deep")

    // The store's joists are 2200 long, so two of them and a saw cut of 3 just fit.
    write_file("tight.csv", "{stock_header}\nC24,70,245,4403,10,24,4,11000,420\n")
    expect run_command("plan rooms.csv tight.csv").stdout.contains("  245  220.00  ")
    expect run_command("plan rooms.csv tight.csv --kerf 4").stdout.contains("  245  240.00  ")
  })
}

test "with no common depth, plan names the rooms and exits with 1" with scenarios {
  with_tool(() => {
    expect run_command("plan rooms.csv stock.csv --depth 145") == CommandResult {
      exit_code: 1,
      stdout: "At depth 145, nothing passes in: Living room, Kitchen\n",
      stderr: "joists: no depth suits every room, and `joists compare` shows why\n",
    }
  })
}

test "rooms that share a kind of board share a line of the order" with scenarios {
  with_tool(() => {
    write_file("one.csv", "{stock_header}\nC24,45,245,4800,38.40,24,4,11000,420\n")
    expect run_command("plan rooms.csv one.csv").stdout
      .contains("45x245 C24   4800      23  38.40  883.20\nTotal")
  })
}

test "bad input is refused with its file and line" with scenarios {
  with_tool(() => {
    expect run_command("compare x stock.csv") == refused("x: no such file or folder")
    expect run_command("compare stock.csv rooms.csv")
      == refused("stock.csv: there's no column called grade")
    expect run_command("compare rooms.csv stock.csv --room Attic")
      == refused("there's no room called Attic")
    expect run_command("compare rooms.csv stock.csv --spacings 0").exit_code == 2

    write_file("stock.csv", "{stock_header}\nC24,45,0,4800,9,24,4,11000,420\n")
    expect run_command("compare rooms.csv stock.csv")
      == refused("stock.csv: depth_mm: must be 1 to 2000, on line 2")
  })
}

test "both commands ignore other columns of one name, and still name a mistake's line"
    with scenarios {
  with_tool(() => {
    (command, line) = (each("plan", "compare"), "C24,45,245,4800,38.40,24,4,11000,420")
    write_file("plain.csv", "{stock_header}\n{line}\n")
    wide = "\u{feff}\"Sold\nby\",{stock_header},\"Sold\nby\"\nA,{line},B\n"
    write_file("stock.csv", wide)
    expect run_command("{command} rooms.csv stock.csv")
      == CommandResult { stdout: run_command("{command} rooms.csv plain.csv").stdout }

    write_file("stock.csv", "{wide}A,{line.replace("245", "0")},B\n")
    expect run_command("{command} rooms.csv stock.csv")
      == refused("stock.csv: depth_mm: must be 1 to 2000, on line 5")
  })
}

test "a reader that goes away ends the tool with 141" with scenarios {
  with_tool(() => {
    process = start_command("{each("plan", "compare")} rooms.csv stock.csv")
    process.close_output()
    expect process.wait_for_exit(1m) == 141
  })
}

// Returns how many rooms or lines there are, or 0 if the text is refused.
fn count_read(is_stock: Bool, text: Str) -> Size {
  (if is_stock { stock.read(text).size } else { rooms.read(text).size }) catch _ { 0 }
}

test "what isn't a room or a line takes no more than a few times its size in memory" {
  (is_stock, example, count) = each((false, example_rooms, 3), (true, example_stock, 14))
  sample = example.utf8_lossy()
  commas = ",".repeat(sample.lines()[0].count(","))
  (filler, is_skipped) = each(
    (Text("\n"), true),
    (Text("\r\n"), true),
    ("{commas}\n", true),
    (Text("x\n"), false),
    (Text("\"\n\""), false),
    (Text(","), false),
  )
  text = sample + filler.repeat(100_000 / filler.size)
  found =
    tasks.isolated(limits: tasks.Limits { memory: 8 * text.size }, () => count_read(is_stock, text))
  expect found == if is_skipped { count } else { 0 }
}

test "ditto marks for a load's name are refused, and don't swallow a wall" with scenarios {
  with_tool(() => {
    write_lines("loads.csv", loads_header, [
      "Living room,Wall,2.5,2950,3050,0,4200",
      "Living room,\",2.5,1150,1250,0,4200",
      "Living room,\",2.5,4150,4250,0,4200",
    ])
    expect run_command("{each("plan", "compare")} rooms.csv stock.csv --loads loads.csv")
      == refused("loads.csv: load: can't have a line break, on line 3")
  })
}

test "ditto marks for a grade are refused, even at the ends of lines" with scenarios {
  with_tool(() => {
    write_lines("stock.csv", "{stock_header.trim_prefix("grade,")},grade", [
      "45,245,4800,38.40,24,4,11000,420,C24", "45,220,4800,32.10,24,4,11000,420,\"",
      "45,195,4800,27.60,24,4,11000,420,\"",
    ])
    expect run_command("{each("plan", "compare")} rooms.csv stock.csv")
      == refused("stock.csv: grade: can't have a line break, on line 3")
  })
}

test "ditto marks for a room's name are refused" with scenarios {
  with_tool(() => {
    rest = ",3000,2500,50,0.5,1.5,2.4,600,300,8"
    write_lines("rooms.csv", rooms_header, ["Bedroom{rest}", "\"{rest}", "\"{rest}"])
    expect run_command("{each("plan", "compare")} rooms.csv stock.csv")
      == refused("rooms.csv: room: can't have a line break, on line 3")
  })
}

test "two timbers of one size and grade are listed with their strengths" with scenarios {
  with_tool(() => {
    write_lines("rooms.csv", rooms_header, [
      "Living room,4200,5100,50,0.5,1.5,2.4,600,300,8",
      "Kitchen,3300,3650,50,1.2,1.5,2.4,450,360,11",
      "Store,2100,2460,50,0.5,5,2.4,600,250,8",
      "Cupboard,1200,900,50,0.5,1.5,2.4,600,300,8",
    ])
    write_lines("stock.csv", stock_header, [
      "LVL,45,220,4800,30.00,30,4,8000,480", "LVL,45,220,4800,36.00,44,4.2,13800,510",
      "C16,45,220,1300,5.00,16,3.2,8000,370",
    ])
    expected = """
      Layouts with a common depth, cheapest first
      Depth   Total  Room         Joist       Spacing    Cost  Governs
        220  825.00  Living room  45x220 LVL      600  360.00  sag
                     Kitchen      45x220 LVL      450  360.00  bounce
                     Store        45x220 LVL      600   90.00  strength (bending)
                     Cupboard     45x220 C16      450   15.00  strength (bending)

      Cutting list for depth 220
      Room         Joist                          Count  Cut to  Board  Per board  Boards
      Living room  45x220 LVL (44/4.2/13800/510)     10    4300   4800          1      10
      Kitchen      45x220 LVL (44/4.2/13800/510)     10    3400   4800          1      10
      Store        45x220 LVL (30/4/8000/480)         6    2200   4800          2       3
      Cupboard     45x220 C16                         3    1300   1300          1       3

      Share of each limit that's used
      Room         Spacing  Bending  Shear    Sag  Bounce  Governs
      Living room      600    42.4%  23.0%  68.0%   54.8%  sag
      Kitchen          450    26.7%  18.4%  40.5%   67.4%  bounce
      Store            600    42.7%  32.8%  33.9%    6.2%  strength (bending)
      Cupboard         450     7.6%   6.7%   2.3%    0.6%  strength (bending)

      Boards to buy
      Joist                          Board  Boards  Price    Cost
      45x220 LVL (44/4.2/13800/510)   4800      20  36.00  720.00
      45x220 LVL (30/4/8000/480)      4800       3  30.00   90.00
      45x220 C16                      1300       3   5.00   15.00
      Total                                                825.00

      Marks, from the first wall to each joist's near face
      Living room  0 600 1200 1800 2400 3000 3600 4200 4800 5055
      Kitchen      0 450 900 1350 1800 2250 2700 3150 3377 3605
      Store        0 600 1200 1800 2107 2415
      Cupboard     0 450 855

      These are simple beam formulas. Have an engineer check the floor before you build.

      """
    expect run_command("plan rooms.csv stock.csv") == CommandResult { stdout: expected }
  })
}

test "boards that differ only in length and price keep their name, whatever else is stocked"
    with scenarios {
  with_tool(() => {
    write_lines("rooms.csv", rooms_header, [
      "Living room,4200,5100,50,0.5,1.5,2.4,600,300,8",
      "Study,3400,3000,50,0.5,1.5,2.4,600,300,8",
    ])
    write_lines("stock.csv", "{stock_header},note", [
      "LVL,45,220,4800,30.00,30,4,8000,480,",
      "LVL,45,220,4800,36.00,44,4.2,13800,510,\"Kiln dried,",
      "to order\"",
      "LVL,45,220,3600,20.00,44.00,4.20,13800,510,",
    ])
    expected = """
      Layouts with a common depth, cheapest first
      Depth   Total  Room         Joist       Spacing    Cost  Governs
        220  480.00  Living room  45x220 LVL      600  360.00  sag
                     Study        45x220 LVL      600  120.00  sag

      Cutting list for depth 220
      Room         Joist       Count  Cut to  Board  Per board  Boards
      Living room  45x220 LVL     10    4300   4800          1      10
      Study        45x220 LVL      6    3500   3600          1       6

      Share of each limit that's used
      Room         Spacing  Bending  Shear    Sag  Bounce  Governs
      Living room      600    42.4%  23.0%  68.0%   54.8%  sag
      Study            600    28.0%  18.7%  36.4%   23.8%  sag

      Boards to buy
      Joist       Board  Boards  Price    Cost
      45x220 LVL   4800      10  36.00  360.00
      45x220 LVL   3600       6  20.00  120.00
      Total                             480.00

      Marks, from the first wall to each joist's near face
      Living room  0 600 1200 1800 2400 3000 3600 4200 4800 5055
      Study        0 600 1200 1800 2400 2955

      These are simple beam formulas. Have an engineer check the floor before you build.

      """
    expect run_command("plan rooms.csv stock.csv") == CommandResult { stdout: expected }
  })
}
