// These tests run the real main on a simulated machine.
import tasks
import server/scenarios { CommandResult, run_command, start_command, write_file }

const example_rooms: [u8] = embed "../examples/rooms.csv"
const example_stock: [u8] = embed "../examples/stock.csv"
const example_plan: [u8] = embed "../examples/plan.txt"

const stock_header =
  "grade,breadth_mm,depth_mm,length_mm,price,bending_mpa,shear_mpa,stiffness_mpa,density_kg_m3"

fn with_tool(scene: fn()) {
  scenarios.run(main, autostart: false, () => {
    write_file("rooms.csv", example_rooms)
    write_file("stock.csv", example_stock)
    scene()
  })
}

fn refused(message: Str) -> CommandResult {
  CommandResult { exit_code: 2, stderr: "joists: {message}\n" }
}

test "plan prints the example's layouts and cutting list" with scenarios {
  with_tool(() => {
    expect run_command("plan rooms.csv stock.csv")
      == CommandResult { stdout: example_plan.utf8_lossy() }
  })
}

test "plan follows --depth, --spacings and --kerf" with scenarios {
  with_tool(() => {
    expect run_command("plan rooms.csv stock.csv --depth 195").stdout
      .contains("Cutting list for depth 195\n")
    expect run_command("plan rooms.csv stock.csv --spacings 300-600").stdout
      .contains("Store        0 483 966 1449 1932 2415\n")
    expect run_command("plan rooms.csv stock.csv --depth 200")
      == refused("no timber is 200 mm deep")

    // The store's joists are 2200 long, so two of them and a saw cut of 3 just fit.
    write_file("tight.csv", "{stock_header}\nC24,70,245,4403,10,24,4,11000,420\n")
    expect run_command("plan rooms.csv tight.csv").stdout.contains("  245  220.00  ")
    expect run_command("plan rooms.csv tight.csv --kerf 4").stdout.contains("  245  240.00  ")
  })
}

test "with no common depth, plan names the rooms and exits with 1" with scenarios {
  with_tool(() => {
    expect run_command("plan rooms.csv stock.csv --depth 145") == CommandResult {
      exit_code: 1,
      stdout: "At depth 145, nothing passes in: Living room, Kitchen\n",
      stderr: "joists: no depth suits every room, and `joists compare` shows why\n",
    }
  })
}

test "rooms that share a kind of board share a line of the order" with scenarios {
  with_tool(() => {
    write_file("one.csv", "{stock_header}\nC24,45,245,4800,38.40,24,4,11000,420\n")
    expect run_command("plan rooms.csv one.csv").stdout
      .contains("45x245 C24   4800      23  38.40  883.20\nTotal")
  })
}

test "compare lists every combination, with the cheapest that passes first" with scenarios {
  with_tool(() => {
    write_file(
      "few.csv",
      """
        {stock_header}
        Reclaimed,50,195,4800,9.00,,,9000,450
        C24,45,245,4800,38.40,24,4,11000,420
        C16,45,220,3600,20.90,16,3.2,8000,370
        C24,45,220,3600,24.10,24,4,11000,420
        C24,45,220,3000,20.10,24,4,11000,420
        """,
    )
    expected = """
      Kitchen: 2 of 5 pass
      Joist             Board  Spacing    Cost  Bending  Shear    Sag  Bounce  Governs  Result
      45x220 C24         3600      450  241.00    48.6%  19.2%  50.4%   83.3%  bounce   passes
      45x245 C24         4800      450  384.00    39.3%  17.3%  36.7%   60.8%  bounce   passes
      50x195 Reclaimed   4800      450   81.00        ?      ?  79.8%  132.1%  ?        no: value missing
      45x220 C16         3600      450  209.00    72.6%  23.9%  69.1%  113.6%  bounce   no: over a limit
      45x220 C24         3000      450       -    48.6%  19.2%  50.4%   83.3%  bounce   no: board too short

      """
    expect run_command("compare rooms.csv few.csv --room kitchen --spacings 450")
      == CommandResult { stdout: expected }
  })
}

test "compare follows --kerf" with scenarios {
  with_tool(() => {
    write_file("tight.csv", "{stock_header}\nC24,70,245,4403,10,24,4,11000,420\n")
    command = "compare rooms.csv tight.csv --room Store --spacings 600"
    expect run_command(command).stdout.contains("  600  30.00  ")
    expect run_command("{command} --kerf 4").stdout.contains("  600  50.00  ")
  })
}

test "bad input is refused with its file and line" with scenarios {
  with_tool(() => {
    expect run_command("compare x stock.csv") == refused("x: no such file or folder")
    expect run_command("compare stock.csv rooms.csv")
      == refused("stock.csv: there's no column called grade")
    expect run_command("compare rooms.csv stock.csv --room Attic")
      == refused("there's no room called Attic")
    expect run_command("compare rooms.csv stock.csv --spacings 0").exit_code == 2

    write_file("stock.csv", "{stock_header}\nC24,45,0,4800,9,24,4,11000,420\n")
    expect run_command("compare rooms.csv stock.csv")
      == refused("stock.csv: depth_mm: must be 1 to 2000, on line 2")
  })
}

test "both commands ignore other columns of one name, and still name a mistake's line"
    with scenarios {
  with_tool(() => {
    (command, line) = (each("plan", "compare"), "C24,45,245,4800,38.40,24,4,11000,420")
    write_file("plain.csv", "{stock_header}\n{line}\n")
    wide = "\u{feff}\"Sold\nby\",{stock_header},\"Sold\nby\"\nA,{line},B\n"
    write_file("stock.csv", wide)
    expect run_command("{command} rooms.csv stock.csv")
      == CommandResult { stdout: run_command("{command} rooms.csv plain.csv").stdout }

    write_file("stock.csv", "{wide}A,{line.replace("245", "0")},B\n")
    expect run_command("{command} rooms.csv stock.csv")
      == refused("stock.csv: depth_mm: must be 1 to 2000, on line 5")
  })
}

test "a reader that goes away ends the tool with 141" with scenarios {
  with_tool(() => {
    process = start_command("{each("plan", "compare")} rooms.csv stock.csv")
    process.close_output()
    expect process.wait_for_exit(1m) == 141
  })
}

// Returns how many rooms or lines there are, or 0 if the text is refused.
fn count_read(is_stock: Bool, text: Str) -> Size {
  (if is_stock { stock.read(text).size } else { rooms.read(text).size }) catch _ { 0 }
}

test "what isn't a room or a line takes no more than a few times its size in memory" {
  (is_stock, example, count) = each((false, example_rooms, 3), (true, example_stock, 14))
  sample = example.utf8_lossy()
  commas = ",".repeat(sample.lines()[0].count(","))
  (filler, is_skipped) = each(
    (Text("\n"), true),
    (Text("\r\n"), true),
    ("{commas}\n", true),
    (Text("x\n"), false),
    (Text("\"\n\""), false),
    (Text(","), false),
  )
  text = sample + filler.repeat(100_000 / filler.size)
  found =
    tasks.isolated(limits: tasks.Limits { memory: 8 * text.size }, () => count_read(is_stock, text))
  expect found == if is_skipped { count } else { 0 }
}
