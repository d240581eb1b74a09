// What's refused, in which words, and how the tool ends if nobody reads its output.
import server/scenarios { CommandResult, run_command, start_command, write_file }
import ../main { refused, with_tool, write_lines, write_loads, write_rooms, write_stock }
import ../sample_files {
  bedroom, c24_195, hall, long_c24_245, rooms_header, stock_header, usual_room, wall,
}

test "bad input is refused with its file and line" with scenarios {
  with_tool(() => {
    expect run_command("compare x stock.csv") == refused("x: no such file or folder")
    expect run_command("compare stock.csv rooms.csv")
      == refused("stock.csv: there's no column called grade")
    expect run_command("compare rooms.csv stock.csv --room Attic")
      == refused("there's no room called Attic")
    expect run_command("compare rooms.csv stock.csv --spacings 0").exit_code == 2

    write_stock(["C24,45,0,4800,9,24,4,11000,420"])
    expect run_command("compare rooms.csv stock.csv")
      == refused("stock.csv: depth_mm: must be 1 to 2000, on line 2")
  })
}

test "a misspelled limit is refused" with scenarios {
  with_tool(() => {
    write_lines("rooms.csv", "{rooms_header},max_sag", ["{hall},12"])
    write_stock([c24_195])
    expect run_command("plan rooms.csv stock.csv")
      == refused("rooms.csv: there's no column called max_sag")
  })
}

test "both commands ignore other columns of one name, and still name a mistake's line"
    with scenarios {
  with_tool(() => {
    (command, line) = (each("plan", "compare"), long_c24_245)
    write_lines("plain.csv", stock_header, [line])
    wide = "\u{feff}\"Sold\nby\",{stock_header},\"Sold\nby\"\nA,{line},B\n"
    write_file("stock.csv", wide)
    expect run_command("{command} rooms.csv stock.csv")
      == CommandResult { stdout: run_command("{command} rooms.csv plain.csv").stdout }

    write_file("stock.csv", "{wide}A,{line.replace("245", "0")},B\n")
    expect run_command("{command} rooms.csv stock.csv")
      == refused("stock.csv: depth_mm: must be 1 to 2000, on line 5")
  })
}

test "ditto marks for a room's name are refused" with scenarios {
  with_tool(() => {
    ditto = usual_room("\"", span_mm: 3000, width_mm: 2500)
    write_rooms([bedroom, ditto, ditto])
    expect run_command("{each("plan", "compare")} rooms.csv stock.csv")
      == refused("rooms.csv: room: can't have a line break, on line 3")
  })
}

test "ditto marks for a grade are refused, even at the ends of lines" with scenarios {
  with_tool(() => {
    write_lines("stock.csv", "{stock_header.trim_prefix("grade,")},grade", [
      "45,245,4800,38.40,24,4,11000,420,C24", "45,220,4800,32.10,24,4,11000,420,\"",
      "45,195,4800,27.60,24,4,11000,420,\"",
    ])
    expect run_command("{each("plan", "compare")} rooms.csv stock.csv")
      == refused("stock.csv: grade: can't have a line break, on line 3")
  })
}

test "ditto marks for a load's name are refused, and don't swallow a wall" with scenarios {
  with_tool(() => {
    write_loads([
      wall,
      "Living room,\",2.5,1150,1250,0,4200",
      "Living room,\",2.5,4150,4250,0,4200",
    ])
    expect run_command("{each("plan", "compare")} rooms.csv stock.csv --loads loads.csv")
      == refused("loads.csv: load: can't have a line break, on line 3")
  })
}

test "a reader that goes away ends the tool with 141" with scenarios {
  with_tool(() => {
    process = start_command("{each("plan", "compare")} rooms.csv stock.csv")
    process.close_output()
    expect process.wait_for_exit(1m) == 141
  })
}
