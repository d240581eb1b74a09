// Every file that's named by `--loads` counts, and a mistake in one is refused.
import sim
import server/scenarios { CommandResult, run_command, write_file }
import ../main { expect_plan, refused, with_tool, write_loads, write_rooms, write_stock }
import ../sample_files {
  bathroom, bedroom, big_bathroom, c24_195, living_room, loads_header, long_c16_220, long_c24_220,
  stove, wall,
}

fn any_load() -> Text {
  (room, across) = (sim.one_of(["Living room", "Store"]), Sim.below(2000))
  "{room},Box,0.{1 + Sim.below(5)},{across},{across + 400},500,1500"
}

test "a list with no loads changes nothing" with scenarios {
  with_tool(() => {
    write_rooms([bedroom])
    write_stock([c24_195])
    write_loads([])
    expect_plan(
      "--loads loads.csv",
      shows: ["Bedroom  0 600 1200 1800 2400 2455"],
      whole: "no_loads.txt",
    )
  })
}

test "a wall in one file and a stove in another both count" with scenarios {
  with_tool(() => {
    write_loads([wall], name: "wall.csv")
    write_loads([stove], name: "stove.csv")
    printed = run_command("plan rooms.csv stock.csv --loads wall.csv --loads stove.csv").stdout
    expect printed.contains("  220  742.00  ") and printed.contains("Living room  3000  2955  ")
  })
}

test "plan lists the joists under the loads of two files" with scenarios {
  with_tool(() => {
    write_rooms([living_room])
    write_stock([long_c24_220])
    write_loads([wall], name: "wall.csv")
    write_loads([stove], name: "stove.csv")
    expect_plan(
      "--loads wall.csv --loads stove.csv",
      shows: [
        "Living room   600   555      695    49.4%  14.0%  54.2%   69.7%  bounce",  // The stove's.
        "Living room  3000  2955     2375    57.5%  17.8%  63.1%   93.1%  bounce",  // The wall's.
      ],
      whole: "two_files_of_loads.txt",
    )
  })
}

test "compare takes three files of loads, one of them empty" with scenarios {
  with_tool(() => {
    write_rooms([living_room, big_bathroom])
    write_stock([long_c16_220, long_c24_220])
    write_loads([wall], name: "walls.csv")
    write_loads([], name: "none.csv")
    write_loads(["Bathroom,Heater,2,1600,2100,300,800"], name: "fixtures.csv")
    expected = """
      Living room: 3 of 4 pass
      Joist       Board  Spacing    Cost  Bending  Shear     Sag  Bounce  Governs  Result
      45x220 C24   4800      600  353.10    78.9%  24.5%   86.6%   93.1%  bounce   passes
      45x220 C16   4800      450  418.50    87.4%  22.7%   87.9%   89.8%  bounce   passes
      45x220 C24   4800      450  449.40    72.8%  22.6%   79.9%   97.2%  bounce   passes
      45x220 C16   4800      600  362.70   115.4%  29.9%  116.1%  126.7%  bounce   no: over a limit

      Bathroom: 4 of 4 pass
      Joist       Board  Spacing    Cost  Bending  Shear    Sag  Bounce  Governs             Result
      45x220 C16   4800      600  279.00    89.9%  28.1%  77.7%   55.6%  strength (bending)  passes
      45x220 C24   4800      600  288.90    76.6%  32.7%  72.2%   63.5%  strength (bending)  passes
      45x220 C16   4800      450  306.90    91.3%  33.2%  78.9%   72.2%  strength (bending)  passes
      45x220 C24   4800      450  353.10    61.1%  26.7%  57.6%   53.0%  strength (bending)  passes

      """
    expect run_command(
      "compare rooms.csv stock.csv --loads walls.csv --loads none.csv --loads fixtures.csv --spacings 450,600"
    ) == CommandResult { stdout: expected }
  })
}

// The files may be empty or named again, have their columns in another order, and come before the
// command or after it.
test "the loads of any files that are named give what one file of them all does" (files: u8)
    with scenarios {
  with_tool(() => {
    lists = List.filled_by(1 + Int(files) % 3, _ => List.filled_by(Sim.below(3), _ => any_load()))
    for number, lines in lists {
      var rows = [Text(loads_header)] + lines
      if Sim.below(2) == 0 {
        rows = rows.map(row => row.split(',').list().reversed().join(","))
      }

      write_file("{number}.csv", rows.join("\n") + sim.one_of(["", "\n"]))
    }

    command = sim.one_of(["plan", "compare"])
    var words: List<Text> = [command, "rooms.csv", "stock.csv"], all = List<Text>()
    for _ in 0..Sim.below(5) {
      number = Sim.below(lists.size)
      words.insert(Sim.below(words.size + 1), "--loads{sim.one_of([" ", "="])}{number}.csv")
      all.extend(lists[number])
    }

    write_loads(all, name: "all.csv")
    expected = run_command("{command} rooms.csv stock.csv --loads all.csv")
    expect expected.exit_code == 0 and run_command(words.join(" ")) == expected
  })
}

test "a load beyond the span is refused with its line" with scenarios {
  with_tool(() => {
    write_rooms([bathroom, bedroom])
    write_stock([c24_195])
    write_loads(["Bathroom,Wall,3,1900,2000,0,3300", "Bedroom,Wall,3,1900,2000,0,3001"])
    expect run_command("plan rooms.csv stock.csv --loads loads.csv")
      == refused("loads.csv: line 3: along_to_mm is beyond the room's span")
  })
}

test "a load in an unknown room is refused with its line" with scenarios {
  with_tool(() => {
    write_rooms([bedroom])
    write_stock([c24_195])
    write_loads(["Bedrom,Wall,3,1900,2000,0,3000"])
    expect run_command("compare rooms.csv stock.csv --loads loads.csv")
      == refused("loads.csv: line 2: there's no such room")
  })
}

test "a room's 101st load is refused with its file and line, though no file has 100"
    with scenarios {
  with_tool(() => {
    (command, box) = (each("plan", "compare"), Text("Living room,Box,0.01,0,600,0,600"))
    write_loads(List.filled(60, box), name: "some.csv")
    write_loads(List.filled(41, box), name: "more.csv")
    expect run_command("{command} rooms.csv stock.csv --loads some.csv --loads more.csv")
      == refused("more.csv: line 42: the room already has 100 loads")
    expect run_command("{command} rooms.csv stock.csv --loads more.csv --loads some.csv")
      == refused("some.csv: line 61: the room already has 100 loads")
  })
}
