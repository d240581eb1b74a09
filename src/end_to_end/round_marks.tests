// What `plan --round` does to the marks.
import server/scenarios { CommandResult, run_command }
import ../main {
  expect_plan, refused, with_tool, write_lines, write_loads, write_rooms, write_stock,
}
import ../sample_files { bathroom, bedroom, c24_195, c24_220, full_rooms_header, usual_room }

const study = usual_room("Study", span_mm: 3200, width_mm: 3712)

test "--round may leave a gap that's wider than the spacing" with scenarios {
  with_tool(() => {
    write_rooms([bedroom, study])
    write_stock([c24_195, c24_220])
    expect_plan(
      "--round 10 --spacings 300-600",
      shows: [
        "Study        524    50.2%  18.1%  47.6%   28.8%  strength (bending)",
        "Study    0 520 1050 1570 2100 2620 3140 3667",
      ],
      whole: "round_wider_gap.txt",
    )
  })
}

test "a mark that's halfway goes toward the first wall" with scenarios {
  with_tool(() => {
    write_rooms([usual_room("Hall", span_mm: 3000, width_mm: 2012)])
    write_stock([c24_195])
    expect_plan(
      "--round 10 --spacings 405",
      shows: ["Hall  0 400 810 1210 1620 1967"],
      whole: "round_halfway.txt",
    )
  })
}

test "--round moves a joist that shares the last gaps, but none by a wall" with scenarios {
  with_tool(() => {
    write_rooms([
      usual_room("Store", span_mm: 2100, width_mm: 2461),
      usual_room("Cupboard", span_mm: 1200, width_mm: 578),
    ])
    write_stock([c24_195])
    expect_plan(
      "--round 5",
      shows: ["Store     0 600 1200 1800 2110 2416", "Cupboard  0 533"],
      whole: "round_last_gaps.txt",
    )
  })
}

test "--round leaves a room with loads alone, and rounds the other" with scenarios {
  with_tool(() => {
    write_rooms([bathroom, bedroom])
    write_stock([c24_195, c24_220])
    write_loads(["Bathroom,Wall,5,1700,1800,0,3300"])
    expect_plan(
      "--round 25 --spacings 437 --depth 220 --loads loads.csv",
      shows: [
        "Bathroom  0 437 874 1311 1703 1748 2185 2622 3000",
        "Bedroom   0 425 875 1300 1750 2175 2455",
      ],
      whole: "round_with_loads.txt",
    )
  })
}

test "the example's living room would sag too far at round marks, so it keeps its own"
    with scenarios {
  with_tool(() => {
    command = "plan rooms.csv stock.csv --spacings 300-600"
    expected = run_command(command).stdout
      .replace(
        "361 722 1083 1444 1805 2166 2527 2888 3249",
        "360 720 1080 1440 1800 2170 2530 2890 3250",
      )
      .replace("483 966 1449 1932", "480 970 1450 1930")
    expect expected.contains("Living room  0 506 1012 1518 2024 2530 3036 3542 4048 4554 5055\n")
    expect run_command("{command} --round 10") == CommandResult { stdout: expected }
  })
}

test "a room keeps its marks if round ones would sag too far or overlap" with scenarios {
  with_tool(() => {
    write_lines("rooms.csv", full_rooms_header, [
      usual_room("Living room", span_mm: 4200, width_mm: 2069) + ",11.72,",
      usual_room("Passage", span_mm: 2000, width_mm: 597) + ",,",
      usual_room("Study", span_mm: 3000, width_mm: 1900) + ",,",
    ])
    write_stock(["C24,45,210,4800,30.00,24,4,11000,420"])
    expect_plan(
      "--round 10 --spacings 506",
      shows: [
        "Living room  0 506 1012 1518 2024",
        "Passage      0 506 552",
        "Study        0 510 1010 1520 1855",
      ],
      whole: "round_refused.txt",
    )
  })
}

test "--round 1 gives the exact marks" with scenarios {
  with_tool(() => {
    write_rooms([bedroom])
    write_stock([c24_195])
    expect_plan(
      "--round 1 --spacings 300-600",
      shows: ["Bedroom  0 491 982 1473 1964 2455"],
      whole: "round_1.txt",
    )
  })
}

test "--round goes up to 50" with scenarios {
  with_tool(() => {
    write_rooms([study])
    write_stock([c24_195])
    expect_plan(
      "--round 50 --spacings 463",
      shows: ["Study  0 450 950 1400 1850 2300 2800 3250 3667"],
      whole: "round_50.txt",
    )
  })
}

test "--round takes only 1 to 50, and only in plan" with scenarios {
  with_tool(() => {
    write_rooms([bedroom])
    write_stock([c24_195])
    for value in ["0", "51", "-10", "2.5", "ten", "\"\"", ""] {
      answer = run_command("plan rooms.csv stock.csv --round {value}")
      expect answer.exit_code == 2 and answer.stdout == "" and answer.stderr.contains("--round")
    }

    expect run_command("compare rooms.csv stock.csv --round 10")
      == refused("unknown option --round (see --help)")
    expect run_command("plan --help").stdout.contains("--round MM")
  })
}
