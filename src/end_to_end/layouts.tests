// What `plan` proposes for rooms without loads, and how it names the timber.
import server/scenarios { CommandResult, run_command }
import ../main { expect_plan, no_plan, refused, with_tool, write_lines, write_rooms, write_stock }
import ../sample_files {
  c24_195, full_rooms_header, hall, living_room, long_c24_220, long_c24_245, reclaimed,
  stock_header, tight_board, usual_room,
}

const example_plan: [u8] = embed "../../examples/plan.txt"

const weak_lvl: Text = "LVL,45,220,4800,30.00,30,4,8000,480"
const strong_lvl: Text = "LVL,45,220,4800,36.00,44,4.2,13800,510"

test "plan prints the example's layouts and cutting list" with scenarios {
  with_tool(() => {
    expect run_command("plan rooms.csv stock.csv")
      == CommandResult { stdout: example_plan.utf8_lossy() }
  })
}

test "plan follows --depth, --spacings and --kerf" with scenarios {
  with_tool(() => {
    expect run_command("plan rooms.csv stock.csv --depth 195").stdout
      .contains("Cutting list for depth 195\n")
    expect run_command("plan rooms.csv stock.csv --spacings 300-600").stdout
      .contains("Store        0 483 966 1449 1932 2415\n")
    expect run_command("plan rooms.csv stock.csv --depth 200")
      == refused("no timber is 200 mm deep")

    write_stock([tight_board])
    expect run_command("plan rooms.csv stock.csv").stdout.contains("  245  220.00  ")
    expect run_command("plan rooms.csv stock.csv --kerf 4").stdout.contains("  245  240.00  ")
  })
}

test "a board gives two joists only if the saw cut fits too, to the millimeter" with scenarios {
  with_tool(() => {
    write_rooms([
      usual_room("Store", span_mm: 2098, width_mm: 2460),
      usual_room("Pantry", span_mm: 2099, width_mm: 2460),
    ])
    write_stock(["C24,45,145,4401,19.00,24,4,11000,420"])
    expect_plan(
      "--kerf 5",
      shows: [
        "Store   45x145 C24      6    2198   4401          2       3",
        "Pantry  45x145 C24      6    2199   4401          1       6",
      ],
      whole: "saw_cut.txt",
    )
  })
}

test "plan keeps to max_sag_mm and max_depth_mm, and leaves out a line with a blank"
    with scenarios {
  with_tool(() => {
    write_lines("rooms.csv", full_rooms_header, [
      usual_room("Living room", span_mm: 4000, width_mm: 3000) + ",9,",
      usual_room("Landing", span_mm: 2400, width_mm: 1500) + ",,220",
    ])
    write_stock([
      "C24,45,145,4800,20.60,24,4,11000,420",
      "C24,45,195,4800,27.60,24,4,11000,420",
      reclaimed,
      long_c24_220,
      "C24,45,245,4800,30.00,24,4,11000,420",
    ])
    expect_plan(
      shows: [
        "Living room      450    53.2%  17.4%  83.4%   43.1%  sag",
        "At depth 245, nothing passes in: Landing",
        "Left out for a missing value: 1 line of the supplier's list",
      ],
      whole: "further_limits.txt",
    )
  })
}

test "a tie goes to the shallower depth, the earlier line and the closer spacing" with scenarios {
  with_tool(() => {
    write_rooms([usual_room("Closet", span_mm: 1500, width_mm: 845)])
    write_stock([
      "C24,45,170,1600,8.00,24,4,11000,420",
      "First,45,145,1600,8.00,24,4,11000,420",
      "Second,45,145,1600,8.00,24,4,11000,420",
    ])
    expect_plan(
      shows: [
        "  145  24.00  Closet  45x145 First      400  24.00  strength (bending)",
        "Cutting list for depth 145",
      ],
      whole: "ties.txt",
    )
  })
}

test "a --depth that isn't stocked is refused" with scenarios {
  with_tool(() => {
    write_rooms([hall])
    write_stock([c24_195])
    expect run_command("plan rooms.csv stock.csv --depth 200")
      == refused("no timber is 200 mm deep")
  })
}

test "with no common depth, plan names the rooms and exits with 1" with scenarios {
  with_tool(() => {
    expect run_command("plan rooms.csv stock.csv --depth 145")
      == no_plan("At depth 145, nothing passes in: Living room, Kitchen\n")
  })
}

test "rooms that share a kind of board share a line of the order" with scenarios {
  with_tool(() => {
    write_stock([long_c24_245])
    expect run_command("plan rooms.csv stock.csv").stdout
      .contains("45x245 C24   4800      23  38.40  883.20\nTotal")
  })
}

test "two timbers of one size and grade are listed with their strengths" with scenarios {
  with_tool(() => {
    write_rooms([
      living_room,
      "Kitchen,3300,3650,50,1.2,1.5,2.4,450,360,11",
      "Store,2100,2460,50,0.5,5,2.4,600,250,8",
      usual_room("Cupboard", span_mm: 1200, width_mm: 900),
    ])
    write_stock([weak_lvl, strong_lvl, "C16,45,220,1300,5.00,16,3.2,8000,370"])
    expect_plan(
      shows: [
        "45x220 LVL (44/4.2/13800/510)   4800      20  36.00  720.00",
        "45x220 LVL (30/4/8000/480)      4800       3  30.00   90.00",
        "45x220 C16                      1300       3   5.00   15.00",
      ],
      whole: "long_names.txt",
    )
  })
}

test "boards that differ only in length and price keep their name, whatever else is stocked"
    with scenarios {
  with_tool(() => {
    write_rooms([living_room, usual_room("Study", span_mm: 3400, width_mm: 3000)])
    write_lines("stock.csv", "{stock_header},note", [
      "{weak_lvl},",
      "{strong_lvl},\"Kiln dried,\nto order\"",
      "LVL,45,220,3600,20.00,44.00,4.20,13800,510,",
    ])
    expect_plan(
      shows: [
        "45x220 LVL   4800      10  36.00  360.00",
        "45x220 LVL   3600       6  20.00  120.00",
      ],
      whole: "one_name.txt",
    )
  })
}
