// What `plan` makes of walls, baths and stoves.
import server/scenarios { run_command, write_file }
import ../main { expect_plan, no_plan, with_tool, write_loads, write_rooms, write_stock }
import ../sample_files {
  bathroom, bedroom, big_bathroom, c24_195, c24_220, example_loads, long_c16_220, long_c24_220,
  usual_room,
}

test "the example's loads double three of the living room's joists" with scenarios {
  with_tool(() => {
    write_file("loads.csv", example_loads)
    expect run_command("plan rooms.csv stock.csv --loads loads.csv").stdout
      .contains("Living room  0 45 555 600 1200 1800 2400 2955 3000 3600 4200 4800 5055\n")
  })
}

test "plan doubles the joists under a bath and a wall, and leaves the other room alone"
    with scenarios {
  with_tool(() => {
    write_rooms([bathroom, bedroom])
    write_stock([
      "C24,45,120,3600,12.80,24,4,11000,420",
      c24_195,
      "C24,45,245,3600,28.80,24,4,11000,420",
    ])
    write_loads(["Bathroom,Bath,3,0,700,800,2500", "Bathroom,Wall,3,1900,2000,0,3300"])
    expect_plan(
      "--loads loads.csv --spacings 400,600",
      shows: [
        "Bathroom  0 45 555 600 1200 1755 1800 2400 3000",
        "Bedroom   0 600 1200 1800 2400 2455",
      ],
      whole: "bath_and_wall.txt",
    )
  })
}

test "a wall across the joists may double every one" with scenarios {
  with_tool(() => {
    write_rooms([usual_room("Hall", span_mm: 3400, width_mm: 1845)])
    write_stock(["C16,45,170,3600,14.00,16,3.2,8000,370", "C24,45,170,3600,18.00,24,4,11000,420"])
    write_loads(["Hall,Wall,2.7,0,1845,1650,1750"])
    expect_plan(
      "--loads loads.csv --spacings 450,600",
      shows: ["Hall  0 45 405 450 855 900 1305 1350 1755 1800"],
      whole: "wall_across.txt",
    )
  })
}

test "posts by the supports are governed by shear" with scenarios {
  with_tool(() => {
    write_rooms([usual_room("Store", span_mm: 1700, width_mm: 1845)])
    write_stock(["C24,45,145,3600,15.40,24,4,11000,420"])
    write_loads([
      "Store,Post,8,0,20,0,100", "Store,Post,8,1825,1845,1600,1700",
      "Store,Box,0.5,600,645,700,1000",
    ])
    expect_plan(
      "--loads loads.csv --spacings 600",
      shows: ["Store      600    42.3%  60.5%  29.0%   17.5%  strength (shear)"],
      whole: "posts.txt",
    )
  })
}

test "a pair that would bounce at 7.78 Hz under a bath gives way to a stiffer one" with scenarios {
  with_tool(() => {
    write_rooms([big_bathroom])
    write_stock([long_c16_220, long_c24_220])
    write_loads(["Bathroom,Bath,4,3300,4200,1000,2800"])
    expect_plan(
      "--loads loads.csv",
      shows: ["  220  321.00  Bathroom  45x220 C24      600  321.00  bounce"],
      whole: "bouncing_bath.txt",
    )
  })
}

test "a load that no pair can carry leaves no plan" with scenarios {
  with_tool(() => {
    write_rooms([bathroom, bedroom])
    write_stock([c24_195, c24_220])
    write_loads(["Bedroom,Pillar,30,1000,1300,1350,1650"])
    expect run_command("plan rooms.csv stock.csv --loads loads.csv") == no_plan(
      "At depth 195, nothing passes in: Bedroom\nAt depth 220, nothing passes in: Bedroom\n"
    )
  })
}
