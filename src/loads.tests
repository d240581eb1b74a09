import ./sample_files { loads_header }
import ./samples { hall }

// Returns the loads of the hall and of the den.
fn read(text: Str) -> List<List<Load>> {
  var floor = [hall(), Room { ..hall(), name: "Den" }]
  add(edit floor, text)
  floor.map(room => copy room.loads)
}

fn problem(text: Str) -> Text {
  _ = read(text) catch e { return "{e}" }
  "no problem"
}

const bath = Load {
  weight: 3250,
  across_from_mm: 10,
  across_to_mm: 700,
  along_from_mm: 800,
  along_to_mm: 2500,
}

test "each load goes to its room, and names may repeat" {
  line = "Den,Bath,3.25,10,700,800,2500\n"
  expect read("{loads_header}\n{line}{line}") == [[], [bath, bath]]
  expect read("{loads_header}\n") == [[], []]
}

test "it's read as the rooms are, whatever the order, the case and the blanks" {
  shuffled = "\u{feff}Load, Room ,along_to_mm,along_from_mm,across_to_mm,across_from_mm,WEIGHT_KN"
  expect read("{shuffled}\r\n\r\n,,,,,,\r\n\"Bath, full\", hALL ,2500,800,700,10, 3.250\r\n")
    == [[bath], []]
}

test "a load may fill its room, and weigh from a newton to 100 kN" {
  found = read("{loads_header}\nHall,Sand,100,0,3000,0,3950\nHall,Pin,0.001,2999,3000,0,1\n")
  expect found[0].map(load => Int(load.weight)) == [100_000, 1]
}

test "a load that makes no sense is refused with its line" {
  (line, message) = each(
    ("Attic,Box,1,0,10,0,10", "line 3: there's no such room"),
    ("Hall,Box,1,10,10,0,10", "line 3: across_to_mm must be more than across_from_mm"),
    ("Hall,Box,1,11,10,0,10", "line 3: across_to_mm must be more than across_from_mm"),
    ("Hall,Box,1,0,10,10,10", "line 3: along_to_mm must be more than along_from_mm"),
    ("Hall,Box,1,0,10,11,10", "line 3: along_to_mm must be more than along_from_mm"),
    ("Hall,Box,1,0,3001,0,10", "line 3: across_to_mm is beyond the room's width"),
    ("Hall,Box,1,0,10,0,3951", "line 3: along_to_mm is beyond the room's span"),
    ("Hall,Box,1,-1,10,0,10", "across_from_mm: must be 0 to 100000, on line 3"),
    ("Hall,Box,0,0,10,0,10", "weight_kn: must be 0.001 to 100, on line 3"),
    ("Hall,Box,100.001,0,10,0,10", "weight_kn: must be 0.001 to 100, on line 3"),
    ("Hall,,1,0,10,0,10", "load: can't be blank, on line 3"),
  )
  expect problem("{loads_header}\n\n{line}\n") == message
}

test "each room takes 100 loads, and no more" {
  full = "{loads_header}\n{"Hall,Box,1,0,10,0,10\nDen,Box,1,0,10,0,10\n".repeat(100)}"
  expect read(full).map(loads => loads.size) == [100, 100]
  expect problem("{full}Den,Box,1,0,10,0,10\n") == "line 202: the room already has 100 loads"
}

test "a column that's unknown or missing is refused, even with no loads" {
  expect problem("{loads_header},height_mm\n") == "there's no column called height_mm"
  expect problem("{loads_header.replace("weight_kn,", "")}\n") == "the column weight_kn is missing"
  expect problem("") == "the column room is missing"
}
