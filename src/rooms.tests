import tasks
import ./sample_files { cells_of, full_rooms_header, hall, odd_cells, rooms_header }

fn problem(text: Str) -> Text {
  _ = read(text) catch e { return "{e}" }
  "no problem"
}

test "reads a room, with or without the optional limits" {
  room = read("{rooms_header}\n{hall}\n")[0]
  expect room.name == "Hall" and room.dead_kpa.units == 500 and room.max_sag_mm is none
  expect room.working_span() == 3050 and room.cut_length() == 3100

  limited = read("{rooms_header}, Max_Sag_mm ,max_depth_mm\r\n{hall}, 12.5 ,200\r\n,,,,,,,,,,,\r\n")
  expect limited == [Room { ..room, max_sag_mm: 12.5, max_depth_mm: 200 }]
}

test "a misspelled limit is refused, and not dropped" {
  expect problem("{rooms_header},max_sag\n{hall},12\n") == "there's no column called max_sag"
  expect problem("{rooms_header},loads\n{hall},\n") == "there's no column called loads"
}

test "a room that makes no sense is refused" {
  expect problem("{rooms_header}\n") == "there are no rooms"
  expect problem("{rooms_header}\n{hall}\n{hall.lower_ascii()}\n")
    == "line 3: an earlier room has the same name"
  expect problem("{rooms_header}\nHall,3.6,2000,50,0.5,1.5,2.4,600,300,8\n")
    == "span_mm: must be a whole number, on line 2"
  expect problem("{rooms_header}\nHall,3000,2000,50,0.5,-1.5,2.4,600,300,8\n")
    == "live_kpa: must be 0 to 100, on line 2"
  expect problem("{rooms_header}\nHall,3000,2000,50,0.5,1.5,0.8,600,300,8\n")
    == "safety_factor: must be 1 to 10, on line 2"
  expect problem("{rooms_header}\nHall,3000,2000,50,0.5,,2.4,600,300,8\n")
    == "live_kpa: is empty, but must be a number with at most 3 decimal places, on line 2"
}

const cells = "Hall,3000,2000,50,0.5,1.5,2.4,600,300,8,12.5,200"

test "the quick reader takes the usual files" {
  ending = each("\n", "\r\n", "\n\n")
  name = each("Den", "Salle à manger", "A long name".repeat(9))
  text = "\u{feff}{rooms_header},max_sag_mm,Max_Depth_mm{ending}{cells}{ending}{name}{hall[4..]},,"
  expect read_simple(text) == read_any(text)
}

test "the quick reader agrees with the library, whatever a cell holds" {
  for column in 0..12 {
    for odd in odd_cells.split('|') {
      var row = cells_of(cells)
      row[column] = odd
      for ending in ["\n", ""] {
        text = "{full_rooms_header}\n{row.join(",")}{ending}"
        if read_simple(text) is some(rooms) { expect rooms == read_any(text) }
      }
    }
  }
}

test "the quick reader goes on past a batch, and sees a name that's repeated there" {
  rows = List.filled_by(
    300,
    n => "{"x".repeat(n % 90)}{n},{1 + 97 * n},2000,50,0.{n},1.5,2.4,600,300,8\n",
  )
  text = "{rooms_header}\n{rows.join("")}"
  expect read_simple(text) == read_any(text)
  expect problem(text + rows[1].upper_ascii()) == "line 302: an earlier room has the same name"
}

test "no memory is set aside for the rooms that blank lines might have been" {
  text = "{rooms_header}\n{"\n".repeat(100_000)}{hall}\n"
  expect tasks.isolated(limits: tasks.Limits { memory: 1 << 20 }, () => read(text)).size == 1
}
