// Reads the list of walls, baths and stoves, and puts each in its room.
import csv
import error
import unicode
import ./name { Name }
import ./records
import ./rooms { Load, Room, max_loads }
import ./units { Across, Along, Thousandths }

type Kilonewtons = Thousandths where 0.001 <= it <= 100  // Its units are newtons.

data Line {
  room: Name,
  load: Name,
  weight_kn: Kilonewtons,
  across_from_mm: Across,
  across_to_mm: Across,
  along_from_mm: Along,
  along_to_mm: Along,
}

Line is csv.Csv

table Mistake  | message: LogLine {
  unknown_room | "there's no such room"
  no_breadth   | "across_to_mm must be more than across_from_mm"
  no_length    | "along_to_mm must be more than along_from_mm"
  beyond_width | "across_to_mm is beyond the room's width"
  beyond_span  | "along_to_mm is beyond the room's span"
  too_many     | "the room already has 100 loads"
}

pub fn add(edit floor: [Room], text: Str) {
  columns = csv.column_names<Line>()
  var reader = records.strict_reader(text, columns)

  // A list may have no lines, so only its header shows that it's a list of loads at all.
  for column in columns {
    if not reader.names.has(column) { fail error.other("the column {column} is missing") }
  }

  var places = Map<Text, Size>()
  for at, room in floor { places[unicode.name_key(room.name)] = at }

  while reader.next() {
    if records.is_blank_row(reader, ["room", "load"]) { continue }
    line = reader.decode<Line>(csv.RecordOptions { trim_cells: true })
    {
      at = places.get(unicode.name_key(line.room)) else fail Mistake.unknown_room
      put(edit floor[at], line)
    } catch mistake {
      fail error.other("line {reader.line}: {mistake.message}")
    }
  }
}

fn put(edit room: Room, line: Line) {
  claim never panics

  if line.across_to_mm <= line.across_from_mm { fail Mistake.no_breadth }
  if line.along_to_mm <= line.along_from_mm { fail Mistake.no_length }
  if line.across_to_mm > room.width_mm { fail Mistake.beyond_width }
  if line.along_to_mm > room.span_mm { fail Mistake.beyond_span }
  if room.loads.size == max_loads { fail Mistake.too_many }

  room.loads.push(Load {
    weight: line.weight_kn.units,
    across_from_mm: line.across_from_mm,
    across_to_mm: line.across_to_mm,
    along_from_mm: line.along_from_mm,
    along_to_mm: line.along_to_mm,
  })
}
