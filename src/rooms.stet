// The planned floor: each room's size, loads and limits.
import csv
import error
import unicode
import ./grid { Format, Grid, Values }
import ./name { Name }
import ./records
import ./units {
  Across, Along, Bearing, Depth, Frequency, Hundredths, Newtons, Pressure, SafetyFactor, Sag,
  SagRatio, Spacing, Span, Tenths, Thousandths, Width,
}

// Something that stands in one place, with its weight spread evenly over a rectangle.
pub data Load {
  weight: Newtons,
  across_from_mm: Across,
  across_to_mm: Across,
  along_from_mm: Along,
  along_to_mm: Along,
} where across_from_mm < across_to_mm and along_from_mm < along_to_mm

pub const max_loads = 100

pub data Room {
  name: Name,
  span_mm: Span,        // The clear distance between the supports.
  width_mm: Width,      // From wall to wall, across the joists.
  bearing_mm: Bearing,  // How far a joist rests on each support.
  dead_kpa: Pressure,   // The floor's own weight, apart from the joists.
  live_kpa: Pressure,
  safety_factor: SafetyFactor,
  max_gap_mm: Spacing,
  sag_ratio: SagRatio,  // A joist may sag by its span divided by this.
  min_hz: Frequency,
  max_sag_mm: Sag? = none,
  max_depth_mm: Depth? = none,
  loads: List<Load> = [],  // These come from a file of their own.
}
  where loads.size <= max_loads and every load in loads {
    load.across_to_mm <= width_mm and load.along_to_mm <= span_mm
  }

Room is csv.Csv {
  name as "room"
  skip loads
}

// The span that the beam formulas use, from the middle of one bearing to the middle of the other.
pub fn Room.working_span(self) -> Int { @span_mm + @bearing_mm }

pub fn Room.cut_length(self) -> Int { @span_mm + 2 * @bearing_mm }

pub fn read(text: Str) -> List<Room> { read_simple(text) else read_any(text) }

// The columns of numbers, in the order of Room's fields and with their ranges.
const formats: List<(Text, Format)> = [
  ("span_mm", Format { low: 1, high: 30_000 }),
  ("width_mm", Format { low: 1, high: 100_000 }),
  ("bearing_mm", Format { low: 0, high: 1000 }),
  ("dead_kpa", Format { low: 0, high: 100_000, places: 3 }),
  ("live_kpa", Format { low: 0, high: 100_000, places: 3 }),
  ("safety_factor", Format { low: 100, high: 1000, places: 2 }),
  ("max_gap_mm", Format { low: 1, high: 5000 }),
  ("sag_ratio", Format { low: 1, high: 10_000 }),
  ("min_hz", Format { low: 0, high: 1000, places: 1 }),
  ("max_sag_mm", Format { low: 1, high: 100_000, places: 2, may_be_blank: true }),
  ("max_depth_mm", Format { low: 1, high: 2000, may_be_blank: true }),
]

// Those ranges are the fields' own, so one can't be changed without the other.
pub proof fn formats_match_the_fields(n: u32) {
  spec (tenths, hundredths, thousandths) =
    (Tenths.units(n), Hundredths.units(n), Thousandths.units(n))
  claim formats[0].1.takes(n, 0) == (Span.of(n) is not none)
  claim formats[1].1.takes(n, 0) == (Width.of(n) is not none)
  claim formats[2].1.takes(n, 0) == (Bearing.of(n) is not none)
  claim formats[3].1.takes(n, Thousandths.places) == (Pressure.of(thousandths) is not none)
  claim formats[4].1.takes(n, Thousandths.places) == (Pressure.of(thousandths) is not none)
  claim formats[5].1.takes(n, Hundredths.places) == (SafetyFactor.of(hundredths) is not none)
  claim formats[6].1.takes(n, 0) == (Spacing.of(n) is not none)
  claim formats[7].1.takes(n, 0) == (SagRatio.of(n) is not none)
  claim formats[8].1.takes(n, Tenths.places) == (Frequency.of(tenths) is not none)
  claim formats[9].1.takes(n, Hundredths.places) == (Sag.of(hundredths) is not none)
  claim formats[10].1.takes(n, 0) == (Depth.of(n) is not none)
}

// Returns none unless the file is of the usual shape, and has no mistakes.
fn read_simple(text: Str) -> List<Room>? {
  (header, body) = text.cut('\n')
  var cells = try Grid.of(text.first_bytes(header.size + 1))
  name_column = try cells.find("room")
  columns = formats.map(((name, _)) => cells.find(name))
  if cells.width() != 1 + columns.count(it => it is not none) { return none }
  if text.ends_with("\r") { return none }  // The newline below would hide that mistake.

  padded = concat([" ".repeat(grid.lead), try body, "\n", " ".repeat(grid.trail)])
  var rooms = List<Room>(), values = List<Values>.filled(formats.size, [grid.blank; grid.batch])
  var at: Size = grid.lead
  while at < padded.size - grid.trail {
    at = try cells.split(padded, at, padded.size - grid.trail)
    for field, (_, format) in formats {
      is_read = if columns[field] is some(column) {
        cells.numbers(column, format, edit values[field])
      } else {
        format.may_be_blank
      }

      if not is_read { return none }
    }

    for row in 0..cells.rows {
      name = try cells.name(padded, name_column, row)
      rooms.push(room_of(name, values, row))
    }
  }

  if rooms.is_empty() or has_same_names(rooms) { none } else { rooms }
}

fn room_of(name: Str, values: [Values], row: grid.Row) -> Room {
  (max_sag, max_depth) = (values[9][row], values[10][row])
  Room {
    name,
    span_mm: Int(values[0][row]),
    width_mm: Int(values[1][row]),
    bearing_mm: Int(values[2][row]),
    dead_kpa: Thousandths.units(Int(values[3][row])),
    live_kpa: Thousandths.units(Int(values[4][row])),
    safety_factor: Hundredths.units(Int(values[5][row])),
    max_gap_mm: Int(values[6][row]),
    sag_ratio: Int(values[7][row]),
    min_hz: Tenths.units(Int(values[8][row])),
    max_sag_mm: if max_sag == grid.blank { none } else { Hundredths.units(Int(max_sag)) },
    max_depth_mm: if max_depth == grid.blank { none } else { Int(max_depth) },
  }
}

fn has_same_names(rooms: [Room]) -> Bool {
  var names = Set<Text>()
  rooms.any(room => not names.add(unicode.name_key(room.name)))
}

fn read_any(text: Str) -> List<Room> {
  var reader = records.strict_reader(text, csv.column_names<Room>())
  options = csv.RecordOptions { allow_missing: ["max_sag_mm", "max_depth_mm"], trim_cells: true }
  var rooms = List<Room>(), names = Set<Text>()
  while reader.next() {
    if records.is_blank_row(reader, ["room"]) { continue }
    room = reader.decode<Room>(options)
    if not names.add(unicode.name_key(room.name)) {
      fail error.other("line {reader.line}: an earlier room has the same name")
    }

    rooms.push(room)
  }

  if rooms.is_empty() { fail error.other("there are no rooms") }
  rooms
}
