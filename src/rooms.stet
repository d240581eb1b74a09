// The planned floor: each room's size, loads and limits.
//
// The ranges here and in stock.stet are far beyond any timber floor's. They catch a number in the
// wrong unit, and keep the exact arithmetic of the beam formulas from overflowing.
import csv
import error
import unicode

pub type Name = Text where not it.is_blank(), "can't be blank"
pub type Span = Int where 1 <= it <= 30_000
pub type Width = Int where 1 <= it <= 100_000
pub type Bearing = Int where 0 <= it <= 1000
pub type Spacing = Int where 1 <= it <= 5000
pub type Depth = Int where 1 <= it <= 2000
pub type SagRatio = Int where 1 <= it <= 10_000

pub type Tenths = Decimal(1)
pub type Hundredths = Decimal(2)
pub type Thousandths = Decimal(3)

pub type Load = Thousandths where 0 <= it <= 100  // In kPa, so its units are pascals.
pub type SafetyFactor = Hundredths where 1 <= it <= 10
pub type Frequency = Tenths where 0 <= it <= 100
pub type Sag = Hundredths where 0 < it <= 1000

pub data Room {
  name: Name,
  span_mm: Span,        // The clear distance between the supports.
  width_mm: Width,      // From wall to wall, across the joists.
  bearing_mm: Bearing,  // How far a joist rests on each support.
  dead_kpa: Load,       // The floor's own weight, apart from the joists.
  live_kpa: Load,
  safety_factor: SafetyFactor,
  max_gap_mm: Spacing,
  sag_ratio: SagRatio,  // A joist may sag by its span divided by this.
  min_hz: Frequency,
  max_sag_mm: Sag? = none,
  max_depth_mm: Depth? = none,
}

Room is csv.Csv { name as "room" }

// The span that the beam formulas use, from the middle of one bearing to the middle of the other.
pub fn Room.working_span(self) -> Int { @span_mm + @bearing_mm }

pub fn Room.cut_length(self) -> Int { @span_mm + 2 * @bearing_mm }

pub fn read(text: Str) -> List<Room> {
  var reader = csv.named_reader(text, ',')
  reader.rename_columns(name => name.trim().lower_ascii())

  // A misspelled limit would otherwise be dropped without a word.
  known = csv.column_names<Room>()
  for column in reader.names {
    if not known.has(column) { fail error.other("there's no column called {column}") }
  }

  options = csv.RecordOptions { allow_missing: ["max_sag_mm", "max_depth_mm"], trim_cells: true }
  var rooms = List<Room>(), names = Set<Text>()
  while reader.next() {
    if reader.row.all(cell => cell.is_blank()) { continue }
    room = reader.decode<Room>(options)
    if not names.add(unicode.name_key(room.name)) {
      fail error.other("line {reader.line}: an earlier room has the same name")
    }

    rooms.push(room)
  }

  if rooms.is_empty() { fail error.other("there are no rooms") }
  rooms
}
