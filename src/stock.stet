// The supplier's list, with a line for each size, grade and length of board.
import csv
import error
import ./name { Name }
import ./records
import ./units { Depth, Hundredths }

pub const max_length_mm = 100_000

pub type Breadth = Int where 1 <= it <= 1000
pub type Length = Int where 1 <= it <= max_length_mm
pub type Price = Hundredths where 0 <= it <= 100_000_000
pub type Strength = Hundredths where 0 < it <= 200
pub type Stiffness = Int where 1 <= it <= 100_000
pub type Density = Int where 1 <= it <= 2000

// A value that the supplier left blank is none.
pub data Timber {
  grade: Name,
  breadth_mm: Breadth,
  depth_mm: Depth,
  length_mm: Length,
  price: Price,  // For one board.
  bending_mpa: Strength?,
  shear_mpa: Strength?,
  stiffness_mpa: Stiffness?,
  density_kg_m3: Density?,
}

Timber is csv.Csv

pub fn Timber.has_every_value(self) -> Bool {
  @bending_mpa is not none
    and @shear_mpa is not none
    and @stiffness_mpa is not none
    and @density_kg_m3 is not none
}

// The beam formulas can't tell the two apart.
pub spec fn Timber.has_section_of(self, other: Timber) -> Bool {
  @breadth_mm == other.breadth_mm
    and @depth_mm == other.depth_mm
    and @bending_mpa == other.bending_mpa
    and @shear_mpa == other.shear_mpa
    and @stiffness_mpa == other.stiffness_mpa
    and @density_kg_m3 == other.density_kg_m3
}

// There's never a reason to buy the other in its place.
pub spec fn Timber.serves_for(self, other: Timber) -> Bool {
  @has_section_of(other) and @length_mm >= other.length_mm and @price <= other.price
}

pub fn read(text: Str) -> List<Timber> {
  timbers = read_lines(text)
  if timbers.is_empty() { fail error.other("there's no timber") }
  timbers
}

// Other columns, such as a product code, are ignored.
pub fn read_lines(text: Str) -> List<Timber> {
  decode(text) catch csv.ParseError { kind: :duplicate_column, .. } { decode(number_others(text)) }
}

fn decode(text: Str) -> List<Timber> {
  var reader = records.reader(text)
  var timbers = List<Timber>()
  while reader.next() {
    if records.is_blank_row(reader, ["grade"]) { continue }
    timbers.push(reader.decode<Timber>(csv.RecordOptions { trim_cells: true }))
  }

  timbers
}

// The library refuses any two columns of one name, so this puts each other column's number before
// its name.
fn number_others(text: Str) -> Text {
  var header = csv.reader(text, ','), changes = List<csv.Change>()
  _ = header.next()
  known = csv.column_names<Timber>()
  for column, name in header.row {
    if not known.has(records.column_name(name)) {
      changes.push(:set(header.row_number, column, "{column + 1}:{name}"))
    }
  }

  csv.with_changes(text, csv.Writer.for_programs(','), changes) catch csv.MissingRow(_) {
    panic("the header is a row of the text")
  }
}
