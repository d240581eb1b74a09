// The supplier's list, with a line for each size, grade and length of board.
import csv
import error
import ./rooms { Depth, Hundredths, Name }

pub type Breadth = Int where 1 <= it <= 1000
pub type Length = Int where 1 <= it <= 100_000
pub type Price = Hundredths where 0 <= it <= 100_000_000
pub type Strength = Hundredths where 0 < it <= 200
pub type Stiffness = Int where 1 <= it <= 100_000
pub type Density = Int where 1 <= it <= 2000

// A value that the supplier left blank is none.
pub data Timber {
  grade: Name,
  breadth_mm: Breadth,
  depth_mm: Depth,
  length_mm: Length,
  price: Price,  // For one board.
  bending_mpa: Strength?,
  shear_mpa: Strength?,
  stiffness_mpa: Stiffness?,
  density_kg_m3: Density?,
}

Timber is csv.Csv

pub fn Timber.has_every_value(self) -> Bool {
  @bending_mpa is not none
    and @shear_mpa is not none
    and @stiffness_mpa is not none
    and @density_kg_m3 is not none
}

pub fn read(text: Str) -> List<Timber> {
  timbers = read_lines(text)
  if timbers.is_empty() { fail error.other("there's no timber") }
  timbers
}

// Other columns, such as a product code, are ignored.
pub fn read_lines(text: Str) -> List<Timber> {
  var reader = csv.named_reader(text, ',')
  reader.rename_columns(name => name.trim().lower_ascii())

  var timbers = List<Timber>()
  while reader.next() {
    if reader.row.all(cell => cell.is_blank()) { continue }
    timbers.push(reader.decode<Timber>(csv.RecordOptions { trim_cells: true }))
  }

  timbers
}
