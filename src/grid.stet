// Reads CSV of the usual simple shape, a batch of rows at a time and a column at a time.
//
// It gives up on anything else, such as a quote, a blank around a value, a long number or a
// mistake. The caller then turns to the csv library, so that alone decides what's refused and why.
import csv
import hint
import masks

// With a power of two, the columns would compete for the same places in the cache.
pub const batch = 120

// How many bytes have to come before and after the text, since it's read a word or a vector at a
// time. They may hold anything.
pub const lead = 8
pub const trail = 64

// A wider file is left to the library, as a batch of it would be large.
const max_columns = 256

// What `numbers` gives for an empty cell.
pub const blank = u64.max_value()

pub type Row = Int where 0 <= it < batch
pub type Words = [u64; batch]

// For each cell, the place of the comma or line ending that follows it, and the eight bytes before
// that.
data Column { ends: Words = [0; batch], words: Words = [0; batch] }

pub type Grid {
  names: List<Text>,
  columns: List<Column>,
  before: Words = [0; batch],  // The place before each row's first byte.
  pub readonly rows: Int where 0 <= it <= batch = 0,
}

// The header is the file's first line.
pub fn Grid.of(header: Str) -> Grid? {
  var reader = csv.named_reader(header, ',', max_columns) catch _ { return none }
  reader.rename_columns(name => name.trim().lower_ascii()) catch _ { return none }
  if reader.names.is_empty() { return none }
  Grid { names: reader.names, columns: List.filled(reader.names.size, Column {}) }
}

pub fn Grid.find(self, name: Str) -> Size? { @names.find_where(it => it == name) }

pub fn Grid.width(self) -> Size { @columns.size }

const cell_ends = ascii_set(",\r\n\"")

// Splits the next batch of rows from `start` on, and returns where it stopped. The rows end at
// `end`, with a newline.
pub simd fn Grid.split(edit self, text: [u8], start: Size, end: Size) -> Size? {
  require lead <= start, end + trail <= text.size

  var at = start, row: Size = 0
  while row < batch and at < end {
    window = text[at - lead..at + trail]
    commas = masks.bitmask_x64(k => window[lead + k] == ',')
    stops = masks.bitmask_x64(k => {
      byte = window[lead + k]
      (byte == '\n') | (byte == '\r') | (byte == '"')
    })

    @before[row] = u64(at - 1)
    var marks = (commas | stops) & (stops ^ (stops -% 1)), stop = at + stops.trailing_zeros()
    if stops != 0 and marks.count_ones() == @columns.size {
      for edit column in @columns {
        offset = marks.trailing_zeros()
        column.ends[row] = u64(at + offset)
        column.words[row] = window.load_le64(offset)
        marks &= marks -% 1
      }

      row += 1
    } else if stop > at {  // An empty line is skipped.
      stop = try @split_long_row(text[..end], at, row)
      row += 1
    }

    if text[stop] == '\r' { stop += 1 }
    if text[stop] != '\n' { return none }
    at = stop + 1
  }

  @rows = row
  at
}

// Returns where its last cell ends.
fn Grid.split_long_row(edit self, text: [u8], start: Size, row: Row) -> Size? {
  hint.no_inline()

  var stop = start - 1
  for index in 0..@columns.size {
    if index > 0 and text[stop] != ',' { return none }
    stop += 1 + try text[stop + 1..].find_in(cell_ends)
    @columns[index].ends[row] = u64(stop)
    @columns[index].words[row] = text.load_le64(stop - lead)
  }

  stop
}

fn Grid.ends_before(self, column: Size) -> read Words {
  if column == 0 { @before } else { @columns[column - 1].ends }
}

pub inline fn Grid.cell(self, text: [u8], column: Size, row: Row) -> [u8] {
  from text

  text[Int(@ends_before(column)[row]) + 1..Int(@columns[column].ends[row])]
}

// Whether each of a column's cells isn't blank, and has nothing to trim.
pub fn Grid.has_names(self, text: [u8], column: Size) -> Bool {
  for row in 0..@rows {
    cell = @cell(text, column, row)
    if cell.is_empty() or cell[0] <= ' ' or cell[cell.size - 1] <= ' ' { return false }
    if cell[0] >= 0x80 and cell.utf8_lossy().is_blank() { return false }
  }

  true
}

// What a column's numbers have to be, with the limits in units of the last decimal place.
pub data Format {
  low: u64,
  high: u64,
  places: Int where 0 <= it <= 3 = 0,
  may_be_blank: Bool = false,
}

const ones: u64 = 0x0101_0101_0101_0101

// Reads a column's numbers, each of up to eight characters, or returns false.
pub simd fn Grid.numbers(self, column: Size, format: Format, edit values: Words) -> Bool {
  before = @ends_before(column)
  cells = @columns[column]
  match format.places {
    0 => convert(before, cells, @rows, format, 0, edit values)
    1 => convert(before, cells, @rows, format, 1, edit values)
    2 => convert(before, cells, @rows, format, 2, edit values)
    else => convert(before, cells, @rows, format, 3, edit values)
  }
}

// Each lane holds a cell's characters, with the last in its top byte. Nothing here is meant to
// overflow, but it may in a lane that has a fault, whose value isn't used.
inline fn convert(
  before: Words,
  cells: Column,
  rows: Int,
  format: Format,
  places: Int,
  edit values: Words,
) -> Bool {
  require 0 <= rows <= batch, 0 <= places <= 3

  var faults: u64 = 0
  blank_fault = u64(Int(not format.may_be_blank))
  for row in 0..rows {
    size = cells.ends[row] -% before[row] -% 1
    unused = Int((0 -% size *% 8) & 63)
    var digits = ((cells.words[row] ^ (ones * '0')) >> unused) <<% unused
    var scale: u64 = powers[places]
    if places >= 1 {
      (digits, scale) = without_point(digits, scale, size, 1, places)
    }

    if places >= 2 {
      (digits, scale) = without_point(digits, scale, size, 2, places)
    }

    if places >= 3 {
      (digits, scale) = without_point(digits, scale, size, 3, places)
    }

    value = u64(u32.wrap(value_of(digits))) * u64(u32.wrap(scale))
    not_digits = ((digits +% ones * 0x76) | digits) & (ones * 0x80)
    is_outside = (size > 8) | (value < format.low) | (value > format.high)
    faults |= if size == 0 { blank_fault } else if is_outside { 1 } else { not_digits }
    values[row] = if size == 0 { blank } else { value }
  }

  faults == 0
}

const powers: [u64; 4] = [1, 10, 100, 1000]

// Takes out a point that has `decimals` digits after it and some before, unless one was taken out.
inline fn without_point(
  digits: u64,
  scale: u64,
  size: u64,
  decimals: Int,
  places: Int,
) -> (u64, u64) {
  require 1 <= decimals <= places <= 3

  shift = 56 - 8 * decimals
  is_point = ((digits >> shift) & 0xff == u64('.') ^ '0')
    & (size > u64(decimals + 1))
    & (scale == powers[places])
  closed =
    (digits & (u64.max_value() <<% (shift + 8))) | ((digits <<% (64 - shift)) >> (56 - shift))
  (if is_point { closed } else { digits }, if is_point { powers[places - decimals] } else { scale })
}

// Adds up neighboring digits, then pairs of them, and then fours.
inline fn value_of(digits: u64) -> u64 {
  pairs = (digits *% 10 +% (digits >> 8)) & 0x00ff_00ff_00ff_00ff
  fours = (pairs *% 100 +% (pairs >> 16)) & 0x0000_ffff_0000_ffff
  u64(u32.wrap(fours)) * 10_000 + (fours >> 32)
}
