// Reads CSV of the usual simple shape, a batch of rows at a time and a column at a time.
//
// It gives up on anything else, such as a quote, a blank around a value, a long number or a
// mistake. The caller then turns to the csv library, so that alone decides what's refused and why.
import masks
import ./records

// With a power of two, the columns would compete for the same places in the cache.
pub const batch = 112

// How many bytes have to come before and after the text, since it's read a word or a vector at a
// time. They may hold anything.
pub const lead = 8
pub const trail = 64

// A wider file is left to the library, as a batch of it would be large.
const max_columns = 256

// What `numbers` gives for an empty cell.
pub const blank = u32.max_value()

pub type Row = Int where 0 <= it < batch
pub type Values = [u32; batch]

// Each cell's size, or 255 if it's more, and the eight bytes that end where the cell does.
pub data Column { sizes: [u8; batch] = [0; batch], words: [u64; batch] = [0; batch] }

// Columns are split three at a time, so the last one or two may be spare.
pub type Grid {
  names: List<Text>,
  columns: List<[Column; 3]>,
  starts: [Size; batch] = [0; batch],
  pub readonly rows: Int where 0 <= it <= batch = 0,
}

// The header is the file's first line.
pub fn Grid.of(header: Str) -> Grid? {
  reader = records.reader(header, max_columns) catch _ { return none }
  if reader.names.is_empty() { return none }
  Grid { names: reader.names, columns: List.filled(reader.names.size.ceil_div(3), [Column {}; 3]) }
}

pub fn Grid.find(self, name: Str) -> Size? { @names.find_where(it => it == name) }

pub fn Grid.width(self) -> Size { @names.size }

pub fn Grid.column(self, index: Size) -> read Column { @columns[index / 3][index % 3] }

const cell_ends = ascii_set(",\r\n\"")

// Splits the next batch of rows from `start` on, and returns where it stopped. The rows end at
// `end`, with a newline.
pub simd fn Grid.split(edit self, text: [u8], start: Size, end: Size) -> Size? {
  require lead <= start, end + trail <= text.size

  var at = start, row: Size = 0
  while row < batch and at < end {
    window = text[at - lead..at + trail]
    var bytes = [u8(0); trail]
    for k in 0..trail { bytes[k] = window[lead + k] }
    commas = masks.bitmask_x64(k => bytes[k] == ',')
    stops = masks.bitmask_x64(k => (bytes[k] == '\n') | (bytes[k] == '\r') | (bytes[k] == '"'))

    @starts[row] = at
    var marks = (commas | stops) & (stops ^ (stops -% 1)), stop = at + stops.trailing_zeros()
    if stops != 0 and marks.count_ones() == @names.size {
      for edit three in @columns {
        for k in 0..3 {
          offset = marks.trailing_zeros()
          three[k].sizes[row] = u8(offset)
          three[k].words[row] = window.load_le64(offset)
          marks &= marks -% 1
        }
      }

      row += 1
    } else if stop > at {  // An empty line is skipped.
      stop = try @split_long_row(text[..end], at, row)
      row += 1
    }

    if text[stop] == '\r' { stop += 1 }
    if text[stop] != '\n' { return none }
    at = stop + 1
  }

  // So far each size is where the cell ends in its row, modulo 256, which was quicker to store.
  for index in reverse 1..@names.size {
    before = copy @column(index - 1).sizes
    edit sizes = @columns[index / 3][index % 3].sizes
    for k in 0..batch { sizes[k] = sizes[k] -% before[k] -% 1 }
  }

  @rows = row
  at
}

// Returns where its last cell ends.
fn Grid.split_long_row(edit self, text: [u8], start: Size, row: Row) -> Size? {
  var stop = start - 1, end = u8.max_value()
  for index in 0..@names.size {
    if index > 0 and text[stop] != ',' { return none }
    size = try text[stop + 1..].find_in(cell_ends)
    stop += 1 + size
    edit column = @columns[index / 3][index % 3]
    end = end +% 1 +% u8(min(size, 255))
    column.sizes[row] = end
    column.words[row] = text.load_le64(stop - lead)
  }

  stop
}

// Returns a cell, if it isn't blank and has nothing to trim.
pub fn Grid.name(self, text: [u8], column: Size, row: Row) -> Str? {
  from text

  var start = @starts[row]
  for _ in 0..column { start += 1 + try text[start..].find(',') }
  cell = try text[start..start + try text[start..].find_in(cell_ends)].utf8()
  if cell.is_blank() or cell[0] <= ' ' or cell[cell.size - 1] <= ' ' { none } else { cell }
}

// Gives each cell's bytes as a little-endian number, or 0 unless it's a name of up to seven that
// starts and ends with visible ASCII.
pub simd fn Column.short_names(self, edit names: [u64; batch]) {
  claim names.all(name => name < 1 << 56)

  for row in 0..batch {
    (size, word) = (u64(@sizes[row]), @words[row])
    name = word >> Int((0 -% size * 8) & 63)
    is_short = (size -% 1 < 7) & is_visible(name & 0xff) & is_visible(word >> 56)
    names[row] = if is_short { name } else { 0 }
  }
}

inline fn is_visible(byte: u64) -> Bool { (byte > 0x20) & (byte < 0x7f) }

// What a column's numbers have to be, with the limits in units of the last decimal place.
pub data Format {
  low: u32,
  high: u32,
  places: Int where 0 <= it <= 3 = 0,
  may_be_blank: Bool = false,
}

// Whether it takes this many units of a number that has this many decimal places.
pub spec fn Format.takes(self, units: Int, places: Int) -> Bool {
  @places == places and @low <= units <= @high
}

// An empty cell gives `blank`, where that's allowed, and any other a number that's in range.
pub spec fn Format.allows(self, value: u32, size: u8) -> Bool {
  if size == 0 { @may_be_blank and value == blank } else { @low <= value <= @high }
}

// Reads a column's numbers, each of up to eight characters, or returns false.
pub simd fn Grid.numbers(self, index: Size, format: Format, edit values: Values) -> Bool {
  claim if result {
    every row in 0..@rows { format.allows(values[row], @column(index).sizes[row]) }
  }

  column = @column(index)
  var longest: u8 = 0
  for row in 0..@rows { longest = max(longest, column.sizes[row]) }

  // Each call is compiled for its own constants.
  if longest > 8 { return false }
  match (format.places, longest > 4) {
    (0, false) => convert(column, @rows, format, 0, false, edit values)
    (0, true) => convert(column, @rows, format, 0, true, edit values)
    (2, false) => convert(column, @rows, format, 2, false, edit values)
    (2, true) => convert(column, @rows, format, 2, true, edit values)
    else => convert(column, @rows, format, format.places, true, edit values)
  }
}

// A cell is taken as two halves of four characters, each with its last in the top byte. Nothing
// here is meant to overflow, but it may in a lane that has a fault, whose value isn't used.
inline fn convert(
  column: Column,
  rows: Int,
  format: Format,
  places: Int,
  is_long: Bool,
  edit values: Values,
) -> Bool {
  require 0 <= rows <= batch, 0 <= places <= 3
  claim if result {
    every row in 0..rows { format.allows(values[row], column.sizes[row]) }
  }

  var faults: u32 = 0
  blank_fault = u32(Int(not format.may_be_blank))
  for row in 0..rows {
    size = u32(column.sizes[row])
    front = if is_long & (size > 4) { digits_of(u32.wrap(column.words[row]), size) } else { 0 }
    back = digits_of(u32(column.words[row] >> 32), min(size, 4))

    var number = Number { back, scale: powers[places], weight: 10_000 }
    if places >= 3 { number = number.without_point(size, 3, places) }
    if places >= 2 { number = number.without_point(size, 2, places) }
    if places >= 1 { number = number.without_point(size, 1, places) }

    digits = value_of(front) *% number.weight +% value_of(number.back)
    value = digits *% number.scale
    is_outside =
      (value < format.low) | (value > format.high) | (number.scale > 1) & (digits > 4_000_000)
    fault = if is_outside { 1 } else { not_digits(front) | not_digits(number.back) }
    faults |= if size == 0 { blank_fault } else { fault }
    values[row] = if size == 0 { blank } else { value }
  }

  faults == 0
}

// Turns the top bytes from characters to digits, and clears the rest. Four are kept for a count of
// 0 or 4, one for 1 or 5, and so on.
inline fn digits_of(characters: u32, count: u32) -> u32 {
  (characters ^ 0x3030_3030) & (u32.max_value() <<% Int((0 -% count *% 8) & 31))
}

inline fn not_digits(digits: u32) -> u32 { ((digits +% 0x7676_7676) | digits) & 0x8080_8080 }

// Adds up neighboring digits, and then the two pairs.
inline fn value_of(digits: u32) -> u32 {
  pairs = (digits *% 10 +% (digits >> 8)) & 0x00ff_00ff
  (pairs *% ((100 << 16) + 1)) >> 16
}

const powers: [u32; 4] = [1, 10, 100, 1000]

// The back half's digits, what a unit of the front half is worth in them, and what one of theirs is
// worth in the last decimal place.
data Number { back: u32, weight: u32, scale: u32 }

// Takes out a point that has `decimals` digits after it and some before, unless one was taken out.
inline fn Number.without_point(self, size: u32, decimals: Int, places: Int) -> Number {
  require 1 <= decimals <= places <= 3

  shift = 24 - 8 * decimals
  is_point = ((@back >> shift) & 0xff == u32('.') ^ '0') & (size > u32(decimals + 1))
  (after, before) = (@back & (u32.max_value() <<% (shift + 8)), @back & ((u32(1) << shift) - 1))
  is_first = is_point & (@weight == 10_000)
  Number {
    back: if is_first { after | (before <<% 8) } else { @back },
    weight: if is_first { 1000 } else { @weight },
    scale: if is_first { powers[places - decimals] } else { @scale },
  }
}
