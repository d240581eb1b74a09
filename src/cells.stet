// Writes the cells of a table straight into a row of blanks, as unicode.format_table would place
// them. A number is placed by where it ends, since it's aligned right.
import unicode
import ./beam { Check }
import ./gauge { Governor, Share, Shares }
import ./sheet
import ./stock { Timber }
import ./units { Spacing }

// The blanks between two columns.
pub const gap = 2

// Text that's safe to print, and the columns that it takes in a terminal.
pub data Label { text: Text, width: Size }

const printable = ascii_set_where(c => c is ' '..='~')

// Whether it can be printed as it is, and takes a column for each byte.
pub inline fn is_plain(text: Str) -> Bool { text.skip(0, printable) == text.size }

pub fn Label.of(take text: Text) -> Label {
  if is_plain(text) { return Label { width: text.size, text } }

  // The library knows which characters to replace or leave out.
  var safe = unicode.format_table([[text]], [])
  _ = safe.pop()  // The end of the line.
  Label { width: unicode.display_width(safe), text: safe }
}

// How much longer it makes a row than a plain one of the same width.
pub fn Label.extra_bytes(self) -> Int { @text.size - @width }

pub fn joist(timber: Timber) -> Label {
  Label.of("{timber.breadth_mm}x{timber.depth_mm} {timber.grade}")
}

pub inline fn number_width(number: Size) -> Size {
  var width = 1, rest = number
  while rest >= 10_000 { (width, rest) = (width + 4, rest / 10_000) }
  width + Int(rest >= 10) + Int(rest >= 100) + Int(rest >= 1000)
}

pub fn money_width(hundredths: Size) -> Size { number_width(hundredths / 100) + 3 }

pub fn share_width(share: Share) -> Size {
  if share == gauge.unknown { 1 } else { number_width(share / 10) + 3 }
}

pub inline fn put_text(edit row: [u8], start: Int, text: [u8]) {
  row[start..start + text.size].copy_from(text)
}

pub fn put_number(edit row: [u8], end: Int, number: Size) {
  var at = end, rest = number
  loop {
    at -= 1
    row[at] = '0' + u8(rest % 10)
    rest /= 10
    if rest == 0 { return }
  }
}

pub fn put_money(edit row: [u8], end: Int, hundredths: Size) {
  put_number(edit row, end - 3, hundredths / 100)
  row[end - 3] = '.'
  row[end - 2] = '0' + u8(hundredths / 10 % 10)
  row[end - 1] = '0' + u8(hundredths % 10)
}

// Where a cell ends, in a window onto a row.
pub type End = Int where 8 <= it <= sheet.slack

fn word(text: Str) -> u64 { text.pad_start(8).bytes.load_le64(0) }

const table_size = 10_000
const percents: List<u64> = List.filled_by(table_size, n => word("{n / 10}.{n % 10}%"))
const short_numbers: List<u32> = List.filled_by(table_size, n => u32(word("{n}") >> 32))
const unknown_percent = word("?")

// Writes four characters.
pub inline fn put_spacing(edit window: [u8], end: End, spacing: Spacing) {
  window.store_le32(end - 4, short_numbers[spacing])
}

inline fn percent(share: Share) -> u64 {
  if 0 <= share < table_size { return percents[share] }
  if share == gauge.unknown { return unknown_percent }
  (percents[share % 100] & 0xffff_ffff_0000_0000) | short_numbers[share / 100]
}

// Each share writes eight characters, which may reach into the one before. So the last goes first,
// and the first needs a column of at least six.
pub inline fn put_shares(edit window: [u8], ends: [End; 4], shares: Shares) {
  window.store_le64(ends[3] - 8, percent(shares[3]))
  window.store_le64(ends[2] - 8, percent(shares[2]))
  window.store_le64(ends[1] - 8, percent(shares[1]))
  window.store_le64(ends[0] - 8, percent(shares[0]))
}

// Where each share ends, given the greatest of each and where the column before them ends.
pub fn share_ends(previous: Int, greatest: Shares) -> [End; 4] {
  var ends: [End; 4] = [8; 4], end = previous
  for check in Check.all {
    end += gap + max(check.title.size, share_width(greatest[Int(check)]))
    ends[Int(check)] = end
  }

  ends
}

pub fn concern(governor: Governor) -> Str {
  if governor == gauge.undecided { "?" } else { Check.all[governor].concern }
}

pub fn put_title(edit row: [u8], end: Int, title: Str) {
  put_text(edit row, end - title.size, title)
}

pub fn put_check_titles(edit window: [u8], ends: [End; 4]) {
  for check in Check.all { put_title(edit window, ends[Int(check)], check.title) }
  put_text(edit window, ends[3] + gap, "Governs")
}
