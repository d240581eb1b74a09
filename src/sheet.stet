// Output that's being put together. Unlike a List, it hands out room without filling it first.

// The bytes that are always there past the end, so that a row can be reached through a window of a
// fixed size, whose indexes need no checks.
pub const slack = 256

pub type Sheet { bytes: List<u8>, pub readonly size: Size }

pub fn Sheet.new() -> Sheet { Sheet { bytes: [], size: 0 } }

// Saves moving the text as it grows to this size.
pub fn Sheet.reserve(edit self, size: Size) {
  @bytes.reserve_exact(max(size + slack - @bytes.size, 0))
}

pub fn Sheet.text(self) -> edit [u8] { @bytes[..@size] }

// Adds `count` bytes for the caller to fill, and returns them with the slack that follows.
pub inline fn Sheet.add_room(edit self, count: Size) -> edit [u8] {
  start = @size
  @size += count
  if @size + slack > @bytes.size { @bytes.grow_to(@size + slack, 0) }
  @bytes[start..@size + slack]
}

pub fn Sheet.add(edit self, text: [u8]) { @add_room(text.size)[..text.size].copy_from(text) }

// Adds a line of `size` blanks, and returns it with its newline and the slack.
pub inline fn Sheet.add_blank_line(edit self, size: Size) -> edit [u8] {
  edit line = @add_room(size + 1)
  line[..size].fill(' ')
  line[size] = '\n'
  line
}

// Adds `count` copies of a row, and returns them with the slack.
pub fn Sheet.add_copies(edit self, row: [u8], count: Size) -> edit [u8] {
  require count >= 1
  from self

  total = row.size * count
  edit rows = @add_room(total)
  rows[..row.size].copy_from(row)
  var done = row.size
  while done < total {
    more = min(done, total - done)
    rows.copy_items(0, done, more)
    done += more
  }

  rows
}

pub fn Sheet.truncate(edit self, size: Size) { @size = min(@size, size) }

test "a sheet grows, and keeps what it had" {
  var sheet = Sheet.new()
  sheet.add("ab")
  sheet.add_blank_line(2)[1] = 'c'
  sheet.add_copies("xy", 200)[399] = 'z'
  expect sheet.text() == "ab c\n{"xy".repeat(199)}xz".bytes
  sheet.truncate(1)
  expect sheet.text() == "a".bytes
}
