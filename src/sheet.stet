// Output that's being put together. Unlike a List, it hands out room without filling it first.

// The bytes that are there past the end of what's just been added, so that a row can be reached
// through a window of a fixed size, whose indexes need no checks.
pub const slack = 256

// It grows by this much more than it has to, so that few additions make it grow.
const growth = 2048

pub type Sheet { bytes: List<u8>, pub readonly size: Size }

pub fn Sheet.new() -> Sheet { Sheet { bytes: [], size: 0 } }

// Saves moving the text as it grows to this size.
pub fn Sheet.reserve(edit self, size: Size) {
  @bytes.reserve_exact(max(size + slack + growth - @bytes.size, 0))
}

pub fn Sheet.text(self) -> edit [u8] { @bytes[..@size] }

// Adds `count` bytes for the caller to fill, and returns them with the slack that follows.
pub inline fn Sheet.add_room(edit self, count: Size) -> edit [u8] {
  start = @size
  @size += count
  if @size + slack > @bytes.size { @bytes.grow_to(@size + slack + growth, 0) }
  @bytes[start..@size + slack]
}

pub fn Sheet.add(edit self, text: [u8]) { @add_room(text.size)[..text.size].copy_from(text) }

// Adds `count` blanks, and returns them with the slack.
pub inline fn Sheet.add_blanks(edit self, count: Size) -> edit [u8] {
  edit room = @add_room(count)
  room[..32].copy_from([u8(' '); 32])  // A fixed size takes no call.
  if count > 32 { room[32..count].fill(' ') }
  room
}

// Adds `count` copies of a row, and returns them with the slack.
pub fn Sheet.add_copies(edit self, row: [u8], count: Size) -> edit [u8] {
  require count >= 1
  from self

  total = row.size * count
  edit rows = @add_room(total)
  rows[..row.size].copy_from(row)
  var done = row.size
  while done < total {
    more = min(done, total - done)
    rows.copy_items(0, done, more)
    done += more
  }

  rows
}

pub fn Sheet.truncate(edit self, size: Size) { @size = min(@size, size) }

test "a sheet grows, and keeps what it had" {
  var sheet = Sheet.new()
  sheet.add("ab")
  sheet.add_blanks(2)[1] = 'c'
  sheet.add_copies("xy", 200)[399] = 'z'
  expect sheet.text() == "ab c{"xy".repeat(199)}xz".bytes
  sheet.truncate(1)
  expect sheet.text() == "a".bytes
}
