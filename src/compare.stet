// Lists every combination of timber and spacing for each room, with what governs it.
import printf
import ./cells { Label }
import ./cutting { Kerf }
import ./page { Page }
import ./rooms { Room, Spacing }
import ./runs { Runs }
import ./sheet { Sheet }
import ./stock { Timber }

// The text of the list, read from start to end. Skipping a part is much quicker than making it.
pub type Listing {
  floor: [Room],
  timbers: [Timber],
  labels: [Label],
  spacings: [Spacing],
  kerf: Kerf,
  rooms_started: Size = 0,
  source: Runs? = none,
  table: Page = Page.new(),
  table_start: Size = 0,
  out: Sheet = Sheet.new(),
}

// Each timber has a label, and the spacings are in ascending order.
pub fn Listing.of(
  floor: [Room],
  timbers: [Timber],
  labels: [Label],
  spacings: [Spacing],
  kerf: Kerf,
) -> Listing {
  Listing { floor, timbers, labels, spacings, kerf }
}

pub fn Listing.rows(self) -> Int { @floor.size * @timbers.size * @spacings.size }

pub fn Listing.has_loads(self) -> Bool { @floor.any(room => not room.loads.is_empty()) }

// Returns `size` bytes from `start`, or as many as there are. A part can't begin before the last
// one's end.
pub fn Listing.part(edit self, start: Size, size: Size) -> edit [u8] {
  require start >= @table_start

  @out.truncate(0)
  @out.reserve(size + 1000)
  var extra: Size = 0  // The first row is written whole, though the part may start inside it.
  loop {
    (first, end) = (max(start - @table_start, 0), start + size - @table_start)
    if first < @table.size and @source is some(source) {
      extra += first - @table.write(first, end, source, @labels, edit @out)
    }

    if end <= @table.size or not @turn() { break }
  }

  @out.text()[extra..].first_items(size)
}

// Goes on to the next table, or returns false if there's none.
fn Listing.turn(edit self) -> Bool {
  @table_start += @table.size
  if edit @source is some(source) {
    @table.turn("", edit source, @labels)
    if @table.size > 0 { return true }
  }

  @source = none  // One room's runs are freed before the next one's are made.
  room = @floor.get(@rooms_started) else return false
  var source = Runs.of(room, @timbers, @spacings, @kerf)
  blank_line = if @rooms_started > 0 { "\n" } else { "" }
  name = printf.replace_control_chars(room.name)
  counts = "{source.count_passing()} of {@timbers.size * @spacings.size}"
  @table.turn("{blank_line}{name}: {counts} pass\n", edit source, @labels)
  @source = source
  @rooms_started += 1
  true
}
