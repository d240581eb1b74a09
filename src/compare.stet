// Lists every combination of timber and spacing for each room, with what governs it.
import printf
import ./cells { Label }
import ./cutting { Kerf }
import ./page { Page }
import ./rooms { Room, Spacing }
import ./runs { Runs }
import ./sheet { Sheet }
import ./stock { Timber }

// Nearly all of the time goes in the system's writes. They're quickest when each is of the same
// power of two, so that it fills whole pages of the file.
const usual_block_size = 256 * 1024

// How far the listing has got.
type Listing {
  floor: [Room],
  timbers: [Timber],
  spacings: [Spacing],
  kerf: Kerf,
  labels: List<Label>,
  rooms_started: Size = 0,
  source: Runs? = none,
  table: Page = Page.new(),
  left_over: List<u8> = [],  // What didn't fit in the last block.
}

// Another thread fills a block while this one passes the block before it to `add`.
pub fn write<E>(
  floor: [Room],
  timbers: [Timber],
  spacings: [Spacing],
  kerf: Kerf,
  add: nonblocking fn([u8]) fails E,
  block_size: Size = usual_block_size,
) {
  labels = timbers.map(timber => cells.joist(timber))
  var listing = Listing { floor, timbers, spacings, kerf, labels }
  var blocks = List.filled_by(2, _ => Sheet.new(2 * block_size))
  _ = blocks.pipeline(
    Int.max_value(),
    (_, edit block) => listing.fill(edit block, block_size),
    (_, edit block) => add(block.text()),
  )
}

// Puts the next `size` bytes in a block, or what's left. Returns false if nothing is.
fn Listing.fill(edit self, edit block: Sheet, size: Size) -> Bool {
  block.truncate(0)
  block.add(@left_over)
  while block.size < size and @add_some(edit block) {}

  @left_over.clear()
  @left_over.extend(block.text()[min(size, block.size)..])
  block.truncate(size)
  block.size > 0
}

fn Listing.add_some(edit self, edit out: Sheet) -> Bool {
  if edit @source is some(source) {
    if @table.add_run(source, @labels, edit out) { return true }
    if @table.turn(edit source, @labels, edit out) { return true }
  }

  @source = none  // One room's runs are freed before the next one's are made.
  room = @floor.get(@rooms_started) else return false
  source = Runs.of(room, @timbers, @spacings, @kerf)
  if @rooms_started > 0 { out.add("\n") }
  out.add(printf.replace_control_chars(room.name))
  out.add(": {source.count_passing()} of {@timbers.size * @spacings.size} pass\n")
  @source = source
  @rooms_started += 1
  true
}
