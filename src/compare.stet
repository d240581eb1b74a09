// Lists every combination of timber and spacing for each room, with what governs it.
import printf
import ./cells { Label }
import ./cutting { Kerf }
import ./exact_table
import ./loaded_runs { LoadedRuns }
import ./page { Page, Scratch }
import ./rooms { Room }
import ./runs { Combinations, Run }
import ./sheet { Sheet }
import ./stock { Timber }
import ./units { Spacing }
import ./unloaded_runs { UnloadedRuns }

// The two ways to list a room.
type Way = unloaded(UnloadedRuns) | loaded(LoadedRuns)

fn Way.of(all: Combinations) -> Way {
  if all.room.loads.is_empty() {
    :unloaded(UnloadedRuns.of(all))
  } else {
    :loaded(LoadedRuns.of(all))
  }
}

fn Way.count_passing(self) -> Int {
  match self {
    :unloaded(source) => source.count_passing()
    :loaded(source) => source.count_passing()
  }
}

// A room's heading, or one of its tables.
type Piece = text(Text) | page(Page)

fn Piece.size(self) -> Size {
  match self {
    :text(text) => text.size
    :page(page) => page.size
  }
}

// Adds at least its bytes in `start..end`, and returns where what's added begins.
fn Piece.write(self, start: Size, end: Size, edit scratch: Scratch, edit out: Sheet) -> Size {
  match self {
    :text(text) => {
      out.add(text.bytes[start..min(end, text.size)])
      start
    }
    :page(page) => page.write(start, end, edit scratch, edit out)
  }
}

// The text of the list, read from start to end. Skipping a part is much quicker than making it.
pub type Listing {
  floor: [Room],
  timbers: [Timber],
  labels: [Label],
  spacings: [Spacing],
  kerf: Kerf,
  rooms_started: Size = 0,
  way: Way? = none,  // The rest of the room that was started last.
  piece: Piece = :text(""),
  piece_start: Size = 0,
  table: List<Run> = [],  // Space for the runs of the next table.
  scratch: Scratch = Scratch.new(),
  out: Sheet = Sheet.new(),
}

// Each timber has a label, and the spacings are in ascending order.
pub fn Listing.of(
  floor: [Room],
  timbers: [Timber],
  labels: [Label],
  spacings: [Spacing],
  kerf: Kerf,
) -> Listing {
  Listing { floor, timbers, labels, spacings, kerf }
}

pub fn Listing.rows(self) -> Int { @floor.size * @timbers.size * @spacings.size }

pub fn Listing.has_loads(self) -> Bool { @floor.any(room => not room.loads.is_empty()) }

// Returns `size` bytes from `start`, or as many as there are. A part can't begin before the last
// one's end.
pub fn Listing.part(edit self, start: Size, size: Size) -> edit [u8] {
  require start >= @piece_start

  @out.truncate(0)
  @out.reserve(size + 1000)
  var extra: Size = 0  // The first row is written whole, though the part may start inside it.
  loop {
    (first, end) = (max(start - @piece_start, 0), start + size - @piece_start)
    if first < @piece.size() {
      extra += first - @piece.write(first, end, edit @scratch, edit @out)
    }

    if end <= @piece.size() or not @turn() { break }
  }

  @out.text()[extra..].first_items(size)
}

// Goes on to the next piece, or returns false if there's none.
fn Listing.turn(edit self) -> Bool {
  @piece_start += @piece.size()
  @piece = @next_table() else @start_room() else :text("")
  @piece.size() > 0
}

// Returns none at the end of a room.
fn Listing.next_table(edit self) -> Piece? {
  edit way = @way else return none
  match edit way {
    :unloaded(source) => unloaded_table(edit source, edit @table, edit @scratch)
    :loaded(source) => loaded_table(edit source, edit @table)
  }
}

// Returns the next room's heading, or none if there are no more rooms.
fn Listing.start_room(edit self) -> Piece? {
  @way = none  // One room's runs are freed before the next one's are made.
  room = try @floor.get(@rooms_started)
  way = Way.of(Combinations {
    room,
    timbers: @timbers,
    labels: @labels,
    spacings: @spacings,
    kerf: @kerf,
  })

  blank_line = if @rooms_started > 0 { "\n" } else { "" }
  name = printf.replace_control_chars(room.name)
  counts = "{way.count_passing()} of {@timbers.size * @spacings.size}"
  @way = way
  @rooms_started += 1
  :text("{blank_line}{name}: {counts} pass\n")
}

// The gauge gives the shares, unless one is too large for it.
fn unloaded_table(
  edit source: UnloadedRuns,
  edit table: List<Run>,
  edit scratch: Scratch,
) -> Piece? {
  if not runs.fill(edit table, most => source.next(most)) { return none }
  all = source.all
  if take Page.of(all, table, edit scratch) is some(page) { return :page(page) }
  :text(exact_table.text(all, table, (run, spacing) => unloaded_runs.usage(all, run, spacing)))
}

// The gauge knows nothing of loads.
fn loaded_table(edit source: LoadedRuns, edit table: List<Run>) -> Piece? {
  if not runs.fill(edit table, most => source.next(most)) { return none }
  all = source.all
  :text(exact_table.text(all, table, (run, spacing) => loaded_runs.usage(all, run, spacing)))
}
