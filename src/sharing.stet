// Shares a room's loads among its joists by the lever rule, and says what that adds to each one's
// checks. Lengths here are in half millimeters, so that a center or a middle is a whole number.
must only panic explicitly

part proofs/sharing

import ./beam { Duty }
import ./layout { Index }
import ./rooms { Load, Room }
import ./stock { Breadth }
import ./textbook { Fraction }
import ./units { Spacing, Width }

// From a joist's center to its neighbor's, or 0 if there's only the wall on that side.
type Gap = Int where 0 <= it <= 10_000

pub data Seat { center: Int, before: Gap, after: Gap } where 0 <= center <= 200_000

pub fn Seat.of(width: Width, breadth: Breadth, spacing: Spacing, index: Index) -> Seat {
  require layout.has_room(width, breadth, spacing), index < width

  mark = layout.mark(width, breadth, spacing, index)
  Seat {
    center: 2 * mark + breadth,
    before: 2 * (mark - layout.mark(width, breadth, spacing, max(index - 1, 0))),
    after: 2 * (layout.mark(width, breadth, spacing, index + 1) - mark),
  }
}

// Whether any of the load stands between the neighbors' centers.
pub fn Seat.is_under(self, load: Load) -> Bool {
  (@before == 0 or 2 * load.across_to_mm > @center - @before)
    and (@after == 0 or 2 * load.across_from_mm < @center + @after)
}

type Offset = Int where -200_000 <= it <= 200_000

// How much of a load's breadth a joist takes from one side of its center, as a numerator and a
// denominator. The load's edges are measured toward that side.
fn taken(near: Offset, far: Offset, gap: Gap) -> (Int, Int) {
  require near < far
  claim 1 <= result.1 <= 20_000 and 0 <= result.0 <= (max(far, 0) - max(near, 0)) * result.1
  claim (result.0 > 0) == (far > 0 and (gap == 0 or near < gap))

  if gap == 0 { return (max(far, 0) - max(near, 0), 1) }

  // The stretch that's in this gap acts at its own middle.
  (start, end) = (near.clamp(0, gap), far.clamp(0, gap))
  ((end - start) * (2 * gap - start - end), 2 * gap)
}

// In newtons.
pub type Part = Int where 0 <= it <= 100_000

pub fn part(load: Load, seat: Seat) -> Part {
  claim never panics
  claim (result > 0) == seat.is_under(load)

  if not seat.is_under(load) { return 0 }
  (first, last) = (2 * load.across_from_mm, 2 * load.across_to_mm)
  (before, per_before) = taken(seat.center - last, seat.center - first, seat.before)
  (after, per_after) = taken(first - seat.center, last - seat.center, seat.after)
  proof both_sides(
    before,
    per_before,
    max(seat.center - first, 0) - max(seat.center - last, 0),
    after,
    per_after,
    last - first,
  )
  (above, below) =
    (before * per_after + after * per_before, (last - first) * per_before * per_after)
  (load.weight * above).ceil_div(below)
}

// The parts of a load that the first `count` joists take.
pub spec fn carried(
  load: Load,
  width: Width,
  breadth: Breadth,
  spacing: Spacing,
  count: Int,
) -> Int {
  require layout.has_room(width, breadth, spacing), 0 <= count <= width

  if count == 0 { return 0 }
  carried(load, width, breadth, spacing, count - 1)
    + part(load, Seat.of(width, breadth, spacing, count - 1))
}

// A load's parts add up to at least its weight, and to at most a newton more for each joist.
pub proof fn no_weight_is_lost(load: Load, width: Width, breadth: Breadth, spacing: Spacing) {
  require layout.has_room(width, breadth, spacing)

  spec count = layout.joist_count(width, breadth, spacing)
  claim load.weight <= carried(load, width, breadth, spacing, count) <= load.weight + count

  carried_so_far(load, width, breadth, spacing, count)
  last_takes_the_rest(
    load,
    carried(load, width, breadth, spacing, count),
    count,
    Seat.of(width, breadth, spacing, count - 1),
  )
}

// From the middle of each bearing to the middle of a load.
fn arms(room: Room, load: Load) -> (Int, Int) {
  first = room.bearing_mm + load.along_from_mm + load.along_to_mm
  (first, 2 * room.working_span() - first)
}

// In N/m. The four in the formula cancels the halves of the two arms.
fn even_load(room: Room, load: Load, newtons: Part) -> Int {
  require load.along_to_mm <= room.span_mm
  claim never panics
  claim textbook.even_load(room, load, newtons).rounds_up_to(result)
  claim 0 <= result <= 2000 * newtons

  ((a, b), span) = (arms(room, load), room.working_span())
  above = i128(1000 * newtons) * (a * b * (2 * span - (load.along_to_mm - load.along_from_mm)))
  below = span * span * span * span
  proof even_load_agrees(room, load, newtons, a, b)
  Int((above + below - 1) / below)
}

// In N/m. P / c and Dunkerley's rule are each on the safe side, so it takes the smaller.
fn bounce_load(room: Room, load: Load, newtons: Part) -> Int {
  require load.along_to_mm <= room.span_mm
  claim never panics
  claim textbook.bounce_load(room, load, newtons).rounds_up_to(result)
  claim 0 <= result <= 1000 * newtons

  ((a, b), span) = (arms(room, load), room.working_span())
  length = load.along_to_mm - load.along_from_mm

  // The bracket in Dunkerley's rule is multiplied by 240, and 1000 times 32.5 / 240 is 1625 / 12.
  bracket = 15 * i128(a * b * a * b)
    + i128(length * length) * (5 * (a * a - 4 * a * b + b * b) + 3 * length * length)
  proof bracket_is_in_range(a, b, length)
  (above, below) = (1625 * bracket, 12 * span * i128(span * span * span * span))
  proof bounce_load_agrees(room, load, newtons, a, b, above, below)
  rounded = if 1000 * below <= above * length {
    (1000 * newtons).ceil_div(length)
  } else {
    Int((newtons * above + below - 1) / below)
  }

  prove rounded == smaller(newtons, length, above, below)
  rounded
}

// In newtons.
fn reaction(room: Room, load: Load, newtons: Part) -> Int {
  require load.along_to_mm <= room.span_mm
  claim textbook.reaction(room, load, newtons).rounds_up_to(result)
  claim 0 <= result <= newtons

  (a, b) = arms(room, load)
  (newtons * max(a, b)).ceil_div(2 * room.working_span())
}

// The sum of one joist's parts, and what they ask of it alone.
pub data Burden { newtons: Size = 0, duty: Duty = beam.bare }

pub fn burden(room: Room, seat: Seat) -> Burden {
  claim never panics
  claim result.newtons == room.loads.sum(load => part(load, seat)) and result.duty.plies == 1
  claim result.duty.line_load == room.loads.sum(load => even_load(room, load, part(load, seat)))
  claim result.duty.bounce_load == room.loads.sum(load => bounce_load(room, load, part(load, seat)))
  claim result.duty.force == room.loads.sum(load => reaction(room, load, part(load, seat)))

  var total = 0, line_load = 0, bouncing = 0, force = 0
  for load in room.loads {
    newtons = part(load, seat)
    if newtons == 0 { continue }
    total += newtons
    line_load += even_load(room, load, newtons)
    bouncing += bounce_load(room, load, newtons)
    force += reaction(room, load, newtons)
  }

  Burden { newtons: total, duty: Duty { line_load, bounce_load: bouncing, force } }
}
