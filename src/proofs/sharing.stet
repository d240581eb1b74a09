// Why a load's parts are in range, agree with the textbook, and add up.
part of sharing

// Neither side takes more than stands there, which is `left` of the load's breadth and the rest.
proof fn both_sides(
  before: Int,
  per_before: Int,
  left: Int,
  after: Int,
  per_after: Int,
  whole: Int,
) {
  require 1 <= per_before <= 20_000, 1 <= per_after <= 20_000, 1 <= whole <= 200_000
  require 0 <= before <= left * per_before, 0 <= after <= (whole - left) * per_after
  require before > 0 or after > 0
  claim 1 <= before * per_after + after * per_before <= whole * per_before * per_after
  claim whole * per_before * per_after <= 80_000_000_000_000
}

proof fn even_load_agrees(room: Room, load: Load, newtons: Part, a: Int, b: Int) {
  require load.along_to_mm <= room.span_mm, (a, b) == arms(room, load)

  spec span = room.working_span()
  spec rest = 2 * span - (load.along_to_mm - load.along_from_mm)
  spec (above, below) = (1000 * newtons * (a * b * rest), span * span * span * span)
  claim 0 <= (above + below - 1) / below <= 2000 * newtons
  claim textbook.even_load(room, load, newtons).rounds_up_to((above + below - 1) / below)

  prove 0 <= a * b <= span * span
  prove a * b * rest <= 2 * below
  prove 0 <= above <= 2000 * newtons * below
  found = textbook.even_load(room, load, newtons)
  scale = 16_000_000_000 * 1_000_000_000_000
  prove found.above == scale * above and found.below == scale * below
}

// How much of the load's breadth is before the center.
spec fn passed(load: Load, seat: Seat) -> Int {
  min(2 * load.across_to_mm, seat.center) - min(2 * load.across_from_mm, seat.center)
}

spec fn taken_before(load: Load, seat: Seat) -> (Int, Int) {
  taken(seat.center - 2 * load.across_to_mm, seat.center - 2 * load.across_from_mm, seat.before)
}

spec fn taken_after(load: Load, seat: Seat) -> (Int, Int) {
  taken(2 * load.across_from_mm - seat.center, 2 * load.across_to_mm - seat.center, seat.after)
}

// These newtons are the weight of `above / below` of the load's breadth, or up to `slack` more.
spec fn weighs(newtons: Int, slack: Int, load: Load, above: Int, below: Int) -> Bool {
  whole = 2 * (load.across_to_mm - load.across_from_mm)
  (newtons - slack) * whole * below <= load.weight * above <= newtons * whole * below
}

proof fn part_weighs(load: Load, seat: Seat) {
  spec (before, after) = (taken_before(load, seat), taken_after(load, seat))
  claim weighs(
    part(load, seat),
    1,
    load,
    before.0 * after.1 + after.0 * before.1,
    before.1 * after.1,
  )
}

// Two neighbors take all that stands between their centers.
proof fn neighbors_take_all(load: Load, first: Seat, second: Seat) {
  require first.after > 0, first.after == second.before == second.center - first.center

  spec (after, before) = (taken_after(load, first), taken_before(load, second))
  claim after.1 == before.1
  claim after.0 + before.0 == (passed(load, second) - passed(load, first)) * after.1

  gap = first.after
  start = (2 * load.across_from_mm - first.center).clamp(0, gap)
  end = (2 * load.across_to_mm - first.center).clamp(0, gap)
  prove after.0 == (end - start) * (2 * gap - start - end)
  prove (second.center - 2 * load.across_to_mm).clamp(0, gap) == gap - end
  prove (second.center - 2 * load.across_from_mm).clamp(0, gap) == gap - start
  prove before.0 == (end - start) * (start + end)
  prove passed(load, second) - passed(load, first) == end - start
}

proof fn weights_add(load: Load, so_far: Int, count: Int, above: Int, per: Int, seat: Seat) {
  spec (before, after) = (taken_before(load, seat), taken_after(load, seat))

  require per == before.1, weighs(so_far, count, load, above, per)
  require above + before.0 == passed(load, seat) * per

  claim weighs(
    so_far + part(load, seat),
    count + 1,
    load,
    passed(load, seat) * after.1 + after.0,
    after.1,
  )

  (whole, newtons) = (2 * (load.across_to_mm - load.across_from_mm), part(load, seat))
  part_weighs(load, seat)
  sums_compare(
    so_far * whole,
    newtons * whole,
    load.weight,
    above,
    before.0,
    after.0,
    passed(load, seat),
    per,
    after.1,
  )
  sums_compare(
    (so_far - count) * whole,
    (newtons - 1) * whole,
    load.weight,
    above,
    before.0,
    after.0,
    passed(load, seat),
    per,
    after.1,
  )
}

// (above + before) / per is `whole`, so `per` drops out of the sum.
proof fn sums_compare(
  x: Int,
  y: Int,
  weight: Int,
  above: Int,
  before: Int,
  after: Int,
  whole: Int,
  per: Int,
  next: Int,
) {
  require per > 0, next > 0, above + before == whole * per

  spec (added, sum) = (weight * (before * next + after * per), weight * (whole * next + after))
  claim if x * per >= weight * above and y * per * next >= added { (x + y) * next >= sum }
  claim if x * per <= weight * above and y * per * next <= added { (x + y) * next <= sum }
}

// The first joists take all that's before the last one's center, and its share of what's after.
proof fn carried_so_far(load: Load, width: Width, breadth: Breadth, spacing: Spacing, count: Int) {
  require layout.has_room(width, breadth, spacing)
  require 1 <= count <= layout.joist_count(width, breadth, spacing)

  spec seat = Seat.of(width, breadth, spacing, count - 1)
  spec after = taken_after(load, seat)
  claim weighs(
    carried(load, width, breadth, spacing, count),
    count,
    load,
    passed(load, seat) * after.1 + after.0,
    after.1,
  )

  if count == 1 {
    weights_add(load, 0, 0, 0, 1, seat)
  } else {
    previous = Seat.of(width, breadth, spacing, count - 2)
    earlier = taken_after(load, previous)
    carried_so_far(load, width, breadth, spacing, count - 1)
    neighbors_take_all(load, previous, seat)
    weights_add(
      load,
      carried(load, width, breadth, spacing, count - 1),
      count - 1,
      passed(load, previous) * earlier.1 + earlier.0,
      earlier.1,
      seat,
    )
  }
}

proof fn last_takes_the_rest(load: Load, newtons: Int, count: Int, seat: Seat) {
  spec after = taken_after(load, seat)

  require seat.after == 0,
    weighs(newtons, count, load, passed(load, seat) * after.1 + after.0, after.1)

  claim load.weight <= newtons <= load.weight + count

  prove after.1 == 1
    and passed(load, seat) + after.0 == 2 * (load.across_to_mm - load.across_from_mm)
}
