// Why a load's parts are in range, agree with the textbook, and add up.
part of sharing

// Neither side takes more than stands there, which is `left` of the load's breadth and the rest.
proof fn both_sides(
  before: Int,
  per_before: Int,
  left: Int,
  after: Int,
  per_after: Int,
  whole: Int,
) {
  require 1 <= per_before <= 20_000, 1 <= per_after <= 20_000, 1 <= whole <= 200_000
  require 0 <= before <= left * per_before, 0 <= after <= (whole - left) * per_after
  require before > 0 or after > 0
  claim 1 <= before * per_after + after * per_before <= whole * per_before * per_after
  claim whole * per_before * per_after <= 80_000_000_000_000
}

proof fn even_load_agrees(room: Room, load: Load, newtons: Part, a: Int, b: Int) {
  require load.along_to_mm <= room.span_mm, (a, b) == arms(room, load)

  spec span = room.working_span()
  spec rest = 2 * span - (load.along_to_mm - load.along_from_mm)
  spec (above, below) = (1000 * newtons * (a * b * rest), span * span * span * span)
  claim 0 <= (above + below - 1) / below <= 2000 * newtons
  claim textbook.even_load(room, load, newtons).rounds_up_to((above + below - 1) / below)

  prove 0 <= a * b <= span * span
  prove a * b * rest <= 2 * below
  prove 0 <= above <= 2000 * newtons * below
  found = textbook.even_load(room, load, newtons)
  scale = 16_000_000_000 * 1_000_000_000_000
  prove found.above == scale * above and found.below == scale * below
}

// The bracket in Dunkerley's rule, times 240.
spec fn bracket_of(a: Int, b: Int, c: Int) -> Int {
  15 * a * b * a * b + c * c * (5 * (a * a - 4 * a * b + b * b) + 3 * c * c)
}

proof fn square_is_not_negative(x: Int) { claim x * x >= 0 }

proof fn bracket_is_in_range(a: Int, b: Int, c: Int) {
  require 0 <= a <= 62_000, 0 <= b <= 62_000, 0 <= c <= 30_000
  claim 0 <= bracket_of(a, b, c) <= 1 << 70

  // Three times the bracket is a sum of squares.
  (first, second, third) = (3 * a * b - c * c, c * (a - b), c * c)
  prove 3 * bracket_of(a, b, c) == 5 * first * first + 15 * second * second + 4 * third * third
  square_is_not_negative(first)
  square_is_not_negative(second)
  square_is_not_negative(third)
}

// It's `above / below`, with a factor both above and below the line.
spec fn is_scaled(found: Fraction, scale: Int, above: Int, below: Int) -> Bool {
  scale > 0 and below > 0 and found.above == scale * above and found.below == scale * below
}

// In meters, as the textbook works them out from these half millimeters and millimeters.
spec fn mean_sag_of(a: Int, b: Int, c: Int) -> Fraction {
  textbook.mean_sag(
    Fraction { above: 2000 * a, below: 4_000_000 },
    Fraction { above: 2_000_000 * b, below: 4_000_000_000 },
    Fraction { above: c, below: 1000 },
  )
}

// The textbook doesn't reduce its fractions, so this is left both above and below the line.
spec fn mean_sag_scale() -> Int {
  both_arms = 4_000_000 * 4_000_000_000
  4_000_000 * both_arms * both_arms * both_arms * both_arms * both_arms
}

proof fn mean_sag_agrees(a: Int, b: Int, c: Int) {
  claim mean_sag_of(a, b, c).above == mean_sag_scale() * bracket_of(a, b, c)
  claim mean_sag_of(a, b, c).below == mean_sag_scale() * 240_000_000_000_000
}

spec fn dunkerley_scale() -> Int { 200_000_000_000_000 * mean_sag_scale() }

proof fn dunkerley_agrees(newtons: Int, mean: Fraction, bracket: Int, span: Int) {
  require span > 0, is_scaled(mean, mean_sag_scale(), bracket, 240_000_000_000_000)
  claim is_scaled(
    textbook.dunkerley_load(newtons, mean, Fraction { above: span, below: 1000 }),
    dunkerley_scale(),
    newtons * (1625 * bracket),
    12 * span * (span * span * span * span),
  )
}

spec fn smaller(newtons: Int, c: Int, above: Int, below: Int) -> Int {
  require c > 0, below > 0

  if 1000 * below <= above * c {
    (1000 * newtons).ceil_div(c)
  } else {
    (newtons * above + below - 1) / below
  }
}

// The first is `1000 * newtons / c`, and the second is `newtons * above / below`.
proof fn smaller_rounds_up(
  first: Fraction,
  second: Fraction,
  newtons: Int,
  c: Int,
  above: Int,
  below: Int,
) {
  require newtons >= 0, above >= 0, c > 0, first.above == 1000 * newtons, first.below == c
  require is_scaled(second, dunkerley_scale(), newtons * above, below)

  spec rounded = smaller(newtons, c, above, below)
  claim first.min(second).rounds_up_to(rounded) and 0 <= rounded <= 1000 * newtons

  prove first.is_at_most(second) == (newtons == 0 or 1000 * below <= above * c)
  prove first.rounds_up_to((1000 * newtons).ceil_div(c))
  prove second.rounds_up_to((newtons * above + below - 1) / below)
  prove if 1000 * below > above * c { newtons * above <= 1000 * newtons * below }
}

proof fn bounce_load_agrees(
  room: Room,
  load: Load,
  newtons: Part,
  a: Int,
  b: Int,
  above: Int,
  below: Int,
) {
  spec (span, c) = (room.working_span(), load.along_to_mm - load.along_from_mm)

  require (a, b) == arms(room, load), above >= 0, above == 1625 * bracket_of(a, b, c)
  require below == 12 * span * (span * span * span * span)

  claim textbook.bounce_load(room, load, newtons).rounds_up_to(smaller(newtons, c, above, below))
  claim 0 <= smaller(newtons, c, above, below) <= 1000 * newtons

  mean = mean_sag_of(a, b, c)
  first = Fraction { above: 1000 * newtons, below: c }
  second = textbook.dunkerley_load(newtons, mean, Fraction { above: span, below: 1000 })
  prove textbook.bounce_load(room, load, newtons) == first.min(second)

  mean_sag_agrees(a, b, c)
  dunkerley_agrees(newtons, mean, bracket_of(a, b, c), span)
  smaller_rounds_up(first, second, newtons, c, above, below)
}

// How much of the load's breadth is before the center.
spec fn passed(load: Load, seat: Seat) -> Int {
  min(2 * load.across_to_mm, seat.center) - min(2 * load.across_from_mm, seat.center)
}

spec fn taken_before(load: Load, seat: Seat) -> (Int, Int) {
  taken(seat.center - 2 * load.across_to_mm, seat.center - 2 * load.across_from_mm, seat.before)
}

spec fn taken_after(load: Load, seat: Seat) -> (Int, Int) {
  taken(2 * load.across_from_mm - seat.center, 2 * load.across_to_mm - seat.center, seat.after)
}

// These newtons are the weight of `above / below` of the load's breadth, or up to `slack` more.
spec fn weighs(newtons: Int, slack: Int, load: Load, above: Int, below: Int) -> Bool {
  whole = 2 * (load.across_to_mm - load.across_from_mm)
  (newtons - slack) * whole * below <= load.weight * above <= newtons * whole * below
}

proof fn part_weighs(load: Load, seat: Seat) {
  spec (before, after) = (taken_before(load, seat), taken_after(load, seat))
  claim weighs(
    part(load, seat),
    1,
    load,
    before.0 * after.1 + after.0 * before.1,
    before.1 * after.1,
  )
}

// Two neighbors take all that stands between their centers.
proof fn neighbors_take_all(load: Load, first: Seat, second: Seat) {
  require first.after > 0, first.after == second.before == second.center - first.center

  spec (after, before) = (taken_after(load, first), taken_before(load, second))
  claim after.1 == before.1
  claim after.0 + before.0 == (passed(load, second) - passed(load, first)) * after.1

  gap = first.after
  start = (2 * load.across_from_mm - first.center).clamp(0, gap)
  end = (2 * load.across_to_mm - first.center).clamp(0, gap)
  prove after.0 == (end - start) * (2 * gap - start - end)
  prove (second.center - 2 * load.across_to_mm).clamp(0, gap) == gap - end
  prove (second.center - 2 * load.across_from_mm).clamp(0, gap) == gap - start
  prove before.0 == (end - start) * (start + end)
  prove passed(load, second) - passed(load, first) == end - start
}

proof fn weights_add(load: Load, so_far: Int, count: Int, above: Int, per: Int, seat: Seat) {
  spec (before, after) = (taken_before(load, seat), taken_after(load, seat))

  require per == before.1, weighs(so_far, count, load, above, per)
  require above + before.0 == passed(load, seat) * per

  claim weighs(
    so_far + part(load, seat),
    count + 1,
    load,
    passed(load, seat) * after.1 + after.0,
    after.1,
  )

  (whole, newtons) = (2 * (load.across_to_mm - load.across_from_mm), part(load, seat))
  part_weighs(load, seat)
  sums_compare(
    so_far * whole,
    newtons * whole,
    load.weight,
    above,
    before.0,
    after.0,
    passed(load, seat),
    per,
    after.1,
  )
  sums_compare(
    (so_far - count) * whole,
    (newtons - 1) * whole,
    load.weight,
    above,
    before.0,
    after.0,
    passed(load, seat),
    per,
    after.1,
  )
}

// (above + before) / per is `whole`, so `per` drops out of the sum.
proof fn sums_compare(
  x: Int,
  y: Int,
  weight: Int,
  above: Int,
  before: Int,
  after: Int,
  whole: Int,
  per: Int,
  next: Int,
) {
  require per > 0, next > 0, above + before == whole * per

  spec (added, sum) = (weight * (before * next + after * per), weight * (whole * next + after))
  claim if x * per >= weight * above and y * per * next >= added { (x + y) * next >= sum }
  claim if x * per <= weight * above and y * per * next <= added { (x + y) * next <= sum }
}

// The first joists take all that's before the last one's center, and its part of what's after.
proof fn carried_so_far(load: Load, width: Width, breadth: Breadth, spacing: Spacing, count: Int) {
  require layout.has_room(width, breadth, spacing)
  require 1 <= count <= layout.joist_count(width, breadth, spacing)

  spec seat = Seat.of(width, breadth, spacing, count - 1)
  spec after = taken_after(load, seat)
  claim weighs(
    carried(load, width, breadth, spacing, count),
    count,
    load,
    passed(load, seat) * after.1 + after.0,
    after.1,
  )

  if count == 1 {
    weights_add(load, 0, 0, 0, 1, seat)
  } else {
    previous = Seat.of(width, breadth, spacing, count - 2)
    earlier = taken_after(load, previous)
    carried_so_far(load, width, breadth, spacing, count - 1)
    neighbors_take_all(load, previous, seat)
    weights_add(
      load,
      carried(load, width, breadth, spacing, count - 1),
      count - 1,
      passed(load, previous) * earlier.1 + earlier.0,
      earlier.1,
      seat,
    )
  }
}

proof fn last_takes_the_rest(load: Load, newtons: Int, count: Int, seat: Seat) {
  spec after = taken_after(load, seat)

  require seat.after == 0,
    weighs(newtons, count, load, passed(load, seat) * after.1 + after.0, after.1)

  claim load.weight <= newtons <= load.weight + count

  prove after.1 == 1
    and passed(load, seat) + after.0 == 2 * (load.across_to_mm - load.across_from_mm)
}
