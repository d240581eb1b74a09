// The plain version of the beam formulas, for a simply supported joist or pair under an even load.
// It works in whole numbers, so a joist that's a hair over a limit fails.
//
// Below, L is the working span, b the breadth and d the depth, all in mm. A line load w is in
// millionths of a newton per mm, which is what pascals times millimeters give.
must only panic explicitly

part proofs/beam

import ./rooms { Room }
import ./stock { Timber }
import ./textbook { Fraction }
import ./units { Spacing }

pub table Check | title: Str | concern: Str {
  bending       | "Bending"  | "strength (bending)"
  shear         | "Shear"    | "strength (shear)"
  sag           | "Sag"      | "sag"
  bounce        | "Bounce"   | "bounce"
}

pub const micro = 1_000_000

// π² g / 48 with g in mm/s², which is 2017.1, rounded down to be on the safe side.
pub const bounce_constant = 2017

// A joist alone, or with its twin.
pub type Plies = Int where 1 <= it <= 2

// In N/m and in newtons, up to the most that a room's loads can add.
type LineLoad = Int where 0 <= it <= 20_000_000_000
type Force = Int where 0 <= it <= 10_000_000

// What a joist carries besides the floor, and whether a twin helps it.
pub data Duty {
  line_load: LineLoad = 0,    // This is added to the dead load for bending and sag.
  bounce_load: LineLoad = 0,  // This is added to it for bounce.
  force: Force = 0,           // This is added to the shear force.
  plies: Plies = 1,
}

// A single joist that carries only the floor.
pub const bare = Duty {}

// What a check asks of a joist and what the joist can give, in the same unit. The limits leave room
// to multiply the capacity, or the quotient, by a thousand.
pub data Ratio { demand: i128, capacity: i128 }
  where 0 <= demand < 1 << 125 and micro <= capacity < 1 << 116

pub fn Ratio.is_within(self) -> Bool { @demand <= @capacity }

// This rounds up, so it's over 1000 exactly when the check fails.
pub fn Ratio.per_mille(self) -> i128 {
  claim (result - 1) * @capacity < 1000 * @demand <= result * @capacity
  claim result >= 0 and (result <= 1000) == @is_within()

  (whole, rest) = (@demand / @capacity, @demand % @capacity)
  1000 * whole + (1000 * rest + @capacity - 1) / @capacity
}

pub type Weight = Int where 1 <= it <= 40_000_000

// The joist's own weight as a line load, rounded up.
pub fn own_weight(timber: Timber) -> Weight? {
  density = try timber.density_kg_m3
  (density * 981 * timber.breadth_mm * timber.depth_mm).ceil_div(100_000)
}

// The tighter of a room's limits on sag, in mm, as a numerator and a denominator.
pub fn sag_limit(room: Room) -> (Int, Int) {
  span = room.working_span()
  if room.max_sag_mm is some(most) and most.units * room.sag_ratio < 100 * span {
    return (most.units, 100)
  }

  (span, room.sag_ratio)
}

// Returns none if the check needs a value that the supplier left out.
pub inline fn ratio(
  check: Check,
  room: Room,
  timber: Timber,
  spacing: Spacing,
  duty: Duty = bare,
) -> Ratio? {
  claim holds(check, room, timber, spacing, duty) == (result is some(found) and found.is_within())

  span = i128(room.working_span())
  breadth = i128(duty.plies * timber.breadth_mm)
  depth = i128(timber.depth_mm)
  added = match check {
    :bending | :sag => 1000 * duty.line_load
    :shear => 0
    :bounce => 1000 * duty.bounce_load
  }

  dead = i128(room.dead_kpa.units * spacing + duty.plies * (try own_weight(timber)) + added)
  load = dead + room.live_kpa.units * spacing

  // With the load named, what's left is to match two products.
  prove holds(check, room, timber, spacing, duty)
    == bears(check, room, timber, if check is :bounce { dead } else { load }, duty)

  match check {
    // The stress, (w L² / 8) / (b d² / 6), times the safety factor.
    :bending => Ratio {
      demand: 3 * load * span * span * room.safety_factor.units,
      capacity: 4 * breadth * depth * depth * (try timber.bending_mpa).units * micro,
    }
    // The stress, 1.5 (w L / 2 + force) / (b d), times the safety factor.
    :shear => Ratio {
      demand: 3 * (load * span + 2 * micro * duty.force) * room.safety_factor.units,
      capacity: 4 * breadth * depth * (try timber.shear_mpa).units * micro,
    }
    // The sag is 5 w L⁴ / (384 E I), where I is b d³ / 12.
    :sag => {
      (limit, per) = sag_limit(room)
      stiffness = try timber.stiffness_mpa
      above = 5 * load * span * span * span * span
      below = 32 * breadth * depth * depth * depth * stiffness * micro
      prove bears(:sag, room, timber, load, duty) == sag_is_allowed(room, above, below)
      proof tighter_limit_decides(room, above, below)
      Ratio { demand: above * per, capacity: limit * below }
    }
    // The frequency is π / (2 L²) √(E I g / w) under the dead load. Its square is compared, so that
    // this ratio goes with stiffness as the one for sag does.
    :bounce => Ratio {
      demand: dead * span * span * span * span * room.min_hz.units * room.min_hz.units,
      capacity: breadth * depth * depth * depth * (try timber.stiffness_mpa) * bounce_constant * 100
        * micro,
    }
  }
}

inline fn meets(check: Check, room: Room, timber: Timber, spacing: Spacing, duty: Duty) -> Bool {
  ratio(check, room, timber, spacing, duty) is some(found) and found.is_within()
}

// This is inlined all the way down, so that the four checks share their work.
pub inline fn passes(room: Room, timber: Timber, spacing: Spacing, duty: Duty = bare) -> Bool {
  claim result == carries(room, timber, spacing, duty)
  claim if result { timber.has_every_value() }

  meets(:bending, room, timber, spacing, duty)
    and meets(:shear, room, timber, spacing, duty)
    and meets(:sag, room, timber, spacing, duty)
    and meets(:bounce, room, timber, spacing, duty)
}

// How much of one limit a joist uses, in thousandths.
pub spec fn share(check: Check, room: Room, timber: Timber, spacing: Spacing, duty: Duty) -> i128? {
  (try ratio(check, room, timber, spacing, duty)).per_mille()
}

// How much of each limit a joist uses, in thousandths, in the order of Check's cases.
pub data Usage { per_mille: List<i128?> } where per_mille.size == 4

pub fn usage(room: Room, timber: Timber, spacing: Spacing, duty: Duty = bare) -> Usage {
  claim never panics
  claim every check: Check {
    result.per_mille[Int(check)] == share(check, room, timber, spacing, duty)
  }

  Usage {
    per_mille: Check.all.map(
      check => ratio(check, room, timber, spacing, duty).map(r => r.per_mille())
    ),
  }
}

// The check that's nearest its limit or furthest over it, and the first of them in a tie. With a
// value missing, nobody can say which that is.
pub fn Usage.governing(self) -> Check? {
  claim (result is none) == @per_mille.has(none)
  claim if result is some(worst) {
    every k in 0..4 {
      (share, most) = (@per_mille[k] else 0, @per_mille[Int(worst)] else 0)
      if k < Int(worst) { share < most } else { share <= most }
    }
  }

  var worst = Check.bending
  for check in Check.all {
    if (try @per_mille[Int(check)]) > (try @per_mille[Int(worst)]) { worst = check }
  }

  worst
}

// The four checks with their divisions multiplied out. They share no arithmetic with the code
// above, but they do share its units, so two lemmas below tie them to textbook.stet.
pub spec fn carries(room: Room, timber: Timber, spacing: Int, duty: Duty) -> Bool {
  holds(:bending, room, timber, spacing, duty)
    and holds(:shear, room, timber, spacing, duty)
    and holds(:sag, room, timber, spacing, duty)
    and holds(:bounce, room, timber, spacing, duty)
}

spec fn holds(check: Check, room: Room, timber: Timber, spacing: Int, duty: Duty) -> Bool {
  density = timber.density_kg_m3 else return false
  dead = room.dead_kpa.units * spacing + duty.plies * weight(timber, density)
  full = dead + room.live_kpa.units * spacing
  w = match check {
    :bending | :sag => full + 1000 * duty.line_load
    :shear => full
    :bounce => dead + 1000 * duty.bounce_load
  }

  bears(check, room, timber, w, duty)
}

spec fn weight(timber: Timber, density: Int) -> Int {
  (density * 981 * timber.breadth_mm * timber.depth_mm + 99_999) / 100_000
}

// Whether the joist passes one check under a line load of w, which has the duty's in it.
pub spec fn bears(check: Check, room: Room, timber: Timber, w: Int, duty: Duty) -> Bool {
  (l, b, d) = (room.span_mm + room.bearing_mm, duty.plies * timber.breadth_mm, timber.depth_mm)
  (factor, hz) = (room.safety_factor.units, room.min_hz.units)
  match check {
    :bending => timber.bending_mpa is some(strength)
      and factor * w * l * l * 6 <= strength.units * 8 * b * d * d * 1_000_000
    :shear => timber.shear_mpa is some(strength)
      and factor * 3 * (w * l + duty.force * 2_000_000) <= strength.units * 4 * b * d * 1_000_000
    :sag => timber.stiffness_mpa is some(e)
      and sag_is_allowed(room, 5 * w * l * l * l * l, 32 * e * b * d * d * d * 1_000_000)
    :bounce => timber.stiffness_mpa is some(e)
      and hz * hz * l * l * l * l * w <= 100 * 2017 * e * b * d * d * d * 1_000_000
  }
}

// Whether a sag of above / below mm is within both of a room's limits.
spec fn sag_is_allowed(room: Room, above: Int, below: Int) -> Bool {
  above * room.sag_ratio <= (room.span_mm + room.bearing_mm) * below
    and if room.max_sag_mm is some(most) { above * 100 <= most.units * below } else { true }
}

pub proof fn tighter_limit_decides(room: Room, above: Int, below: Int) {
  require above >= 0, below > 0
  claim sag_is_allowed(room, above, below)
    == (above * sag_limit(room).1 <= sag_limit(room).0 * below)
}

// The checks are made at the full spacing, so the closer joists by the last wall mustn't be worse
// off.
pub proof fn closer_is_safe(room: Room, timber: Timber, wide: Spacing, close: Spacing, duty: Duty) {
  require close <= wide, carries(room, timber, wide, duty)
  claim carries(room, timber, close, duty)

  if timber.density_kg_m3 is some(density) {
    (dead, live) = (room.dead_kpa.units, room.live_kpa.units)
    (own, added) = (duty.plies * weight(timber, density), 1000 * duty.line_load)
    bouncing = 1000 * duty.bounce_load
    (light, heavy) = (dead * close + own, dead * wide + own)
    lighter_is_safe(room, timber, light + bouncing, heavy + bouncing, duty)
    lighter_is_safe(room, timber, light + live * close, heavy + live * wide, duty)
    lighter_is_safe(room, timber, light + live * close + added, heavy + live * wide + added, duty)
  }
}

// No slip in a unit or a constant lets a weak joist through.
pub proof fn passing_is_safe(room: Room, timber: Timber, spacing: Spacing, duty: Duty) {
  require carries(room, timber, spacing, duty)
  claim textbook.is_safe(room, timber, spacing, duty, textbook.exact())

  if timber.density_kg_m3 is some(density) {
    dead = textbook.dead_load(room, timber, density, spacing, duty, textbook.exact())
    w = room.dead_kpa.units * spacing + duty.plies * weight(timber, density)
    prove 100_000 * weight(timber, density) >= density * 981 * timber.breadth_mm * timber.depth_mm
    prove is_lighter(dead, w) by { cases duty.plies }
    all_agree(room, timber, spacing, duty, dead, w)
  }
}

// Nor does one turn down a joist that has anything to spare.
pub proof fn safe_passes(room: Room, timber: Timber, spacing: Spacing, duty: Duty) {
  require textbook.is_safe(room, timber, spacing, duty, textbook.cautious())
  claim carries(room, timber, spacing, duty)

  if timber.density_kg_m3 is some(density) {
    dead = textbook.dead_load(room, timber, density, spacing, duty, textbook.cautious())
    w = room.dead_kpa.units * spacing + duty.plies * weight(timber, density)
    prove is_heavier(dead, w)
    all_agree(room, timber, spacing, duty, dead, w)
  }
}
