// The plain version of the beam formulas, for one simply supported joist under an even load. It
// works in whole numbers, so a joist that's a hair over a limit fails.
//
// Below, L is the working span, b the breadth and d the depth, all in mm. A line load w is in
// millionths of a newton per mm, which is what pascals times millimeters give.
must only panic explicitly

part proofs/beam

import ./rooms { Room, Spacing }
import ./stock { Timber }
import ./textbook { Fraction }

pub table Check | title: Str | concern: Str {
  bending       | "Bending"  | "strength (bending)"
  shear         | "Shear"    | "strength (shear)"
  sag           | "Sag"      | "sag"
  bounce        | "Bounce"   | "bounce"
}

pub const micro = 1_000_000

// π² g / 48 with g in mm/s², which is 2017.1, rounded down to be on the safe side.
pub const bounce_constant = 2017

// What a check asks of a joist and what the joist can give, in the same unit. The limit leaves room
// to multiply by a thousand.
pub data Ratio { demand: i128, capacity: i128 }
  where 0 <= demand < 1 << 116 and 0 < capacity < 1 << 116

pub fn Ratio.is_within(self) -> Bool { @demand <= @capacity }

// This rounds up, so it's over 1000 exactly when the check fails.
pub fn Ratio.per_mille(self) -> i128 {
  claim (result - 1) * @capacity < 1000 * @demand <= result * @capacity
  claim result >= 0 and (result <= 1000) == @is_within()

  (1000 * @demand + @capacity - 1) / @capacity
}

pub type Weight = Int where 1 <= it <= 40_000_000

// The joist's own weight as a line load, rounded up.
pub fn own_weight(timber: Timber) -> Weight? {
  density = try timber.density_kg_m3
  (density * 981 * timber.breadth_mm * timber.depth_mm).ceil_div(100_000)
}

// The tighter of a room's limits on sag, in mm, as a numerator and a denominator.
pub fn sag_limit(room: Room) -> (Int, Int) {
  span = room.working_span()
  if room.max_sag_mm is some(most) and most.units * room.sag_ratio < 100 * span {
    return (most.units, 100)
  }

  (span, room.sag_ratio)
}

// Returns none if the check needs a value that the supplier left out.
pub fn ratio(check: Check, room: Room, timber: Timber, spacing: Spacing) -> Ratio? {
  claim holds(check, room, timber, spacing) == (result is some(found) and found.is_within())

  span = i128(room.working_span())
  breadth = i128(timber.breadth_mm)
  depth = i128(timber.depth_mm)
  dead = i128(room.dead_kpa.units * spacing + try own_weight(timber))
  load = dead + room.live_kpa.units * spacing

  // With the load named, what's left is to match two products.
  prove holds(check, room, timber, spacing)
    == bears(check, room, timber, if check is :bounce { dead } else { load })

  match check {
    // The stress, (w L² / 8) / (b d² / 6), times the safety factor.
    :bending => Ratio {
      demand: 3 * load * span * span * room.safety_factor.units,
      capacity: 4 * breadth * depth * depth * (try timber.bending_mpa).units * micro,
    }
    // The stress, 1.5 (w L / 2) / (b d), times the safety factor.
    :shear => Ratio {
      demand: 3 * load * span * room.safety_factor.units,
      capacity: 4 * breadth * depth * (try timber.shear_mpa).units * micro,
    }
    // The sag is 5 w L⁴ / (384 E I), where I is b d³ / 12.
    :sag => {
      (limit, per) = sag_limit(room)
      stiffness = try timber.stiffness_mpa
      above = 5 * load * span * span * span * span
      below = 32 * breadth * depth * depth * depth * stiffness * micro
      prove bears(:sag, room, timber, load) == sag_is_allowed(room, above, below)
      proof tighter_limit_decides(room, above, below)
      Ratio { demand: above * per, capacity: limit * below }
    }
    // The frequency is π / (2 L²) √(E I g / w) under the dead load. Its square is compared, so that
    // this ratio goes with stiffness as the one for sag does.
    :bounce => Ratio {
      demand: dead * span * span * span * span * room.min_hz.units * room.min_hz.units,
      capacity: breadth * depth * depth * depth * (try timber.stiffness_mpa) * bounce_constant * 100
        * micro,
    }
  }
}

fn meets(check: Check, room: Room, timber: Timber, spacing: Spacing) -> Bool {
  ratio(check, room, timber, spacing) is some(found) and found.is_within()
}

pub fn passes(room: Room, timber: Timber, spacing: Spacing) -> Bool {
  claim result == carries(room, timber, spacing)
  claim if result { timber.has_every_value() }

  meets(:bending, room, timber, spacing)
    and meets(:shear, room, timber, spacing)
    and meets(:sag, room, timber, spacing)
    and meets(:bounce, room, timber, spacing)
}

// How much of one limit a joist uses, in thousandths.
pub spec fn share(check: Check, room: Room, timber: Timber, spacing: Spacing) -> i128? {
  (try ratio(check, room, timber, spacing)).per_mille()
}

// How much of each limit a joist uses, in thousandths, in the order of Check's cases.
pub data Usage { per_mille: List<i128?> } where per_mille.size == 4

pub fn usage(room: Room, timber: Timber, spacing: Spacing) -> Usage {
  claim never panics
  claim every check: Check {
    result.per_mille[Int(check)] == share(check, room, timber, spacing)
  }

  Usage {
    per_mille: Check.all.map(check => ratio(check, room, timber, spacing).map(r => r.per_mille())),
  }
}

// The check that's nearest its limit or furthest over it, and the first of them in a tie. With a
// value missing, nobody can say which that is.
pub fn Usage.governing(self) -> Check? {
  claim (result is none) == @per_mille.has(none)
  claim if result is some(worst) {
    every k in 0..4 {
      (share, most) = (@per_mille[k] else 0, @per_mille[Int(worst)] else 0)
      if k < Int(worst) { share < most } else { share <= most }
    }
  }

  var worst = Check.bending
  for check in Check.all {
    if (try @per_mille[Int(check)]) > (try @per_mille[Int(worst)]) { worst = check }
  }

  worst
}

// The four checks with their divisions multiplied out. They share no arithmetic with the code
// above, but they do share its units, so two lemmas below tie them to textbook.stet.
pub spec fn carries(room: Room, timber: Timber, spacing: Int) -> Bool {
  holds(:bending, room, timber, spacing)
    and holds(:shear, room, timber, spacing)
    and holds(:sag, room, timber, spacing)
    and holds(:bounce, room, timber, spacing)
}

spec fn holds(check: Check, room: Room, timber: Timber, spacing: Int) -> Bool {
  density = timber.density_kg_m3 else return false
  dead = room.dead_kpa.units * spacing + weight(timber, density)
  bears(
    check,
    room,
    timber,
    if check is :bounce { dead } else { dead + room.live_kpa.units * spacing },
  )
}

spec fn weight(timber: Timber, density: Int) -> Int {
  (density * 981 * timber.breadth_mm * timber.depth_mm + 99_999) / 100_000
}

// Whether the joist passes one check under a line load of w.
pub spec fn bears(check: Check, room: Room, timber: Timber, w: Int) -> Bool {
  (l, b, d) = (room.span_mm + room.bearing_mm, timber.breadth_mm, timber.depth_mm)
  (factor, hz) = (room.safety_factor.units, room.min_hz.units)
  match check {
    :bending => timber.bending_mpa is some(strength)
      and factor * w * l * l * 6 <= strength.units * 8 * b * d * d * 1_000_000
    :shear => timber.shear_mpa is some(strength)
      and factor * 3 * w * l <= strength.units * 4 * b * d * 1_000_000
    :sag => timber.stiffness_mpa is some(e)
      and sag_is_allowed(room, 5 * w * l * l * l * l, 32 * e * b * d * d * d * 1_000_000)
    :bounce => timber.stiffness_mpa is some(e)
      and hz * hz * l * l * l * l * w <= 100 * 2017 * e * b * d * d * d * 1_000_000
  }
}

// Whether a sag of above / below mm is within both of a room's limits.
spec fn sag_is_allowed(room: Room, above: Int, below: Int) -> Bool {
  above * room.sag_ratio <= (room.span_mm + room.bearing_mm) * below
    and if room.max_sag_mm is some(most) { above * 100 <= most.units * below } else { true }
}

pub proof fn tighter_limit_decides(room: Room, above: Int, below: Int) {
  require above >= 0, below > 0
  claim sag_is_allowed(room, above, below)
    == (above * sag_limit(room).1 <= sag_limit(room).0 * below)
}

// The checks are made at the full spacing, so the closer joists by the last wall mustn't be worse
// off.
pub proof fn closer_is_safe(room: Room, timber: Timber, wide: Spacing, close: Spacing) {
  require close <= wide, carries(room, timber, wide)
  claim carries(room, timber, close)

  if timber.density_kg_m3 is some(density) {
    (dead, live) = (room.dead_kpa.units, room.live_kpa.units)
    (light, heavy) = (dead * close + weight(timber, density), dead * wide + weight(timber, density))
    lighter_is_safe(room, timber, light, heavy)
    lighter_is_safe(room, timber, light + live * close, heavy + live * wide)
  }
}

// No slip in a unit or a constant lets a weak joist through.
pub proof fn passing_is_safe(room: Room, timber: Timber, spacing: Spacing) {
  require carries(room, timber, spacing)
  claim textbook.is_safe(room, timber, spacing, textbook.exact())

  if timber.density_kg_m3 is some(density) {
    dead = textbook.dead_load(room, timber, density, spacing, textbook.exact())
    w = room.dead_kpa.units * spacing + weight(timber, density)
    (load, full) = (textbook.full_load(room, spacing, dead), w + room.live_kpa.units * spacing)
    bending_agrees(room, timber, load, full)
    shear_agrees(room, timber, load, full)
    sag_agrees(room, timber, load, full)
    bounce_agrees(room, timber, dead, w)
  }
}

// Nor does one turn down a joist that has anything to spare.
pub proof fn safe_passes(room: Room, timber: Timber, spacing: Spacing) {
  require textbook.is_safe(room, timber, spacing, textbook.cautious())
  claim carries(room, timber, spacing)

  if timber.density_kg_m3 is some(density) {
    dead = textbook.dead_load(room, timber, density, spacing, textbook.cautious())
    w = room.dead_kpa.units * spacing + weight(timber, density)
    (load, full) = (textbook.full_load(room, spacing, dead), w + room.live_kpa.units * spacing)
    bending_agrees(room, timber, load, full)
    shear_agrees(room, timber, load, full)
    sag_agrees(room, timber, load, full)
    bounce_agrees(room, timber, dead, w)
  }
}
