// The beam formulas, split into a room's side and a timber's, for the SIMD loops. A check passes if
//
//     line load × span × factor ≤ strength × divisor
//
// Each of those fits an Int, so proofs can follow it into a float.
must only panic explicitly

import ./beam { Check, bounce_constant, micro }
import ./rooms { Room }
import ./stock { Timber }
import ./units { Spacing }

pub type Large = Int where 0 <= it <= 1_000_000_000_000_000_000
pub type Pascals = Int where 0 <= it <= 200_000

// The span is raised to the power that the check takes.
pub data Severity { span: Large, factor: Int, divisor: Int }
  where span >= 1 and 0 <= factor <= micro and micro <= divisor <= 3_200_000 * micro

pub inline fn severity(check: Check, room: Room) -> Severity {
  span = room.working_span()
  match check {
    :bending => Severity {
      span: span * span,
      factor: 3 * room.safety_factor.units,
      divisor: 4 * micro,
    }
    :shear => Severity { span, factor: 3 * room.safety_factor.units, divisor: 4 * micro }
    :sag => {
      (limit, per) = beam.sag_limit(room)
      Severity { span: span * span * span * span, factor: 5 * per, divisor: 32 * micro * limit }
    }
    :bounce => Severity {
      span: span * span * span * span,
      factor: room.min_hz.units * room.min_hz.units,
      divisor: 100 * bounce_constant * micro,
    }
  }
}

// The floor's load, which for bounce is only the dead load.
pub inline fn pascals(check: Check, room: Room) -> Pascals {
  room.dead_kpa.units + if check is :bounce { 0 } else { room.live_kpa.units }
}

// It's 0 for a check whose value is missing.
pub inline fn strength(check: Check, timber: Timber) -> Large {
  (area, depth) = (timber.breadth_mm * timber.depth_mm, timber.depth_mm)
  match check {
    :bending => area * depth * (timber.bending_mpa?.units else 0)
    :shear => area * (timber.shear_mpa?.units else 0)
    :sag | :bounce => area * depth * depth * (timber.stiffness_mpa else 0)
  }
}

// The two sides are equal at just the load that the check allows, so their ratio is a true share.
pub proof fn decide_the_check(check: Check, room: Room, timber: Timber, load: Int) {
  require load >= 0, strength(check, timber) > 0

  spec side = severity(check, room)
  claim beam.bears(check, room, timber, load, beam.bare)
    == (load * side.span * side.factor <= strength(check, timber) * side.divisor)

  (l, hz) = (room.working_span(), room.min_hz.units)
  if check is :sag and timber.stiffness_mpa is some(e) {
    (b, d, per) = (timber.breadth_mm, timber.depth_mm, beam.sag_limit(room).1)
    beam.tighter_limit_decides(room, 5 * load * l * l * l * l, 32 * e * b * d * d * d * micro)
    regroups(5 * load * l * l * l * l * per, load, l, 5, per, side)
  }
}

pub proof fn make_the_ratio(check: Check, room: Room, timber: Timber, spacing: Spacing) {
  spec ratio = beam.ratio(check, room, timber, spacing)
  spec side = severity(check, room)
  claim (ratio is none) == (beam.own_weight(timber) is none or strength(check, timber) == 0)
  claim if ratio is some(found) and beam.own_weight(timber) is some(weight) {
    found.demand == (pascals(check, room) * spacing + weight) * side.span * side.factor
      and found.capacity == strength(check, timber) * side.divisor
  }

  if ratio is some(found) and beam.own_weight(timber) is some(weight) {
    (load, l, hz) =
      (pascals(check, room) * spacing + weight, room.working_span(), room.min_hz.units)
    if check is :sag {
      per = beam.sag_limit(room).1
      regroups(found.demand, load, l, 5, per, side)
    }

    if check is :bounce { regroups(found.demand, load, l, hz, hz, side) }
  }
}

proof fn regroups(demand: Int, load: Int, l: Int, a: Int, b: Int, side: Severity) {
  require demand == a * load * l * l * l * l * b, side.span == l * l * l * l, side.factor == a * b
  claim demand == load * side.span * side.factor
}
