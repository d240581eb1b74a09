// Why the screen's floats never turn down a joist that passes.
part of screen

type LineLoad = Int where 1 <= it <= 1_040_000_000

// The float for the most line load that a check allows is hardly less than one that it does allow.
spec fn is_enough(most: F32, load: LineLoad) -> Bool {
  F64(load) * 0.999_999 <= F64(most) and most <= 3e27
}

proof fn quotient_is_enough(side: Severity, strength: Large, load: LineLoad, product: Large) {
  require side.factor >= 1, strength >= 1, product == load * side.factor
  require side.span * product <= strength * side.divisor
  claim F64(load) * 0.999_999_999
    <= F64(strength) * (F64(side.divisor) / (F64(side.span) * F64(side.factor)))

  float_lemmas.products_compare(side.span, product, strength, side.divisor)
}

proof fn give_is_enough(check: Check, room: Room, timber: Timber, load: LineLoad) {
  require beam.bears(check, room, timber, load, beam.bare)
  claim is_enough(F32(factors.strength(check, timber)) * give(check, room), load)

  (side, strength) = (factors.severity(check, room), factors.strength(check, timber))
  factors.decide_the_check(check, room, timber, load)
  side_is_enough(side, strength, load)
}

proof fn side_is_enough(side: Severity, strength: Large, load: LineLoad) {
  require strength >= 1, load * side.span * side.factor <= strength * side.divisor
  claim is_enough(F32(strength) * give_of(side), load)

  if side.factor >= 1 { quotient_is_enough(side, strength, load, load * side.factor) }
}

proof fn spacing_is_left(
  most: F32,
  weight: Weight,
  pascals: Pascals,
  spacing: Spacing,
  load: LineLoad,
) {
  require load == pascals * spacing + weight, is_enough(most, load)
  claim F32(spacing) * 1.000_002
    <= spacing_for(most * leniency, F32(weight), reciprocal(pascals))
    <= 1e38
}

proof fn rounds_down_to(found: F32, spacing: Spacing) {
  require F32(spacing) * 1.000_002 <= found <= 1e38
  claim found.to_int_clamped(0, 5000) >= spacing
}

proof fn solve_is_lenient(section: Section, group: Group, k: Int, spacing: Spacing) {
  require 0 <= k < group.rooms.size,
    beam.carries(group.rooms[k], section.timber, spacing, beam.bare)
  claim solve(section, group, k, leniency).to_int_clamped(0, 5000) >= spacing

  (room, timber) = (group.rooms[k], section.timber)
  if beam.own_weight(timber) is some(weight) {
    (full, dead) = (factors.pascals(:sag, room), factors.pascals(:bounce, room))
    give_is_enough(:bending, room, timber, full * spacing + weight)
    give_is_enough(:shear, room, timber, full * spacing + weight)
    give_is_enough(:sag, room, timber, full * spacing + weight)
    give_is_enough(:bounce, room, timber, dead * spacing + weight)
    strength = least(section.bending * group.bending[k], section.shear * group.shear[k])
    load = least(strength, section.rigidity * group.sag[k])
    spacing_is_left(load, weight, full, spacing, full * spacing + weight)
    spacing_is_left(
      section.rigidity * group.bounce[k],
      weight,
      dead,
      spacing,
      dead * spacing + weight,
    )
    rounds_down_to(solve(section, group, k, leniency), spacing)
  }
}
