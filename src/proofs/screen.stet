// Why the screen's floats never turn down a joist that passes.
part of screen

type LineLoad = Int where 1 <= it <= 1_040_000_000

// The float for the most line load that a check allows is hardly less than one that it does allow.
spec fn is_enough(most: F32, load: LineLoad) -> Bool {
  F64(load) * 0.999_999 <= F64(most) and most <= 3e27
}

proof fn quotient_is_enough(side: Severity, strength: Large, load: LineLoad, product: Large) {
  require side.factor >= 1, strength >= 1, product == load * side.factor
  require side.span * product <= strength * side.divisor
  claim F64(load) * 0.999_999_999
    <= F64(strength) * (F64(side.divisor) / (F64(side.span) * F64(side.factor)))

  rounding.products_compare(side.span, product, strength, side.divisor)
  prove is_near(F64(load) * F64(side.factor), F64(product), 1e-15)
  moves_across(
    F64(load),
    F64(side.factor),
    F64(product),
    F64(side.span),
    F64(strength),
    F64(side.divisor),
  )
}

proof fn moves_across(
  load: F64,
  factor: F64,
  product: F64,
  span: F64,
  strength: F64,
  divisor: F64,
) {
  require 0.5 <= load <= 2e9, 0.5 <= factor <= 2e6, 0.5 <= product <= 2e18, 0.5 <= span <= 2e18
  require 0.5 <= strength <= 2e18, 0.5 <= divisor <= 2e18
  require is_near(load * factor, product, 1e-15),
    span * product <= strength * divisor * (1.0 + 1e-14)
  claim load * 0.999_999_999 <= strength * (divisor / (span * factor))

  prove load * 0.999_999_999_9 <= span * product / (span * factor)
  prove span * product / (span * factor) <= strength * divisor / (span * factor) * (1.0 + 1e-13)
}

proof fn narrowed_is_enough(strength: Large, quotient: F64, load: LineLoad) {
  require strength >= 1,
    1e-20 <= quotient <= 1e13,
    F64(load) * 0.999_999_999 <= F64(strength) * quotient
  claim is_enough(F32(strength) * F32(min(quotient, any_load)), load)

  cases quotient < any_load
}

proof fn give_is_enough(check: Check, room: Room, timber: Timber, load: LineLoad) {
  require beam.bears(check, room, timber, load)
  claim is_enough(F32(factors.strength(check, timber)) * give(check, room), load)

  (side, strength) = (factors.severity(check, room), factors.strength(check, timber))
  prove strength >= 1 by { cases check }
  factors.decide_the_check(check, room, timber, load)
  side_is_enough(side, strength, load)
}

proof fn side_is_enough(side: Severity, strength: Large, load: LineLoad) {
  require strength >= 1, load * side.span * side.factor <= strength * side.divisor
  claim is_enough(F32(strength) * give_of(side), load)

  if side.factor >= 1 {
    quotient_is_enough(side, strength, load, load * side.factor)
    narrowed_is_enough(strength, F64(side.divisor) / (F64(side.span) * F64(side.factor)), load)
  }
}

proof fn spacing_is_left(
  most: F32,
  weight: Weight,
  pascals: Pascals,
  spacing: Spacing,
  load: LineLoad,
) {
  require load == pascals * spacing + weight, is_enough(most, load)
  claim F32(spacing) * 1.000_002
    <= spacing_for(most * leniency, F32(weight), reciprocal(pascals))
    <= 1e38

  prove 0.9 <= most <= 3e27
  prove F64(load) * 1.000_008 <= F64(most * leniency)

  if pascals == 0 {
    prove most * leniency - F32(weight) >= 7e-6
  } else {
    prove is_near(F64(pascals) * F64(spacing) + F64(weight), F64(load), 1e-15)
    prove F64(pascals) * F64(spacing) * 1.000_007 <= F64(most * leniency - F32(weight))
    prove 0.9 <= most * leniency - F32(weight) <= 4e27
  }
}

proof fn rounds_down_to(found: F32, spacing: Spacing) {
  require F32(spacing) * 1.000_002 <= found <= 1e38
  claim found.to_int_clamped(0, 5000) >= spacing
}

proof fn solve_is_lenient(section: Section, group: Group, k: Int, spacing: Spacing) {
  require 0 <= k < group.rooms.size, beam.carries(group.rooms[k], section.timber, spacing)
  claim solve(section, group, k, leniency).to_int_clamped(0, 5000) >= spacing

  (room, timber) = (group.rooms[k], section.timber)
  if beam.own_weight(timber) is some(weight) {
    (full, dead) = (factors.pascals(:sag, room), factors.pascals(:bounce, room))
    give_is_enough(:bending, room, timber, full * spacing + weight)
    give_is_enough(:shear, room, timber, full * spacing + weight)
    give_is_enough(:sag, room, timber, full * spacing + weight)
    give_is_enough(:bounce, room, timber, dead * spacing + weight)
    strength = least(section.bending * group.bending[k], section.shear * group.shear[k])
    load = least(strength, section.rigidity * group.sag[k])
    spacing_is_left(load, weight, full, spacing, full * spacing + weight)
    spacing_is_left(
      section.rigidity * group.bounce[k],
      weight,
      dead,
      spacing,
      dead * spacing + weight,
    )
    rounds_down_to(solve(section, group, k, leniency), spacing)
  }
}
