// Lemmas about one line load, whatever spacing it comes from.
part of beam

proof fn lighter_is_safe(room: Room, timber: Timber, light: Int, heavy: Int, duty: Duty) {
  require 0 <= light <= heavy
  claim if bears(:bending, room, timber, heavy, duty) { bears(:bending, room, timber, light, duty) }
  claim if bears(:shear, room, timber, heavy, duty) { bears(:shear, room, timber, light, duty) }
  claim if bears(:sag, room, timber, heavy, duty) { bears(:sag, room, timber, light, duty) }
  claim if bears(:bounce, room, timber, heavy, duty) { bears(:bounce, room, timber, light, duty) }
}

// A load is `above / below`, and a check is `load * demand <= capacity`.
proof fn compares(above: Int, below: Int, w: Int, demand: Int, capacity: Int) {
  require below > 0, demand >= 0
  claim if above <= w * below and w * demand <= capacity { above * demand <= capacity * below }
  claim if w * below <= above and above * demand <= capacity * below { w * demand <= capacity }
}

// A thousand of beam.stet's units of line load are one N/m.
spec fn is_lighter(load: Fraction, w: Int) -> Bool { 1000 * load.above <= w * load.below }
spec fn is_heavier(load: Fraction, w: Int) -> Bool { 1000 * load.above >= w * load.below }

spec fn agrees(load: Fraction, w: Int, is_borne: Bool, is_safe: Bool) -> Bool {
  (not is_lighter(load, w) or not is_borne or is_safe)
    and (not is_heavier(load, w) or not is_safe or is_borne)
}

proof fn bending_agrees(room: Room, timber: Timber, load: Fraction, w: Int, duty: Duty) {
  require load.below > 0
  claim agrees(
    load,
    w,
    bears(:bending, room, timber, w, duty),
    textbook.bends_safely(room, timber, load, duty),
  )

  (l, b, d) = (room.span_mm + room.bearing_mm, duty.plies * timber.breadth_mm, timber.depth_mm)
  if timber.bending_mpa is some(strength) {
    (demand, capacity) =
      (6 * room.safety_factor.units * l * l, 8_000_000 * strength.units * b * d * d)
    compares(1000 * load.above, load.below, w, demand, capacity)
  }
}

proof fn shear_agrees(room: Room, timber: Timber, load: Fraction, w: Int, duty: Duty) {
  require load.below > 0
  claim agrees(
    load,
    w,
    bears(:shear, room, timber, w, duty),
    textbook.shears_safely(room, timber, load, duty),
  )

  (l, b, d) = (room.span_mm + room.bearing_mm, duty.plies * timber.breadth_mm, timber.depth_mm)
  if timber.shear_mpa is some(strength) {
    demand = 3 * room.safety_factor.units * l
    capacity =
      4_000_000 * strength.units * b * d - 6_000_000 * room.safety_factor.units * duty.force
    compares(1000 * load.above, load.below, w, demand, capacity)
  }
}

// L⁴ in mm⁴, and b d³ E in mm⁴ MPa.
spec fn fourth_of(room: Room) -> Int {
  l = room.span_mm + room.bearing_mm
  l * l * l * l
}

spec fn stiffness_of(timber: Timber, e: Int, duty: Duty) -> Int {
  e * duty.plies * timber.breadth_mm * timber.depth_mm * timber.depth_mm * timber.depth_mm
}

spec fn fourth_in_si(fourth: Int) -> Fraction {
  Fraction { above: fourth, below: 1_000_000_000_000 }
}

spec fn stiffness_in_si(stiffness: Int) -> Fraction {
  Fraction { above: 1_000_000 * stiffness, below: 12_000_000_000_000 }
}

// The products are too long for the prover, unless these two stand for most of their factors.
proof fn in_short(room: Room, timber: Timber, e: Int, w: Int, duty: Duty) {
  require timber.stiffness_mpa is some(known) and known == e

  spec fourth = fourth_of(room)
  spec stiffness = stiffness_of(timber, e, duty)
  claim fourth > 0 and stiffness > 0
  claim textbook.span_fourth(room) == fourth_in_si(fourth)
  claim textbook.rigidity_of(timber, e, duty) == stiffness_in_si(stiffness)
  claim bears(:sag, room, timber, w, duty)
    == sag_is_allowed(room, 5 * w * fourth, 32_000_000 * stiffness)
  claim bears(:bounce, room, timber, w, duty)
    == (room.min_hz.units * room.min_hz.units * fourth * w <= 201_700_000_000 * stiffness)
}

// The limit is `most / per` mm.
proof fn sag_limit_agrees(
  load: Fraction,
  w: Int,
  fourth: Int,
  stiffness: Int,
  most: Int,
  per: Int,
) {
  require load.below > 0, fourth > 0, per > 0
  claim agrees(
    load,
    w,
    5 * w * fourth * per <= most * 32_000_000 * stiffness,
    textbook.sag(load, fourth_in_si(fourth), stiffness_in_si(stiffness))
      .is_at_most(Fraction { above: most, below: 1000 * per }),
  )

  compares(1000 * load.above, load.below, w, 5 * fourth * per, most * 32_000_000 * stiffness)
}

proof fn sag_agrees(room: Room, timber: Timber, load: Fraction, w: Int, duty: Duty) {
  require load.below > 0
  claim agrees(
    load,
    w,
    bears(:sag, room, timber, w, duty),
    textbook.sags_safely(room, timber, load, duty),
  )

  if timber.stiffness_mpa is some(e) {
    (fourth, stiffness) = (fourth_of(room), stiffness_of(timber, e, duty))
    in_short(room, timber, e, w, duty)
    sag_limit_agrees(load, w, fourth, stiffness, room.span_mm + room.bearing_mm, room.sag_ratio)
    if room.max_sag_mm is some(most) {
      sag_limit_agrees(load, w, fourth, stiffness, most.units, 100)
    }
  }
}

// The constant for bounce lies between those that the two values of π give. The least square of the
// frequency is in hundredths.
proof fn frequency_agrees(load: Fraction, w: Int, fourth: Int, stiffness: Int, least: Int) {
  require load.below > 0, fourth > 0, stiffness > 0, least >= 0

  spec is_borne = least * fourth * w <= 201_700_000_000 * stiffness
  spec limit = Fraction { above: least, below: 100 }
  spec (span, rigidity) = (fourth_in_si(fourth), stiffness_in_si(stiffness))
  claim if is_lighter(load, w) and is_borne {
    limit.is_at_most(textbook.frequency_squared(load, span, rigidity, textbook.exact().pi))
  }

  claim if is_heavier(load, w)
      and limit.is_at_most(
        textbook.frequency_squared(load, span, rigidity, textbook.cautious().pi)
      ) {
    is_borne
  }

  compares(1000 * load.above, load.below, w, least * fourth, 201_700_000_000 * stiffness)
}

proof fn bounce_agrees(room: Room, timber: Timber, load: Fraction, w: Int, duty: Duty) {
  require load.below > 0
  claim if is_lighter(load, w) and bears(:bounce, room, timber, w, duty) {
    textbook.bounces_safely(room, timber, load, duty, textbook.exact().pi)
  }

  claim if is_heavier(load, w)
      and textbook.bounces_safely(room, timber, load, duty, textbook.cautious().pi) {
    bears(:bounce, room, timber, w, duty)
  }

  if timber.stiffness_mpa is some(e) {
    in_short(room, timber, e, w, duty)
    least = room.min_hz.units * room.min_hz.units
    frequency_agrees(load, w, fourth_of(room), stiffness_of(timber, e, duty), least)
  }
}

// Adding the same to both keeps a load the lighter, or the heavier.
proof fn adds_alike(load: Fraction, w: Int, more: Fraction, added: Int) {
  require load.below > 0, more.below > 0, 1000 * more.above == added * more.below
  claim load.plus(more).below > 0 and more.plus(load) == load.plus(more)
  claim is_lighter(load.plus(more), w + added) == is_lighter(load, w)
  claim is_heavier(load.plus(more), w + added) == is_heavier(load, w)
}

// The dead load, without the duty's, is `dead` in the textbook and w here.
proof fn all_agree(
  room: Room,
  timber: Timber,
  spacing: Spacing,
  duty: Duty,
  dead: Fraction,
  w: Int,
) {
  require dead.below > 0
  require timber.density_kg_m3 is some(density)
    and w == room.dead_kpa.units * spacing + duty.plies * weight(timber, density)

  claim if is_lighter(dead, w) and carries(room, timber, spacing, duty) {
    textbook.is_safe_under(room, timber, spacing, duty, dead, textbook.exact().pi)
  }

  claim if is_heavier(dead, w)
      and textbook.is_safe_under(room, timber, spacing, duty, dead, textbook.cautious().pi) {
    carries(room, timber, spacing, duty)
  }

  (live, added) = (room.live_kpa.units * spacing, 1000 * duty.line_load)
  load = textbook.full_load(room, spacing, dead)
  adds_alike(dead, w, Fraction { above: 1000 * live, below: 1_000_000 }, live)
  prove load == dead.plus(Fraction { above: 1000 * live, below: 1_000_000 })
  adds_alike(dead, w, Fraction { above: duty.bounce_load }, 1000 * duty.bounce_load)
  adds_alike(load, w + live, Fraction { above: duty.line_load }, added)
  bending_agrees(room, timber, textbook.burdened(load, duty), w + live + added, duty)
  shear_agrees(room, timber, load, w + live, duty)
  sag_agrees(room, timber, textbook.burdened(load, duty), w + live + added, duty)
  bounce_agrees(room, timber, textbook.bouncing(dead, duty), w + 1000 * duty.bounce_load, duty)
}
