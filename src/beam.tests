import math { pi }
import sim
import ./samples { c24, hall, likely_room, likely_timber }

// By hand: w = 0.8412 N/mm, so the stresses are 5.047 and 0.2524 MPa, the sag is 7.647 of 13.33 mm,
// and the frequency is 11.99 Hz.
test "a joist that was worked out by hand" {
  found = usage(hall(), c24(), 400)
  expect found.per_mille == [505, 152, 574, 446]
  expect found.governing() == :sag and passes(hall(), c24(), 400)
}

// By hand: with 1,000 N/m more, w = 1.8412 N/mm. With 2,000 N more, the shear force is 3,682 N. The
// pair weighs 0.0412 N/mm more again, and has twice the breadth.
test "a burdened joist and its pair that were worked out by hand" {
  alone = Duty { line_load: 1000, bounce_load: 1000, force: 2000 }
  pair = Duty { ..alone, plies: 2 }
  expect usage(hall(), c24(), 400, alone).per_mille == [1105, 332, 1256, 2292]
  expect usage(hall(), c24(), 400, pair).per_mille == [565, 170, 642, 1184]
}

test "the most that any loads can add is worked out exactly" {
  room = Room { ..hall(), span_mm: 30_000, bearing_mm: 1000, min_hz: 100, sag_ratio: 10_000 }
  twig = Timber { ..c24(), breadth_mm: 1, depth_mm: 1, stiffness_mpa: 1 }
  most = Duty { line_load: 20_000_000_000, bounce_load: 20_000_000_000, force: 10_000_000 }
  found = usage(room, twig, 5000, most)
  expect found.per_mille[3] == 91573734798250459122459097670
}

test "each check can be the only one that fails" {
  (room, timber, check) = each(
    (hall(), Timber { ..c24(), bending_mpa: 12 }, Check.bending),
    (hall(), Timber { ..c24(), shear_mpa: 0.6 }, Check.shear),
    (Room { ..hall(), sag_ratio: 524 }, c24(), Check.sag),
    (Room { ..hall(), max_sag_mm: 7.64 }, c24(), Check.sag),
    (Room { ..hall(), min_hz: 12 }, c24(), Check.bounce),
  )
  expect not passes(room, timber, 400) and usage(room, timber, 400).governing() == check
  expect Check.all.count(other => meets(other, room, timber, 400, bare)) == 3
}

test "a missing value never passes, even with no load" {
  timber = each(
    Timber { ..c24(), bending_mpa: none },
    Timber { ..c24(), shear_mpa: none },
    Timber { ..c24(), stiffness_mpa: none },
    Timber { ..c24(), density_kg_m3: none },
  )
  room = Room { ..hall(), span_mm: 1, dead_kpa: 0, live_kpa: 0, min_hz: 0 }
  expect not passes(room, timber, 1) and usage(room, timber, 1).governing() is none
}

test "exactly at a limit passes, and a hair over shows as over" {
  at = Ratio { demand: 1_000_000_000, capacity: 1_000_000_000 }
  over = Ratio { ..at, demand: at.demand + 1 }
  expect at.is_within() and at.per_mille() == 1000
  expect not over.is_within() and over.per_mille() == 1001
}

test "the figures shown agree with the verdict" (
  room: Room,
  timber: Timber,
  spacing: Spacing,
  burdened: Duty,
) {
  duty = each(bare, burdened)
  shown = usage(room, timber, spacing, duty).per_mille
  expect passes(room, timber, spacing, duty) == shown.all(used => used is some(n) and n <= 1000)
}

// The formulas in meters, newtons and floats, to catch a slip in the units.
fn in_si_units(room: Room, timber: Timber, spacing: Int, duty: Duty) -> List<F64>? {
  l = F64(room.span_mm + room.bearing_mm) / 1e3
  b = F64(duty.plies * timber.breadth_mm) / 1e3
  (d, s) = (F64(timber.depth_mm) / 1e3, F64(spacing) / 1e3)
  floor = F64(room.dead_kpa) * 1e3 * s + F64(try timber.density_kg_m3) * 9.81 * b * d
  (dead, live) = (floor + F64(duty.bounce_load), F64(room.live_kpa) * 1e3 * s)
  (w, force) = (floor + live + F64(duty.line_load), (floor + live) * l / 2.0 + F64(duty.force))
  rigidity = F64(try timber.stiffness_mpa) * 1e6 * b * d.powi(3) / 12.0
  var limit = l / F64(room.sag_ratio)
  if room.max_sag_mm is some(most) { limit = min(limit, F64(most) / 1e3) }
  hz = pi / (2.0 * l * l) * (rigidity / (dead / 9.81)).sqrt()
  factor = F64(room.safety_factor)
  [
    factor * (w * l * l / 8.0) / (b * d * d / 6.0) / (F64(try timber.bending_mpa) * 1e6),
    factor * 1.5 * force / (b * d) / (F64(try timber.shear_mpa) * 1e6),
    5.0 * w * l.powi(4) / (384.0 * rigidity) / limit,
    (F64(room.min_hz) / hz).powi(2),
  ]
}

test "agrees with the formulas in SI units, and only rounds toward safety" (extra: u8) {
  (room, timber, spacing) = (likely_room(), likely_timber(), 350 + Int(extra))
  burdened = Duty {
    line_load: Sim.below(3000),
    bounce_load: Sim.below(3000),
    force: Sim.below(5000),
    plies: 1 + Sim.below(2),
  }

  duty = each(bare, burdened)
  expected = in_si_units(room, timber, spacing, duty) else return
  for index, used in usage(room, timber, spacing, duty).per_mille {
    shown = F64(Int(used else panic("every value was given"))) / 1000.0
    expect expected[index] - 1e-9 <= shown <= expected[index] * 1.0002 + 0.001
  }
}
