import ./framing
import ./rooms { Thousandths }
import ./samples { c24, hall, likely_room, likely_timber }

fn least_cost(room: Room, timber: Timber, spacings: [Spacing], kerf: Kerf) -> F32 {
  var costs: List<Row> = [[0.0; lanes]]
  least_costs([Block.of([timber], [0])], Demands.of(room, spacings, kerf), edit costs)
  expect costs[0][1..].all(unused => unused == F32.infinity())
  costs[0][0]
}

fn expect_kept_if_passing(room: Room, timber: Timber, spacing: Spacing, kerf: Kerf) {
  if framing.refusal(room, timber, spacing) is not none { return }
  exact = F32(framing.takeoff(room, timber, spacing, kerf).cost.units)
  found = least_cost(room, timber, [spacing], kerf)
  expect found <= exact * leniency and exact <= found * leniency
}

test "a line costs what its widest passing spacing does" {
  expect least_cost(hall(), c24(), [300, 400, 600, 700], 3) == 18_000.0
  expect least_cost(Room { ..hall(), max_sag_mm: 8 }, c24(), [300, 400, 600], 3) == 27_000.0
}

test "a line that can't be used costs infinity, even if it's free" {
  timber = each(
    Timber { ..c24(), bending_mpa: none },
    Timber { ..c24(), shear_mpa: none },
    Timber { ..c24(), stiffness_mpa: none },
    Timber { ..c24(), density_kg_m3: none },
    Timber { ..c24(), length_mm: 4049 },
    Timber { ..c24(), breadth_mm: 201 },
    Timber { ..c24(), depth_mm: 100 },
  )
  room = Room { ..hall(), min_hz: each(0, 8) }
  expect least_cost(room, Timber { ..timber, price: 0 }, [400], 3) == F32.infinity()
}

test "it keeps whatever passes, over the whole range of inputs" (
  room: Room,
  timber: Timber,
  spacing: Spacing,
  kerf: Kerf,
) {
  roomy = Room { ..room, max_gap_mm: 5000, max_depth_mm: none, width_mm: max(room.width_mm, 2000) }
  long = Timber { ..timber, length_mm: max(timber.length_mm, room.cut_length()) }
  expect_kept_if_passing(roomy, long, max(spacing, 2 * timber.breadth_mm), kerf)
}

test "it keeps the widest spacing that passes, and drops one that's well over" (kerf: Kerf) {
  room = Room { ..likely_room(), max_gap_mm: 5000 }
  timber = likely_timber()
  var edge: Spacing = 1
  for step in reverse 0..12 {
    if beam.passes(room, timber, edge + (1 << step)) { edge += 1 << step }
  }

  expect_kept_if_passing(room, timber, edge, kerf)
  if edge < 4096 and room.dead_kpa >= 0.05 {
    expect least_cost(room, timber, [edge + 2], kerf) == F32.infinity()
  }
}

// This joist weighs 49,050 millionths of a newton per mm, and shear allows it 1,700,000 in all.
test "it keeps a joist that's exactly at its limit" {
  timber = Timber { ..c24(), density_kg_m3: 500, shear_mpa: 0.51 }
  room = Room { ..hall(), safety_factor: 1, sag_ratio: 200, dead_kpa: 0, live_kpa: 4.717 }
  expect beam.ratio(:shear, room, timber, 350) is some(ratio) and ratio.demand == ratio.capacity
  expect framing.refusal(room, timber, 350) is none
  expect_kept_if_passing(room, timber, 350, 3)
}
