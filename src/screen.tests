import ./beam
import ./samples { c24, hall, likely_room, likely_timber }
import ./stock { Timber }
import ./units { Spacing }

// Returns the widest spacing that may pass, and the widest that's sure to.
fn screened(room: Room, timber: Timber, spacings: [Spacing]) -> (F32, F32) {
  if not timber.has_every_value() { return (0.0, 0.0) }
  var group = Group.new(3)
  bare = Room { ..room, loads: [] }  // A room with loads never comes to the screen.
  group.add(bare)
  listed = samples.spacings_of(spacings.map(it => "{it}").join(","))
  found = widest(Section.of(timber), timber.depth_mm, group, listed)
  expect found.spacing[1..].all(unused => unused == 0)
  (F32(found.spacing[0]), found.sure[0])
}

fn expect_kept_if_passing(room: Room, timber: Timber, spacing: Spacing) {
  (found, sure) = screened(room, timber, [spacing])
  if not beam.passes(room, timber, spacing) {
    expect sure < F32(spacing)
  } else if timber.depth_mm <= (room.max_depth_mm else timber.depth_mm) {
    expect found == F32(spacing)
  }
}

test "it gives the widest spacing that passes" {
  expect screened(hall(), c24(), [300, 400, 600, 700]).0 == 600.0
  expect screened(Room { ..hall(), max_sag_mm: 8 }, c24(), [300, 400, 600]).0 == 400.0
}

test "a section that's too weak or too deep gets no spacing" {
  room = Room { ..hall(), min_hz: each(0, 8), max_depth_mm: 200 }
  expect screened(room, Timber { ..c24(), depth_mm: each(100, 201) }, [400]).0 == 0.0
}

test "it keeps whatever passes and is sure of nothing else, over the whole range of inputs" (
  room: Room,
  timber: Timber,
  spacing: Spacing,
) {
  expect_kept_if_passing(Room { ..room, max_gap_mm: 5000, max_depth_mm: none }, timber, spacing)
}

test "it keeps the widest spacing that passes, and drops one that's well over" (_run: u16) {
  room = Room { ..likely_room(), max_gap_mm: 5000 }
  timber = likely_timber()
  var edge: Spacing = 1
  for step in reverse 0..12 {
    if beam.passes(room, timber, edge + (1 << step)) { edge += 1 << step }
  }

  expect_kept_if_passing(room, timber, edge)
  expect_kept_if_passing(room, timber, edge + 1)
  if edge < 4096 and room.dead_kpa >= 0.05 { expect screened(room, timber, [edge + 2]).0 == 0.0 }
}

// This joist weighs 49,050 millionths of a newton per mm, and shear allows it 1,700,000 in all.
test "it keeps a joist that's exactly at its limit" {
  timber = Timber { ..c24(), density_kg_m3: 500, shear_mpa: 0.51 }
  room = Room { ..hall(), safety_factor: 1, sag_ratio: 200, dead_kpa: 0, live_kpa: 4.717 }
  expect beam.ratio(:shear, room, timber, 350) is some(ratio) and ratio.demand == ratio.capacity
  expect beam.passes(room, timber, 350)
  expect_kept_if_passing(room, timber, 350)
}
