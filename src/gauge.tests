import ./samples { c24, hall, likely_room, likely_timber }

fn expect_plain_shares(room: Room, timber: Timber, spacings: [Spacing]) {
  gauge = Gauge.of(Demands.of(room), timber)
  widest = spacings[spacings.size - 1]
  if not gauge.reaches(widest) {
    expect beam.usage(room, timber, widest).per_mille.any(used => (used else 0) > max_share - 5)
    return
  }

  var shares = List<Shares>.filled(spacings.size, [0; 4])
  gauge.read(room, timber, spacings, edit shares)
  for at, spacing in spacings {
    usage = beam.usage(room, timber, spacing)
    expect shares[at].map(share => i128(share)) == usage.per_mille.map(used => used else unknown)
    expect governor(shares[at]) == (usage.governing().map(check => Int(check)) else undecided)
  }
}

test "gives the plain version's shares, for likely floors" (extra: u8) {
  expect_plain_shares(likely_room(), likely_timber(), [300, 301, 350 + Int(extra)])
}

test "gives the plain version's shares, for any input" (
  room: Room,
  timber: Timber,
  spacing: Spacing,
) {
  expect_plain_shares(room, timber, [spacing])
}

// This joist weighs 49,050 millionths of a newton per mm, and shear allows it 1,700,000 in all.
test "a share that's a whole number isn't rounded up" {
  timber = Timber { ..c24(), density_kg_m3: 500, shear_mpa: 0.51 }
  room = Room { ..hall(), safety_factor: 1, sag_ratio: 200, dead_kpa: 0, live_kpa: 4.717 }
  expect exact_shares(room, timber, 350)[1] == 1000
  expect_plain_shares(room, timber, [349, 350, 351])
}

test "a tie goes to the check that's further left" {
  expect governor([7, 7, 7, 7]) == 0 and governor([6, 7, 7, 7]) == 1
  expect governor([6, 6, 7, 7]) == 2 and governor([6, 6, 6, 7]) == 3
}

test "nothing governs if any share is unknown" {
  var shares: Shares = [7; 4]
  shares[each(0..4)] = unknown
  expect governor(shares) == undecided
}
