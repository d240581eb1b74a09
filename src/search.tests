import sim
import ./framing
import ./samples { across, c24, hall, likely_room, likely_timber, with_likely_loads }
import ./units { Hundredths, Spacing }

data Choice { line: Size, spacing: Spacing }

// The plain version, which tries every combination in exact arithmetic.
fn plain_cheapest(room: Room, timbers: [Timber], spacings: Spacings, kerf: Kerf) -> List<Choice?> {
  Set.of(timbers.map(timber => timber.depth_mm)).keys().sorted().map(depth => {
    var passing = List<Choice>()
    for line, timber in timbers {
      for spacing in spacings.ascending {
        if timber.depth_mm == depth and framing.refusal(room, timber, spacing) is none {
          passing.push(Choice { line, spacing })
        }
      }
    }

    passing.min_by(pick => {
      takeoff = framing.takeoff(room, timbers[pick.line], pick.spacing, kerf)
      (takeoff.cost.units, takeoff.joists, pick.line, pick.spacing)
    })
  })
}

// Checks the search against the plain version, and returns the first room's choice at each depth.
fn checked_floor(floor: [Room], timbers: [Timber], listed: Str, kerf: Kerf) -> List<Choice?> {
  spacings = samples.spacings_of(listed)
  expected = floor.map(room => plain_cheapest(room, timbers, spacings, kerf))
  findings = cheapest(floor, Shortlist.of(timbers), spacings, kerf).by_depth
  expect findings.map(it => it.depth) == Set.of(timbers.map(it => it.depth_mm)).keys().sorted()
  for at, finding in findings {
    match finding.outcome {
      :framed(picked, picks) => {
        expect picks.map(it => some((copy picked[it.timber], Int(it.spacing)))) == expected.map(
          choices => choices[at].map(it => (copy timbers[it.line], Int(it.spacing)))
        )

        // The recheck would stop the program if this weren't so.
        for index, pick in picks {
          takeoff = framing.takeoff(floor[index], picked[pick.timber], pick.spacing, kerf)
          expect pick.least == takeoff.cost.units
        }
      }
      :unframed(indexes) => {
        expect not indexes.is_empty()
        expect indexes
          == List<Size>.filled_by(floor.size, i => i).filter(i => expected[i][at] is none)
      }
    }
  }

  expected[0]
}

// Each line's grade is its number, so that the wrong one of two that tie can be seen.
fn numbered(timbers: [Timber]) -> List<Timber> {
  List.filled_by(timbers.size, line => Timber { ..timbers[line], grade: "{line}" })
}

fn checked_picks(room: Room, timbers: [Timber], listed: Str, kerf: Kerf) -> List<Choice?> {
  checked_floor([room], numbered(timbers), listed, kerf)
}

test "picks what the plain version does, for likely floors" (count: u8, kerf: Kerf) {
  timbers = List.filled_by(Int(count) % 100, _ => likely_timber())
  listed = sim.one_of(["300,400,450,600", "395-405", "80,140,319,320,601"])
  _ = checked_picks(likely_room(), timbers, listed, kerf)
}

test "picks what the plain version does, for any input" (
  room: Room,
  timbers: List<Timber>,
  kerf: Kerf,
) {
  _ = checked_picks(room, timbers, "1,2,3,100,2000,5000", kerf)
}

test "finds the only line that passes, wherever it is" {
  winner = each(0..35)
  timbers = List.filled_by(35, line => if line == winner {
    c24()
  } else {
    Timber { ..c24(), bending_mpa: 1, breadth_mm: 20 + line }
  })

  expect checked_picks(hall(), timbers, "400", 3) == [Choice { line: winner, spacing: 400 }]
}

test "a joist that only the screen's leniency lets through isn't picked" {
  // At 539, this is over its limit in shear by four parts in a million.
  weak = Timber { ..c24(), density_kg_m3: 500, shear_mpa: 0.51, price: 1 }
  room = Room { ..hall(), safety_factor: 1, sag_ratio: 200, dead_kpa: 0, live_kpa: 3.063 }
  expect checked_picks(room, [weak, c24()], "539", 3) == [Choice { line: 1, spacing: 539 }]
  expect checked_picks(room, [weak, c24()], "538,539", 3) == [Choice { line: 0, spacing: 538 }]
}

test "a difference of a cent counts, in a cost that's too large for a float" {
  dear = Timber { ..c24(), price: 99_999_999.99 }
  timbers = [Timber { ..dear, price: 50_000_000 }, Timber { ..dear, length_mm: 8200 }]
  expect checked_picks(hall(), timbers, "600", 3) == [Choice { line: 1, spacing: 600 }]
}

test "picks what the plain version does, for many rooms and many lengths of a few sections" (
  count: u8,
  kerf: Kerf,
) {
  floor = List.filled_by(1 + Int(count) % 36, _ => Room {
    ..likely_room(),
    span_mm: sim.one_of([1197, 1200, 1000 + Sim.below(2500)]),
    width_mm: 320 + Sim.below(3000),
    max_depth_mm: none,
  })

  sections = [c24(), Timber { ..c24(), breadth_mm: 38 }, Timber { ..c24(), stiffness_mpa: 6000 }]
  timbers = List.filled_by(30, _ => {
    steps = 2 + Sim.below(11)
    price = Hundredths.units(sim.one_of([steps, steps + Sim.below(3)]) * 100)
    Timber { ..sim.one_of(sections), length_mm: 600 * steps, price }
  })

  _ = checked_floor(floor, numbered(timbers), sim.one_of(["300,400,600", "300,449-451"]), kerf % 4)
}

test "a floor of more than one chunk keeps its order" {
  floor = List.filled_by(300, n => Room { ..hall(), span_mm: 3900 - 7 * n, width_mm: 900 + 13 * n })
  _ = checked_floor(
    floor,
    numbered([c24(), Timber { ..c24(), length_mm: 7000, price: 45 }]),
    "400",
    3,
  )
}

test "a room with no load on it passes only if the joist can carry itself" {
  room = Room { ..hall(), dead_kpa: 0, live_kpa: 0, min_hz: each(0, 8), safety_factor: 1 }
  timber = Timber { ..c24(), density_kg_m3: 500, bending_mpa: each(0.29, 0.3, 24) }
  _ = checked_picks(room, [timber], "400-600", 3)
}

test "a line that can't be used isn't picked, even if it's free" {
  timber = each(
    Timber { ..c24(), bending_mpa: none },
    Timber { ..c24(), shear_mpa: none },
    Timber { ..c24(), stiffness_mpa: none },
    Timber { ..c24(), density_kg_m3: none },
    Timber { ..c24(), length_mm: 4049 },
    Timber { ..c24(), breadth_mm: 201 },
    Timber { ..c24(), depth_mm: 100 },
  )
  room = Room { ..hall(), min_hz: each(0, 8) }
  expect checked_picks(room, [Timber { ..timber, price: 0 }], "400", 3) == [none]
}

test "picks what the plain version does, for any board that's long enough" (
  room: Room,
  timber: Timber,
  spacing: Spacing,
  kerf: Kerf,
) {
  roomy = Room { ..room, max_gap_mm: 5000, max_depth_mm: none, width_mm: max(room.width_mm, 2000) }
  long = Timber { ..timber, length_mm: max(timber.length_mm, room.cut_length()) }
  _ = checked_picks(roomy, [long], "{max(spacing, 2 * timber.breadth_mm)}", kerf)
}

test "the dearest floor there can be is costed exactly" {
  room = Room { ..hall(), span_mm: 1, bearing_mm: 0, width_mm: 100_000, dead_kpa: 0, live_kpa: 0 }
  dear = Timber { ..c24(), breadth_mm: 1, length_mm: 1, price: 100_000_000 }
  timbers = [dear, Timber { ..dear, stiffness_mpa: 9000, price: 99_999_999.99 }]
  expect checked_picks(room, timbers, "2", 3) == [Choice { line: 1, spacing: 2 }]
}

test "the cheaper of two sections wins by a cent, though its rate is the higher" {
  long = Timber { ..c24(), length_mm: 8000, price: each(30, 3_000_000) }
  exact = Timber { ..long, breadth_mm: 51, length_mm: 4050, price: long.price - 0.01 }
  room = Room { ..hall(), width_mm: 3051 }
  expect checked_picks(room, [long, exact], "600", 0) == [Choice { line: 1, spacing: 600 }]
}

test "picks what the plain version does, for likely floors with loads" (count: u8, kerf: Kerf) {
  floor = List.filled_by(1 + Int(count) % 3, _ => {
    room = Room { ..likely_room(), span_mm: 1000 + Sim.below(2500) }
    if Sim.below(4) == 0 { room } else { with_likely_loads(room) }
  })

  timbers = List
    .filled_by(Int(count) % 20, _ => likely_timber())
    .flat_map(timber => List.filled_by(2, _ => Timber {
      ..timber,
      length_mm: sim.one_of([2400, 3600, 7200]),
      price: Hundredths.units(1000 * Sim.below(5)),
    }))

  listed = sim.one_of(["300,400,450,600", "395-405", "80,100,140,319,320,601"])
  _ = checked_floor(floor, numbered(timbers), listed, kerf)
}

test "under a load, a spacing may pass though a closer one doesn't" {
  room = Room { ..hall(), min_hz: 0, loads: [across(hall(), 14_000, 820, 830)] }
  expect checked_picks(room, [c24()], "400", 3) == [none]
  expect checked_picks(room, [c24()], "400,533", 3) == [Choice { line: 0, spacing: 533 }]
}

test "a closer spacing wins if it saves enough twins" {
  room = Room { ..hall(), min_hz: 0, loads: [across(hall(), 14_000, 0, 3000)] }
  expect checked_picks(room, [c24()], "375,600", 3) == [Choice { line: 0, spacing: 375 }]
}

test "timber that fails alone even with no load wins, if every joist is doubled" {
  room = Room { ..hall(), loads: [across(hall(), 100, 0, 3000)] }
  weak = Timber { ..c24(), bending_mpa: 10, price: 10 }
  expect checked_picks(room, [c24(), weak], "600", 3) == [Choice { line: 1, spacing: 600 }]
}
