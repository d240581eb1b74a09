import sim
import ./samples { c24, hall, likely_room, likely_timber }

// The plain version, which tries every combination in exact arithmetic.
fn plain_cheapest(room: Room, timbers: [Timber], spacings: Spacings, kerf: Kerf) -> List<Pick?> {
  Set.of(timbers.map(timber => timber.depth_mm)).keys().sorted().map(depth => {
    var passing = List<Pick>()
    for line, timber in timbers {
      for spacing in spacings.ascending {
        if timber.depth_mm == depth and framing.refusal(room, timber, spacing) is none {
          passing.push(Pick { line, spacing })
        }
      }
    }

    passing.min_by(pick => {
      takeoff = framing.takeoff(room, timbers[pick.line], pick.spacing, kerf)
      (takeoff.cost.units, takeoff.joists, pick.line, pick.spacing)
    })
  })
}

fn checked_picks(room: Room, timbers: [Timber], listed: Str, kerf: Kerf) -> List<Pick?> {
  spacings = Spacings.read(listed) else panic("those are spacings")
  picks = cheapest(room, timbers, shelves(timbers), spacings, kerf)
  expect picks == plain_cheapest(room, timbers, spacings, kerf)
  picks
}

test "picks what the plain version does, for likely floors" (count: u8, kerf: Kerf) {
  timbers = List.filled_by(Int(count) % 100, _ => likely_timber())
  listed = sim.one_of(["300,400,450,600", "395-405", "80,140,319,320,601"])
  _ = checked_picks(likely_room(), timbers, listed, kerf)
}

test "picks what the plain version does, for any input" (
  room: Room,
  timbers: List<Timber>,
  kerf: Kerf,
) {
  _ = checked_picks(room, timbers, "1,2,3,100,2000,5000", kerf)
}

test "finds the only line that passes, in any lane of any block" {
  winner = each(0..35)
  timbers = List.filled_by(35, line => if line == winner {
    c24()
  } else {
    Timber { ..c24(), bending_mpa: 1 }
  })

  expect checked_picks(hall(), timbers, "400", 3) == [Pick { line: winner, spacing: 400 }]
}

test "a joist that only the screen's leniency lets through isn't picked" {
  // At 539, this is over its limit in shear by four parts in a million.
  weak = Timber { ..c24(), density_kg_m3: 500, shear_mpa: 0.51, price: 1 }
  room = Room { ..hall(), safety_factor: 1, sag_ratio: 200, dead_kpa: 0, live_kpa: 3.063 }
  expect checked_picks(room, [weak, c24()], "539", 3) == [Pick { line: 1, spacing: 539 }]
  expect checked_picks(room, [weak, c24()], "538,539", 3) == [Pick { line: 0, spacing: 538 }]
}

test "a difference of a cent counts, in a cost that's too large for a float" {
  dear = Timber { ..c24(), price: 99_999_999.99 }
  timbers = [Timber { ..dear, price: 50_000_000 }, Timber { ..dear, length_mm: 8200 }]
  expect checked_picks(hall(), timbers, "600", 3) == [Pick { line: 1, spacing: 600 }]
}
