import sim
import ./name { Name }
import ./plain_compare
import ./samples { across, c24, hall, likely_room, likely_timber, with_likely_loads }

fn expect_plain_listing(room: Room, timbers: [Timber], listed: Str, kerf: Kerf) {
  ascending = samples.spacings_of(listed).ascending
  expected = plain_compare.text(room, timbers, ascending, kerf)
  (floor, labels) = ([room], timbers.map(timber => cells.joist(timber)))
  var listing = Listing.of(floor, timbers, labels, ascending, kerf)
  expect listing.part(0, expected.size + 1).utf8_lossy() == expected
}

test "lists what the plain version does, for likely floors" (count: u8, kerf: Kerf) {
  timbers = List.filled_by(Int(count) % 12, _ => likely_timber())
  listed = sim.one_of(["300,400,450,600", "395-405", "80,140,319,320,601"])
  room = likely_room()
  expect_plain_listing(room, timbers, listed, kerf)
  expect_plain_listing(with_likely_loads(room), timbers, listed, kerf)
}

test "lists what the plain version does, for any input" (
  room: Room,
  timbers: List<Timber>,
  kerf: Kerf,
) {
  expect_plain_listing(room, timbers.first_items(8), "1,2,3,100,2000,5000", kerf)
}

test "a run may be split between tables, whether it passes or fails" {
  timbers = [
    Timber { ..c24(), price: 0 },
    Timber { ..c24(), depth_mm: 170, length_mm: 8200 },
    Timber { ..c24(), shear_mpa: none },
    Timber { ..c24(), length_mm: 3000 },
    c24(),
  ]
  room = each(hall(), Room { ..hall(), loads: [across(hall(), 2000, 900, 1000)] })
  expect_plain_listing(room, timbers, each("1-700", "101-500"), 3)
}

test "any part can be had without those before it, across tables and rooms" {
  floor = [hall(), Room { ..hall(), name: "Hall\t2", span_mm: 4600 }]
  timbers = [c24(), Timber { ..c24(), grade: "Épicéa", depth_mm: 170 }]
  (labels, ascending) =
    (timbers.map(timber => cells.joist(timber)), List<Spacing>.filled_by(510, n => 100 + n))
  expected = floor.map(room => plain_compare.text(room, timbers, ascending, 3)).join("\n")
  for (size, step) in [(1, 97), (250, 250), (1000, 3000), (120_000, 120_000), (7, 150_000)] {
    var listing = Listing.of(floor, timbers, labels, ascending, 3), start = 0
    while start < expected.size {
      expect listing.part(start, size) == expected.bytes[start..].first_items(size)
      start += step
    }

    expect listing.part(start, size).is_empty() and listing.part(start + step, size).is_empty()
  }
}

test "a grade may have any characters" (grade: Name) {
  odd = sim.one_of([
    grade,
    "木材",
    "é\u{301}\t",
    "\u{200e}",
    "👩‍🔧 \u{202e}",
    "\u{fe0f}x ",
    "a\u{b}b",
  ])
  expect_plain_listing(hall(), [c24(), Timber { ..c24(), grade: odd }], "400,601", 3)
}

test "shares of every width line up, within the gauge and beyond it" {
  weak = Timber { ..c24(), stiffness_mpa: each(1, 6, 7, 60, 600, 100_000), length_mm: 100_000 }
  unknown = Timber { ..c24(), density_kg_m3: none }
  expect_plain_listing(hall(), each([weak, unknown], [unknown, unknown]), "1,400", 3)
}
