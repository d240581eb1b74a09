import sim
import ./plain_compare
import ./samples { c24, hall, likely_room, likely_timber }
import ./spacings { Spacings }

fn expect_plain_listing(room: Room, timbers: [Timber], listed: Str, kerf: Kerf) {
  ascending = (Spacings.read(listed) else panic("those are spacings")).ascending
  var out = List<u8>()
  write(room, timbers, ascending, kerf, bytes => out.extend(bytes))
  expect out.utf8_lossy() == plain_compare.text(room, timbers, ascending, kerf)
}

test "lists what the plain version does, for likely floors" (count: u8, kerf: Kerf) {
  timbers = List.filled_by(Int(count) % 12, _ => likely_timber())
  listed = sim.one_of(["300,400,450,600", "395-405", "80,140,319,320,601"])
  expect_plain_listing(likely_room(), timbers, listed, kerf)
}

test "lists what the plain version does, for any input" (
  room: Room,
  timbers: List<Timber>,
  kerf: Kerf,
) {
  expect_plain_listing(room, timbers.first_items(8), "1,2,3,100,2000,5000", kerf)
}

test "a run may be split between tables, whether it passes or fails" {
  timbers = [
    Timber { ..c24(), price: 0 },
    Timber { ..c24(), depth_mm: 170, length_mm: 8200 },
    Timber { ..c24(), shear_mpa: none },
    Timber { ..c24(), length_mm: 3000 },
    c24(),
  ]
  expect_plain_listing(hall(), timbers, each("1-700", "101-500"), 3)
}
