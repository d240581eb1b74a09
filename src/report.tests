import sim
import ./plain_report
import ./samples { across, c24, hall, likely_room, likely_timber, with_likely_loads }
import ./search
import ./shortlist { Shortlist }
import ./spacings { Spacings }
import ./stock

fn expect_plain_report(
  floor: [Room],
  timbers: [stock.Timber],
  listed: Str,
  left_out: Int,
  step: Step = 1,
) {
  spacings = Spacings.read(listed) else panic("those are spacings")
  findings = search.cheapest(floor, Shortlist.of(timbers), spacings, 3)
  survey = plan.survey(floor, findings, 3)
  var out = List<u8>()
  write(survey, floor, left_out, step, bytes => out.extend(bytes))
  expect out.utf8_lossy() == plain_report.whole(survey, floor, left_out, step)
}

test "says what the plain version does, for likely floors" (count: u8) {
  floor = List.filled_by(1 + Int(count) % 4, _ => Room { ..likely_room(), name: any_name() })
  timbers =
    List.filled_by(Int(count) % 30, _ => stock.Timber { ..likely_timber(), grade: any_name() })
  expect_plain_report(floor, timbers, "300,395-405,600", Sim.below(3))
  loaded = floor.map(room => if Sim.below(3) == 0 { copy room } else { with_likely_loads(room) })
  expect_plain_report(loaded, timbers, "300,395-405,600", 0)

  step = 1 + Sim.below(50)
  expect_plain_report(floor, timbers, "300,395-405,600", 0, step)
  expect_plain_report(loaded, timbers, "300,395-405,600", 0, step)
}

fn any_name() -> Text {
  sim.one_of([
    "A",
    "Living room",
    "木材",
    "é\u{301}\t",
    "\u{200e}",
    "👩‍🔧 \u{202e}",
    "a\u{b}b".repeat(99),
  ])
}

test "a name may have any characters" (name: rooms.Name, grade: rooms.Name) {
  timbers = [stock.Timber { ..c24(), grade }, stock.Timber { ..c24(), depth_mm: 50 }]
  expect_plain_report([hall(), Room { ..hall(), name }], timbers, "400", 0)
}

test "the widest numbers line up" {
  room = Room { ..hall(), span_mm: 1, bearing_mm: 0, width_mm: 100_000, max_gap_mm: 5000 }
  timber = stock.Timber { ..c24(), length_mm: each(1, 100_000), price: each(0, 100_000_000) }
  expect_plain_report([room, Room { ..room, width_mm: 100 }], [timber], each("100", "5000"), 1)
}

test "a table that's written in parts is as wide as its widest row" {
  var floor = List.filled_by(rooms_per_part + 2, n => Room { ..hall(), name: "{n}" })
  floor[each(0, rooms_per_part + 1)] = Room { ..hall(), name: "Long gallery", width_mm: 100_000 }
  expect_plain_report(floor, [c24(), stock.Timber { ..c24(), depth_mm: 220 }], "400", 0)
}

test "the loads' table has one header, whichever part its rooms are in" {
  var floor = List.filled_by(rooms_per_part + 2, n => Room { ..hall(), name: "{n}" })
  floor[each(0, rooms_per_part + 1)] = Room { ..hall(), loads: [across(hall(), 2000, 900, 1000)] }
  expect_plain_report(floor, [c24()], "400", 0)
}
