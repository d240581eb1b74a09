import sim
import unicode
import ./name { Name }
import ./plain_report
import ./samples { across, c24, hall, likely_room, likely_timber, with_likely_loads }
import ./search
import ./shortlist { Shortlist }
import ./stock
import ./units

fn expect_plain_report(
  floor: [Room],
  timbers: [stock.Timber],
  listed: Str,
  left_out: Int,
  step: Step = 1,
) {
  (printed, plain) = both_reports(floor, timbers, listed, left_out, step)
  expect printed == plain
}

fn both_reports(
  floor: [Room],
  timbers: [stock.Timber],
  listed: Str,
  left_out: Int,
  step: Step,
) -> (Text, Text) {
  spacings = samples.spacings_of(listed)
  findings = search.cheapest(floor, Shortlist.of(timbers), spacings, 3)
  survey = plan.survey(floor, findings, 3)
  var out = List<u8>()
  write(survey, floor, left_out, step, bytes => out.extend(bytes))
  (out.utf8_lossy(), plain_report.whole(survey, floor, left_out, step))
}

test "says what the plain version does, for likely floors" (count: u8) {
  floor = List.filled_by(1 + Int(count) % 4, _ => Room { ..likely_room(), name: any_name() })
  timbers =
    List.filled_by(Int(count) % 30, _ => stock.Timber { ..likely_timber(), grade: any_name() })
  expect_plain_report(floor, timbers, "300,395-405,600", Sim.below(3))
  loaded = floor.map(room => if Sim.below(3) == 0 { copy room } else { with_likely_loads(room) })
  expect_plain_report(loaded, timbers, "300,395-405,600", 0)

  step = 1 + Sim.below(50)
  expect_plain_report(floor, timbers, "300,395-405,600", 0, step)
  expect_plain_report(loaded, timbers, "300,395-405,600", 0, step)
}

fn any_name() -> Text {
  sim.one_of([
    "A",
    "Living room",
    "木材",
    "é\u{301}\t",
    "\u{200e}",
    "👩‍🔧 \u{202e}",
    "a\u{b}b".repeat(99),
  ])
}

test "a name may have any characters" (name: Name, grade: Name) {
  timbers = [stock.Timber { ..c24(), grade }, stock.Timber { ..c24(), depth_mm: 50 }]
  expect_plain_report([hall(), Room { ..hall(), name }], timbers, "400", 0)
}

test "the widest numbers line up" {
  room = Room { ..hall(), span_mm: 1, bearing_mm: 0, width_mm: 100_000, max_gap_mm: 5000 }
  timber = stock.Timber { ..c24(), length_mm: each(1, 100_000), price: each(0, 100_000_000) }
  expect_plain_report([room, Room { ..room, width_mm: 100 }], [timber], each("100", "5000"), 1)
}

test "a table that's written in parts is as wide as its widest row" {
  var floor = List.filled_by(rooms_per_part + 2, n => Room { ..hall(), name: "{n}" })
  floor[each(0, rooms_per_part + 1)] = Room { ..hall(), name: "Long gallery", width_mm: 100_000 }
  expect_plain_report(floor, [c24(), stock.Timber { ..c24(), depth_mm: 220 }], "400", 0)
}

test "the loads' table has one header, whichever part its rooms are in" {
  var floor = List.filled_by(rooms_per_part + 2, n => Room { ..hall(), name: "{n}" })
  floor[each(0, rooms_per_part + 1)] = Room { ..hall(), loads: [across(hall(), 2000, 900, 1000)] }
  expect_plain_report(floor, [c24()], "400", 0)
}

// Grades that are the same, that only look the same, or that look like another with its strengths.
const confusable_grades: List<List<Text>> = [
  ["LVL"],
  ["LVL", "lvl", "C24"],
  ["LVL", "LVL\u{200e}", "L\u{200b}VL", "LVL\u{a0}"],
  ["É 1", "E\u{301} 1", "É\u{a0}1", "É\t1", "É\u{7}1"],
  ["LVL", "LVL", "LVL (24/4/11000/420)", "LVL (24/4/11000/420) (24/4.25/11000/420)"],
]

// Each room is a little too long for the cheaper boards, so it's framed with its own line.
fn rooms_with_a_line_each(count: Size) -> (List<Room>, List<stock.Timber>) {
  grades = sim.one_of(confusable_grades)
  floor = List.filled_by(count, n => Room { ..hall(), name: "R{n}", span_mm: 1000 + n })
  timbers = List.filled_by(count, n => {
    var timber = stock.Timber {
      ..c24(),
      grade: sim.one_of(grades),
      length_mm: 1100 + n,
      price: units.Hundredths.units(1000 + n),
    }

    match Sim.below(9) {
      1 | 2 => timber.shear_mpa = 4.25
      3 => timber.bending_mpa = 30.5
      4 => timber.stiffness_mpa = 10_000
      5 => timber.density_kg_m3 = 421
      6 => timber.breadth_mm = 45
      else => {}
    }

    timber
  })

  (floor, timbers)
}

// The names that a reader sees in a table, whose rows have this many other words around them.
fn names_under(title: Str, printed: Str, before: Size, after: Size) -> List<Text> {
  section = printed.split_text("\n\n").first_where(part => part.starts_with(title)) else ""
  seen = unicode.nfc(section).replace("\u{200b}", "").replace("\u{a0}", " ")
  seen.lines()[2..].filter(row => not row.starts_with("Total")).map(row => {
    words = row.words().list()
    words[before..words.size - after].join(" ")
  })
}

test "the cutting list never gives one name to timbers of different strengths" (count: u8) {
  (floor, timbers) = rooms_with_a_line_each(2 + Int(count) % 7)
  (printed, plain) = both_reports(floor, timbers, "400", 0, 1)
  names = names_under("Cutting list", printed, 1, 5)
  expect names.size == timbers.size and names_under("Boards to buy", printed, 0, 4) == names
  for i, one in timbers {
    for j, other in timbers[..i] {
      if names[i] != names[j] { continue }
      expect one.bending_mpa == other.bending_mpa and one.shear_mpa == other.shear_mpa
      expect one.stiffness_mpa == other.stiffness_mpa and one.density_kg_m3 == other.density_kg_m3
    }
  }

  expect printed == plain
}
