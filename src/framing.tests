import ./samples { across, c24, hall }

test "each reason to refuse, and the value just short of it" {
  expect refusal(hall(), Timber { ..c24(), shear_mpa: none }, 400) == :missing_value
  expect refusal(hall(), Timber { ..c24(), length_mm: 4049 }, 400) == :too_short
  expect refusal(hall(), Timber { ..c24(), length_mm: 4050 }, 400) is none
  expect refusal(Room { ..hall(), max_depth_mm: 199 }, c24(), 400) == :too_deep
  expect refusal(Room { ..hall(), max_depth_mm: 200 }, c24(), 400) is none
  expect refusal(hall(), c24(), 601) == :gap_too_wide
  expect refusal(hall(), c24(), 600) is none
  expect refusal(hall(), c24(), 99) == :too_crowded
  expect refusal(hall(), c24(), 100) is none
  expect refusal(Room { ..hall(), live_kpa: 4 }, c24(), 400) == :over_limit
}

test "a long board gives two joists, if there's room for the saw" {
  long = Timber { ..c24(), length_mm: 8103 }
  expect takeoff(hall(), long, 400, 3) == Takeoff { joists: 9, per_board: 2, boards: 5, cost: 150 }
  expect takeoff(hall(), long, 400, 4) == Takeoff { joists: 9, per_board: 1, boards: 9, cost: 270 }
}

test "only a combination that passes makes a framing" {
  expect Framing.of(hall(), c24(), 601, 3) is none
  expect Framing.of(hall(), c24(), 600, 3)?.marks() == [0, 600, 1200, 1800, 2400, 2950]
}

fn hall_with(weight: Int, start: Int, end: Int) -> Room {
  Room { ..hall(), min_hz: 0, loads: [across(hall(), weight, start, end)] }
}

test "twins count as joists in the marks, the boards and the cost" {
  (room, timber) = (hall_with(6000, 0, 625), c24())
  framed = Framing.of(room, timber, 600, 3) else panic("the pairs pass")
  expect framed.marks() == [0, 50, 550, 600, 1200, 1800, 2400, 2950]
  expect framed.takeoff == Takeoff { joists: 8, per_board: 1, boards: 8, cost: 240 }
}

test "with no room for a twin it's too crowded, even if a pair is over a limit too" {
  expect refusal(hall_with(100_000, 0, 3000), c24(), 600) == :over_limit
  expect refusal(hall_with(100_000, 0, 3000), c24(), 480) == :too_crowded
  expect refusal(hall_with(5000, 2990, 3000), c24(), 580) == :too_crowded
  expect refusal(hall_with(5000, 2990, 3000), c24(), 570) is none
}

fn marks_to(step: Step, room: Room, timber: Timber, spacing: Spacing) -> List<Int>? {
  Framing.of(room, timber, spacing, 3)?.rounded_marks(step)
}

test "a rounded gap may be wider than the spacing, but not than the room allows" {
  room = Room { ..hall(), width_mm: 1500 }
  expect marks_to(10, Room { ..room, max_gap_mm: 410 }, c24(), 405) == [0, 400, 810, 1210, 1450]
  expect marks_to(10, Room { ..room, max_gap_mm: 409 }, c24(), 405) == [0, 405, 810, 1215, 1450]
}

test "rounding doesn't open the last gap too wide" {
  room = Room { ..hall(), max_gap_mm: 402 }
  expect marks_to(10, Room { ..room, width_mm: 1252 }, c24(), 402) == [0, 400, 800, 1202]
  expect marks_to(10, Room { ..room, width_mm: 1253 }, c24(), 402) == [0, 402, 804, 1203]
}

test "a rounded joist may touch the last one, but not overlap it" {
  expect marks_to(10, Room { ..hall(), width_mm: 900 }, c24(), 398) == [0, 400, 800, 850]
  expect marks_to(10, Room { ..hall(), width_mm: 899 }, c24(), 398) == [0, 398, 796, 849]
}

test "two joists are never rounded to one mark" {
  room = Room { ..hall(), width_mm: 130 }
  expect marks_to(50, room, Timber { ..c24(), breadth_mm: 10 }, 30) == [0, 30, 60, 90, 120]
}

test "rounding doesn't open a gap at which the joist fails, whichever check that is" {
  (room, timber) = each(
    (hall(), Timber { ..c24(), bending_mpa: 15 }),
    (hall(), Timber { ..c24(), shear_mpa: 0.7 }),
    (Room { ..hall(), max_sag_mm: 9 }, c24()),
    (Room { ..hall(), min_hz: 11 }, c24()),
  )
  var limit = 300
  while beam.passes(room, timber, limit + 1) { limit += 1 }
  expect limit < room.max_gap_mm

  // The middle joist moves back, which leaves a last gap of just the limit, or of one more.
  step = [50, 49, 47, 43].first_where(it => 0 < limit % it <= it / 2) else panic("one rounds down")
  back = limit - limit % step
  last = back + limit
  expect marks_to(step, Room { ..room, width_mm: last + 50 }, timber, limit) == [0, back, last]
  expect marks_to(step, Room { ..room, width_mm: last + 51 }, timber, limit) == [0, limit, last + 1]
}

test "a room with a load isn't rounded, however light that is" {
  expect marks_to(10, hall_with(1, 0, 1), c24(), 591) == [0, 591, 1182, 1773, 2364, 2950]
  expect marks_to(10, hall(), c24(), 591) == [0, 590, 1180, 1770, 2360, 2950]
}
