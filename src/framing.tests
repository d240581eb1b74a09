import ./samples { across, c24, hall }

test "each reason to refuse, and the value just short of it" {
  expect refusal(hall(), Timber { ..c24(), shear_mpa: none }, 400) == :missing_value
  expect refusal(hall(), Timber { ..c24(), length_mm: 4049 }, 400) == :too_short
  expect refusal(hall(), Timber { ..c24(), length_mm: 4050 }, 400) is none
  expect refusal(Room { ..hall(), max_depth_mm: 199 }, c24(), 400) == :too_deep
  expect refusal(Room { ..hall(), max_depth_mm: 200 }, c24(), 400) is none
  expect refusal(hall(), c24(), 601) == :gap_too_wide
  expect refusal(hall(), c24(), 600) is none
  expect refusal(hall(), c24(), 99) == :too_crowded
  expect refusal(hall(), c24(), 100) is none
  expect refusal(Room { ..hall(), live_kpa: 4 }, c24(), 400) == :over_limit
}

test "a long board gives two joists, if there's room for the saw" {
  long = Timber { ..c24(), length_mm: 8103 }
  expect takeoff(hall(), long, 400, 3) == Takeoff { joists: 9, per_board: 2, boards: 5, cost: 150 }
  expect takeoff(hall(), long, 400, 4) == Takeoff { joists: 9, per_board: 1, boards: 9, cost: 270 }
}

test "only a combination that passes makes a framing" {
  expect Framing.of(hall(), c24(), 601, 3) is none
  expect Framing.of(hall(), c24(), 600, 3)?.marks() == [0, 600, 1200, 1800, 2400, 2950]
}

fn hall_with(weight: Int, start: Int, end: Int) -> Room {
  Room { ..hall(), min_hz: 0, loads: [across(hall(), weight, start, end)] }
}

test "twins count as joists in the marks, the boards and the cost" {
  (room, timber) = (hall_with(6000, 0, 625), c24())
  framed = Framing.of(room, timber, 600, 3) else panic("the pairs pass")
  expect framed.marks() == [0, 50, 550, 600, 1200, 1800, 2400, 2950]
  expect framed.takeoff == Takeoff { joists: 8, per_board: 1, boards: 8, cost: 240 }
}

test "with no room for a twin it's too crowded, even if a pair is over a limit too" {
  expect refusal(hall_with(100_000, 0, 3000), c24(), 600) == :over_limit
  expect refusal(hall_with(100_000, 0, 3000), c24(), 480) == :too_crowded
  expect refusal(hall_with(5000, 2990, 3000), c24(), 580) == :too_crowded
  expect refusal(hall_with(5000, 2990, 3000), c24(), 570) is none
}
