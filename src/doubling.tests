import ./rooms { Load }
import ./samples { across, c24, hall }

// Returns each joist's mark and its twin's, with 5 kN on each of the joists at these marks.
fn doubled(width_mm: Int, spacing: Spacing, under: [Int]) -> List<(Int, Int?)>? {
  loads = under.map(mark => across(hall(), 5000, mark + 24, mark + 26))
  room = Room { ..hall(), width_mm, loads }
  trial = Trial { room, timber: c24(), spacing }
  joists = try trial.joists()
  expect trial.count_twins() == joists.count(joist => joist.twin is not none)
  joists.map(joist => (joist.mark, joist.twin))
}

test "a twin lies against the near face, or by the first wall against the far one" {
  expect doubled(1250, 400, [0, 800, 1200]) == [(0, 50), (400, none), (800, 750), (1200, 1150)]
}

test "a twin that's in the way of the next sends it to its far face" {
  expect doubled(500, 150, [0, 150]) == [(0, 50), (150, 100), (300, none), (450, none)]
  expect doubled(497, 149, [0, 149]) == [(0, 50), (149, 199), (298, none), (447, none)]
}

test "a twin may touch a joist, but not overlap it or a wall" {
  expect doubled(550, 400, [500]) == [(0, none), (400, none), (500, 450)]
  expect doubled(549, 400, [499]) is none
  expect doubled(150, 400, [0]) == [(0, 50), (100, none)]
  expect doubled(149, 400, [0]) is none
  expect doubled(199, 400, [0, 149]) is none
}

fn joists_in(loads: List<Load>, timber: Timber) -> List<Joist> {
  room = Room { ..hall(), width_mm: 1250, loads }
  Trial { room, timber, spacing: 400 }.joists() else panic("there's room")
}

test "a joist that takes no part gets no twin, even if it fails" {
  joists = joists_in([across(hall(), 1, 0, 10)], Timber { ..c24(), bending_mpa: 12 })
  expect joists.map(joist => (joist.twin, joist.passes))
    == [(50, true), (none, false), (none, false), (none, false)]
}

test "a joist gets one twin at most, even if the pair fails" {
  first = joists_in([across(hall(), 100_000, 0, 10)], c24())[0]
  expect first.twin == 50 and first.duty.plies == 2 and not first.passes
}

fn worst_in(loads: List<Load>, timber: Timber) -> List<i128?> {
  room = Room { ..hall(), width_mm: 1250, loads }
  trial = Trial { room, timber, spacing: 400 }
  trial.usage(joists_in(loads, timber)).per_mille
}

// A bare joist uses 505, 152, 574 and 446 thousandths.
test "each share is the worst of any joist or pair" {
  expect worst_in([across(hall(), 5000, 0, 10)], c24()) == [645, 192, 733, 1430]
  post = Load { ..across(hall(), 20_000, 0, 10), along_to_mm: 10 }
  expect worst_in([post], c24())[..3] == [505, 973, 574]
}

test "where every joist is doubled, it doesn't matter that a bare one would fail" {
  expect worst_in([across(hall(), 4, 0, 1250)], Timber { ..c24(), bending_mpa: 12 })[0] == 531
}
