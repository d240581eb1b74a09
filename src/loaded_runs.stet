// Puts a loaded room's combinations in the order that `compare` lists them, and gives their
// figures.
//
// Loads leave no order among the spacings, so every run is worked out at the start.
import parallel
import ./beam { Usage }
import ./doubling { Trial }
import ./framing { Refusal }
import ./runs { Combinations, Place, Run }
import ./units { Spacing }

// Those that pass come first, from the cheapest. The rest follow in the supplier's order.
pub type LoadedRuns {
  pub readonly all: Combinations,
  to_come: List<Run>,  // Backwards.
}

pub fn LoadedRuns.of(all: Combinations) -> LoadedRuns {
  by_line = parallel.filled_by(all.timbers.size, line => runs_of_line(all, line))
  var to_come = List<Run>()
  for more in take by_line { to_come.append(more) }
  to_come.sort_by_int(run => if run.refusal is none and run.cost is some(cost) {
    cost.units
  } else {
    Int.max_value()
  })

  to_come.reverse()
  LoadedRuns { all, to_come }
}

// A row that's refused for any other reason shows neither a cost nor percentages.
fn has_figures(refusal: Refusal?) -> Bool { refusal is none | some(:over_limit) }

fn runs_of_line(all: Combinations, line: Size) -> List<Run> {
  (room, timber) = (all.room, all.timbers[line])
  var found = List<Run>()
  for at, spacing in all.spacings {
    refusal = framing.refusal(room, timber, spacing)
    cost = if has_figures(refusal) {
      framing.takeoff(room, timber, spacing, all.kerf).cost
    } else {
      none
    }

    if edit found.last() is some(run) and run.refusal == refusal and run.cost == cost {
      run.end += 1
    } else {
      found.push(Run { line, first: Place(at), end: Place(at + 1), refusal, cost })
    }
  }

  found
}

pub fn LoadedRuns.count_passing(self) -> Int {
  @to_come.sum(run => if run.refusal is none { run.size() } else { 0 })
}

// Returns the next run, or as much of it as has `most` spacings.
pub fn LoadedRuns.next(edit self, most: Int) -> Run? {
  require most >= 1

  run = try @to_come.pop()
  if run.size() <= most { return run }
  middle = Place(Int(run.first) + most)
  @to_come.push(Run { ..run, first: middle })
  Run { ..run, end: middle }
}

// The most of each limit that any joist or pair uses, in a run's row for this spacing.
pub fn usage(all: Combinations, run: Run, spacing: Spacing) -> Usage {
  if not has_figures(run.refusal) { return Usage { per_mille: List.filled(4, none) } }
  trial = Trial { room: all.room, timber: all.timbers[run.line], spacing }
  trial.usage(trial.joists() else panic("a row that has figures has room for its twins"))
}
