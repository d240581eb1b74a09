// Puts a room's combinations in the order that `compare` lists them, a stretch of spacings at a
// time.
import parallel
import ./beam
import ./cutting { Kerf }
import ./framing { Refusal }
import ./gauge { Demands }
import ./layout
import ./rooms { Hundredths, Room, Spacing }
import ./stock { Timber }

// A place in the list of spacings, which has 5,000 at most.
pub type Place = u16

// One line of the supplier's list, at neighboring spacings that share a verdict and a cost. The
// cost is none if they can't be built.
pub data Run { line: Size, first: Place, end: Place, refusal: Refusal?, cost: Hundredths? }

pub fn Run.size(self) -> Int { Int(@end) - Int(@first) }

// Those that pass come first, from the cheapest. The rest follow in the supplier's order. A run is
// only worked out when it's nearly due, so the memory goes with the lines and not with the rows.
// But loads leave no order among the spacings, so with those every run is worked out at the start.
pub type Runs {
  pub readonly room: read Room,
  pub readonly timbers: [Timber],
  pub readonly spacings: [Spacing],
  pub readonly demands: Demands,
  kerf: Kerf,
  zones: List<Zone> = [],        // For each line.
  offers: Heap<Offer> = Heap(),  // Each line's cheapest run that passes and is still to come.
  offered: Size = 0,             // How many spacings of the first offer have been given out.
  line: Size = 0,                // Where to look for the next run that fails.
  at: Place = 0,
  loaded: List<Run> = [],  // In a room with loads, those that are still to come, backwards.
}
  claim @demands.room == @room

// A line can be built at the spacings in `roomy..allowed`, and passes at those in `roomy..strong`.
data Zone { roomy: Place, strong: Place, allowed: Place }

data Offer { cost: Hundredths, line: Size, first: Place, end: Place }

fn is_before(a: Offer, b: Offer) -> Bool {
  (a.cost < b.cost) | (a.cost == b.cost) & (a.line < b.line)
}

// The spacings have to be in ascending order.
pub fn Runs.of(room: Room, timbers: [Timber], spacings: [Spacing], kerf: Kerf) -> Runs {
  var runs = Runs { room, timbers, spacings, demands: Demands.of(room), kerf }
  if not room.loads.is_empty() {
    runs.loaded = loaded_runs(room, timbers, spacings, kerf)
    return runs
  }

  allowed = spacings[..spacings.partition_point(it => it <= room.max_gap_mm)]
  runs.zones = timbers.map(timber => Zone.of(room, timber, allowed))
  for line in 0..timbers.size {
    if runs.offer(line, runs.zones[line].strong) is some(offer) {
      runs.offers.push(offer, is_before)
    }
  }

  runs
}

fn loaded_runs(room: Room, timbers: [Timber], spacings: [Spacing], kerf: Kerf) -> List<Run> {
  by_line = parallel.filled_by(timbers.size, line => {
    var runs = List<Run>()
    for at, spacing in spacings {
      refusal = framing.refusal(room, timbers[line], spacing)
      cost = if refusal is none | some(:over_limit) {
        framing.takeoff(room, timbers[line], spacing, kerf).cost
      } else {
        none
      }

      if edit runs.last() is some(run) and run.refusal == refusal and run.cost == cost {
        run.end += 1
      } else {
        runs.push(Run { line, first: Place(at), end: Place(at + 1), refusal, cost })
      }
    }

    runs
  })

  var all = List<Run>()
  for runs in take by_line { all.append(runs) }
  all.sort_by_int(run => if run.refusal is none and run.cost is some(cost) {
    cost.units
  } else {
    Int.max_value()
  })

  all.reverse()
  all
}

// A line's cheapest run that passes before `end`, which is its last, since wider spacings take
// fewer boards.
fn Runs.offer(self, line: Size, end: Place) -> Offer? {
  (timber, roomy) = (@timbers[line], @zones[line].roomy)
  if end == roomy { return none }

  takeoff = framing.takeoff(@room, timber, @spacings[end - 1], @kerf)
  joists = takeoff.boards * takeoff.per_board
  dearer = if timber.price == 0 { 0 } else { @count_uncovered(timber, roomy, end, joists) }
  Offer { cost: takeoff.cost, line, first: Place(Int(roomy) + dearer), end }
}

// How many of the spacings in `first..end` are too close for this many joists.
fn Runs.count_uncovered(self, timber: Timber, first: Place, end: Place, joists: Int) -> Size {
  @spacings[first..end].partition_point(
    it => not layout.is_covered(@room.width_mm, timber.breadth_mm, it, joists)
  )
}

fn Zone.of(room: Room, timber: Timber, allowed: [Spacing]) -> Zone {
  roomy = prefix(allowed, it => framing.misfit(room, timber, it) is not none)
  strong = roomy + prefix(allowed[roomy..], it => beam.passes(room, timber, it))
  Zone { roomy: Place(roomy), strong: Place(strong), allowed: Place(allowed.size) }
}

// Like partition_point, but quick where the answer is none or all, as it mostly is.
inline fn prefix(spacings: [Spacing], test: fn(Spacing) -> Bool) -> Size {
  if spacings.is_empty() or not test(spacings[0]) { return 0 }
  if test(spacings[spacings.size - 1]) { spacings.size } else { spacings.partition_point(test) }
}

pub fn Runs.count_passing(self) -> Int {
  @zones.sum(zone => Int(zone.strong) - Int(zone.roomy))
    + @loaded.sum(run => if run.refusal is none { run.size() } else { 0 })
}

// Returns the next run, or as much of it as has `most` spacings.
pub fn Runs.next(edit self, most: Int) -> Run? {
  require most >= 1

  if not @room.loads.is_empty() {
    run = try @loaded.pop()
    if run.size() <= most { return run }
    middle = Place(Int(run.first) + most)
    @loaded.push(Run { ..run, first: middle })
    return Run { ..run, end: middle }
  }

  if @offers.peek() is some(offer) {
    first = Int(offer.first) + @offered
    end = min(first + most, Int(offer.end))
    run = Run {
      line: offer.line,
      first: Place(first),
      end: Place(end),
      refusal: none,
      cost: offer.cost,
    }

    @offered += run.size()
    if run.end == offer.end {
      @offered = 0
      if @offer(offer.line, offer.first) is some(dearer) {
        _ = @offers.replace_first(dearer, is_before)
      } else {
        _ = @offers.pop(is_before)
      }
    }

    return run
  }

  while @line < @timbers.size {
    zone = @zones[@line]
    if @at == zone.roomy { @at = zone.strong }
    if @at == @spacings.size {
      (@line, @at) = (@line + 1, 0)
      continue
    }

    run = @failing(zone, Place(min(Int(@at) + most, @spacings.size)))
    @at = run.end
    return run
  }

  none
}

// The run that starts here, and ends at `limit` or where its verdict or its cost changes.
fn Runs.failing(self, zone: Zone, limit: Place) -> Run {
  (timber, spacing) = (@timbers[@line], @spacings[@at])
  refusal = framing.refusal(@room, timber, spacing)
  if not (zone.roomy <= @at < zone.allowed) {
    end = if @at < zone.roomy { min(zone.roomy, limit) } else { limit }
    return Run { line: @line, first: @at, end, refusal, cost: none }
  }

  takeoff = framing.takeoff(@room, timber, spacing, @kerf)
  fewer = (takeoff.boards - 1) * takeoff.per_board
  size = @count_uncovered(timber, @at, min(zone.allowed, limit), fewer)
  Run { line: @line, first: @at, end: Place(Int(@at) + size), refusal, cost: takeoff.cost }
}
