// Puts the combinations of a room without loads in the order that `compare` lists them.
//
// A wider spacing is never stronger or dearer here. So a run is only worked out when it's nearly
// due, and the memory goes with the lines and not with the rows.
import ./beam { Usage }
import ./framing
import ./layout
import ./rooms { Room }
import ./runs { Combinations, Place, Run }
import ./stock { Timber }
import ./units { Hundredths, Spacing }

// Those that pass come first, from the cheapest. The rest follow in the supplier's order.
pub type UnloadedRuns {
  pub readonly all: Combinations,
  zones: List<Zone>,             // For each line.
  offers: Heap<Offer> = Heap(),  // Each line's cheapest run that passes and is still to come.
  offered: Size = 0,             // How many spacings of the first offer have been given out.
  line: Size = 0,                // Where to look for the next run that fails.
  at: Place = 0,
}

// A line can be built at the spacings in `roomy..allowed`, and passes at those in `roomy..strong`.
data Zone { roomy: Place, strong: Place, allowed: Place }

data Offer { cost: Hundredths, line: Size, first: Place, end: Place }

fn is_before(a: Offer, b: Offer) -> Bool {
  (a.cost < b.cost) | (a.cost == b.cost) & (a.line < b.line)
}

pub fn UnloadedRuns.of(all: Combinations) -> UnloadedRuns {
  allowed = all.spacings[..all.spacings.partition_point(it => it <= all.room.max_gap_mm)]
  var made = UnloadedRuns {
    all,
    zones: all.timbers.map(timber => Zone.of(all.room, timber, allowed)),
  }

  for line in 0..all.timbers.size {
    if made.offer(line, made.zones[line].strong) is some(offer) {
      made.offers.push(offer, is_before)
    }
  }

  made
}

// A line's cheapest run that passes before `end`, which is its last, since wider spacings take
// fewer boards.
fn UnloadedRuns.offer(self, line: Size, end: Place) -> Offer? {
  (timber, roomy) = (@all.timbers[line], @zones[line].roomy)
  if end == roomy { return none }

  takeoff = framing.takeoff(@all.room, timber, @all.spacings[end - 1], @all.kerf)
  joists = takeoff.boards * takeoff.per_board
  dearer = if timber.price == 0 { 0 } else { @count_uncovered(timber, roomy, end, joists) }
  Offer { cost: takeoff.cost, line, first: Place(Int(roomy) + dearer), end }
}

// How many of the spacings in `first..end` are too close for this many joists.
fn UnloadedRuns.count_uncovered(
  self,
  timber: Timber,
  first: Place,
  end: Place,
  joists: Int,
) -> Size {
  @all.spacings[first..end].partition_point(
    it => not layout.is_covered(@all.room.width_mm, timber.breadth_mm, it, joists)
  )
}

fn Zone.of(room: Room, timber: Timber, allowed: [Spacing]) -> Zone {
  roomy = prefix(allowed, it => framing.misfit(room, timber, it) is not none)
  strong = roomy + prefix(allowed[roomy..], it => beam.passes(room, timber, it))
  Zone { roomy: Place(roomy), strong: Place(strong), allowed: Place(allowed.size) }
}

// Like partition_point, but quick where the answer is none or all, as it mostly is.
inline fn prefix(spacings: [Spacing], test: fn(Spacing) -> Bool) -> Size {
  if spacings.is_empty() or not test(spacings[0]) { return 0 }
  if test(spacings[spacings.size - 1]) { spacings.size } else { spacings.partition_point(test) }
}

pub fn UnloadedRuns.count_passing(self) -> Int {
  @zones.sum(zone => Int(zone.strong) - Int(zone.roomy))
}

// Returns the next run, or as much of it as has `most` spacings.
pub fn UnloadedRuns.next(edit self, most: Int) -> Run? {
  require most >= 1

  if @offers.peek() is some(offer) {
    first = Int(offer.first) + @offered
    end = min(first + most, Int(offer.end))
    run = Run {
      line: offer.line,
      first: Place(first),
      end: Place(end),
      refusal: none,
      cost: offer.cost,
    }

    @offered += run.size()
    if run.end == offer.end {
      @offered = 0
      if @offer(offer.line, offer.first) is some(dearer) {
        _ = @offers.replace_first(dearer, is_before)
      } else {
        _ = @offers.pop(is_before)
      }
    }

    return run
  }

  while @line < @all.timbers.size {
    zone = @zones[@line]
    if @at == zone.roomy { @at = zone.strong }
    if @at == @all.spacings.size {
      (@line, @at) = (@line + 1, 0)
      continue
    }

    run = @failing(zone, Place(min(Int(@at) + most, @all.spacings.size)))
    @at = run.end
    return run
  }

  none
}

// The run that starts here, and ends at `limit` or where its verdict or its cost changes.
fn UnloadedRuns.failing(self, zone: Zone, limit: Place) -> Run {
  (timber, spacing) = (@all.timbers[@line], @all.spacings[@at])
  refusal = framing.refusal(@all.room, timber, spacing)
  if not (zone.roomy <= @at < zone.allowed) {
    end = if @at < zone.roomy { min(zone.roomy, limit) } else { limit }
    return Run { line: @line, first: @at, end, refusal, cost: none }
  }

  takeoff = framing.takeoff(@all.room, timber, spacing, @all.kerf)
  fewer = (takeoff.boards - 1) * takeoff.per_board
  size = @count_uncovered(timber, @at, min(zone.allowed, limit), fewer)
  Run { line: @line, first: @at, end: Place(Int(@at) + size), refusal, cost: takeoff.cost }
}

// How much of each limit a joist uses, in a run's row for this spacing.
pub fn usage(all: Combinations, run: Run, spacing: Spacing) -> Usage {
  beam.usage(all.room, all.timbers[run.line], spacing)
}
