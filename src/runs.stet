// Puts a room's combinations in the order that `compare` lists them, a stretch of spacings at a
// time.
import ./beam
import ./cutting { Kerf }
import ./framing { Refusal }
import ./layout
import ./rooms { Hundredths, Room, Spacing }
import ./stock { Timber }

// A place in the list of spacings, which has 5,000 at most.
pub type Place = u16

// One line of the supplier's list, at neighboring spacings that share a verdict and a cost. The
// cost is none if they can't be built.
pub data Run { line: Size, first: Place, end: Place, refusal: Refusal?, cost: Hundredths? }

pub fn Run.size(self) -> Int { Int(@end) - Int(@first) }

// Those that pass come first, from the cheapest. The rest follow in the supplier's order, and are
// only worked out as they're needed.
pub type Runs {
  pub readonly room: read Room,
  pub readonly timbers: [Timber],
  pub readonly spacings: [Spacing],
  kerf: Kerf,
  passing: List<Run> = [],  // The next one is last.
  zones: List<Zone> = [],   // For each line.
  line: Size = 0,           // Where to look for the next that fails.
  at: Place = 0,
}

// A line can be built at the spacings in `roomy..allowed`, and passes at those in `roomy..strong`.
data Zone { roomy: Place, strong: Place, allowed: Place }

// The spacings have to be in ascending order.
pub fn Runs.of(room: Room, timbers: [Timber], spacings: [Spacing], kerf: Kerf) -> Runs {
  var runs = Runs { room, timbers, spacings, kerf }
  allowed = spacings[..spacings.partition_point(it => it <= room.max_gap_mm)]
  for line, timber in timbers {
    zone = Zone.of(room, timber, allowed)
    runs.zones.push(zone)
    var at = zone.roomy
    while at < zone.strong {
      run = runs.priced(line, at, zone.strong, none)
      runs.passing.push(run)
      at = run.end
    }
  }

  runs.passing.sort_by_int(run => (run.cost else panic("what passes has a cost")).units)
  runs.passing.reverse()
  runs
}

fn Zone.of(room: Room, timber: Timber, allowed: [Spacing]) -> Zone {
  roomy = prefix(allowed, it => framing.misfit(room, timber, it) is not none)
  strong = roomy + prefix(allowed[roomy..], it => beam.passes(room, timber, it))
  Zone { roomy: Place(roomy), strong: Place(strong), allowed: Place(allowed.size) }
}

// Like partition_point, but quick where the answer is none or all, as it mostly is.
inline fn prefix(spacings: [Spacing], test: fn(Spacing) -> Bool) -> Size {
  if spacings.is_empty() or not test(spacings[0]) { return 0 }
  if test(spacings[spacings.size - 1]) { spacings.size } else { spacings.partition_point(test) }
}

pub fn Runs.count_passing(self) -> Int { @zones.sum(zone => Int(zone.strong) - Int(zone.roomy)) }

// Returns the next run, or as much of it as has `most` spacings.
pub fn Runs.next(edit self, most: Int) -> Run? {
  require most >= 1

  if edit @passing.last() is some(run) {
    if run.size() <= most { return @passing.pop() }
    part = Run { ..run, end: Place(Int(run.first) + most) }
    run.first = part.end
    return part
  }

  while @line < @timbers.size {
    zone = @zones[@line]
    if @at == zone.roomy { @at = zone.strong }
    if @at == @spacings.size {
      (@line, @at) = (@line + 1, 0)
      continue
    }

    run = @failing(zone, Place(min(Int(@at) + most, @spacings.size)))
    @at = run.end
    return run
  }

  none
}

fn Runs.failing(self, zone: Zone, limit: Place) -> Run {
  refusal = framing.refusal(@room, @timbers[@line], @spacings[@at])
  if zone.roomy <= @at < zone.allowed {
    return @priced(@line, @at, min(zone.allowed, limit), refusal)
  }

  end = if @at < zone.roomy { min(zone.roomy, limit) } else { limit }
  Run { line: @line, first: @at, end, refusal, cost: none }
}

// The run that starts at `first`, and ends at `limit` or where a board is saved.
fn Runs.priced(self, line: Size, first: Place, limit: Place, refusal: Refusal?) -> Run {
  timber = @timbers[line]
  takeoff = framing.takeoff(@room, timber, @spacings[first], @kerf)
  fewer = (takeoff.boards - 1) * takeoff.per_board
  size = @spacings[first..limit].partition_point(
    it => not layout.is_covered(@room.width_mm, timber.breadth_mm, it, fewer)
  )
  Run { line, first, end: Place(Int(first) + size), refusal, cost: takeoff.cost }
}
