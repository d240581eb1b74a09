// Finds each room's cheapest framing at each depth, for 16 rooms at a time. The SIMD screen gives
// each section's widest spacing, and the plain version decides where that's in doubt.
import masks
import parallel
import ./beam
import ./costs { beyond }
import ./cutting { Kerf }
import ./rooms { Depth, Room, Spacing }
import ./screen { Group, Row, Section, Whole, Wholes, lanes, leniency }
import ./shelf { Board, Family, Shelf }
import ./shortlist { Shortlist }
import ./spacings { Spacings }
import ./stock { Timber }

// A place in a list of timbers, and a spacing.
pub data Pick { timber: u32, spacing: u16 } where 1 <= spacing <= 5000

pub type Outcome =
  | framed(timbers: List<Timber>, picks: List<Pick>)  // A pick for each room, in order.
  | unframed(rooms: List<Size>)                       // Nothing passes in these.

pub data Finding { depth: Depth, outcome: Outcome }

// There's one for each depth that's stocked, in order of depth.
pub type Findings {
  pub readonly by_depth: List<Finding>,
  pub readonly lines: ProofOnly<List<Timber>>,  // The supplier's list.
}
  claim every finding in @by_depth { finding.outcome.is_from(@lines) }

pub spec fn Outcome.is_from(self, lines: [Timber]) -> Bool {
  match self {
    :framed(timbers, _) => every timber in timbers { lines.has(timber) }
    :unframed(_) => true
  }
}

// The rooms in groups of nearly the same length, which mostly want the same boards.
type Floor { rooms: [Room], order: List<Size>, groups: List<Group> }

fn Floor.of(rooms: [Room], kerf: Kerf) -> Floor {
  var order = List<Size>.filled_by(rooms.size, index => index)
  order.sort_by_int(index => rooms[index].cut_length())
  groups = order.chunks(lanes).map(members => {
    var group = Group.new(kerf)
    for index in members { group.add(rooms[index]) }
    group
  })

  Floor { rooms, order, groups }
}

// What the search of one shelf works with.
data Context { floor: read Floor, shelf: read Shelf, spacings: read Spacings }

pub fn cheapest(rooms: [Room], take list: Shortlist, spacings: Spacings, kerf: Kerf) -> Findings {
  claim result.lines == list.lines

  floor = Floor.of(rooms, kerf)
  places = shelf.by_depth(list)
  by_depth = parallel.map(places.keys().sorted(), depth => {
    stocked = Shelf.of(list, depth, places[depth], kerf)
    context = Context { floor, shelf: stocked, spacings }
    Finding { depth, outcome: context.outcome() }
  })

  Findings { by_depth, lines: list.lines }
}

// At a depth where some room fails, prices don't matter, and it's enough that anything passes.
type Goal = cheapest | anything

fn Context.outcome(self) -> Outcome {
  claim result.is_from(@shelf.list.lines)

  // The longest rooms are the likeliest to fail.
  longest = max(@floor.groups.size - 1, 0) * lanes
  var trial = List<Pick?>.filled(@floor.order.size - longest, none)
  @fill(longest, edit trial, :anything)
  goal: Goal = if trial.has(none) { :anything } else { :cheapest }

  var sorted = List<Pick?>.filled(@floor.order.size, none)
  sorted.parallel_chunks(16 * lanes, (start, edit chunk) => @fill(start, edit chunk, goal))

  var picks = List<Pick?>.filled(sorted.size, none)
  for at, index in @floor.order { picks[index] = sorted[at] }
  @unpack(picks)
}

// Picks one of the shelf's boards for each room from `start` on, in the order of the groups.
fn Context.fill(self, start: Size, edit picks: [Pick?], goal: Goal) {
  for at in 0..picks.size by lanes {
    best = search_group(self, (start + at) / lanes, goal)
    for lane in 0..min(lanes, picks.size - at) {
      picks[at + lane] = @pick(best, lane, @floor.rooms[@floor.order[start + at + lane]])
    }
  }
}

// A board is cheapest at the widest spacing that passes. This picks the closest one that takes no
// more joists than that, since it makes a stiffer floor for nothing.
fn Context.pick(self, best: Best, lane: Int, room: Room) -> Pick? {
  if best.cost[lane] == beyond { return none }

  (joists, board) = (best.joists[lane], best.board[lane])
  breadth = @shelf.list.entries[@shelf.boards[board].entry].kind.breadth()
  closest = max((room.width_mm - breadth).ceil_div(joists - 1), 2 * breadth)
  range = @spacings.ranges[@spacings.ranges.partition_point(it => it.high < closest)]
  Pick { timber: u32(board), spacing: u16(max(closest, range.low)) }
}

// Unpacks just the timbers that were picked.
fn Context.unpack(self, picks: [Pick?]) -> Outcome {
  claim result.is_from(@shelf.list.lines)

  var unframed = List<Size>()
  for index, pick in picks {
    if pick is none { unframed.push(index) }
  }

  if not unframed.is_empty() { return :unframed(unframed) }

  var timbers = List<Timber>(), places = List<u32?>.filled(@shelf.boards.size, none)
  renumbered = picks.map(found => {
    invariant every timber in timbers { @shelf.list.lines.has(timber) }

    pick = found else panic("every room has one")
    place = places[pick.timber] else u32(timbers.size)
    if place == timbers.size { timbers.push(@timber(pick.timber)) }
    places[pick.timber] = place
    Pick { ..pick, timber: place }
  })

  :framed(timbers, renumbered)
}

fn Context.timber(self, board: u32) -> Timber { @shelf.list.timber(@shelf.boards[board].entry) }

type Wide = [Size; lanes]

// Each room's best offer so far. The least wins, so a tie in cost goes to fewer joists, and then to
// the earlier line.
data Best {
  cost: Wide = [beyond; lanes],
  joists: Wide = [0; lanes],
  line: Wide = [0; lanes],
  board: Wide = [0; lanes],
}

simd fn search_group(context: Context, number: Size, goal: Goal) -> Best {
  group = context.floor.groups[number]
  var best = Best {}, cutoff: Row = [F32(beyond) * leniency; lanes]
  for family in context.shelf.families {
    section = family.section
    widest = screen.widest(section, context.shelf.depth, group, context.spacings)

    // Even with no offcuts, most sections would cost more than what's been found. For nearly all of
    // those it's so before the joists are rounded up, which saves a division.
    promising = masks.bitmask_x16(k => {
      spacing = widest.spacing[k]
      may_win(
        group.width[k] - section.breadth + spacing,
        spacing,
        group.pitch[k],
        family.rate,
        cutoff[k],
      )
    })

    if promising == 0 { continue }

    var joists = joist_counts(section, group, widest.spacing)
    hopeful = masks.bitmask_x16(
      k => may_win(joists[k], min(joists[k], 1), group.pitch[k], family.rate, cutoff[k])
    )
    if hopeful == 0 { continue }

    doubtful = hopeful & masks.bitmask_x16(k => F32(widest.spacing[k]) > widest.sure[k])
    if doubtful != 0 {
      joists =
        joist_counts(section, group, context.settle(number, family, widest.spacing, doubtful))
    }

    try_boards(context, family, group, joists, goal, edit best, edit cutoff)
  }

  best
}

// Gives 0 to a room that's too crowded.
inline fn joist_counts(section: Section, group: Group, spacing: Wholes) -> Wholes {
  var joists: Wholes = [0; lanes]
  for k in 0..lanes {
    joists[k] = joist_count(group.width[k], section.breadth, spacing[k])
  }

  joists
}

inline fn joist_count(width: Whole, breadth: Whole, spacing: Whole) -> Whole {
  count = screen.divide_up(max(width - breadth, 0), max(spacing, 1)) + 1
  if (spacing >= 2 * breadth) & (width >= 2 * breadth) { min(count, 200_000) } else { 0 }
}

// Has the plain version find the widest spacing that passes, in the lanes that are in doubt.
fn Context.settle(self, number: Size, family: Family, screened: Wholes, doubtful: u16) -> Wholes {
  (timber, ascending) = (@timber(family.first), @spacings.ascending)
  var settled = screened
  for lane in 0..lanes {
    if doubtful >> lane & 1 == 0 { continue }
    room = @floor.rooms[@floor.order[number * lanes + lane]]
    if beam.passes(room, timber, screened[lane]) { continue }
    passing = ascending.partition_point(it => beam.passes(room, timber, it))
    settled[lane] = i32(ascending[..passing].last() else 0)
  }

  settled
}

inline fn try_boards(
  context: Context,
  family: Family,
  group: Group,
  joists: Wholes,
  goal: Goal,
  edit best: Best,
  edit cutoff: Row,
) {
  // A shorter board gives no room more joists than a cheaper one.
  var useful = Int(group.least_pitch)
  for board in family.first..family.end {
    Board { entry: place, reach, .. } = context.shelf.boards[board]
    if reach < useful { continue }
    useful = (Int(reach / group.most_pitch) + 1) * group.least_pitch
    entry = context.shelf.list.entries[place]

    var boards: Wholes = [0; lanes]  // This is 0 if there's no offer.
    for k in 0..lanes {
      per_board = screen.divide(reach, group.pitch[k])
      count = screen.divide_up(joists[k], max(per_board, 1))
      boards[k] = if per_board > 0 { count } else { 0 }
    }

    (price, line) = (entry.price, entry.line)
    for k in 0..lanes {
      limit = if goal is :cheapest { F32(boards[k]) * F32(price) * leniency } else { -1.0 }
      cutoff[k] = if (boards[k] > 0) & (limit < cutoff[k]) { limit } else { cutoff[k] }
    }

    for k in 0..lanes {
      (cost, count) = (Int(boards[k]) * price, Int(joists[k]))
      wins_tie = (count < best.joists[k]) | (count == best.joists[k]) & (line < best.line[k])
      wins = (boards[k] > 0) & ((cost < best.cost[k]) | (cost == best.cost[k]) & wins_tie)
      best.cost[k] = if wins { cost } else { best.cost[k] }
      best.joists[k] = if wins { count } else { best.joists[k] }
      best.line[k] = if wins { line } else { best.line[k] }
      best.board[k] = if wins { Int(board) } else { best.board[k] }
    }
  }
}

// Whether `joists / per` joists could cost less than the cutoff.
inline fn may_win(joists: i32, per: Whole, pitch: Whole, rate: F32, cutoff: F32) -> Bool {
  (per > 0) & (F32(joists) * F32(pitch) * rate <= cutoff * F32(per))
}
