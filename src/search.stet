// Finds each room's cheapest framing at each depth, for 16 rooms at a time. The SIMD screen gives
// each section's widest spacing, and the plain version decides where that's in doubt.
import masks
import parallel
import ./beam
import ./cutting { Kerf }
import ./rooms { Depth, Room, Spacing }
import ./screen { Group, Row, lanes, leniency }
import ./shelf { Board, Section, Shelf }
import ./shortlist { Shortlist }
import ./spacings { Range, Spacings }
import ./stock { Timber }

// A place in a list of timbers, and a spacing.
pub data Pick { timber: u32, spacing: u16 } where 1 <= spacing <= 5000

pub type Outcome =
  | framed(timbers: List<Timber>, picks: List<Pick>)  // A pick for each room, in order.
  | unframed(rooms: List<Size>)                       // Nothing passes in these.

pub data Finding { depth: Depth, outcome: Outcome }

// There's one for each depth that's stocked, in order of depth.
pub type Findings {
  pub readonly by_depth: List<Finding>,
  pub readonly lines: ProofOnly<List<Timber>>,  // The supplier's list.
}
  claim every finding in @by_depth { finding.outcome.is_from(@lines) }

pub spec fn Outcome.is_from(self, lines: [Timber]) -> Bool {
  match self {
    :framed(timbers, _) => every timber in timbers { lines.has(timber) }
    :unframed(_) => true
  }
}

// The rooms in groups of nearly the same length, which mostly want the same boards.
type Floor { rooms: [Room], order: List<Size>, groups: List<Group> }

fn Floor.of(rooms: [Room], kerf: Kerf) -> Floor {
  var order = List<Size>.filled_by(rooms.size, index => index)
  order.sort_by_int(index => rooms[index].cut_length())
  groups = order.chunks(lanes).map(members => {
    var group = Group {}
    for lane, index in members { group.add(lane, rooms[index], kerf) }
    group
  })

  Floor { rooms, order, groups }
}

// What the search of one shelf works with.
data Context {
  floor: read Floor,
  list: read Shortlist,
  shelf: read Shelf,
  ascending: [Spacing],
  ranges: [Range],
  kerf: Kerf,
}

pub fn cheapest(rooms: [Room], take list: Shortlist, spacings: Spacings, kerf: Kerf) -> Findings {
  claim result.lines == list.lines

  (floor, ranges) = (Floor.of(rooms, kerf), spacings.ranges())
  by_depth = parallel.map(shelf.by_depth(list), ((depth, places)) => {
    stocked = Shelf.of(list, depth, places, kerf)
    context = Context { floor, list, shelf: stocked, ascending: spacings.ascending, ranges, kerf }
    Finding { depth, outcome: context.outcome() }
  })

  Findings { by_depth, lines: list.lines }
}

// At a depth where some room fails, prices don't matter, and it's enough that anything passes.
type Goal = cheapest | anything

fn Context.outcome(self) -> Outcome {
  claim result.is_from(@list.lines)

  // The longest rooms are the likeliest to fail.
  longest = max(@floor.groups.size - 1, 0) * lanes
  var trial = List<Pick?>.filled(@floor.order.size - longest, none)
  @fill(longest, edit trial, :anything)
  goal: Goal = if trial.has(none) { :anything } else { :cheapest }

  var sorted = List<Pick?>.filled(@floor.order.size, none)
  sorted.parallel_chunks(16 * lanes, (start, edit chunk) => @fill(start, edit chunk, goal))

  var picks = List<Pick?>.filled(sorted.size, none)
  for at, index in @floor.order { picks[index] = sorted[at] }
  @unpack(picks)
}

// Picks one of the shelf's boards for each room from `start` on, in the order of the groups.
fn Context.fill(self, start: Size, edit picks: [Pick?], goal: Goal) {
  for at in 0..picks.size by lanes {
    best = search_group(self, (start + at) / lanes, goal)
    for lane in 0..min(lanes, picks.size - at) {
      picks[at + lane] = @pick(best, lane, @floor.rooms[@floor.order[start + at + lane]])
    }
  }
}

// A board is cheapest at the widest spacing that passes. This picks the closest one that takes no
// more joists than that, since it makes a stiffer floor for nothing.
fn Context.pick(self, best: Best, lane: Int, room: Room) -> Pick? {
  joists = try best.joists[lane].to_int()
  board = try best.board[lane].to_int()
  breadth = @list.entries[@shelf.boards[board].entry].kind.breadth()
  closest = max((room.width_mm - breadth).ceil_div(joists - 1), 2 * breadth)
  range = @ranges[@ranges.partition_point(it => it.high < closest)]
  Pick { timber: u32(board), spacing: u16(max(closest, range.low)) }
}

// Unpacks just the timbers that were picked.
fn Context.unpack(self, picks: [Pick?]) -> Outcome {
  claim result.is_from(@list.lines)

  var unframed = List<Size>()
  for index, pick in picks {
    if pick is none { unframed.push(index) }
  }

  if not unframed.is_empty() { return :unframed(unframed) }

  var timbers = List<Timber>(), places = List<u32?>.filled(@shelf.boards.size, none)
  renumbered = picks.map(found => {
    invariant every timber in timbers { @list.lines.has(timber) }

    pick = found else panic("every room has one")
    place = places[pick.timber] else u32(timbers.size)
    if place == timbers.size { timbers.push(@timber(pick.timber)) }
    places[pick.timber] = place
    Pick { ..pick, timber: place }
  })

  :framed(timbers, renumbered)
}

fn Context.timber(self, board: u32) -> Timber { @list.timber(@shelf.boards[board].entry) }

// These are whole numbers, and exact. No cost reaches 2⁵³.
type Wide = [F64; lanes]

// Each room's best offer so far. The least wins, so a tie in cost goes to fewer joists, and then to
// the earlier line.
data Best {
  cost: Wide = [F64.infinity(); lanes],
  joists: Wide = [F64.infinity(); lanes],
  line: Wide = [0.0; lanes],
  board: Wide = [0.0; lanes],
}

simd fn search_group(context: Context, number: Size, goal: Goal) -> Best {
  group = context.floor.groups[number]
  depth = F32(context.shelf.depth)
  var best = Best {}, cutoff: Row = [F32.max_value(); lanes]
  for section in context.shelf.sections {
    widest = screen.widest(section, depth, group, context.ranges)
    var joists = joist_counts(section, group, widest.spacing)

    // Even with no offcuts, most sections would cost more than what's been found.
    hopeful = masks.bitmask_x16(k => joists[k] * group.pitch[k] * section.rate <= cutoff[k])
    if hopeful == 0 { continue }

    doubtful = hopeful & masks.bitmask_x16(k => widest.spacing[k] > widest.sure[k])
    if doubtful != 0 {
      joists =
        joist_counts(section, group, context.settle(number, section, widest.spacing, doubtful))
    }

    try_boards(context, section, group, joists, edit best)
    for k in 0..lanes {
      limit = if goal is :cheapest { F32(best.cost[k]) * leniency } else { -1.0 }
      cutoff[k] = if F32(best.cost[k]) < F32.infinity() { limit } else { cutoff[k] }
    }
  }

  best
}

// Gives infinity to a room that's too crowded. Here and below, what's divided is a whole number
// under 2²³, so rounding never takes a quotient to a whole number.
inline fn joist_counts(section: Section, group: Group, spacing: Row) -> Row {
  var joists: Row = [0.0; lanes]
  for k in 0..lanes {
    count = ((group.width[k] - section.breadth) / spacing[k]).ceil() + 1.0
    has_room = (spacing[k] >= 2.0 * section.breadth) & (group.width[k] >= 2.0 * section.breadth)
    joists[k] = if has_room { count } else { F32.infinity() }
  }

  joists
}

// Has the plain version find the widest spacing that passes, in the lanes that are in doubt.
fn Context.settle(self, number: Size, section: Section, screened: Row, doubtful: u16) -> Row {
  timber = @timber(section.first)
  var settled = screened
  for lane in 0..lanes {
    if doubtful >> lane & 1 == 0 { continue }
    room = @floor.rooms[@floor.order[number * lanes + lane]]
    spacing = screened[lane].to_int() else panic("the screen gives a listed spacing")
    if beam.passes(room, timber, spacing) { continue }
    passing = @ascending.partition_point(it => beam.passes(room, timber, it))
    settled[lane] = F32(@ascending[..passing].last() else 0)
  }

  settled
}

inline fn try_boards(
  context: Context,
  section: Section,
  group: Group,
  joists: Row,
  edit best: Best,
) {
  var useful = group.least_pitch  // A shorter board gives no room more joists than a cheaper one.
  for board in section.first..section.end {
    Board { entry: place, reach } = context.shelf.boards[board]
    if reach < useful { continue }
    useful = (Int(reach / u32(group.most_pitch)) + 1) * group.least_pitch
    entry = context.list.entries[place]

    var boards: Row = [0.0; lanes]  // This is infinite if the board is too short.
    for k in 0..lanes {
      boards[k] = (joists[k] / (F32(reach) / group.pitch[k]).floor()).ceil()
    }

    (price, line) = (F64(entry.price), F64(entry.line))
    for k in 0..lanes {
      (cost, count) = (F64(boards[k]) * price, F64(joists[k]))
      wins_tie = (count < best.joists[k]) | (count == best.joists[k]) & (line < best.line[k])
      wins = (cost < F64.infinity()) & ((cost < best.cost[k]) | (cost == best.cost[k]) & wins_tie)
      best.cost[k] = if wins { cost } else { best.cost[k] }
      best.joists[k] = if wins { count } else { best.joists[k] }
      best.line[k] = if wins { line } else { best.line[k] }
      best.board[k] = if wins { F64(board) } else { best.board[k] }
    }
  }
}
