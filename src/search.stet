// Finds each room's cheapest framing at each depth.
import parallel
import ./bidding { Auction, Best, Goal }
import ./costs { beyond }
import ./cutting { Kerf }
import ./rooms { Depth, Room }
import ./screen { Group, lanes }
import ./shelf { Shelf }
import ./shortlist { Shortlist }
import ./spacings { Spacings }
import ./stock { Timber }

// A place in a list of timbers, and a spacing.
pub data Pick { timber: u32, spacing: u16 } where 1 <= spacing <= 5000

pub type Outcome =
  | framed(timbers: List<Timber>, picks: List<Pick>)  // A pick for each room, in order.
  | unframed(rooms: List<Size>)                       // Nothing passes in these.

pub data Finding { depth: Depth, outcome: Outcome }

// There's one for each depth that's stocked, in order of depth.
pub type Findings {
  pub readonly by_depth: List<Finding>,
  pub readonly lines: ProofOnly<List<Timber>>,  // The supplier's list.
}
  claim every finding in @by_depth { finding.outcome.is_from(@lines) }

pub spec fn Outcome.is_from(self, lines: [Timber]) -> Bool {
  match self {
    :framed(timbers, _) => every timber in timbers { lines.has(timber) }
    :unframed(_) => true
  }
}

// The rooms in groups of nearly the same length, which mostly want the same boards.
type Floor { rooms: [Room], order: List<Size>, groups: List<Group> }

fn Floor.of(rooms: [Room], kerf: Kerf) -> Floor {
  claim every group in result.groups { group.kerf == kerf }

  var order = List<Size>.filled_by(rooms.size, index => index)
  order.sort_by_int(index => rooms[index].cut_length())
  groups = order.chunks(lanes).map(members => {
    var group = Group.new(kerf)
    for index in members { group.add(rooms[index]) }
    group
  })

  Floor { rooms, order, groups }
}

// What the search of one shelf works with.
type Context { floor: read Floor, shelf: read Shelf, spacings: read Spacings }
  claim every group in @floor.groups { group.kerf == @shelf.kerf }

pub fn cheapest(rooms: [Room], take list: Shortlist, spacings: Spacings, kerf: Kerf) -> Findings {
  claim result.lines == list.lines

  floor = Floor.of(rooms, kerf)
  places = shelf.by_depth(list)
  by_depth = parallel.map(places.keys().sorted(), depth => {
    stocked = Shelf.of(list, depth, places[depth], kerf)
    context = Context { floor, shelf: stocked, spacings }
    Finding { depth, outcome: context.outcome() }
  })

  Findings { by_depth, lines: list.lines }
}

fn Context.outcome(self) -> Outcome {
  claim result.is_from(@shelf.list.lines)

  // The longest rooms are the likeliest to fail.
  longest = max(@floor.groups.size - 1, 0) * lanes
  var trial = List<Pick?>.filled(@floor.order.size - longest, none)
  @fill(longest, edit trial, :anything)
  goal: Goal = if trial.has(none) { :anything } else { :cheapest }

  var sorted = List<Pick?>.filled(@floor.order.size, none)
  sorted.parallel_chunks(16 * lanes, (start, edit chunk) => @fill(start, edit chunk, goal))

  var picks = List<Pick?>.filled(sorted.size, none)
  for at, index in @floor.order { picks[index] = sorted[at] }
  @unpack(picks)
}

// Picks one of the shelf's boards for each room from `start` on, in the order of the groups.
fn Context.fill(self, start: Size, edit picks: [Pick?], goal: Goal) {
  for at in 0..picks.size by lanes {
    group = @floor.groups[(start + at) / lanes]
    best = Auction { shelf: @shelf, spacings: @spacings, group, goal }.run()
    for lane in 0..min(lanes, picks.size - at) {
      picks[at + lane] = @pick(best, lane, @floor.rooms[@floor.order[start + at + lane]])
    }
  }
}

// A board is cheapest at the widest spacing that passes. This picks the closest one that takes no
// more joists than that, since it makes a stiffer floor for nothing.
fn Context.pick(self, best: Best, lane: Int, room: Room) -> Pick? {
  if best.cost[lane] == beyond { return none }

  (joists, board) = (best.joists[lane], best.board[lane])
  breadth = @shelf.list.entries[@shelf.boards[board].entry].kind.breadth()
  closest = max((room.width_mm - breadth).ceil_div(joists - 1), 2 * breadth)
  range = @spacings.ranges[@spacings.ranges.partition_point(it => it.high < closest)]
  Pick { timber: u32(board), spacing: u16(max(closest, range.low)) }
}

// Unpacks just the timbers that were picked.
fn Context.unpack(self, picks: [Pick?]) -> Outcome {
  claim result.is_from(@shelf.list.lines)

  var unframed = List<Size>()
  for index, pick in picks {
    if pick is none { unframed.push(index) }
  }

  if not unframed.is_empty() { return :unframed(unframed) }

  var timbers = List<Timber>(), places = List<u32?>.filled(@shelf.boards.size, none)
  renumbered = picks.map(found => {
    invariant every timber in timbers { @shelf.list.lines.has(timber) }

    pick = found else panic("every room has one")
    place = places[pick.timber] else u32(timbers.size)
    if place == timbers.size { timbers.push(@timber(pick.timber)) }
    places[pick.timber] = place
    Pick { ..pick, timber: place }
  })

  :framed(timbers, renumbered)
}

fn Context.timber(self, board: u32) -> Timber { @shelf.list.timber(@shelf.boards[board].entry) }
