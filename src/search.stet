// Finds each room's cheapest framing at each depth.
import parallel
import ./bidding { Auction, Best, CostInCents, Goal }
import ./costs { beyond }
import ./cutting { Kerf }
import ./loaded_search
import ./rooms { Room }
import ./screen { Group, lanes }
import ./shelf { Shelf }
import ./shortlist { Shortlist }
import ./spacings { Spacings }
import ./stock { Timber }
import ./units { Depth, Spacing }

// A place in a list of timbers, a spacing, and a cost that nothing beats.
pub data Pick { timber: u32, spacing: u16, least: CostInCents } where 1 <= spacing <= 5000

pub type Outcome =
  | framed(timbers: List<Timber>, picks: List<Pick>)  // A pick for each room, in order.
  | unframed(rooms: List<Size>)                       // Nothing passes in these.

pub data Finding { depth: Depth, outcome: Outcome }

// All that a plan depends on.
pub spec data Question { rooms: [Room], lines: [Timber], spacings: [Spacing], kerf: Kerf }

// No line of this depth frames the room for less, at any of the spacings.
pub spec fn Question.needs(self, least: Int, room: Room, depth: Depth) -> Bool {
  every line in @lines {
    line.depth_mm != depth or costs.at_least(least, room, line, @spacings, @kerf)
  }
}

pub spec fn Question.allows(self, pick: Pick, room: Room, depth: Depth) -> Bool {
  @needs(pick.least, room, depth) and @spacings.has(pick.spacing)
}

// It names a room, and nothing of this depth suits any that it names.
pub spec fn Question.rules_out(self, places: [Size], depth: Depth) -> Bool {
  places.size > 0 and every at in places { at < @rooms.size and @needs(beyond, @rooms[at], depth) }
}

pub spec fn Question.has_answer(self, outcome: Outcome, depth: Depth) -> Bool {
  match outcome {
    :framed(timbers, picks) => picks.size == @rooms.size
      and (every timber in timbers { @lines.has(timber) })
      and every at, pick in picks { @allows(pick, @rooms[at], depth) }
    :unframed(places) => @rules_out(places, depth)
  }
}

// There's one for each depth that's stocked, in order of depth.
pub type Findings {
  pub readonly by_depth: List<Finding>,
  pub readonly question: ProofOnly<Question>,
}
  claim every finding in @by_depth { @question.has_answer(finding.outcome, finding.depth) }
  claim every line in @question.lines {
    not line.has_every_value() or any finding in @by_depth { finding.depth == line.depth_mm }
  }

// Rooms of nearly the same length, which mostly want the same boards, and their places in the
// floor.
data Batch { group: Group, places: List<Size> }

spec fn Batch.is_of(self, rooms: [Room], kerf: Kerf) -> Bool {
  @group.kerf == kerf
    and @places.size == @group.rooms.size
    and every lane, at in @places { at < rooms.size and rooms[at] == @group.rooms[lane] }
}

// The rooms that have no loads. The longest come last.
fn batches_of(rooms: [Room], kerf: Kerf) -> List<Batch> {
  claim every batch in result { batch.is_of(rooms, kerf) }

  var order = List<Size>.filled_by(rooms.size, index => index)
  order.retain(index => rooms[index].loads.is_empty())
  order.sort_by_int(index => rooms[index].cut_length())
  order.chunks(lanes).map(places => Batch.of(rooms, places, kerf))
}

fn Batch.of(rooms: [Room], places: [Size], kerf: Kerf) -> Batch {
  from rooms
  claim result.is_of(rooms, kerf)

  var group = Group.new(kerf)
  for done, at in places {
    invariant group.kerf == kerf and group.rooms.size == done

    group.add(rooms[at])
  }

  Batch { group, places }
}

// What the search of one shelf works with.
type Context {
  rooms: [Room],
  batches: [Batch],
  with_loads: [Size],
  shelf: read Shelf,
  spacings: read Spacings,
}
  claim every batch in @batches { batch.is_of(@rooms, @shelf.kerf) }

spec fn Context.question(self) -> Question {
  Question {
    rooms: @rooms,
    lines: @shelf.list.lines,
    spacings: @spacings.ascending,
    kerf: @shelf.kerf,
  }
}

pub fn cheapest(rooms: [Room], take list: Shortlist, spacings: Spacings, kerf: Kerf) -> Findings {
  claim result.question == Question { rooms, lines: list.lines, spacings: spacings.ascending, kerf }

  (batches, places) = (batches_of(rooms, kerf), shelf.by_depth(list))
  with_loads =
    List<Size>.filled_by(rooms.size, at => at).filter(at => not rooms[at].loads.is_empty())
  by_depth = parallel.map(places.keys().sorted(), depth => {
    stocked = Shelf.of(list, depth, places[depth], kerf)
    context = Context { rooms, batches, with_loads, shelf: stocked, spacings }
    Finding { depth, outcome: context.outcome() }
  })

  Findings {
    by_depth,
    question: proof_only(Question { rooms, lines: list.lines, spacings: spacings.ascending, kerf }),
  }
}

// Until it's unpacked, a pick's timber is a place among the shelf's boards.
type Offer = unsearched | nothing | pick(Pick)

spec fn Context.is_true(self, offer: Offer, room: Room) -> Bool {
  match offer {
    :unsearched => true
    :nothing => @question().needs(beyond, room, @shelf.depth)
    :pick(pick) => @question().allows(pick, room, @shelf.depth)
  }
}

fn Context.outcome(self) -> Outcome {
  claim @question().has_answer(result, @shelf.depth)

  // The longest rooms are the likeliest to fail.
  is_doomed = @batches.size > 0 and @offers(@batches.size - 1, :anything).has(:nothing)
  goal: Goal = if is_doomed { :anything } else { :cheapest }
  found = parallel.map(
    List<Size>.filled_by(@batches.size, number => number),
    number => @offers(number, goal),
  )

  var offers = List<Offer>.filled(@rooms.size, :unsearched)
  for number, batch in @batches {
    invariant offers.size == @rooms.size
      and every at, offer in offers { @is_true(offer, @rooms[at]) }

    for lane, at in batch.places { offers[at] = found[number][lane] }
  }

  singly = parallel.map(@with_loads, at => @loaded_offer(@rooms[at]))
  for number, at in @with_loads {
    invariant offers.size == @rooms.size and every i, offer in offers { @is_true(offer, @rooms[i]) }

    offers[at] = singly[number]
  }

  @unpack(offers)
}

fn Context.loaded_offer(self, room: Room) -> Offer {
  claim @is_true(result, room)

  best = loaded_search.cheapest(room, @shelf, @spacings.ascending)
  proof shelf_decides(self, loaded_search.least(best), room)
  bid = best else return :nothing
  :pick(Pick { timber: u32(bid.board), spacing: u16(bid.spacing), least: bid.cost })
}

// There's one for each room of the batch.
fn Context.offers(self, number: Size, goal: Goal) -> List<Offer> {
  require number < @batches.size
  spec rooms = @batches[number].group.rooms
  claim result.size == rooms.size and every lane, offer in result { @is_true(offer, rooms[lane]) }

  group = @batches[number].group
  best = Auction { shelf: @shelf, spacings: @spacings, group, goal }.run()
  var offers = List<Offer>()
  offers.reserve(lanes)
  for lane, room in group.rooms {
    invariant offers.size == lane and every done, offer in offers { @is_true(offer, rooms[done]) }

    least = bidding.least(best.cost[lane], goal)
    proof shelf_decides(self, least, room)
    offers.push(if least == beyond { :nothing } else { :pick(@pick(best, lane, room, least)) })
  }

  offers
}

proof fn shelf_decides(context: Context, least: Int, room: Room) {
  spec (boards, spacings, kerf) =
    (context.shelf.boards, context.spacings.ascending, context.shelf.kerf)

  require every board in boards { costs.at_least(least, room, board.source, spacings, kerf) }

  claim context.question().needs(least, room, context.shelf.depth)

  prove every line in context.shelf.list.lines {
    line.depth_mm != context.shelf.depth or costs.at_least(least, room, line, spacings, kerf)
  } by {
    if boards.first_where(board => board.source.serves_for(line)) is some(board) {
      costs.served_is_no_cheaper(least, room, board.source, line, spacings, kerf)
    }
  }
}

// A board is cheapest at the widest spacing that passes. This picks the closest one that takes no
// more joists than that, since it makes a stiffer floor for nothing.
fn Context.pick(self, best: Best, lane: Int, room: Room, least: CostInCents) -> Pick {
  claim result.least == least and @spacings.ascending.has(result.spacing)

  (joists, board) = (best.joists[lane], best.board[lane])
  breadth = @shelf.list.entries[@shelf.boards[board].entry].kind.breadth()
  closest = max((room.width_mm - breadth).ceil_div(joists - 1), 2 * breadth)
  Pick { timber: u32(board), spacing: u16(@spacings.first_from(closest)), least }
}

// Unpacks just the timbers that were picked.
fn Context.unpack(self, offers: [Offer]) -> Outcome {
  proved require offers.size == @rooms.size
    and every at, offer in offers { @is_true(offer, @rooms[at]) }
  claim @question().has_answer(result, @shelf.depth)

  var unframed = List<Size>()
  for index, offer in offers {
    if offer is :nothing { unframed.push(index) }
  }

  if not unframed.is_empty() { return :unframed(unframed) }

  var timbers = List<Timber>(), places = List<u32?>.filled(@shelf.boards.size, none)
  var picks = List<Pick>()
  picks.reserve(offers.size)
  for index, offer in offers {
    invariant picks.size == index
      and every at, pick in picks { @question().allows(pick, @rooms[at], @shelf.depth) }

    :pick(pick) = offer else panic("every room is searched")
    place = places[pick.timber] else u32(timbers.size)
    if place == timbers.size {
      timbers.push(@shelf.list.timber(@shelf.boards[pick.timber].entry))
    }

    places[pick.timber] = place
    picks.push(Pick { ..pick, timber: place })
  }

  :framed(timbers, picks)
}
