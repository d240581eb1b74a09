// Finds a room's cheapest framing at each depth. The SIMD screen puts a floor under what each line
// could cost, and the plain version decides among the few that could still be the cheapest.
import ./cutting { Kerf }
import ./framing
import ./layout
import ./rooms { Depth, Room, Spacing }
import ./screen { Block, Demands, Row, lanes, leniency }
import ./spacings { Spacings }
import ./stock { Timber }

// A line of the supplier's list, and a spacing.
pub data Pick { line: Size, spacing: Spacing }

// The lines of one depth. Low prices come first, so that an early pick rules out most of the rest.
pub type Shelf { pub readonly depth: Depth, lines: List<Size>, blocks: List<Block> }

// Returns them in order of depth.
pub fn shelves(timbers: [Timber]) -> List<Shelf> {
  var by_depth = Map<Depth, List<Size>>()
  for line, timber in timbers { by_depth.get_or_insert(timber.depth_mm, []).push(line) }

  by_depth.keys().sorted().map(depth => {
    var lines = by_depth.swap_remove(depth) else panic("that's one of its keys")
    lines.sort_by_int(line => timbers[line].price.units)
    blocks = lines.chunks(lanes).map(some_lines => Block.of(timbers, some_lines))
    Shelf { depth, lines, blocks }
  })
}

// The least of these wins, so a tie in cost goes to fewer joists, and then to the earlier line.
data Offer { cost: Int, joists: Int, line: Size, spacing: Spacing }

Offer is Ordered

// Returns a pick for each shelf, or none where nothing passes.
pub fn cheapest(
  room: Room,
  timbers: [Timber],
  all: [Shelf],
  spacings: Spacings,
  kerf: Kerf,
) -> List<Pick?> {
  demands = Demands.of(room, spacings.ascending, kerf)
  var picks = List<Pick?>(), costs = List<Row>()
  for shelf in all {
    var best: Offer? = none
    if shelf.depth <= (room.max_depth_mm else shelf.depth) {
      costs.grow_to(shelf.blocks.size, [0.0; lanes])
      screen.least_costs(shelf.blocks, demands, edit costs[..shelf.blocks.size])

      var cutoff = F32.max_value()
      for at, line in shelf.lines {
        if costs[at / lanes][at % lanes] > cutoff { continue }
        offer = best_offer(room, timbers[line], line, spacings.ascending, kerf) else continue
        if best is some(leader) and leader < offer { continue }
        best = offer
        cutoff = F32(offer.cost) * leniency
      }
    }

    picks.push(best.map(offer => Pick { line: offer.line, spacing: offer.spacing }))
  }

  picks
}

// A line is cheapest at the widest spacing that passes. This returns the closest one that takes no
// more joists than that, since it makes a stiffer floor for nothing.
fn best_offer(room: Room, timber: Timber, line: Size, ascending: [Spacing], kerf: Kerf) -> Offer? {
  (width, breadth) = (room.width_mm, timber.breadth_mm)
  roomy = ascending[ascending.partition_point(it => not layout.has_room(width, breadth, it))..]
  passing = roomy[..roomy.partition_point(it => framing.refusal(room, timber, it) is none)]
  takeoff = framing.takeoff(room, timber, try passing.last(), kerf)
  closest = passing.partition_point(it => layout.joist_count(width, breadth, it) > takeoff.joists)
  Offer { cost: takeoff.cost.units, joists: takeoff.joists, line, spacing: passing[closest] }
}
