// Frames the whole floor at each depth that the supplier stocks.
import parallel
import ./cutting { Kerf }
import ./framing { Framing }
import ./rooms { Depth, Room }
import ./search { Pick }
import ./spacings { Spacings }
import ./stock { Timber }

pub data Plan { depth: Depth, framings: List<Framing> }

// In hundredths. Enough rooms could overflow a Decimal.
pub fn Plan.cost(self) -> i128 { @framings.sum(it => i128(it.takeoff.cost.units)) }

// A depth at which nothing passes in these rooms.
pub data Shortfall { depth: Depth, rooms: List<Text> }

// The plans are in order of cost, and then of depth. The shortfalls are in order of depth.
pub data Survey { plans: List<Plan>, shortfalls: List<Shortfall> }

// Every room is framed, with the supplier's timber, at the plan's depth.
spec fn frames(plan: Plan, floor: [Room], timbers: [Timber], kerf: Int) -> Bool {
  plan.framings.size == floor.size and every i in 0..floor.size {
    plan.framings[i].room == floor[i]
      and plan.framings[i].timber.depth_mm == plan.depth
      and plan.framings[i].kerf == kerf
      and timbers.has(plan.framings[i].timber)
  }
}

pub fn survey(floor: [Room], timbers: [Timber], spacings: Spacings, kerf: Kerf) -> Survey {
  claim every plan in result.plans { frames(plan, floor, timbers, kerf) }

  shelves = search.shelves(timbers)
  by_room = parallel.map(floor, room => search.cheapest(room, timbers, shelves, spacings, kerf))

  var plans = List<Plan>(), shortfalls = List<Shortfall>()
  for at, shelf in shelves {
    depth = shelf.depth
    var picks = List<Pick>(), unframed = List<Text>()
    for index, room in floor {
      if by_room[index][at] is some(pick) { picks.push(pick) } else { unframed.push(room.name) }
    }

    if unframed.is_empty() {
      plans.push(rechecked(floor, timbers, depth, picks, kerf))
    } else {
      shortfalls.push(Shortfall { depth, rooms: unframed })
    }
  }

  plans.sort_by(plan => plan.cost())
  Survey { plans, shortfalls }
}

// Takes nothing on trust from the search.
fn rechecked(floor: [Room], timbers: [Timber], depth: Depth, picks: [Pick], kerf: Kerf) -> Plan {
  claim frames(result, floor, timbers, kerf)

  var framings = List<Framing>()
  for index, room in floor {
    timber = timbers[picks[index].line]
    if timber.depth_mm != depth { panic("the search picked a joist of another depth") }
    framed = Framing.of(room, timber, picks[index].spacing, kerf)
      else panic("the search picked a joist that fails its recheck")
    framings.push(framed)
  }

  Plan { depth, framings }
}
