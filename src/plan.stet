// Frames the whole floor at each depth that the supplier stocks.
import parallel
import ./cutting { Kerf }
import ./framing { Framing }
import ./rooms { Depth, Room }
import ./search { Finding, Pick }
import ./stock { Timber }

// The cost is in hundredths. Enough rooms could overflow a Decimal.
pub data Plan { depth: Depth, framings: List<Framing>, cost: i128 }

// A depth at which nothing passes in the rooms at these places in the floor.
pub data Shortfall { depth: Depth, rooms: [Size] }

// The plans are in order of cost, and then of depth. The shortfalls are in order of depth.
pub data Survey { plans: List<Plan>, shortfalls: List<Shortfall> }

// Every room is framed at the plan's depth.
spec fn frames(plan: Plan, floor: [Room], kerf: Int) -> Bool {
  plan.framings.size == floor.size and every i in 0..floor.size {
    plan.framings[i].room == floor[i]
      and plan.framings[i].timber.depth_mm == plan.depth
      and plan.framings[i].kerf == kerf
  }
}

pub fn survey(floor: [Room], findings: [Finding], kerf: Kerf) -> Survey {
  claim every plan in result.plans { frames(plan, floor, kerf) }

  by_depth = parallel.map(findings, finding => match finding.outcome {
    :framed(timbers, picks) => some(rechecked(floor, timbers, finding.depth, picks, kerf))
    :unframed(_) => none
  })

  var plans = List<Plan>(), shortfalls = List<Shortfall>()
  for found in take by_depth {
    if take found is some(plan) { plans.push(plan) }
  }

  for finding in findings {
    if finding.outcome is :unframed(rooms) {
      shortfalls.push(Shortfall { depth: finding.depth, rooms })
    }
  }

  plans.sort_by(plan => plan.cost)
  Survey { plans, shortfalls }
}

// Takes nothing on trust from the search.
fn rechecked(floor: [Room], timbers: [Timber], depth: Depth, picks: [Pick], kerf: Kerf) -> Plan {
  claim frames(result, floor, kerf)
  claim every framed in result.framings { timbers.has(framed.timber) }

  var framings = List<Framing>()
  framings.reserve(floor.size)
  for index, room in floor {
    timber = timbers[picks[index].timber]
    if timber.depth_mm != depth { panic("the search picked a joist of another depth") }
    framed = Framing.of(room, timber, picks[index].spacing, kerf)
      else panic("the search picked a joist that fails its recheck")
    framings.push(framed)
  }

  Plan { depth, framings, cost: framings.sum(it => i128(it.takeoff.cost.units)) }
}
