// Frames the whole floor at each depth that the supplier stocks.
import parallel
import ./cutting { Kerf }
import ./framing { Framing }
import ./rooms { Depth, Room }
import ./search { Finding, Pick }
import ./stock { Timber }

// The cost is in hundredths. Enough rooms could overflow a Decimal.
pub data Plan { depth: Depth, framings: List<Framing>, cost: i128 }

// A depth at which nothing passes in the rooms at these places in the floor.
pub data Shortfall { depth: Depth, rooms: [Size] }

// The plans are in order of cost, and then of depth. The shortfalls are in order of depth.
pub data Survey { plans: List<Plan>, shortfalls: List<Shortfall> }

// Every room is framed at the plan's depth.
spec fn frames(plan: Plan, floor: [Room], kerf: Int) -> Bool {
  plan.framings.size == floor.size and every i in 0..floor.size {
    plan.framings[i].room == floor[i]
      and plan.framings[i].timber.depth_mm == plan.depth
      and plan.framings[i].kerf == kerf
  }
}

pub fn survey(floor: [Room], findings: [Finding], kerf: Kerf) -> Survey {
  claim every plan in result.plans { frames(plan, floor, kerf) }

  var plans = List<Plan>(), shortfalls = List<Shortfall>()
  for finding in findings {
    match finding.outcome {
      :framed(timbers, picks) => plans.push(rechecked(floor, timbers, finding.depth, picks, kerf))
      :unframed(rooms) => shortfalls.push(Shortfall { depth: finding.depth, rooms })
    }
  }

  plans.sort_by(plan => plan.cost)
  Survey { plans, shortfalls }
}

// Takes nothing on trust from the search.
fn rechecked(floor: [Room], timbers: [Timber], depth: Depth, picks: [Pick], kerf: Kerf) -> Plan {
  claim frames(result, floor, kerf)
  claim every framed in result.framings { timbers.has(framed.timber) }

  framings = parallel.filled_by(floor.size, index => {
    timber = timbers[picks[index].timber]
    if timber.depth_mm != depth { panic("the search picked a joist of another depth") }
    Framing.of(floor[index], timber, picks[index].spacing, kerf)
      else panic("the search picked a joist that fails its recheck")
  })

  Plan { depth, framings, cost: framings.sum(it => i128(it.takeoff.cost.units)) }
}
