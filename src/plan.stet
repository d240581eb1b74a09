// Frames the whole floor at each depth that the supplier stocks.
must only panic explicitly

import parallel
import ./cutting { Kerf }
import ./framing { Framing }
import ./rooms { Depth, Room }
import ./search { Findings, Pick }
import ./stock { Timber }

// The cost is in hundredths. Enough rooms could overflow a Decimal.
pub type Plan {
  pub readonly depth: Depth,
  pub readonly framings: List<Framing>,
  pub readonly cost: i128,
}
  claim @cost == @framings.sum(framed => framed.takeoff.cost.units)

// The boards to buy from one line of the supplier's list.
pub data Purchase { timber: Timber, boards: i128, cost: i128 }

spec fn boards_of(framings: [Framing], timber: Timber) -> Int {
  framings.sum(framed => if framed.timber == timber { framed.takeoff.boards } else { 0 })
}

// They're in the order in which the rooms first need them.
pub fn Plan.purchases(self) -> List<Purchase> {
  // Each room's timber is listed once, with the boards of all the rooms that use it.
  claim every framed in @framings { result.any(bought => bought.timber == framed.timber) }
  claim every j in 0..result.size {
    every i in 0..j { result[i].timber != result[j].timber }
  }

  claim every bought in result { bought.boards == boards_of(@framings, bought.timber) }
  claim every bought in result { bought.cost == bought.timber.price.units * bought.boards }
  claim result.sum(bought => bought.cost) == @cost

  var purchases = List<Purchase>(), places = Map<Timber, Size>()
  for done, framed in @framings {
    invariant every timber, at in places { at < purchases.size and purchases[at].timber == timber }
    invariant every at, bought in purchases { places.get(bought.timber) == at }
    invariant every i in 0..done { places.has(@framings[i].timber) }
    invariant every timber: Timber {
      places.has(timber) or boards_of(@framings[..done], timber) == 0
    }

    invariant every bought in purchases {
      bought.boards == boards_of(@framings[..done], bought.timber)
        and bought.cost == bought.timber.price.units * bought.boards
    }

    invariant purchases.sum(it => it.cost) == @framings[..done].sum(it => it.takeoff.cost.units)

    at = places.get_or_insert(framed.timber, purchases.size)
    if at == purchases.size {
      purchases.push(Purchase { timber: framed.timber, boards: 0, cost: 0 })
    }

    purchases[at].boards += framed.takeoff.boards
    purchases[at].cost += framed.takeoff.cost.units
  }

  purchases
}

// A depth at which nothing passes in the rooms at these places in the floor.
pub data Shortfall { depth: Depth, rooms: [Size] }

// The plans are in order of cost, and then of depth. The shortfalls are in order of depth.
pub data Survey { plans: List<Plan>, shortfalls: List<Shortfall> }

// Every room is framed at the plan's depth.
pub spec fn frames(plan: Plan, floor: [Room], kerf: Int) -> Bool {
  plan.framings.size == floor.size and every i in 0..floor.size {
    plan.framings[i].room == floor[i]
      and plan.framings[i].timber.depth_mm == plan.depth
      and plan.framings[i].kerf == kerf
  }
}

// Each timber has the grade, the size, the strengths and the price of one line.
pub spec fn is_from(plan: Plan, lines: [Timber]) -> Bool {
  every framed in plan.framings { lines.has(framed.timber) }
}

spec fn Plan.comes_before(self, other: Plan) -> Bool {
  @cost < other.cost or @cost == other.cost and @depth < other.depth
}

pub fn survey(floor: [Room], findings: Findings, kerf: Kerf) -> Survey {
  claim every plan in result.plans { frames(plan, floor, kerf) }
  claim every plan in result.plans { is_from(plan, findings.lines) }
  claim every j in 0..result.plans.size {
    every i in 0..j { not result.plans[j].comes_before(result.plans[i]) }
  }

  by_depth = parallel.map(findings.by_depth, finding => match finding.outcome {
    :framed(timbers, picks) => some(rechecked(floor, timbers, finding.depth, picks, kerf))
    :unframed(_) => none
  })

  var plans = List<Plan>(), shortfalls = List<Shortfall>()
  for found in take by_depth {
    if take found is some(plan) { plans.push(plan) }
  }

  for finding in findings.by_depth {
    if finding.outcome is :unframed(rooms) {
      shortfalls.push(Shortfall { depth: finding.depth, rooms })
    }
  }

  plans.sort_by(plan => (plan.cost, plan.depth))
  Survey { plans, shortfalls }
}

// Takes nothing on trust from the search.
fn rechecked(floor: [Room], timbers: [Timber], depth: Depth, picks: [Pick], kerf: Kerf) -> Plan {
  claim frames(result, floor, kerf)
  claim every framed in result.framings { timbers.has(framed.timber) }

  var framings = List<Framing>()
  framings.reserve(floor.size)
  for index, room in floor {
    pick = picks.get(index) else panic("the search left out a room")
    timber = timbers.get(pick.timber) else panic("the search picked no timber")
    if timber.depth_mm != depth { panic("the search picked a joist of another depth") }
    framed = Framing.of(room, timber, pick.spacing, kerf)
      else panic("the search picked a joist that fails its recheck")
    framings.push(framed)
  }

  Plan { depth, framings, cost: framings.sum(it => i128(it.takeoff.cost.units)) }
}
