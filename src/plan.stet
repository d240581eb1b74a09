// Frames the whole floor at each depth that the supplier stocks.
must only panic explicitly

part proofs/plan

import parallel
import ./costs
import ./cutting { Kerf }
import ./framing { Framing }
import ./rooms { Room }
import ./search { Findings, Pick, Question }
import ./stock { Timber }
import ./units { Depth, Spacing }

// The cost is in hundredths. Enough rooms could overflow a Decimal.
pub type Plan {
  pub readonly depth: Depth,
  pub readonly framings: List<Framing>,
  pub readonly cost: i128,
}
  claim @cost == @framings.sum(framed => framed.takeoff.cost.units)

// The boards to buy from one line of the supplier's list.
pub data Purchase { timber: Timber, boards: i128, cost: i128 }

spec fn boards_of(framings: [Framing], timber: Timber) -> Int {
  framings.sum(framed => if framed.timber == timber { framed.takeoff.boards } else { 0 })
}

// They're in the order in which the rooms first need them.
pub fn Plan.purchases(self) -> List<Purchase> {
  claim never panics

  // Each room's timber is listed once, with the boards of all the rooms that use it.
  claim every framed in @framings { result.any(bought => bought.timber == framed.timber) }
  claim every j in 0..result.size {
    every i in 0..j { result[i].timber != result[j].timber }
  }

  claim every bought in result { bought.boards == boards_of(@framings, bought.timber) }
  claim every bought in result { bought.cost == bought.timber.price.units * bought.boards }
  claim result.sum(bought => bought.cost) == @cost

  var purchases = List<Purchase>(), places = Map<Timber, Size>()
  for done, framed in @framings {
    invariant every timber, at in places { at < purchases.size and purchases[at].timber == timber }
    invariant every at, bought in purchases { places.get(bought.timber) == at }
    invariant every timber: Timber {
      places.has(timber) or boards_of(@framings[..done], timber) == 0
    }

    invariant every bought in purchases {
      bought.boards == boards_of(@framings[..done], bought.timber)
        and bought.cost == bought.timber.price.units * bought.boards
    }

    invariant every bought in purchases { 0 <= bought.cost <= done * 2_000_000_000_000_000 }
    invariant purchases.sum(it => it.cost) == @framings[..done].sum(it => it.takeoff.cost.units)

    at = places.get_or_insert(framed.timber, purchases.size)
    if at == purchases.size {
      purchases.push(Purchase { timber: framed.timber, boards: 0, cost: 0 })
    }

    purchases[at].boards += framed.takeoff.boards
    purchases[at].cost += framed.takeoff.cost.units
  }

  purchases
}

// A depth at which nothing passes in the rooms at these places in the floor.
pub data Shortfall { depth: Depth, rooms: [Size] }

// The plans are in order of cost, and then of depth. The shortfalls are in order of depth.
pub data Survey { plans: List<Plan>, shortfalls: List<Shortfall> }

// Every room is framed at the plan's depth, at one of the spacings, with a timber that has the
// grade, the size, the strengths and the price of one line.
pub spec fn Plan.answers(self, question: Question) -> Bool {
  @framings.size == question.rooms.size and every i, framed in @framings {
    framed.room == question.rooms[i]
      and framed.timber.depth_mm == @depth
      and question.lines.has(framed.timber)
      and question.spacings.has(framed.spacing)
      and framed.kerf == question.kerf
  }
}

spec fn Plan.is_cheapest(self, question: Question) -> Bool {
  every framed in @framings {
    question.needs(framed.takeoff.cost.units, framed.room, @depth)
  }
}

spec fn Plan.comes_before(self, other: Plan) -> Bool {
  @cost < other.cost or @cost == other.cost and @depth < other.depth
}

pub spec fn Survey.answers(self, question: Question) -> Bool {
  (every plan in @plans { plan.answers(question) and plan.is_cheapest(question) })
    and (every short in @shortfalls { question.rules_out(short.rooms, short.depth) })
    and (every line in question.lines { not line.has_every_value() or @mentions(line.depth_mm) })
    and every j in 0..@plans.size {
      every i in 0..j { not @plans[j].comes_before(@plans[i]) }
    }
}

spec fn Survey.mentions(self, depth: Depth) -> Bool {
  (any plan in @plans { plan.depth == depth }) or any short in @shortfalls { short.depth == depth }
}

// Whatever plan anyone else can make, one of its depth is shown that's no dearer, and so is the
// first.
pub proof fn nobody_does_better(found: Survey, question: Question, rival: Plan) {
  require found.answers(question), rival.answers(question), question.rooms.size > 0
  claim any plan in found.plans { plan.depth == rival.depth and plan.cost <= rival.cost }
  claim found.plans.size > 0 and found.plans[0].cost <= rival.cost

  prove every short in found.shortfalls { short.depth != rival.depth } by {
    if short.depth == rival.depth { needs_no_more(question, costs.beyond, rival, short.rooms[0]) }
  }

  prove found.mentions(rival.framings[0].timber.depth_mm)

  if found.plans.find_where(plan => plan.depth == rival.depth) is some(at) {
    is_no_dearer(question, found.plans[at], rival)
  }
}

// A room is only named if no line of that depth suits it.
pub proof fn names_no_room_wrongly(
  found: Survey,
  question: Question,
  line: Timber,
  spacing: Spacing,
) {
  require found.answers(question), question.lines.has(line), question.spacings.has(spacing)
  claim every short in found.shortfalls {
    every at in short.rooms {
      line.depth_mm != short.depth or not framing.suits(question.rooms[at], line, spacing)
    }
  } by {
    if line.depth_mm == short.depth {
      costs.nothing_suits(question.rooms[at], line, question.spacings, question.kerf)
    }
  }
}

pub fn survey(floor: [Room], findings: Findings, kerf: Kerf) -> Survey {
  proved require findings.question.rooms == floor and findings.question.kerf == kerf
  claim result.answers(findings.question)

  by_depth = parallel.map(findings.by_depth, finding => match finding.outcome {
    :framed(timbers, picks) => some(rechecked(floor, timbers, finding.depth, picks, kerf))
    :unframed(_) => none
  })

  var plans = List<Plan>(), shortfalls = List<Shortfall>()
  spec question = findings.question
  spec checked = by_depth
  prove every at, finding in findings.by_depth {
    if checked[at] is some(plan) {
      plan.depth == finding.depth and plan.answers(question) and plan.is_cheapest(question)
    } else {
      finding.outcome is :unframed(_)
    }
  }

  for done, found in take by_depth {
    invariant every short in shortfalls { question.rules_out(short.rooms, short.depth) }
    invariant every i in 0..done {
      Survey { plans, shortfalls }.mentions(findings.by_depth[i].depth)
    }

    finding = findings.by_depth[done]
    if take found is some(plan) { plans.push(plan) }
    if finding.outcome is :unframed(rooms) {
      shortfalls.push(Shortfall { depth: finding.depth, rooms })
    }
  }

  plans.sort_by(plan => (plan.cost, plan.depth))
  Survey { plans, shortfalls }
}

// The search is only proved to miss nothing, so that what it picks passes is checked here.
fn rechecked(floor: [Room], timbers: [Timber], depth: Depth, picks: [Pick], kerf: Kerf) -> Plan {
  claim result.depth == depth and result.framings.size == floor.size
  claim every i, framed in result.framings {
    framed.room == floor[i]
      and framed.kerf == kerf
      and framed.timber.depth_mm == depth
      and timbers.has(framed.timber)
      and picks.get(i) is some(pick)
      and framed.spacing == pick.spacing
      and framed.takeoff.cost.units == pick.least
  }

  var framings = List<Framing>()
  framings.reserve(floor.size)
  for index, room in floor {
    pick = picks.get(index) else panic("the search left out a room")
    timber = timbers.get(pick.timber) else panic("the search picked no timber")
    if timber.depth_mm != depth { panic("the search picked a joist of another depth") }
    framed = Framing.of(room, timber, pick.spacing, kerf)
      else panic("the search picked a joist that fails its recheck")
    if framed.takeoff.cost.units != pick.least { panic("the search mistook a joist's cost") }
    framings.push(framed)
  }

  Plan { depth, framings, cost: framings.sum(it => i128(it.takeoff.cost.units)) }
}
