// From each room's least cost to a whole plan's.
part of plan

proof fn needs_no_more(question: Question, least: Int, rival: Plan, at: Int) {
  require rival.answers(question), 0 <= at < question.rooms.size
  require question.needs(least, question.rooms[at], rival.depth)
  claim least <= rival.framings[at].takeoff.cost.units

  framed = rival.framings[at]
  costs.is_the_takeoffs(framed)
  prove framing.suits(framed.room, framed.timber, framed.spacing)
  prove costs.at_least(least, framed.room, framed.timber, question.spacings, question.kerf)
}

proof fn is_no_dearer(question: Question, plan: Plan, rival: Plan) {
  require plan.answers(question), plan.is_cheapest(question)
  require rival.answers(question), rival.depth == plan.depth
  claim plan.cost <= rival.cost

  prove every i, framed in plan.framings {
    framed.takeoff.cost.units <= rival.framings[i].takeoff.cost.units
  } by {
    needs_no_more(question, framed.takeoff.cost.units, rival, i)
  }

  totals_compare(plan.framings, rival.framings)
}

proof fn totals_compare(cheap: [Framing], dear: [Framing]) {
  require cheap.size == dear.size
  require every i in 0..cheap.size { cheap[i].takeoff.cost.units <= dear[i].takeoff.cost.units }
  claim cheap.sum(it => it.takeoff.cost.units) <= dear.sum(it => it.takeoff.cost.units)
}
