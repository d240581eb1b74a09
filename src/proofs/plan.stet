// From each room's least cost to a whole plan's.
part of plan

proof fn needs_no_more(question: Question, least: Int, rival: Plan, at: Int) {
  require rival.answers(question), 0 <= at < question.rooms.size
  require question.needs(least, question.rooms[at], rival.depth)
  claim least <= rival.framings[at].takeoff.cost.units

  framed = rival.framings[at]
  costs.is_the_takeoffs(framed)
  prove framing.suits(framed.room, framed.timber, framed.spacing)
}

proof fn is_no_dearer(question: Question, plan: Plan, rival: Plan) {
  require plan.answers(question), plan.is_cheapest(question)
  require rival.answers(question), rival.depth == plan.depth
  claim plan.cost <= rival.cost

  prove every i, framed in plan.framings {
    framed.takeoff.cost.units <= rival.framings[i].takeoff.cost.units
  } by {
    needs_no_more(question, framed.takeoff.cost.units, rival, i)
  }
}
