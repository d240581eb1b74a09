import ./samples { c24, hall }
import ./shortlist { Shortlist }
import ./spacings { Spacings }

fn closet() -> Room {
  Room { ..hall(), name: "Closet", span_mm: 1500, width_mm: 1250 }
}

fn sized(depth_mm: Depth, price: Int) -> Timber {
  Timber { ..c24(), depth_mm, price: units.Hundredths(price) }
}

fn with_survey(floor: [Room], timbers: [Timber], check: fn(Survey)) {
  findings = search.cheapest(floor, Shortlist.of(timbers), Spacings.usual(), 3)
  check(survey(floor, findings, 3))
}

test "a room goes deeper than it needs to, to match the others" {
  with_survey([closet(), hall()], [sized(200, 30), sized(100, 10)], found => {
    expect found.shortfalls == [Shortfall { depth: 100, rooms: [1] }]
    expect found.plans.map(plan => (plan.depth, plan.cost)) == [(200, 24_000)]
  })
}

test "a deeper floor comes first if its wider spacing makes it cheaper, but not in a tie" {
  with_survey([hall()], [sized(250, 40), sized(220, 40), sized(170, 28)], found => {
    expect found.plans.map(plan => (plan.depth, plan.framings[0].spacing, plan.cost))
      == [(220, 600, 24_000), (250, 600, 24_000), (170, 400, 25_200)]
  })
}

test "free timber with no strength value isn't proposed" {
  with_survey([closet()], [Timber { ..sized(300, 0), bending_mpa: none }], found => {
    expect found.plans.is_empty() and found.shortfalls == [Shortfall { depth: 300, rooms: [0] }]
  })
}

test "the closer spacing is chosen when it takes no more joists" {
  with_survey([Room { ..closet(), width_mm: 850 }], [c24()], found => {
    expect found.plans[0].framings[0].spacing == 400
  })
}

test "rooms that use the same line share a purchase" {
  short = Timber { ..sized(200, 12), length_mm: 1600 }
  with_survey([closet(), hall(), closet()], [sized(200, 30), short], found => {
    expect found.plans[0].purchases() == [
      Purchase { timber: short, boards: 6, cost: 7200 },
      Purchase { timber: sized(200, 30), boards: 6, cost: 18_000 },
    ]
  })
}
