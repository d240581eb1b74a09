import ./samples { c24, hall }

fn closet() -> Room {
  Room { ..hall(), name: "Closet", span_mm: 1500, width_mm: 1250 }
}

fn sized(depth_mm: Depth, price: Int) -> Timber {
  Timber { ..c24(), depth_mm, price: rooms.Hundredths(price) }
}

test "a room goes deeper than it needs to, to match the others" {
  found = survey([closet(), hall()], [sized(200, 30), sized(100, 10)], Spacings.usual(), 3)
  expect found.shortfalls == [Shortfall { depth: 100, rooms: ["Hall"] }]
  expect found.plans.map(plan => (plan.depth, plan.cost())) == [(200, 24_000)]
}

test "a deeper floor comes first if its wider spacing makes it cheaper, but not in a tie" {
  timbers = [sized(250, 40), sized(220, 40), sized(170, 28)]
  found = survey([hall()], timbers, Spacings.usual(), 3)
  expect found.plans.map(plan => (plan.depth, plan.framings[0].spacing, plan.cost()))
    == [(220, 600, 24_000), (250, 600, 24_000), (170, 400, 25_200)]
}

test "free timber with no strength value isn't proposed" {
  found = survey([closet()], [Timber { ..sized(300, 0), bending_mpa: none }], Spacings.usual(), 3)
  expect found.plans.is_empty()
}

test "the closer spacing is chosen when it takes no more joists" {
  room = Room { ..closet(), width_mm: 850 }
  expect survey([room], [c24()], Spacings.usual(), 3).plans[0].framings[0].spacing == 400
}
