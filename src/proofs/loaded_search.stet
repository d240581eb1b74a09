// Why giving up on too many joists never passes over a cheaper board.
part of loaded_search

// None of the family's boards frames the room for less.
spec fn is_settled(
  lowest: Int,
  room: Room,
  shelf: Shelf,
  family: Family,
  spacings: [Spacing],
) -> Bool {
  every at, board in shelf.boards {
    if family.first <= at < family.end {
      costs.at_least(lowest, room, board.source, spacings, shelf.kerf)
    }
  }
}

spec fn takes_at_least(count: Int, room: Room, timber: Timber, spacings: [Spacing]) -> Bool {
  every spacing in spacings {
    if framing.suits(room, timber, spacing) { count <= costs.joists(room, timber, spacing) }
  }
}

// The cost is no more than that of cutting this many joists from such boards, if that can come up.
spec fn is_tried(cost: Int, count: Int, room: Room, board: Board, kerf: Kerf) -> Bool {
  pitch = costs.pitch(room, kerf)
  count >= 0
    and (count > any_count
      or board.reach < pitch
      or cost <= costs.of_joists(count, pitch, board.reach, board.source.price.units))
}

spec fn affordable(cost: CostInCents, room: Room, board: Board, kerf: Kerf) -> Int {
  price = board.source.price.units
  (board.reach / costs.pitch(room, kerf))
    * if price == 0 { any_count } else { min(cost / price, any_count) }
}

proof fn too_many_cost_more(cost: CostInCents, count: Int, room: Room, board: Board, kerf: Kerf) {
  require affordable(cost, room, board, kerf) < count
  claim is_tried(cost, count, room, board, kerf)

  (price, per_board) = (board.source.price.units, board.reach / costs.pitch(room, kerf))
  if count <= any_count and per_board >= 1 {
    prove price > 0 and cost / price < any_count
    prove cost / price < costs.groups(count, per_board)
  }
}

proof fn too_many_are_tried(
  cost: CostInCents,
  room: Room,
  shelf: Shelf,
  family: Family,
  most: Int,
) {
  require family.is_true(shelf.boards)
  require every at in Int(family.first)..Int(family.end) {
    affordable(cost, room, shelf.boards[at], shelf.kerf) <= most
  }

  claim every at in Int(family.first)..Int(family.end) {
    is_tried(cost, most + 1, room, shelf.boards[at], shelf.kerf)
  } by {
    too_many_cost_more(cost, most + 1, room, shelf.boards[at], shelf.kerf)
  }
}

proof fn board_is_settled(
  lowest: Int,
  room: Room,
  board: Board,
  longest: Timber,
  count: Int,
  spacings: [Spacing],
  kerf: Kerf,
) {
  require longest.has_section_of(board.source), longest.length_mm >= board.source.length_mm
  require board.reach == board.source.length_mm + kerf
  require takes_at_least(count, room, longest, spacings), is_tried(lowest, count, room, board, kerf)
  claim costs.at_least(lowest, room, board.source, spacings, kerf)

  (timber, pitch, price) = (board.source, costs.pitch(room, kerf), board.source.price.units)
  prove every spacing in spacings {
    if framing.suits(room, timber, spacing) {
      lowest <= costs.of_joists(costs.joists(room, timber, spacing), pitch, board.reach, price)
    }
  } by {
    if framing.suits(room, timber, spacing) {
      costs.longer_suits(room, longest, timber, spacing)
      costs.is_the_total(Trial { room, timber, spacing })

      // More joists never take fewer boards.
      costs.no_dearer(
        count,
        costs.joists(room, timber, spacing),
        pitch,
        board.reach,
        board.reach,
        price,
        price,
      )
    }
  }
}

proof fn fewest_decides(
  lowest: Int,
  room: Room,
  shelf: Shelf,
  family: Family,
  longest: Timber,
  count: Int,
  spacings: [Spacing],
) {
  require family.is_true(shelf.boards), longest.has_section_of(family.section.timber)
  require longest.length_mm == stock.max_length_mm, takes_at_least(count, room, longest, spacings)
  require every at in Int(family.first)..Int(family.end) {
    is_tried(lowest, count, room, shelf.boards[at], shelf.kerf)
  }

  claim is_settled(lowest, room, shelf, family, spacings)

  prove every at in Int(family.first)..Int(family.end) {
    costs.at_least(lowest, room, shelf.boards[at].source, spacings, shelf.kerf)
  } by {
    board_is_settled(lowest, room, shelf.boards[at], longest, count, spacings, shelf.kerf)
  }
}
