// Why none of the auction's short cuts passes over a cheaper board.
part of bidding

// None of the family's boards frames the room for less.
spec fn Auction.is_settled(self, lowest: Int, room: Room, family: Family) -> Bool {
  every at, board in @shelf.boards {
    if family.first <= at < family.end {
      costs.at_least(lowest, room, board.source, @spacings.ascending, @shelf.kerf)
    }
  }
}

spec fn is_no_worse(best: Best, before: Best) -> Bool {
  every k in 0..lanes { best.cost[k] <= before.cost[k] }
}

proof fn stays_settled(auction: Auction, before: Best, best: Best, done: Size) {
  require is_no_worse(best, before), done <= auction.shelf.families.size
  require every k, room in auction.group.rooms {
    every i in 0..done {
      auction.is_settled(least(before.cost[k], auction.goal), room, auction.shelf.families[i])
    }
  }

  claim every k, room in auction.group.rooms {
    every i in 0..done {
      auction.is_settled(least(best.cost[k], auction.goal), room, auction.shelf.families[i])
    }
  }
}

// The float is safely above the cost, unless there's nothing to beat.
spec fn is_cutoff(cutoff: F32, lowest: CostInCents) -> Bool {
  -1.0 <= cutoff <= 1e16 and (lowest == 0 or F64(lowest) * 1.000_005 <= F64(cutoff))
}

spec fn are_cutoffs(cutoff: Row, best: Best, goal: Goal) -> Bool {
  every k in 0..lanes { is_cutoff(cutoff[k], least(best.cost[k], goal)) }
}

spec fn after_offer(cost: CostInCents, boards: Whole, price: Cents) -> Int {
  if boards > 0 { min(cost, Int(boards) * price) } else { cost }
}

proof fn lowered_is_cutoff(
  cutoff: F32,
  before: CostInCents,
  after: CostInCents,
  boards: Whole,
  price: Cents,
  goal: Goal,
) {
  require is_cutoff(cutoff, least(before, goal)), after == after_offer(before, boards, price)
  claim is_cutoff(lowered(cutoff, boards, price, goal), least(after, goal))

  if boards > 0 and price > 0 { offer_is_cutoff(boards, price, Int(boards) * price, after) }
}

proof fn offer_is_cutoff(boards: Whole, price: Cents, cost: CostInCents, after: CostInCents) {
  require boards >= 1, price >= 1, cost == Int(boards) * price, after <= cost
  claim is_cutoff(F32(boards) * F32(price) * leniency, after)
}

// The cost is no more than that of cutting this many joists from such boards, if that can be done.
spec fn is_tried(cost: Int, joists: Whole, pitch: Pitch, board: Board) -> Bool {
  joists == 0
    or board.reach < pitch
    or cost <= costs.of_joists(joists, pitch, board.reach, board.source.price.units)
}

spec fn could_cut(cost: Int, joists: Whole, per_board: Whole, price: Cents) -> Bool {
  joists == 0 or per_board == 0 or cost <= price * costs.groups(joists, per_board)
}

proof fn offered_is_tried(
  cost: CostInCents,
  joists: Whole,
  pitch: Pitch,
  board: Board,
  most_pitch: Pitch,
) {
  spec boards = board_count(joists, pitch, board.reach)

  require pitch <= most_pitch, boards == 0 or cost <= Int(boards) * board.source.price.units

  claim is_tried(cost, joists, pitch, board)
  claim could_cut(cost, joists, board.reach / most_pitch, board.source.price.units)
}

proof fn skipped_is_tried(
  cost: CostInCents,
  joists: Whole,
  pitch: Pitch,
  board: Board,
  most: Whole,
  paid: Cents,
  least_pitch: Pitch,
) {
  require could_cut(cost, joists, most, paid), paid <= board.source.price.units
  require least_pitch <= pitch, board.reach < (most + 1) * least_pitch
  claim is_tried(cost, joists, pitch, board)

  costs.gives_no_more(board.reach, most, least_pitch, pitch)
}

// If the cost is no more than the board's at the widest spacing, it's no more at any that suits.
proof fn widest_decides(
  lowest: Int,
  room: Room,
  same_section: Timber,
  board: Board,
  widest: Whole,
  spacings: [Spacing],
  kerf: Kerf,
) {
  require room.loads.is_empty()
  require board.source.has_section_of(same_section), board.reach == board.source.length_mm + kerf
  require screen.none_is_wider(widest, room, same_section, spacings)

  spec joists = joist_count(i32(room.width_mm), i32(same_section.breadth_mm), widest)
  spec pitch = costs.pitch(room, kerf)

  require is_tried(lowest, joists, i32(pitch), board)

  claim costs.at_least(lowest, room, board.source, spacings, kerf)

  (timber, price) = (board.source, board.source.price.units)
  prove every spacing in spacings {
    if framing.suits(room, timber, spacing) {
      lowest <= costs.of_joists(costs.joists(room, timber, spacing), pitch, board.reach, price)
    }
  } by {
    if framing.suits(room, timber, spacing) {
      doubling.without_loads(doubling.Trial { room, timber, spacing })
      costs.same_section_carries(room, timber, same_section, spacing, beam.bare)
      costs.fewer_groups(
        room.width_mm - same_section.breadth_mm,
        widest,
        room.width_mm - same_section.breadth_mm,
        spacing,
      )
      prove 1 <= joists <= costs.joists(room, timber, spacing)

      // A closer spacing takes at least as many joists, and so at least as many boards.
      more = costs.joists(room, timber, spacing)
      costs.no_dearer(joists, more, pitch, board.reach, board.reach, price, price)
    }
  }
}

spec fn Auction.is_screened(self, family: Family, k: Int, widest: Whole) -> Bool {
  @group.kerf == @shelf.kerf
    and family.is_true(@shelf.boards)
    and 0 <= k < @group.rooms.size
    and screen.none_is_wider(widest, @group.rooms[k], family.section.timber, @spacings.ascending)
}

spec fn Auction.has_tried(self, family: Family, k: Int, widest: Whole, lowest: Int) -> Bool {
  require @is_screened(family, k, widest)

  joists = joist_count(@group.width[k], family.section.breadth, widest)
  every at in Int(family.first)..Int(family.end) {
    is_tried(lowest, joists, @group.pitch[k], @shelf.boards[at])
  }
}

proof fn tried_is_settled(auction: Auction, family: Family, k: Int, widest: Whole, lowest: Int) {
  require auction.is_screened(family, k, widest), auction.has_tried(family, k, widest, lowest)

  spec room = auction.group.rooms[k]
  claim auction.is_settled(lowest, room, family)

  (boards, spacings, kerf) = (auction.shelf.boards, auction.spacings.ascending, auction.shelf.kerf)
  prove every at in Int(family.first)..Int(family.end) {
    costs.at_least(lowest, room, boards[at].source, spacings, kerf)
  } by {
    widest_decides(lowest, room, family.section.timber, boards[at], widest, spacings, kerf)
  }
}

// At least `above / per` joists are needed.
proof fn loser_is_tried(
  lowest: CostInCents,
  joists: Whole,
  above: i32,
  per: Whole,
  pitch: Pitch,
  board: Board,
  rate: F32,
  cutoff: F32,
) {
  require is_cutoff(cutoff, lowest), shelf.is_rate_for(rate, board.source.price.units, board.reach)
  require if joists > 0 { per > 0 and 1 <= above <= 400_000 and above <= joists * per }
  require not may_win(above, per, pitch, rate, cutoff)
  claim is_tried(lowest, joists, pitch, board)

  if not is_tried(lowest, joists, pitch, board) and lowest > 0 {
    (boards, price) = (costs.groups(joists, board.reach / pitch), board.source.price.units)
    costs.boards_are_long_enough(joists, pitch, board.reach)
    cheaper_may_win(lowest, above, per, pitch, i32(boards), board.reach, price, rate, cutoff)
  }
}

proof fn cheaper_may_win(
  lowest: CostInCents,
  above: i32,
  per: Pitch,
  pitch: Pitch,
  boards: Pitch,
  reach: Pitch,
  price: Cents,
  rate: F32,
  cutoff: F32,
) {
  require lowest >= 1, is_cutoff(cutoff, lowest), shelf.is_rate_for(rate, price, reach)
  require 1 <= above <= 400_000, above * pitch <= boards * reach * per, boards * price <= lowest
  claim may_win(above, per, pitch, rate, cutoff)

  if price >= 1 {
    length_is_less(
      above,
      pitch,
      Int(above) * pitch,
      boards,
      reach,
      per,
      Int(boards) * reach,
      Int(boards) * reach * per,
    )
    floats_may_win(
      F32(above) * F32(pitch),
      F64(boards),
      F32(reach),
      F32(per),
      F32(price),
      rate,
      cutoff,
    )
  }
}

type Long = Int where 1 <= it <= 10_000_000_000_000_000

proof fn length_is_less(
  above: i32,
  pitch: Pitch,
  needed: Long,
  boards: Pitch,
  reach: Pitch,
  per: Pitch,
  bought: Long,
  scaled: Long,
) {
  require 1 <= above <= 400_000,
    needed == above * pitch,
    bought == boards * reach,
    scaled == bought * per,
    needed <= scaled
  claim F64(F32(above) * F32(pitch)) <= F64(boards) * F64(F32(reach)) * F64(F32(per)) * 1.000_001

  prove F64(F32(above) * F32(pitch)) <= F64(needed) * 1.000_000_3
}

proof fn floats_may_win(
  needed: F32,
  boards: F64,
  reach: F32,
  per: F32,
  price: F32,
  rate: F32,
  cutoff: F32,
) {
  require 0.5 <= needed <= 1e12, 0.5 <= boards <= 1e6, 0.5 <= reach <= 1e6, 0.5 <= per <= 1e6
  require 0.5 <= price <= 1e11, 0.0 <= rate <= price / reach, 0.1 <= cutoff <= 1e16
  require F64(needed) <= boards * F64(reach) * F64(per) * 1.000_001,
    boards * F64(price) * 1.000_004 <= F64(cutoff)
  claim needed * rate <= cutoff * per

  prove F64(needed * rate) <= F64(needed) * F64(price / reach) * 1.000_000_2
  prove F64(needed) * F64(price / reach)
    <= boards * F64(reach) * F64(per) * F64(price / reach) * 1.000_001_1
}

proof fn unpromising_is_settled(
  auction: Auction,
  family: Family,
  k: Int,
  widest: Whole,
  lowest: CostInCents,
  cutoff: F32,
) {
  require auction.is_screened(family, k, widest), is_cutoff(cutoff, lowest)

  spec (width, pitch, breadth) =
    (auction.group.width[k], auction.group.pitch[k], family.section.breadth)

  require not is_promising(family, width, widest, pitch, cutoff)

  claim auction.is_settled(lowest, auction.group.rooms[k], family)

  (joists, boards) = (joist_count(width, breadth, widest), auction.shelf.boards)
  prove every at in Int(family.first)..Int(family.end) {
    is_tried(lowest, joists, pitch, boards[at])
  } by {
    loser_is_tried(
      lowest,
      joists,
      i32(width - breadth + widest),
      widest,
      pitch,
      boards[at],
      family.rate,
      cutoff,
    )
  }

  tried_is_settled(auction, family, k, widest, lowest)
}

proof fn hopeless_is_settled(
  auction: Auction,
  family: Family,
  k: Int,
  widest: Whole,
  lowest: CostInCents,
  cutoff: F32,
) {
  require auction.is_screened(family, k, widest), is_cutoff(cutoff, lowest)

  spec (joists, pitch) =
    (joist_count(auction.group.width[k], family.section.breadth, widest), auction.group.pitch[k])

  require not may_win(joists, min(joists, 1), pitch, family.rate, cutoff)

  claim auction.is_settled(lowest, auction.group.rooms[k], family)

  boards = auction.shelf.boards
  prove every at in Int(family.first)..Int(family.end) {
    is_tried(lowest, joists, pitch, boards[at])
  } by {
    loser_is_tried(lowest, joists, joists, min(joists, 1), pitch, boards[at], family.rate, cutoff)
  }

  tried_is_settled(auction, family, k, widest, lowest)
}
