// Finds the cheapest of a shelf's boards for a room that has loads.
//
// The screen is of no use here. A closer spacing may move a joist under a load, or leave no room
// for a twin, and a section that's too weak alone passes if every joist is doubled. So the plain
// version tries each spacing, until it's clear that it takes too many joists to win.
must only panic explicitly

part proofs/loaded_search

import ./bidding { CostInCents }
import ./costs { beyond }
import ./cutting { Kerf }
import ./doubling { Trial }
import ./framing { Count }
import ./rooms { Room }
import ./shelf { Board, Family, Shelf }
import ./stock { Timber }
import ./units { Spacing }

// The least wins, so a tie in cost goes to fewer joists, and then to the earlier line.
pub data Bid { cost: CostInCents, joists: Count, line: Size, board: Size, spacing: Spacing }

fn Bid.beats(self, other: Bid) -> Bool {
  (@cost, @joists, @line) < (other.cost, other.joists, other.line)
}

// What the best bid shows that no framing can beat.
pub fn least(best: Bid?) -> CostInCents { best?.cost else beyond }

pub fn cheapest(room: Room, shelf: Shelf, spacings: [Spacing]) -> Bid? {
  claim every board in shelf.boards {
    costs.at_least(least(result), room, board.source, spacings, shelf.kerf)
  }

  claim if result is some(bid) { spacings.has(bid.spacing) }

  var best: Bid? = none
  for done, family in shelf.families {
    invariant every i in 0..done {
      is_settled(least(best), room, shelf, shelf.families[i], spacings)
    }

    try_family(room, shelf, family, spacings, edit best)
  }

  best
}

fn try_family(room: Room, shelf: Shelf, family: Family, spacings: [Spacing], edit best: Bid?) {
  proved require family.is_true(shelf.boards)
  claim least(best) <= least(old best) and is_settled(least(best), room, shelf, family, spacings)
  claim best == old best or best is some(bid) and spacings.has(bid.spacing)

  most = most_joists(room, shelf, family, least(best))

  // A family's boards need the same joists and twins, whatever their length. So the spacings are
  // tried just once, on a made-up board that's long enough for any room. Real lengths come after.
  first = shelf.list.timber(shelf.boards[family.first].entry)
  longest = Timber { ..first, length_mm: stock.max_length_mm }
  (joists, spacing) = fewest_joists(room, longest, spacings, most) else {
    // More than `most` joists would cost more than the best bid, from any of these boards.
    proof too_many_are_tried(least(best), room, shelf, family, most)
    proof fewest_decides(least(best), room, shelf, family, longest, most + 1, spacings)
    return
  }

  for board in Int(family.first)..Int(family.end) {
    invariant least(best) <= least(old best)
    invariant every at in Int(family.first)..board {
      is_tried(least(best), joists, room, shelf.boards[at], shelf.kerf)
    }

    entry = shelf.list.entries[shelf.boards[board].entry]
    per_board = cutting.joists_per_board(entry.kind.length(), room.cut_length(), shelf.kerf)
    if per_board == 0 { continue }  // It's too short.
    cost = entry.price * cutting.boards_needed(joists, per_board)
    proof costs.only_groups(cutting.boards_needed(joists, per_board), joists, per_board)
    bid = Bid { cost, joists, line: entry.line, board, spacing }
    if best is some(rival) and not bid.beats(rival) { continue }
    best = bid
  }

  proof fewest_decides(least(best), room, shelf, family, longest, joists, spacings)
}

// No room has more joists and twins than this.
const any_count = 200_000

// The most joists that any of the family's boards gives for this cost.
fn most_joists(room: Room, shelf: Shelf, family: Family, cost: CostInCents) -> Int {
  proved require family.is_true(shelf.boards)
  claim result >= 0 and every at in Int(family.first)..Int(family.end) {
    affordable(cost, room, shelf.boards[at], shelf.kerf) <= result
  }

  var most = 0
  for board in Int(family.first)..Int(family.end) {
    entry = shelf.list.entries[shelf.boards[board].entry]
    boards = if entry.price == 0 { any_count } else { min(cost / entry.price, any_count) }
    per_board = cutting.joists_per_board(entry.kind.length(), room.cut_length(), shelf.kerf)
    most = max(most, boards * per_board)
  }

  most
}

// The fewest joists that the timber suits the room with, unless that's over `most`, and the closest
// spacing that takes so few. Fewer never cost more, so that's the best for a board of any length.
fn fewest_joists(room: Room, timber: Timber, spacings: [Spacing], most: Int) -> (Count, Spacing)? {
  claim takes_at_least(
    if result is some((count, _)) { count } else { most + 1 },
    room,
    timber,
    spacings,
  )
  claim if result is some((_, closest)) { spacings.has(closest) }

  var found: (Count, Spacing)? = none, limit = most
  for at, spacing in reverse spacings {
    invariant if found is some((count, closest)) {
      limit == count and spacings.has(closest)
    } else {
      limit == most
    }

    invariant takes_at_least(
      if found is none { limit + 1 } else { limit },
      room,
      timber,
      spacings[at..],
    )

    if framing.misfit(room, timber, spacing) is not none { continue }
    joists = Trial { room, timber, spacing }.count_up_to(limit) else continue
    (found, limit) = ((joists, spacing), joists)
  }

  found
}
