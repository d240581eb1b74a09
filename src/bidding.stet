// Finds the cheapest of a shelf's boards for 16 rooms at a time. The SIMD screen gives each
// section's widest spacing, and the plain version decides where that's in doubt.
must only panic explicitly

part proofs/bidding

import masks
import ./beam
import ./costs { beyond }
import ./cutting { Kerf }
import ./doubling
import ./float_lemmas { is_near }
import ./framing
import ./rooms { Room }
import ./screen { Group, Pitch, Row, Section, Whole, Wholes, lanes, leniency }
import ./shelf { Board, Family, Shelf }
import ./shortlist { Cents }
import ./spacings { Spacings }
import ./stock { Timber }
import ./units { Spacing }

// At a depth where some room fails, prices don't matter, and it's enough that anything passes.
pub type Goal = cheapest | anything

// A room's cost in whole hundredths, or else `beyond` if nothing suits it.
pub type CostInCents = Int where 0 <= it <= beyond

// Each room's best offer so far. The least wins, so a tie in cost goes to fewer joists, and then to
// the earlier line.
pub data Best {
  cost: [CostInCents; lanes] = [beyond; lanes],
  joists: [Size; lanes] = [0; lanes],
  line: [Size; lanes] = [0; lanes],
  board: [Size; lanes] = [0; lanes],
}

// What the best offer shows that no framing can beat.
pub fn least(cost: CostInCents, goal: Goal) -> CostInCents {
  if goal is :cheapest or cost == beyond { cost } else { 0 }
}

// What's searched, and for which rooms.
pub data Auction { shelf: read Shelf, spacings: read Spacings, group: read Group, goal: Goal }

pub simd fn Auction.run(self) -> Best {
  proved require @group.kerf == @shelf.kerf
  claim every k, room in @group.rooms {
    every board in @shelf.boards {
      costs.at_least(
        least(result.cost[k], @goal),
        room,
        board.source,
        @spacings.ascending,
        @shelf.kerf,
      )
    }
  }

  var best = Best {}, cutoff: Row = [F32(beyond) * leniency; lanes]
  for done, family in @shelf.families {
    invariant are_cutoffs(cutoff, best, @goal)
    invariant every k, room in @group.rooms {
      every i in 0..done {
        @is_settled(least(best.cost[k], @goal), room, @shelf.families[i])
      }
    }

    spec before = best
    @try_family(family, edit best, edit cutoff)
    proof stays_settled(self, before, best, done)
  }

  best
}

inline fn Auction.try_family(self, family: Family, edit best: Best, edit cutoff: Row) {
  proved require @group.kerf == @shelf.kerf and family.is_true(@shelf.boards)
  proved require are_cutoffs(cutoff, best, @goal)
  claim are_cutoffs(cutoff, best, @goal) and is_no_worse(best, old best)
  claim every k, room in @group.rooms { @is_settled(least(best.cost[k], @goal), room, family) }

  (group, section) = (@group, family.section)
  widest = screen.widest(section, @shelf.depth, group, @spacings)
  prove section.timber.depth_mm == @shelf.depth by {
    prove @shelf.boards[family.first].source.depth_mm == @shelf.depth
  }

  // Even with no offcuts, most sections would cost more than what's been found. For nearly all of
  // those it's so before the joists are rounded up, which saves a division.
  if promising(family, group, widest.spacing, cutoff) == 0 {
    prove every k, room in group.rooms {
      @is_settled(least(best.cost[k], @goal), room, family)
    } by {
      unpromising_is_settled(
        self,
        family,
        k,
        widest.spacing[k],
        least(best.cost[k], @goal),
        cutoff[k],
      )
    }

    return
  }

  var joists = joist_counts(section, group, widest.spacing)
  hopeful = hopeful_lanes(family, group, joists, cutoff)
  if hopeful == 0 {
    prove every k, room in group.rooms {
      @is_settled(least(best.cost[k], @goal), room, family)
    } by {
      hopeless_is_settled(self, family, k, widest.spacing[k], least(best.cost[k], @goal), cutoff[k])
    }

    return
  }

  spec var spacing = widest.spacing
  doubtful = hopeful & masks.bitmask_x16(k => F32(widest.spacing[k]) > widest.sure[k])
  if doubtful != 0 {
    settled = @settle(family, widest.spacing, doubtful)
    joists = joist_counts(section, group, settled)
    spec spacing = settled
  }

  @try_boards(family, joists, edit best, edit cutoff)
  prove every k, room in group.rooms { @is_settled(least(best.cost[k], @goal), room, family) } by {
    tried_is_settled(self, family, k, spacing[k], least(best.cost[k], @goal))
  }
}

// Whether `joists / per` joists could cost less than the cutoff.
inline fn may_win(joists: i32, per: Whole, pitch: Pitch, rate: F32, cutoff: F32) -> Bool {
  (per > 0) & (F32(joists) * F32(pitch) * rate <= cutoff * F32(per))
}

inline fn is_promising(
  family: Family,
  width: Whole,
  spacing: Whole,
  pitch: Pitch,
  cutoff: F32,
) -> Bool {
  may_win(width - family.section.breadth + spacing, spacing, pitch, family.rate, cutoff)
}

inline fn promising(family: Family, group: Group, spacing: Wholes, cutoff: Row) -> u16 {
  claim if result == 0 {
    every k in 0..lanes {
      not is_promising(family, group.width[k], spacing[k], group.pitch[k], cutoff[k])
    }
  }

  masks.bitmask_x16(
    k => is_promising(family, group.width[k], spacing[k], group.pitch[k], cutoff[k])
  )
}

inline fn hopeful_lanes(family: Family, group: Group, joists: Wholes, cutoff: Row) -> u16 {
  claim if result == 0 {
    every k in 0..lanes {
      not may_win(joists[k], min(joists[k], 1), group.pitch[k], family.rate, cutoff[k])
    }
  }

  masks.bitmask_x16(
    k => may_win(joists[k], min(joists[k], 1), group.pitch[k], family.rate, cutoff[k])
  )
}

inline fn joist_counts(section: Section, group: Group, spacing: Wholes) -> Wholes {
  claim every k in 0..lanes {
    result[k] == joist_count(group.width[k], section.breadth, spacing[k])
  }

  var joists: Wholes = [0; lanes]
  for k in 0..lanes {
    joists[k] = joist_count(group.width[k], section.breadth, spacing[k])
  }

  joists
}

// Gives 0 to a room that's too crowded.
inline fn joist_count(width: Whole, breadth: Whole, spacing: Whole) -> Whole {
  count = screen.divide_up(max(width - breadth, 0), max(spacing, 1)) + 1
  if (spacing >= 2 * breadth) & (width >= 2 * breadth) { min(count, 200_000) } else { 0 }
}

// Has the plain version find the widest spacing that passes, in the lanes that are in doubt.
fn Auction.settle(self, family: Family, screened: Wholes, doubtful: u16) -> Wholes {
  proved require family.is_true(@shelf.boards)
  proved require every k, room in @group.rooms {
    screen.none_is_wider(screened[k], room, family.section.timber, @spacings.ascending)
  }

  claim every k, room in @group.rooms {
    screen.none_is_wider(result[k], room, family.section.timber, @spacings.ascending)
  }

  timber = @shelf.list.timber(@shelf.boards[family.first].entry)
  var settled = screened
  for lane, room in @group.rooms {
    if doubtful >> lane & 1 == 0 { continue }
    spacing = Spacing.of(screened[lane]) else panic("a lane that's in doubt has a spacing")
    if beam.passes(room, timber, spacing) { continue }
    settled[lane] = widest_passing(room, timber, @spacings.ascending, family.section.timber)
  }

  settled
}

fn widest_passing(
  room: Room,
  timber: Timber,
  ascending: [Spacing],
  _same_section: ProofOnly<Timber>,
) -> Whole {
  proved require ascending.is_sorted() and timber.has_section_of(_same_section)
  claim screen.none_is_wider(result, room, _same_section, ascending)

  passing = ascending.partition_point(it => beam.passes(room, timber, it))
  prove passing == ascending.size or not beam.passes(room, timber, ascending[passing])
  prove every i in passing..ascending.size {
    not beam.carries(room, _same_section, ascending[i], beam.bare)
  } by {
    prove every j in passing..i + 1 { ascending[passing] <= ascending[j] }
    costs.same_section_carries(room, timber, _same_section, ascending[i], beam.bare)
    if beam.carries(room, timber, ascending[i], beam.bare) {
      beam.closer_is_safe(room, timber, ascending[i], ascending[passing], beam.bare)
    }
  }

  i32(ascending[..passing].last() else 0)
}

inline fn Auction.try_boards(
  self,
  family: Family,
  joists: Wholes,
  edit best: Best,
  edit cutoff: Row,
) {
  proved require family.is_true(@shelf.boards) and are_cutoffs(cutoff, best, @goal)
  claim are_cutoffs(cutoff, best, @goal) and is_no_worse(best, old best)
  claim every k in 0..@group.rooms.size {
    every at in Int(family.first)..Int(family.end) {
      is_tried(best.cost[k], joists[k], @group.pitch[k], @shelf.boards[at])
    }
  }

  // Every room could cut this many joists from a board that's been tried at this price.
  var most: Whole = 0, paid: Cents = 0
  for at in Int(family.first)..Int(family.end) {
    invariant are_cutoffs(cutoff, best, @goal) and is_no_worse(best, old best)
    invariant every k in 0..@group.rooms.size { could_cut(best.cost[k], joists[k], most, paid) }
    invariant every k in 0..@group.rooms.size {
      every i in Int(family.first)..at {
        is_tried(best.cost[k], joists[k], @group.pitch[k], @shelf.boards[i])
      }
    }

    board = @shelf.boards[at]
    entry = @shelf.list.entries[board.entry]
    if board.reach < (Int(most) + 1) * @group.least_pitch and entry.price >= paid {
      prove every k in 0..@group.rooms.size {
        is_tried(best.cost[k], joists[k], @group.pitch[k], board)
      } by {
        skipped_is_tried(
          best.cost[k],
          joists[k],
          @group.pitch[k],
          board,
          most,
          paid,
          @group.least_pitch,
        )
      }

      continue
    }

    (most, paid) = (board.reach / @group.most_pitch, entry.price)
    boards = board_counts(joists, @group.pitch, board.reach)
    spec before = best
    spec higher = cutoff
    lower_cutoffs(edit cutoff, boards, entry.price, @goal)
    keep_winners(edit best, boards, joists, entry.price, entry.line, at)
    prove are_cutoffs(cutoff, best, @goal) by {
      prove every k in 0..lanes { is_cutoff(cutoff[k], least(best.cost[k], @goal)) } by {
        lowered_is_cutoff(higher[k], before.cost[k], best.cost[k], boards[k], entry.price, @goal)
      }
    }

    prove every k in 0..@group.rooms.size {
      is_tried(best.cost[k], joists[k], @group.pitch[k], board)
        and could_cut(best.cost[k], joists[k], most, paid)
    } by {
      offered_is_tried(best.cost[k], joists[k], @group.pitch[k], board, @group.most_pitch)
    }
  }
}

// Gives 0 where there's no offer.
inline fn board_count(joists: Whole, pitch: Pitch, reach: Pitch) -> Whole {
  per_board = screen.divide(reach, pitch)
  count = screen.divide_up(joists, max(per_board, 1))
  if per_board > 0 { count } else { 0 }
}

inline fn board_counts(joists: Wholes, pitch: [Pitch; lanes], reach: Pitch) -> Wholes {
  claim every k in 0..lanes { result[k] == board_count(joists[k], pitch[k], reach) }

  var boards: Wholes = [0; lanes]
  for k in 0..lanes { boards[k] = board_count(joists[k], pitch[k], reach) }
  boards
}

inline fn lowered(cutoff: F32, boards: Whole, price: Cents, goal: Goal) -> F32 {
  limit = if goal is :cheapest { F32(boards) * F32(price) * leniency } else { -1.0 }
  if (boards > 0) & (limit < cutoff) { limit } else { cutoff }
}

inline fn lower_cutoffs(edit cutoff: Row, boards: Wholes, price: Cents, goal: Goal) {
  claim every k in 0..lanes {
    identical(cutoff[k], lowered((old cutoff)[k], boards[k], price, goal))
  }

  for k in 0..lanes { cutoff[k] = lowered(cutoff[k], boards[k], price, goal) }
}

inline fn keep_winners(
  edit best: Best,
  boards: Wholes,
  joists: Wholes,
  price: Cents,
  line: Size,
  board: Size,
) {
  claim every k in 0..lanes {
    best.cost[k] == after_offer((old best).cost[k], boards[k], price)
  }

  for k in 0..lanes {
    (cost, count) = (Int(boards[k]) * price, Int(joists[k]))
    wins_tie = (count < best.joists[k]) | (count == best.joists[k]) & (line < best.line[k])
    wins = (boards[k] > 0) & ((cost < best.cost[k]) | (cost == best.cost[k]) & wins_tie)
    best.cost[k] = if wins { cost } else { best.cost[k] }
    best.joists[k] = if wins { count } else { best.joists[k] }
    best.line[k] = if wins { line } else { best.line[k] }
    best.board[k] = if wins { board } else { best.board[k] }
  }
}
