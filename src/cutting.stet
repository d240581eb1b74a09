// How many boards it takes to cut a room's joists.
must only panic explicitly

import ./stock { Length }

// The width of a saw cut.
pub type Kerf = Int where 0 <= it <= 50

// A saw cut is lost between two joists, but the last may end where the board does. A board that's
// too short gives 0.
pub fn joists_per_board(board: Length, joist: Length, kerf: Kerf) -> Int {
  claim result >= 0 and (result >= 1) == (joist <= board)
  claim result * joist + (result - 1) * kerf <= board
  claim (result + 1) * joist + result * kerf > board

  (board + kerf) / (joist + kerf)
}

pub fn boards_needed(joists: Int, per_board: Int) -> Int {
  require joists >= 1, per_board >= 1
  claim (result - 1) * per_board < joists <= result * per_board

  joists.ceil_div(per_board)
}

expect joists_per_board(4800, 2400, 0) == 2 and joists_per_board(4800, 2400, 3) == 1
expect joists_per_board(4803, 2400, 3) == 2 and joists_per_board(2400, 2400, 3) == 1
expect joists_per_board(2399, 2400, 3) == 0
expect boards_needed(6, 2) == 3 and boards_needed(7, 2) == 4
