// The shortlist's boards at one depth, laid out for the search.
import ./cutting { Kerf }
import ./rooms { Depth }
import ./screen { Pitch, Section }
import ./shortlist { Shortlist }

// Boards that differ only in length, which the beam formulas can't tell apart.
pub data Family {
  section: Section,
  rate: F32,   // The lowest price for a millimeter, counting a saw cut as part of each board.
  first: u32,  // Its boards, from the shortest. Each is dearer than the last, or later in a tie.
  end: u32,
}

// Its place among the shortlist's entries, and its length with one saw cut.
pub data Board { entry: u32, reach: Pitch }

// Families with low rates come first, so that an early pick rules out most of the rest.
pub type Shelf {
  pub readonly depth: Depth,
  pub readonly families: List<Family> = [],
  pub readonly boards: List<Board> = [],
}

// The places of the entries at each depth, in order of depth. Some depths may have none, since all
// their lines were left out.
pub fn by_depth(list: Shortlist) -> List<(Depth, List<u32>)> {
  var found = Map<Depth, List<u32>>()
  for depth, _ in list.left_out { found[depth] = [] }
  for at, entry in list.entries { found.get_or_insert(entry.kind.depth(), []).push(u32(at)) }
  found.keys().sorted().map(depth => (depth, found.swap_remove(depth) else panic("that's a key")))
}

pub fn Shelf.of(list: Shortlist, depth: Depth, places: [u32], kerf: Kerf) -> Shelf {
  entries = list.entries
  var order = copy places
  order.sort_by_int(at => -entries[at].kind.length())

  // A board is of no use if a longer one is cheaper.
  var by_section = Map<(u64, u64), List<Board>>()
  for at in order {
    edit boards = by_section.get_or_insert(entries[at].kind.section(), [])
    if boards.last() is some(longer) and entries[longer.entry].is_better_than(entries[at]) {
      continue
    }

    boards.push(Board { entry: at, reach: i32(entries[at].kind.length() + kerf) })
  }

  var shelf = Shelf { depth }
  shelf.boards.reserve(order.size)
  for _, boards in by_section {
    first = shelf.boards.size
    for board in reverse boards { shelf.boards.push(board) }
    shelf.families.push(family(list, shelf.boards, first))
  }

  shelf.families.sort_by(it => it.rate)
  shelf
}

// The family whose boards are those from `first` on.
fn family(list: Shortlist, boards: [Board], first: Size) -> Family {
  var rate = F32.infinity()
  for board in boards[first..] {
    rate = min(rate, F32(list.entries[board.entry].price) / F32(board.reach))
  }

  section = Section.of(list.timber(boards[first].entry))
  Family { section, rate, first: u32(first), end: u32(boards.size) }
}
