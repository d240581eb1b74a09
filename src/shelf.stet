// The shortlist's boards at one depth, laid out for the search.
import ./cutting { Kerf }
import ./kind
import ./screen { Pitch, Section }
import ./shortlist { Cents, Entry, Shortlist }
import ./stock { Timber }
import ./units { Depth }

// Boards that differ only in length, which the beam formulas can't tell apart.
pub data Family {
  section: Section,
  rate: F32,   // The lowest price for a millimeter, counting a saw cut as part of each board.
  first: u32,  // Its boards, from the shortest. Each is dearer than the last, or later in a tie.
  end: u32,
}

// Its place among the shortlist's entries, and its length with one saw cut.
pub data Board { entry: u32, reach: Pitch, source: ProofOnly<Timber> }

spec fn Board.is_true(self, entries: [Entry], depth: Depth, kerf: Kerf) -> Bool {
  entries.get(@entry) is some(entry)
    and entry.source == @source
    and @source.depth_mm == depth
    and @reach == @source.length_mm + kerf
}

pub spec fn is_rate_for(rate: F32, price: Cents, reach: Pitch) -> Bool {
  0.0 <= rate <= F32(price) / F32(reach)
}

pub spec fn Family.is_true(self, boards: [Board]) -> Bool {
  @first < @end <= boards.size and every at in Int(@first)..Int(@end) {
    boards[at].source.has_section_of(@section.timber)
      and is_rate_for(@rate, boards[at].source.price.units, boards[at].reach)
  }
}

pub spec fn has_family(families: [Family], board: Int) -> Bool {
  any family in families { family.first <= board < family.end }
}

pub spec fn stocks(boards: [Board], timber: Timber) -> Bool {
  any board in boards { board.source.serves_for(timber) }
}

// Families with low rates come first, so that an early pick rules out most of the rest.
pub type Shelf {
  pub readonly list: read Shortlist,
  pub readonly depth: Depth,
  pub readonly kerf: Kerf,
  pub readonly families: List<Family>,
  pub readonly boards: List<Board>,
}
  claim every board in @boards { board.is_true(@list.entries, @depth, @kerf) }
  claim every family in @families { family.is_true(@boards) }
  claim every board in 0..@boards.size { has_family(@families, board) }

  // No whole line of this depth is dropped, unless a board that's kept is as good.
  claim every line in @list.lines {
    if line.depth_mm == @depth and line.has_every_value() { stocks(@boards, line) }
  }

spec fn are_places(places: [u32], entries: [Entry], depth: Depth) -> Bool {
  (every at in places {
    entries.get(at) is some(entry) and entry.source.depth_mm == depth
  })
    and every at, entry in entries {
      entry.source.depth_mm != depth or any place in places { place == at }
    }
}

// The places of the entries at each depth. Some depths may have none, since all their lines were
// left out.
pub fn by_depth(list: Shortlist) -> Map<Depth, List<u32>> {
  claim every depth, places in result { are_places(places, list.entries, depth) }
  claim every line in list.lines { not line.has_every_value() or result.has(line.depth_mm) }

  var found = Map<Depth, List<u32>>()
  for depth, _ in list.left_out {
    invariant every _, places in found { places == [] }

    found[depth] = []
  }

  for at, entry in list.entries {
    invariant every depth, places in found { are_places(places, list.entries[..at], depth) }
    invariant every done in 0..at { found.has(list.entries[done].source.depth_mm) }

    found.get_or_insert(entry.kind.depth(), []).push(u32(at))
  }

  found
}

pub fn Shelf.of(list: Shortlist, depth: Depth, places: [u32], kerf: Kerf) -> Shelf {
  proved require are_places(places, list.entries, depth)
  claim identical(result.list, list) and result.depth == depth and result.kerf == kerf

  sections = by_section(list, depth, places, kerf)
  var families = List<Family>(), boards = List<Board>()
  boards.reserve(places.size)
  for _, members in sections {
    invariant every board in boards { board.is_true(list.entries, depth, kerf) }
    invariant every family in families { family.is_true(boards) }
    invariant every board in 0..boards.size { has_family(families, board) }
    invariant every key, others in sections {
      _rest.has(key) or every board in others { boards.has(board) }
    }

    first = boards.size
    for board in reverse members { boards.push(board) }
    families.push(family_of(list, boards, first))
  }

  families.sort_by(it => it.rate)
  Shelf { list, depth, kerf, families, boards }
}

spec fn is_section(
  key: (u64, u64),
  boards: [Board],
  entries: [Entry],
  depth: Depth,
  kerf: Kerf,
) -> Bool {
  every board in boards {
    board.is_true(entries, depth, kerf) and entries[board.entry].kind.section() == key
  }
}

// Each section's boards, from the longest. One is of no use if a longer one is cheaper.
fn by_section(
  list: Shortlist,
  depth: Depth,
  places: [u32],
  kerf: Kerf,
) -> Map<(u64, u64), List<Board>> {
  proved require are_places(places, list.entries, depth)
  claim every key, boards in result { is_section(key, boards, list.entries, depth, kerf) }
  claim every entry in list.entries {
    entry.source.depth_mm != depth
      or result.get(entry.kind.section()) is some(boards) and stocks(boards, entry.source)
  }

  entries = list.entries
  var order = copy places
  order.sort_by_int(at => -entries[at].kind.length())

  var found = Map<(u64, u64), List<Board>>()
  for done, at in order {
    invariant every key, boards in found { is_section(key, boards, entries, depth, kerf) }
    invariant every i in 0..done {
      entries.get(order[i]) is some(entry)
        and found.get(entry.kind.section()) is some(boards)
        and stocks(boards, entry.source)
    }

    add_board(edit found.get_or_insert(entries[at].kind.section(), []), list, at, depth, kerf)
  }

  found
}

inline fn add_board(edit boards: List<Board>, list: Shortlist, at: u32, _depth: Depth, kerf: Kerf) {
  proved require at < list.entries.size and list.entries[at].source.depth_mm == _depth
  spec key = list.entries[at].kind.section()
  proved require is_section(key, boards, list.entries, _depth, kerf)
  claim is_section(key, boards, list.entries, _depth, kerf)
  claim (old boards).is_prefix_of(boards) and stocks(boards, list.entries[at].source)

  entry = list.entries[at]
  reach = i32(entry.kind.length() + kerf)
  if boards.last() is some(last)
      and last.reach >= reach
      and list.entries[last.entry].is_better_than(entry) {
    return
  }

  boards.push(Board { entry: at, reach, source: entry.source })
}

// The family whose boards are those from `first` on.
fn family_of(list: Shortlist, boards: [Board], first: Size) -> Family {
  spec entries = list.entries
  proved require every board in boards {
    entries.get(board.entry) is some(entry) and entry.source == board.source
  }

  proved require every at in first..boards.size {
    entries[boards[at].entry].kind.section() == entries[boards[first].entry].kind.section()
  }

  claim result.is_true(boards) and result.first == first and result.end == boards.size

  var rate = F32.max_value()
  for at in first..boards.size {
    invariant rate >= 0.0 and every done in first..at {
      is_rate_for(rate, boards[done].source.price.units, boards[done].reach)
    }

    own = F32(list.entries[boards[at].entry].price) / F32(boards[at].reach)
    if own < rate { rate = own }
  }

  section = Section.of(list.timber(boards[first].entry))
  prove every at in first..boards.size { boards[at].source.has_section_of(section.timber) } by {
    kind.same_section(entries[boards[at].entry].kind, entries[boards[first].entry].kind)
  }

  Family { section, rate, first: u32(first), end: u32(boards.size) }
}
