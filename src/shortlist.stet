// The supplier's list, cut down to the lines that a plan could use. Of the lines for one kind of
// board, that's the cheapest, and the earliest in a tie.
import ./kind { Kind }
import ./rooms { Depth, Hundredths }
import ./stock { Timber }

// A name of up to seven bytes as a little-endian number, or else `long` and a place among the other
// names.
pub type Grade = u64

const long = u64(1) << 63

// Only the order of lines matters, so their numbers may skip.
pub data Entry { kind: Kind, price: Size, line: Size, grade: Grade }

pub fn Entry.is_better_than(self, other: Entry) -> Bool {
  (@price < other.price) | (@price == other.price) & (@line < other.line)
}

pub type Shortlist {
  pub readonly entries: List<Entry> = [],
  pub readonly left_out: Map<Depth, Int> = Map(),  // How many lines have a value missing.
  slots: List<u32>,                                // A hash table of places in entries, plus one.
  long_grades: Map<Text, Grade> = Map(),
}

// It starts with room for this many kinds, and grows if there are more.
pub fn Shortlist.new(kinds: Size = 0) -> Shortlist {
  var list = Shortlist { slots: List.filled(1 << max(3 * kinds, 16).bit_width(), 0) }
  list.entries.reserve(list.slots.size / 3 + 1)
  list
}

pub fn Shortlist.of(timbers: [Timber]) -> Shortlist {
  var list = Shortlist.new()
  list.add_all(timbers, 0)
  list
}

pub fn Shortlist.add_all(edit self, timbers: [Timber], first_line: Size) {
  for index, timber in timbers {
    if Kind.of(timber) is some(kind) {
      grade = @grade(timber.grade)
      @add(Entry { kind, price: timber.price.units, line: first_line + index, grade })
    } else {
      @leave_out(timber.depth_mm, 1)
    }
  }
}

pub fn Shortlist.leave_out(edit self, depth: Depth, lines: Int) {
  @left_out.get_or_insert(depth, 0) += lines
}

pub fn Shortlist.grade(edit self, name: Str) -> Grade {
  if name.size <= 7 and not name.has(0) { return name.bytes.load_le64_padded() }
  @long_grades.get_or_insert(name, long | u64(@long_grades.size))
}

pub fn Shortlist.add(edit self, entry: Entry) {
  var slot = home(entry.kind, @slots.size)
  while @slots[slot] != 0 {
    edit best = @entries[Int(@slots[slot]) - 1]
    if best.kind == entry.kind {
      if entry.is_better_than(best) { best = entry }
      return
    }

    slot = (slot + 1) & (@slots.size - 1)
  }

  @entries.push(entry)
  @slots[slot] = u32(@entries.size)
  if 3 * @entries.size > @slots.size { @index(2 * @slots.size) }
}

// The most entries that `improve` takes at once.
pub const batch = 256

// Adds those entries whose kind is found at the first try, which is most of them, with no branch
// that depends on the data. Puts the places of the rest in `others`, and returns how many there
// are.
pub inline fn Shortlist.improve(
  edit self,
  count: Size,
  entry: fn(Size) -> Entry,
  edit others: [u8; batch],
) -> Size {
  require count <= batch

  if @entries.is_empty() {
    for at in 0..count { others[at] = u8(at) }
    return count
  }

  var found = [u32(0); batch], missed: Size = 0
  for at in 0..count {
    found[at] = max(@slots[home(entry(at).kind, @slots.size)], 1) - 1
    @entries.prefetch(Int(found[at]))
  }

  for at in 0..count {
    offered = entry(at)
    edit best = @entries[found[at]]
    is_same =
      ((best.kind.size ^ offered.kind.size) | (best.kind.strengths ^ offered.kind.strengths)) == 0
    wins = is_same & offered.is_better_than(best)
    best.price = if wins { offered.price } else { best.price }
    best.line = if wins { offered.line } else { best.line }
    best.grade = if wins { offered.grade } else { best.grade }
    others[missed] = u8(at)
    missed += Int(not is_same)
  }

  missed
}

inline fn home(kind: Kind, slots: Size) -> Size {
  mixed = (kind.size ^ kind.strengths.rotate_left(38) ^ kind.strengths) *% 0x9e37_79b9_7f4a_7c15
  Int(mixed.mul_high(u64(slots)))
}

fn Shortlist.index(edit self, slots: Size) {
  @slots = List.filled(slots, 0)
  for at, entry in @entries {
    var slot = home(entry.kind, @slots.size)
    while @slots[slot] != 0 { slot = (slot + 1) & (@slots.size - 1) }
    @slots[slot] = u32(at + 1)
  }
}

pub fn Shortlist.merge(edit self, take other: Shortlist) {
  for depth, lines in other.left_out { @leave_out(depth, lines) }
  if not other.long_grades.is_empty() {
    grades = other.long_grades.map((name, _) => @grade(name))
    for edit entry in other.entries {
      if entry.grade >= long { entry.grade = grades[Int(entry.grade - long)] }
    }
  }

  var others = [u8(0); batch]
  for entries in other.entries.chunks(batch) {
    missed = @improve(entries.size, at => entries[at], edit others)
    for at in others[..missed] { @add(entries[at]) }
  }
}

pub fn Shortlist.is_empty(self) -> Bool { @entries.is_empty() and @left_out.is_empty() }

pub fn Shortlist.keep_depth(edit self, depth: Depth) {
  @entries.retain(entry => entry.kind.depth() == depth)
  @left_out.retain((other, _) => other == depth)
  @index(@slots.size)
}

pub fn Shortlist.timber(self, entry: Entry) -> Timber {
  name = if entry.grade >= long {
    Text(@long_grades.key_at(Int(entry.grade - long)))
  } else {
    entry.grade.le_bytes()[..entry.grade.bit_width().ceil_div(8)].utf8_lossy()
  }

  Timber {
    grade: name,
    breadth_mm: entry.kind.breadth(),
    depth_mm: entry.kind.depth(),
    length_mm: entry.kind.length(),
    price: Hundredths.units(entry.price),
    bending_mpa: Hundredths.units(entry.kind.bending()),
    shear_mpa: Hundredths.units(entry.kind.shear()),
    stiffness_mpa: entry.kind.stiffness(),
    density_kg_m3: entry.kind.density(),
  }
}
