// The supplier's list, cut down to the lines that a plan could use. Of the lines for one kind of
// board, that's the cheapest, and the earliest in a tie.
import ./rooms { Depth, Hundredths }
import ./stock { Breadth, Length, Timber }

// All that the checks and the cutting depend on. The grade is only a name.
pub data Kind {
  size: u64,       // The depth, the breadth and the length, from the high bits down.
  strengths: u64,  // Bending, shear, stiffness and density, likewise.
}

// The strengths are in the units of Timber's fields, and all have to be in their ranges.
pub inline fn Kind.of(
  breadth: u64,
  depth: u64,
  length: u64,
  bending: u64,
  shear: u64,
  stiffness: u64,
  density: u64,
) -> Kind {
  Kind {
    size: depth << 27 | breadth << 17 | length,
    strengths: bending << 43 | shear << 28 | stiffness << 11 | density,
  }
}

pub fn Kind.depth(self) -> Depth { Int(@size >> 27) }
pub fn Kind.breadth(self) -> Breadth { Int(@size >> 17 & 0x3ff) }
pub fn Kind.length(self) -> Length { Int(@size & 0x1_ffff) }

// Kinds that differ only in length have the same section.
pub fn Kind.section(self) -> (u64, u64) { (@size >> 17, @strengths) }

// A name of up to seven bytes with its size in the top byte, or else a place among the long names.
pub type Grade = u64

// Only the order of lines matters, so their numbers may skip.
pub data Entry { kind: Kind, price: Size, line: Size, grade: Grade }

pub fn Entry.is_better_than(self, other: Entry) -> Bool {
  (@price < other.price) | (@price == other.price) & (@line < other.line)
}

pub type Shortlist {
  pub readonly entries: List<Entry> = [],
  pub readonly left_out: Map<Depth, Int> = Map(),  // How many lines have a value missing.
  slots: List<u32> = List.filled(first_slots, 0),  // A hash table of places in entries, plus one.
  long_grades: List<Text> = [],
}

const first_slots = 256

pub fn Shortlist.new() -> Shortlist { Shortlist {} }

pub fn Shortlist.of(timbers: [Timber]) -> Shortlist {
  var list = Shortlist.new()
  list.add_all(timbers, 0)
  list
}

pub fn Shortlist.add_all(edit self, timbers: [Timber], first_line: Size) {
  for index, timber in timbers {
    if kind_of(timber) is some(kind) {
      @add(kind, timber.price.units, first_line + index, timber.grade)
    } else {
      @leave_out(timber.depth_mm, 1)
    }
  }
}

fn kind_of(timber: Timber) -> Kind? {
  Kind.of(
    u64(timber.breadth_mm),
    u64(timber.depth_mm),
    u64(timber.length_mm),
    u64((try timber.bending_mpa).units),
    u64((try timber.shear_mpa).units),
    u64(try timber.stiffness_mpa),
    u64(try timber.density_kg_m3),
  )
}

pub fn Shortlist.leave_out(edit self, depth: Depth, lines: Int) {
  @left_out.get_or_insert(depth, 0) += lines
}

// The grade has to be UTF-8.
pub inline fn Shortlist.add(edit self, kind: Kind, price: Size, line: Size, grade: [u8]) {
  entry = Entry { kind, price, line, grade: 0 }
  if @offer(entry) is some(at) { @entries[at].grade = @grade_for(grade, @entries[at].grade) }
}

// Returns its place, if it's the best of its kind so far. The place keeps the grade that it had.
inline fn Shortlist.offer(edit self, entry: Entry) -> Size? {
  var slot = home(entry.kind, @slots.size)
  while @slots[slot] != 0 {
    at = Int(@slots[slot]) - 1
    edit best = @entries[at]
    if best.kind == entry.kind {
      if not entry.is_better_than(best) { return none }
      (best.price, best.line) = (entry.price, entry.line)
      return at
    }

    slot = (slot + 1) & (@slots.size - 1)
  }

  @entries.push(Entry { ..entry, grade: short_grade("") })
  @slots[slot] = u32(@entries.size)
  if 3 * @entries.size > @slots.size { @index(2 * @slots.size) }
  @entries.size - 1
}

inline fn home(kind: Kind, slots: Size) -> Size {
  mixed = (kind.size ^ kind.strengths.rotate_left(38) ^ kind.strengths) *% 0x9e37_79b9_7f4a_7c15
  Int(mixed.mul_high(u64(slots)))
}

fn Shortlist.index(edit self, slots: Size) {
  @slots = List.filled(slots, 0)
  for at, entry in @entries {
    var slot = home(entry.kind, @slots.size)
    while @slots[slot] != 0 { slot = (slot + 1) & (@slots.size - 1) }
    @slots[slot] = u32(at + 1)
  }
}

inline fn short_grade(name: [u8]) -> Grade { name.load_le64_padded() | u64(name.size + 1) << 56 }

fn is_long(grade: Grade) -> Bool { grade >> 56 == 0 }

// A long name takes the place of the one that it replaces.
inline fn Shortlist.grade_for(edit self, name: [u8], replaced: Grade) -> Grade {
  if name.size <= 7 { return short_grade(name) }

  text = name.utf8() else panic("a grade is UTF-8")
  if not is_long(replaced) {
    @long_grades.push(text)
    return u64(@long_grades.size - 1)
  }

  if @long_grades[Int(replaced)] != text { @long_grades[Int(replaced)] = text }
  replaced
}

pub fn Shortlist.merge(edit self, other: Shortlist) {
  for depth, lines in other.left_out { @leave_out(depth, lines) }
  for entry in other.entries {
    at = @offer(entry) else continue
    @entries[at].grade = if is_long(entry.grade) {
      @grade_for(other.long_grades[Int(entry.grade)], @entries[at].grade)
    } else {
      entry.grade
    }
  }
}

pub fn Shortlist.is_empty(self) -> Bool { @entries.is_empty() and @left_out.is_empty() }

pub fn Shortlist.keep_depth(edit self, depth: Depth) {
  @entries.retain(entry => entry.kind.depth() == depth)
  @left_out.retain((other, _) => other == depth)
  @index(@slots.size)
}

pub fn Shortlist.timber(self, entry: Entry) -> Timber {
  name = if is_long(entry.grade) {
    @long_grades[Int(entry.grade)]
  } else {
    entry.grade.le_bytes()[..Int(entry.grade >> 56) - 1].utf8_lossy()
  }

  strengths = entry.kind.strengths
  Timber {
    grade: name,
    breadth_mm: entry.kind.breadth(),
    depth_mm: entry.kind.depth(),
    length_mm: entry.kind.length(),
    price: Hundredths.units(entry.price),
    bending_mpa: Hundredths.units(Int(strengths >> 43)),
    shear_mpa: Hundredths.units(Int(strengths >> 28 & 0x7fff)),
    stiffness_mpa: Int(strengths >> 11 & 0x1_ffff),
    density_kg_m3: Int(strengths & 0x7ff),
  }
}
