// The supplier's list, cut down to the lines that a plan could use. Of the lines for one kind of
// board, that's the cheapest, and the earliest in a tie.
import ./grades { Grade, Grades }
import ./kind { Kind }
import ./name { Name }
import ./stock { Timber }
import ./units { Depth, Hundredths }

// The units of a Price.
pub type Cents = Int where 0 <= it <= 10_000_000_000

// Only the order of lines matters, so their numbers may skip. The source is the line itself, which
// only proofs keep.
pub data Entry { kind: Kind, price: Cents, line: Size, grade: Grade, source: ProofOnly<Timber> }

// A line with a value missing is offered with these strengths, which no kind has.
pub const no_strengths = 0

pub fn Entry.is_better_than(self, other: Entry) -> Bool {
  (@price < other.price) | (@price == other.price) & (@line < other.line)
}

pub spec fn Entry.is_true(self, names: Grades) -> Bool {
  @kind.is_of(@source) and @price == @source.price.units and names.spell(@grade, @source.grade)
}

pub spec fn Entry.is_blank(self) -> Bool {
  @kind.strengths == no_strengths and not @source.has_every_value()
}

// Each entry has all the values of one of the lines.
pub spec fn are_among(entries: [Entry], lines: [Timber], names: Grades) -> Bool {
  every entry in entries { entry.is_true(names) and lines.has(entry.source) }
}

pub spec fn covers(entries: [Entry], line: Timber) -> Bool {
  any entry in entries { entry.source.serves_for(line) }
}

pub type Shortlist {
  pub readonly entries: List<Entry> = [],
  pub readonly left_out: Map<Depth, Int> = Map(),  // How many lines have a value missing.
  places: Places,
  pub readonly names: Grades = Grades.new(),
  pub readonly lines: ProofOnly<List<Timber>> = proof_only([]),  // Every line that it was given.
}
  claim are_among(@entries, @lines, @names)

  // No line is dropped unless it has a value missing, or one that's kept is as good.
  claim every line in @lines { not line.has_every_value() or covers(@entries, line) }

// It starts with room for this many kinds, and grows if there are more.
pub fn Shortlist.new(kinds: Size = 0) -> Shortlist {
  claim result.lines == []

  var list = Shortlist { places: Places.of([], 1 << max(3 * kinds, 16).bit_width()) }
  list.entries.reserve(list.places.slots.size / 3 + 1)
  list
}

pub fn Shortlist.of(timbers: [Timber]) -> Shortlist {
  claim result.lines == timbers

  var list = Shortlist.new()
  list.add_all(timbers, 0)
  list
}

pub fn Shortlist.add_all(edit self, timbers: [Timber], first_line: Size) {
  claim @lines == old @lines + timbers

  for index, timber in timbers { @add(timber, first_line + index) }
}

fn Shortlist.add(edit self, timber: Timber, line: Size) {
  claim @lines == old @lines + [timber]

  if Kind.of(timber) is some(kind) {
    grade = @grade(timber.grade)
    @lines = proof_only(@lines + [timber])
    entry = Entry { kind, price: timber.price.units, line, grade, source: proof_only(timber) }
    put(edit @entries, edit @places, entry, @lines, @names)
  } else {
    @lines = proof_only(@lines + [timber])
    @left_out.increment(timber.depth_mm)
  }
}

pub fn Shortlist.grade(edit self, name: Str) -> Grade {
  claim @lines == old @lines and @names.know(result) and @names.extend(old @names)
  claim Name.of(name) is none or @names.name_of(result) == name

  @names.number(name)
}

// The most entries that can be added at once.
const batch = 256

pub inline fn Shortlist.add_batch(edit self, offers: [Entry]) {
  require offers.size <= batch
  proved require every entry in offers { entry.is_blank() or entry.is_true(@names) }
  claim @lines == old @lines + offers.map(entry => entry.source)

  @lines = proof_only(@lines + offers.map(entry => entry.source))
  put_batch(edit @entries, edit @places, edit @left_out, offers, @lines, @names)
}

pub fn Shortlist.merge(edit self, take other: Shortlist) {
  claim @lines == old @lines + other.lines

  for depth, count in other.left_out { @left_out.get_or_insert(depth, 0) += count }
  numbers = @names.adopt(other.names)
  @lines = proof_only(@lines + other.lines)
  spec theirs = other.entries
  spec their_names = other.names
  var offers = take other.entries
  for at in 0..offers.size {
    invariant offers.size == theirs.size
      and every i in 0..offers.size { offers[i].source == theirs[i].source }
    invariant every i in 0..at { offers[i].is_true(@names) }
    invariant every i in at..offers.size { offers[i].is_true(their_names) }

    if offers[at].grade >= grades.long {
      offers[at].grade = numbers[Int(offers[at].grade - grades.long)]
    }
  }

  var first: Size = 0
  while first < offers.size {
    invariant first <= offers.size and are_among(@entries, @lines, @names)
    invariant improves(@entries, old @entries)
    invariant every i in 0..first { covers(@entries, offers[i].source) }

    end = min(first + batch, offers.size)
    put_batch(edit @entries, edit @places, edit @left_out, offers[first..end], @lines, @names)
    first = end
  }
}

pub fn Shortlist.is_empty(self) -> Bool { @entries.is_empty() and @left_out.is_empty() }

pub fn Shortlist.keep_depth(edit self, depth: Depth) {
  claim @lines == (old @lines).filter(line => line.depth_mm == depth)

  @entries.retain(entry => entry.kind.depth() == depth)
  @lines = proof_only(@lines.filter(line => line.depth_mm == depth))
  @left_out.retain((other, _) => other == depth)
  @places = Places.of(@entries, @places.slots.size)
}

// Rebuilds the line that an entry came from.
pub fn Shortlist.timber(self, place: Size) -> Timber {
  claim result == @entries[place].source and @lines.has(result) and result.has_every_value()

  entry = @entries[place]
  Timber {
    grade: @names.name(entry.grade),
    breadth_mm: entry.kind.breadth(),
    depth_mm: entry.kind.depth(),
    length_mm: entry.kind.length(),
    price: Hundredths.units(entry.price),
    bending_mpa: Hundredths.units(entry.kind.bending()),
    shear_mpa: Hundredths.units(entry.kind.shear()),
    stiffness_mpa: entry.kind.stiffness(),
    density_kg_m3: entry.kind.density(),
  }
}

// The rest is the hash table, which takes a Shortlist's fields since its claims don't hold halfway.

// Each entry is as good as it was.
spec fn improves(now: [Entry], before: [Entry]) -> Bool {
  now.size >= before.size
    and every i in 0..before.size { now[i].source.serves_for(before[i].source) }
}

fn put(
  edit entries: List<Entry>,
  edit places: Places,
  entry: Entry,
  _lines: ProofOnly<List<Timber>>,
  _names: Grades,
) {
  proved require are_among(entries, _lines, _names) and are_among([entry], _lines, _names)
  claim are_among(entries, _lines, _names)
  claim improves(entries, old entries) and covers(entries, entry.source)

  place = places.find_or_add(entry.kind, entries)
  if place < entries.size {
    edit best = entries[place]
    if best.kind != entry.kind { panic("a kind's place holds that kind") }
    if entry.is_better_than(best) { best = entry }
    return
  }

  entries.push(entry)
  if 3 * entries.size > places.slots.size { places = Places.of(entries, 2 * places.slots.size) }
}

spec fn may_be_offered(offers: [Entry], lines: [Timber], names: Grades) -> Bool {
  every entry in offers {
    entry.is_blank() or entry.is_true(names) and lines.has(entry.source)
  }
}

inline fn put_batch(
  edit entries: List<Entry>,
  edit places: Places,
  edit left_out: Map<Depth, Int>,
  offers: [Entry],
  lines: ProofOnly<List<Timber>>,
  names: Grades,
) {
  require offers.size <= batch
  proved require are_among(entries, lines, names) and may_be_offered(offers, lines, names)
  claim are_among(entries, lines, names) and improves(entries, old entries)
  claim every entry in offers { entry.is_blank() or covers(entries, entry.source) }

  var others = [u8(0); batch]
  missed = improve(edit entries, places.slots, offers, edit others, lines, names)
  spec improved = entries
  for done in 0..missed {
    invariant are_among(entries, lines, names) and improves(entries, improved)
    invariant every i in 0..done {
      offers.get(others[i]) is some(entry) and (entry.is_blank() or covers(entries, entry.source))
    }

    entry = offers[others[done]]
    if entry.kind.strengths == no_strengths {
      left_out.increment(entry.kind.depth())
    } else {
      put(edit entries, edit places, entry, lines, names)
    }
  }
}

// Adds those entries whose kind is found at the first try, which is most of them, with no branch
// that depends on the data. Puts the places of the rest in `others`, and returns how many there
// are.
inline fn improve(
  edit entries: List<Entry>,
  slots: [u32],
  offers: [Entry],
  edit others: [u8; batch],
  lines: ProofOnly<List<Timber>>,
  names: Grades,
) -> Size {
  require offers.size <= batch
  proved require are_among(entries, lines, names) and may_be_offered(offers, lines, names)
  claim are_among(entries, lines, names) and improves(entries, old entries)
  claim result <= offers.size and every i in 0..result { others[i] < offers.size }
  claim every at, entry in offers {
    covers(entries, entry.source) or any i in 0..result { others[i] == at }
  }

  if entries.is_empty() {
    for at in 0..offers.size { others[at] = u8(at) }
    return offers.size
  }

  var found = [u32(0); batch], missed: Size = 0
  for at, entry in offers {
    found[at] = max(slots[home(entry.kind, slots.size)], 1) - 1
    entries.prefetch(Int(found[at]))
  }

  for at, entry in offers {
    invariant missed <= at and every i in 0..missed { others[i] < at }
    invariant every done in 0..at {
      covers(entries, offers[done].source) or any i in 0..missed { others[i] == done }
    }

    is_same = offer(edit entries, found[at], entry, lines, names)
    others[missed] = u8(at)
    missed += Int(not is_same)
  }

  missed
}

// Returns whether the entry at this place is of the same kind, and if so keeps the better one.
inline fn offer(
  edit entries: List<Entry>,
  place: Size,
  offered: Entry,
  _lines: ProofOnly<List<Timber>>,
  _names: Grades,
) -> Bool {
  proved require are_among(entries, _lines, _names)
  proved require offered.is_blank() or offered.is_true(_names) and _lines.has(offered.source)
  claim are_among(entries, _lines, _names) and improves(entries, old entries)
  claim if result { covers(entries, offered.source) }

  edit best = entries[place]
  is_same = best.kind.is_same_as(offered.kind)
  wins = is_same & offered.is_better_than(best)
  best.price = if wins { offered.price } else { best.price }
  best.line = if wins { offered.line } else { best.line }
  best.grade = if wins { offered.grade } else { best.grade }
  best.source = if wins { offered.source } else { best.source }
  is_same
}

inline fn home(kind: Kind, slots: Size) -> Size {
  mixed = (kind.size ^ kind.strengths.rotate_left(38) ^ kind.strengths) *% 0x9e37_79b9_7f4a_7c15
  Int(mixed.mul_high(u64(slots)))
}

// Where each kind is among the entries. `home` is quick, but a supplier could choose kinds that all
// have the same one. So a slot is only for the first kind to want it, and the rest go in a Map,
// whose hash can't be foreseen.
type Places {
  slots: List<u32>,  // A place plus one, or 0 if the slot is free.
  displaced: Map<Kind, u32> = Map(),
}

fn Places.of(entries: [Entry], slots: Size) -> Places {
  var places = Places { slots: List.filled(slots, 0) }
  for at, entry in entries { _ = places.find_or_add(entry.kind, entries[..at]) }
  places
}

// A new kind is given the place that follows the entries.
inline fn Places.find_or_add(edit self, kind: Kind, entries: [Entry]) -> Size {
  edit slot = @slots[home(kind, @slots.size)]
  if slot == 0 {
    slot = u32(entries.size + 1)
    return entries.size
  }

  first = Int(slot) - 1
  if entries[first].kind == kind {
    first
  } else {
    @displaced.get_or_insert(kind, u32(entries.size))
  }
}
