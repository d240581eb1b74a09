// Which of a room's joists need a twin to carry their part of the loads, and where each twin lies.
must only panic explicitly

part proofs/doubling

import ./beam { Check, Duty, Usage }
import ./costs
import ./layout { Index }
import ./rooms { Room }
import ./sharing { Burden, Seat }
import ./stock { Timber }
import ./units { Spacing }

// A timber that's laid out in a room at one spacing.
pub data Trial { room: read Room, timber: read Timber, spacing: Spacing }
  where layout.has_room(room.width_mm, timber.breadth_mm, spacing)

pub fn Trial.size_without_twins(self) -> Int {
  layout.joist_count(@room.width_mm, @timber.breadth_mm, @spacing)
}

pub fn Trial.mark(self, index: Index) -> Int {
  layout.mark(@room.width_mm, @timber.breadth_mm, @spacing, index)
}

pub fn Trial.burden(self, index: Index) -> Burden {
  require index < @room.width_mm
  claim never panics
  claim result.duty.plies == 1 and (not @room.loads.is_empty() or result == Burden {})

  sharing.burden(@room, Seat.of(@room.width_mm, @timber.breadth_mm, @spacing, index))
}

// The joist takes a part of a load, and fails alone.
pub spec fn Trial.needs_twin(self, index: Int) -> Bool {
  0 <= index < @size_without_twins()
    and @burden(index).newtons > 0
    and not beam.carries(@room, @timber, @spacing, @burden(index).duty)
}

pub spec fn Trial.duty(self, index: Int) -> Duty {
  require 0 <= index < @size_without_twins()

  Duty { ..@burden(index).duty, plies: if @needs_twin(index) { 2 } else { 1 } }
}

// How many of the first `count` joists have a twin.
pub spec fn Trial.twins(self, count: Int) -> Int {
  claim 0 <= result <= max(count, 0)

  if count <= 0 { 0 } else { @twins(count - 1) + Int(@needs_twin(count - 1)) }
}

// Where the first `count` joists and their twins end.
pub spec fn Trial.edge(self, count: Int) -> Int {
  require 0 <= count <= @size_without_twins()

  if count == 0 { return 0 }
  (mark, breadth) = (@mark(count - 1), @timber.breadth_mm)
  is_far = @needs_twin(count - 1) and mark - breadth < @edge(count - 1)
  mark + if is_far { 2 * breadth } else { breadth }
}

// If the joist needs a twin, there's room against one of its faces.
pub spec fn Trial.has_room(self, index: Int) -> Bool {
  require 0 <= index < @size_without_twins()

  next = if index + 1 < @size_without_twins() { @mark(index + 1) } else { @room.width_mm }
  @edge(index + 1) <= next
}

pub spec fn Trial.is_roomy(self) -> Bool {
  every i in 0..@size_without_twins() { @has_room(i) }
}

// Every joist or pair passes every check.
pub spec fn Trial.holds(self) -> Bool {
  every i in 0..@size_without_twins() { beam.carries(@room, @timber, @spacing, @duty(i)) }
}

pub spec fn Trial.stands(self) -> Bool { @is_roomy() and @holds() }

// The joists and their twins.
pub spec fn Trial.total(self) -> Int { @size_without_twins() + @twins(@size_without_twins()) }

// With no loads there are no twins, and every joist is like every other.
pub proof fn without_loads(trial: Trial) {
  require trial.room.loads.is_empty()
  claim trial.twins(trial.size_without_twins()) == 0
  claim trial.stands() == beam.carries(trial.room, trial.timber, trial.spacing, beam.bare)

  prove every i in 0..trial.size_without_twins() { trial.has_room(i) }
}

// Nothing here depends on a board's length, grade or price.
pub proof fn section_decides(trial: Trial, other: Trial) {
  require trial.is_like(other)
  claim trial.stands() == other.stands()
    and trial.twins(trial.size_without_twins()) == other.twins(other.size_without_twins())

  alike_so_far(trial, other, trial.size_without_twins())
  prove every i in 0..trial.size_without_twins() {
    trial.has_room(i) == other.has_room(i)
      and beam.carries(trial.room, trial.timber, trial.spacing, trial.duty(i))
        == beam.carries(other.room, other.timber, other.spacing, other.duty(i))
  } by {
    alike_at(trial, other, i)
  }
}

pub spec fn Trial.is_like(self, other: Trial) -> Bool {
  @room == other.room and @spacing == other.spacing and @timber.has_section_of(other.timber)
}

// A joist with any twin's mark, the sum of its parts, and whether it or the pair passes.
pub data Joist { mark: Int, twin: Int?, newtons: Size, duty: Duty, passes: Bool }

pub spec fn Trial.has_at(self, index: Int, joist: Joist) -> Bool {
  require 0 <= index < @size_without_twins()

  (near, far) = (joist.mark - @timber.breadth_mm, joist.mark + @timber.breadth_mm)
  joist.mark == @mark(index)
    and (joist.twin is not none) == @needs_twin(index)
    and (if joist.twin is some(twin) {
      twin == if near >= @edge(index) { near } else { far }
    } else {
      true
    })
    and joist.newtons == @burden(index).newtons
    and joist.duty == @duty(index)
    and joist.passes == beam.carries(@room, @timber, @spacing, joist.duty)
}

pub spec fn Trial.has_all(self, joists: [Joist]) -> Bool {
  joists.size == @size_without_twins() and every i, joist in joists { @has_at(i, joist) }
}

// The check is slow, so it's only asked for if the joist takes a part of a load.
inline fn gets_twin(burden: Burden, passes_alone: fn() -> Bool) -> Bool {
  burden.newtons > 0 and not passes_alone()
}

// Returns none if there's no room for its twin. The edge is moved past the joist and its twin.
inline fn Trial.place(self, index: Index, edit edge: Int) -> Joist? {
  proved require index < @size_without_twins() and edge == @edge(index)
  claim (result is not none) == @has_room(index)
  claim if result is some(joist) { @has_at(index, joist) and edge == @edge(index + 1) }

  proof layout.marks_are_spaced(@room.width_mm, @timber.breadth_mm, @spacing, index)
  (mark, breadth, burden) = (@mark(index), @timber.breadth_mm, @burden(index))
  passes = beam.passes(@room, @timber, @spacing, burden.duty)
  alone = Joist { mark, twin: none, newtons: burden.newtons, duty: burden.duty, passes }
  if not gets_twin(burden, () => passes) {
    edge = mark + breadth
    return alone
  }

  twin = if mark - breadth >= edge { mark - breadth } else { mark + breadth }
  edge = max(mark, twin) + breadth
  if twin > mark and edge > @mark(index + 1) { return none }
  duty = Duty { ..burden.duty, plies: 2 }
  Joist { ..alone, twin, duty, passes: beam.passes(@room, @timber, @spacing, duty) }
}

// Returns none if a twin has no room.
pub fn Trial.joists(self) -> List<Joist>? {
  claim (result is not none) == @is_roomy()
  claim if result is some(joists) { @has_all(joists) }

  var joists = List<Joist>(), edge = 0
  joists.reserve(@size_without_twins())
  for index in 0..@size_without_twins() { joists.push(try @place(index, edit edge)) }

  joists
}

// Counts the joists and their twins, but gives up once one is crowded or fails, or there are too
// many.
pub fn Trial.count_up_to(self, most: Int) -> Int? {
  claim (result is not none) == (@stands() and @total() <= most)
  claim if result is some(count) { count == @total() }

  var count = @size_without_twins(), edge = 0
  if count > most { return none }
  for index in 0..@size_without_twins() {
    // Every joist so far has its place, and passes.
    invariant edge == @edge(index)
      and count == @size_without_twins() + @twins(index)
      and count <= most
    invariant every i in 0..index {
      @has_room(i) and beam.carries(@room, @timber, @spacing, @duty(i))
    }

    proof twins_only_grow(self, index + 1, @size_without_twins())
    joist = try @place(index, edit edge)
    if joist.twin is not none { count += 1 }
    if not joist.passes or count > most { return none }
  }

  count
}

pub fn Trial.count_twins(self) -> Size {
  claim result == @twins(@size_without_twins())

  if @room.loads.is_empty() { return 0 }

  var twins = 0
  for index in 0..@size_without_twins() {
    burden = @burden(index)
    if gets_twin(burden, () => beam.passes(@room, @timber, @spacing, burden.duty)) { twins += 1 }
  }

  twins
}

// The marks of the joists and their twins, in order.
pub fn Trial.marks(self, joists: [Joist]) -> List<Int> {
  proved require @is_roomy() and @has_all(joists)
  claim result.size == @total() and result.size >= 2
  claim result[0] == 0 and result[result.size - 1] + @timber.breadth_mm == @room.width_mm
  claim every i in 1..result.size { @timber.breadth_mm <= result[i] - result[i - 1] <= @spacing }

  var marks = List<Int>()
  for index, joist in joists {
    invariant marks.size == index + @twins(index)
    invariant index == 0
      or marks[0] == 0 and marks[marks.size - 1] + @timber.breadth_mm == @edge(index)

    proof follows_on(self, index, joist)
    if joist.twin is some(twin) {
      marks.push(min(joist.mark, twin))
      marks.push(max(joist.mark, twin))
    } else {
      marks.push(joist.mark)
    }
  }

  proof follows_on(self, joists.size - 1, joists[joists.size - 1])
  marks
}

// The most of each limit that any of the joists or pairs uses.
pub fn Trial.usage(self, joists: [Joist]) -> Usage {
  require not joists.is_empty()
  claim every check: Check { @is_worst(result.per_mille[Int(check)], check, joists) }

  Usage { per_mille: Check.all.map(check => @worst(check, joists)) }
}

// None of the joists uses more of the limit, and one uses that much.
pub spec fn Trial.is_worst(self, most: i128?, check: Check, joists: [Joist]) -> Bool {
  (any joist in joists { @share(check, joist) == most })
    and if most is some(known) {
      every joist in joists { @share(check, joist) is some(used) and used <= known }
    } else {
      true
    }
}

pub fn Trial.share(self, check: Check, joist: Joist) -> i128? {
  claim never panics
  claim result == beam.share(check, @room, @timber, @spacing, joist.duty)

  (try beam.ratio(check, @room, @timber, @spacing, joist.duty)).per_mille()
}

fn Trial.worst(self, check: Check, joists: [Joist]) -> i128? {
  require not joists.is_empty()
  claim @is_worst(result, check, joists)

  var most: i128 = -1
  for done, joist in joists {
    invariant every i in 0..done { @share(check, joists[i]) is some(used) and used <= most }
    invariant if done == 0 {
      most == -1
    } else {
      any i in 0..done { @share(check, joists[i]) == most }
    }

    most = max(most, try @share(check, joist))
  }

  most
}
