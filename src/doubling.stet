// Which of a room's joists need a twin to carry their part of the loads, and where each twin lies.
must only panic explicitly

import ./beam { Check, Duty, Usage }
import ./layout { Index }
import ./rooms { Room, Spacing }
import ./sharing { Burden, Seat }
import ./stock { Timber }

// A timber that's laid out in a room at one spacing.
pub data Trial { room: read Room, timber: read Timber, spacing: Spacing }
  where layout.has_room(room.width_mm, timber.breadth_mm, spacing)

// How many joists there are before any is doubled.
pub fn Trial.size(self) -> Int {
  layout.joist_count(@room.width_mm, @timber.breadth_mm, @spacing)
}

pub fn Trial.mark(self, index: Index) -> Int {
  layout.mark(@room.width_mm, @timber.breadth_mm, @spacing, index)
}

pub fn Trial.burden(self, index: Index) -> Burden {
  require index < @room.width_mm

  sharing.burden(@room, Seat.of(@room.width_mm, @timber.breadth_mm, @spacing, index))
}

// The joist takes a part of a load, and fails alone.
pub spec fn Trial.needs_twin(self, index: Int) -> Bool {
  0 <= index < @size()
    and @burden(index).newtons > 0
    and not beam.carries(@room, @timber, @spacing, @burden(index).duty)
}

pub spec fn Trial.duty(self, index: Int) -> Duty {
  require 0 <= index < @size()

  Duty { ..@burden(index).duty, plies: if @needs_twin(index) { 2 } else { 1 } }
}

// How many of the first `count` joists have a twin.
pub spec fn Trial.twins(self, count: Int) -> Int {
  claim 0 <= result <= max(count, 0)

  if count <= 0 { 0 } else { @twins(count - 1) + Int(@needs_twin(count - 1)) }
}

// Where the first `count` joists and their twins end.
pub spec fn Trial.edge(self, count: Int) -> Int {
  require 0 <= count <= @size()

  if count == 0 { return 0 }
  (mark, breadth) = (@mark(count - 1), @timber.breadth_mm)
  is_far = @needs_twin(count - 1) and mark - breadth < @edge(count - 1)
  mark + if is_far { 2 * breadth } else { breadth }
}

// If the joist needs a twin, there's room against one of its faces.
pub spec fn Trial.has_room(self, index: Int) -> Bool {
  require 0 <= index < @size()

  next = if index + 1 < @size() { @mark(index + 1) } else { @room.width_mm }
  @edge(index + 1) <= next
}

pub spec fn Trial.is_roomy(self) -> Bool {
  every i in 0..@size() { @has_room(i) }
}

// Every joist or pair passes every check.
pub spec fn Trial.holds(self) -> Bool {
  every i in 0..@size() { beam.carries(@room, @timber, @spacing, @duty(i)) }
}

pub spec fn Trial.stands(self) -> Bool { @is_roomy() and @holds() }

// The joists and their twins.
pub spec fn Trial.total(self) -> Int { @size() + @twins(@size()) }

// A joist with any twin's mark, the sum of its parts, and whether it or the pair passes.
pub data Joist { mark: Int, twin: Int?, newtons: Size, duty: Duty, passes: Bool }

pub spec fn Trial.has_at(self, index: Int, joist: Joist) -> Bool {
  require 0 <= index < @size()

  (near, far) = (joist.mark - @timber.breadth_mm, joist.mark + @timber.breadth_mm)
  joist.mark == @mark(index)
    and (joist.twin is not none) == @needs_twin(index)
    and (if joist.twin is some(twin) {
      twin == if near >= @edge(index) { near } else { far }
    } else {
      true
    })
    and joist.newtons == @burden(index).newtons
    and joist.duty == @duty(index)
    and joist.passes == beam.carries(@room, @timber, @spacing, joist.duty)
}

// Returns none if there's no room for its twin. The edge is moved past the joist and its twin.
inline fn Trial.place(self, index: Index, edit edge: Int) -> Joist? {
  proved require index < @size() and edge == @edge(index)
  claim (result is not none) == @has_room(index)
  claim if result is some(joist) { @has_at(index, joist) and edge == @edge(index + 1) }

  (mark, breadth, burden) = (@mark(index), @timber.breadth_mm, @burden(index))
  passes = beam.passes(@room, @timber, @spacing, burden.duty)
  alone = Joist { mark, twin: none, newtons: burden.newtons, duty: burden.duty, passes }
  if passes or burden.newtons == 0 {
    edge = mark + breadth
    return alone
  }

  twin = if mark - breadth >= edge { mark - breadth } else { mark + breadth }
  edge = max(mark, twin) + breadth
  if twin > mark and edge > @mark(index + 1) { return none }
  duty = Duty { ..burden.duty, plies: 2 }
  Joist { ..alone, twin, duty, passes: beam.passes(@room, @timber, @spacing, duty) }
}

// Returns none if a twin has no room.
pub fn Trial.joists(self) -> List<Joist>? {
  claim (result is not none) == @is_roomy()
  claim if result is some(joists) {
    joists.size == @size() and every i, joist in joists { @has_at(i, joist) }
  }

  var joists = List<Joist>(), edge = 0
  joists.reserve(@size())
  for index in 0..@size() {
    invariant edge == @edge(index) and joists.size == index
    invariant every i in 0..index { @has_room(i) and @has_at(i, joists[i]) }

    joists.push(try @place(index, edit edge))
  }

  joists
}

// Counts the joists and their twins, but gives up once one is crowded or fails, or there are too
// many.
pub fn Trial.count_up_to(self, most: Int) -> Int? {
  claim (result is not none) == (@stands() and @total() <= most)
  claim if result is some(count) { count == @total() }

  var count = @size(), edge = 0
  if count > most { return none }
  for index in 0..@size() {
    invariant edge == @edge(index) and count == @size() + @twins(index) and count <= most

    joist = try @place(index, edit edge)
    if joist.twin is not none { count += 1 }
    if not joist.passes or count > most { return none }
  }

  count
}

pub fn Trial.count_twins(self) -> Size {
  claim result == @twins(@size())

  if @room.loads.is_empty() { return 0 }
  var twins = 0
  for index in 0..@size() {
    invariant twins == @twins(index)

    burden = @burden(index)
    if burden.newtons > 0 and not beam.passes(@room, @timber, @spacing, burden.duty) { twins += 1 }
  }

  twins
}

// The marks of the joists and their twins, in order.
pub fn Trial.marks(self, joists: [Joist]) -> List<Int> {
  var marks = List<Int>()
  for joist in joists {
    if joist.twin is some(twin) {
      marks.push(min(joist.mark, twin))
      marks.push(max(joist.mark, twin))
    } else {
      marks.push(joist.mark)
    }
  }

  marks
}

// The most of each limit that any of the joists or pairs uses.
pub fn Trial.usage(self, joists: [Joist]) -> Usage {
  Usage { per_mille: Check.all.map(check => @worst(check, joists)) }
}

fn Trial.worst(self, check: Check, joists: [Joist]) -> i128? {
  var most: i128 = 0
  for joist in joists {
    most = max(most, (try beam.ratio(check, @room, @timber, @spacing, joist.duty)).per_mille())
  }

  most
}
