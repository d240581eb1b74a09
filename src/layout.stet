// Where the joists go across a room. There's one against each wall.
must only panic explicitly

import ./stock { Breadth }
import ./units { Across, Spacing, Width }

// Joists need as much air between them as they're broad, so that there's room to move the last but
// one.
pub fn has_room(width: Width, breadth: Breadth, spacing: Spacing) -> Bool {
  width >= 2 * breadth and spacing >= 2 * breadth
}

pub fn joist_count(width: Width, breadth: Breadth, spacing: Spacing) -> Int {
  require has_room(width, breadth, spacing)

  // That many reach the far wall, and one fewer wouldn't.
  claim (result - 2) * spacing < width - breadth <= (result - 1) * spacing
  claim 2 <= result <= width

  (width - breadth).ceil_div(spacing) + 1
}

// Whether this many joists are enough. It's quicker than counting them.
pub fn is_covered(width: Width, breadth: Breadth, spacing: Spacing, joists: Int) -> Bool {
  claim if has_room(width, breadth, spacing) {
    result == (joist_count(width, breadth, spacing) <= joists)
  }

  (i128(joists) - 1) * spacing >= width - breadth
}

// A joist's number, from 0 at the first wall.
pub type Index = Int where 0 <= it <= 100_000

// The distance from the first wall to a joist's near face, or to the last one's if there are fewer.
// Two marks are as far apart as their joists' centers, and unlike a center, a mark is a whole
// number for an odd breadth too.
pub fn mark(width: Width, breadth: Breadth, spacing: Spacing, index: Index) -> Int {
  require has_room(width, breadth, spacing)
  claim 0 <= result <= width - breadth

  (at, last) = (index * spacing, width - breadth)
  if at >= last { return last }

  // If a full step would run into the last joist, the last two gaps share what's left.
  if last - at < breadth { (at - spacing + last) / 2 } else { at }
}

// There's a joist against each wall, and no gap is too wide or too narrow.
pub proof fn marks_are_spaced(width: Width, breadth: Breadth, spacing: Spacing, index: Index) {
  require has_room(width, breadth, spacing), index < joist_count(width, breadth, spacing)

  spec (here, next) =
    (mark(width, breadth, spacing, index), mark(width, breadth, spacing, index + 1))
  claim mark(width, breadth, spacing, 0) == 0
  claim if index + 1 < joist_count(width, breadth, spacing) {
    breadth <= next - here <= spacing
  } else {
    here + breadth == width and next == here
  }
}

pub fn marks(width: Width, breadth: Breadth, spacing: Spacing) -> List<Int> {
  require has_room(width, breadth, spacing)
  claim result.size == joist_count(width, breadth, spacing) and result.size >= 2
  claim result[0] == 0 and result[result.size - 1] + breadth == width
  claim every i in 1..result.size { breadth <= result[i] - result[i - 1] <= spacing }
  claim every at in result { 0 <= at < width }

  List.filled_by(
    joist_count(width, breadth, spacing),
    index => mark(width, breadth, spacing, index),
  )
}

// Marks are rounded to a multiple of this.
pub type Step = Int where 1 <= it <= 50

fn nearest(at: Across, step: Step) -> Int {
  // A mark that's halfway goes toward the first wall.
  claim result % step == 0 and -step <= 2 * (result - at) < step

  (at + (step - 1) / 2) / step * step
}

// The joists against the walls stay where they are. A gap may end up too wide or too narrow.
pub fn rounded(exact: [Int], step: Step) -> List<Int> {
  proved require exact.size >= 2 and every at in exact { Across.of(at) is not none }
  claim result.size == exact.size
  claim result[0] == exact[0] and result[result.size - 1] == exact[exact.size - 1]
  claim every i in 1..exact.size - 1 { result[i] == nearest(exact[i], step) }

  List.filled_by(exact.size, i => if 0 < i < exact.size - 1 {
    nearest(exact[i], step)
  } else {
    exact[i]
  })
}
