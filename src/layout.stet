// Where the joists go across a room. There's one against each wall.
must only panic explicitly

import ./rooms { Spacing, Width }
import ./stock { Breadth }

// Joists need as much air between them as they're broad, so that there's room to move the last but
// one.
pub fn has_room(width: Width, breadth: Breadth, spacing: Spacing) -> Bool {
  width >= 2 * breadth and spacing >= 2 * breadth
}

pub fn joist_count(width: Width, breadth: Breadth, spacing: Spacing) -> Int {
  require has_room(width, breadth, spacing)

  // That many reach the far wall, and one fewer wouldn't.
  claim (result - 2) * spacing < width - breadth <= (result - 1) * spacing
  claim 2 <= result <= width

  (width - breadth).ceil_div(spacing) + 1
}

// Whether this many joists are enough. It's quicker than counting them.
pub fn is_covered(width: Width, breadth: Breadth, spacing: Spacing, joists: Int) -> Bool {
  claim if has_room(width, breadth, spacing) {
    result == (joist_count(width, breadth, spacing) <= joists)
  }

  (i128(joists) - 1) * spacing >= width - breadth
}

// Returns the distance from the first wall to each joist's near face. Two marks are as far apart as
// their joists' centers, and unlike a center, a mark is a whole number for an odd breadth too.
pub fn marks(width: Width, breadth: Breadth, spacing: Spacing) -> List<Int> {
  require has_room(width, breadth, spacing)
  claim result.size == joist_count(width, breadth, spacing) and result.size >= 2
  claim result[0] == 0 and result[result.size - 1] + breadth == width
  claim every i in 1..result.size { breadth <= result[i] - result[i - 1] <= spacing }

  last = width - breadth
  var placed: List<Int> = [0], at = 0
  while last - at > spacing {
    invariant placed.size >= 1 and placed[0] == 0 and placed[placed.size - 1] == at

    // There's always room left for the last joist.
    invariant last - at >= breadth

    // Every step is a full one, apart from a shared one, which ends the loop.
    invariant at == (placed.size - 1) * spacing
      or last - at <= spacing and last <= placed.size * spacing

    // If a full step would run into the last joist, the last two gaps share what's left.
    at += if last - at - spacing < breadth { (last - at) / 2 } else { spacing }
    placed.push(at)
  }

  placed.push(last)
  placed
}
