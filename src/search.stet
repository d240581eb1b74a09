// Finds a room's cheapest framing at each depth.
import ./cutting { Kerf }
import ./framing
import ./rooms { Depth, Room, Spacing }
import ./spacings { Spacings }
import ./stock { Timber }

// A line of the supplier's list, and a spacing.
pub data Pick { line: Size, spacing: Spacing }

// Returns a pick for each of the depths, or none where nothing passes. A tie in cost goes to fewer
// joists, then to the earlier line, and then to the closer spacing.
pub fn cheapest(
  room: Room,
  timbers: [Timber],
  depths: [Depth],
  spacings: Spacings,
  kerf: Kerf,
) -> List<Pick?> {
  depths.map(depth => {
    var passing = List<Pick>()
    for line, timber in timbers {
      for spacing in spacings.ascending {
        if timber.depth_mm == depth and framing.refusal(room, timber, spacing) is none {
          passing.push(Pick { line, spacing })
        }
      }
    }

    passing.min_by(pick => {
      takeoff = framing.takeoff(room, timbers[pick.line], pick.spacing, kerf)
      (takeoff.cost.units, takeoff.joists, pick.line, pick.spacing)
    })
  })
}
