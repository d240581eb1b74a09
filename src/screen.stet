// The fast version of the beam formulas, which tries a section in 16 rooms at a time.
//
// Each check is solved for the spacing, which settles every spacing at once, since a closer one is
// always safer. It works in floats, and leans toward passing: it may let through a joist that's a
// hair over a limit, but it says when it might have, and it never turns down one that beam.stet
// would pass.
import ./cutting { Kerf }
import ./gauge { Demands }
import ./rooms { Room }
import ./shelf { Section }
import ./spacings { Range }

pub const lanes = 16

// Each result takes fewer than a dozen roundings of 6e-8, which this margin covers many times over.
pub const leniency: F32 = 1.00001

pub type Row = [F32; lanes]

// The rooms' side of the formulas. Each of the first four, times a Section's figure for that check,
// is the most line load that the check allows. In a lane that's unused, no gap is allowed.
pub data Group {
  bending: Row = [1.0; lanes],
  shear: Row = [1.0; lanes],
  sag: Row = [1.0; lanes],
  bounce: Row = [1.0; lanes],
  mm_per_load: Row = [1.0; lanes],  // The spacing that puts one unit of line load on a joist.
  mm_per_dead: Row = [1.0; lanes],
  max_gap: Row = [0.0; lanes],
  max_depth: Row = [0.0; lanes],
  width: Row = [1.0; lanes],
  pitch: Row = [1.0; lanes],  // A joist's length and one saw cut.
  least_pitch: Int = Int.max_value(),
  most_pitch: Int = 1,
}

pub fn Group.add(edit self, lane: Int, room: Room, kerf: Kerf) {
  demands = Demands.of(room)
  @bending[lane] = F32(1.0 / demands.severity[0])
  @shear[lane] = F32(1.0 / demands.severity[1])
  @sag[lane] = F32(1.0 / demands.severity[2])
  @bounce[lane] = F32(1.0 / demands.severity[3])  // This is infinite if there's no limit.
  @mm_per_load[lane] = reciprocal(demands.pascals[0])
  @mm_per_dead[lane] = reciprocal(demands.pascals[3])
  @max_gap[lane] = F32(room.max_gap_mm)
  @max_depth[lane] = if room.max_depth_mm is some(most) { F32(most) } else { F32.infinity() }
  @width[lane] = F32(room.width_mm)

  pitch = room.cut_length() + kerf
  @pitch[lane] = F32(pitch)
  (@least_pitch, @most_pitch) = (min(@least_pitch, pitch), max(@most_pitch, pitch))
}

// Infinity won't do for no load, since 0 times that isn't a number.
fn reciprocal(pascals: F64) -> F32 {
  if pascals == 0.0 { 1e30 } else { F32(1.0 / pascals) }
}

pub data Widest {
  spacing: Row,  // The widest that's listed and may pass, or else 0.
  sure: Row,     // Any spacing up to this passes.
}

inline fn least(a: F32, b: F32) -> F32 {
  if a < b { a } else { b }
}

// Applies the four checks, and the rooms' limits on the gap and the depth.
pub inline fn widest(section: Section, depth: F32, group: Group, ranges: [Range]) -> Widest {
  var allowed: Row = [0.0; lanes], sure: Row = [0.0; lanes], spacing: Row = [0.0; lanes]
  for k in 0..lanes {
    strength = least(section.bending * group.bending[k], section.shear * group.shear[k])
    load = least(strength, section.rigidity * group.sag[k])
    dead = section.rigidity * group.bounce[k]
    lenient = least(
      (load * leniency - section.own_weight) * group.mm_per_load[k],
      (dead * leniency - section.own_weight) * group.mm_per_dead[k],
    )
    sure[k] = least(
      (load * (2.0 - leniency) - section.own_weight) * group.mm_per_load[k],
      (dead * (2.0 - leniency) - section.own_weight) * group.mm_per_dead[k],
    )
    gap = if depth <= group.max_depth[k] { group.max_gap[k] } else { 0.0 }
    allowed[k] = least(lenient, gap).floor()
  }

  for range in ranges {
    (low, high) = (F32(range.low), F32(range.high))
    for k in 0..lanes {
      spacing[k] = if allowed[k] >= low { least(allowed[k], high) } else { spacing[k] }
    }
  }

  Widest { spacing, sure }
}
