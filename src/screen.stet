// The fast version of the beam formulas, which tries a section in 16 rooms at a time.
//
// Each check is solved for the spacing, which settles every spacing at once, since a closer one is
// always safer. It works in floats, and leans toward passing: it may let through a joist that's a
// hair over a limit, but it says when it might have, and it never turns down one that beam.stet
// would pass.
must only panic explicitly

part proofs/screen

import ./beam { Check, Weight }
import ./costs
import ./cutting { Kerf }
import ./factors { Large, Pascals, Severity }
import ./float_lemmas { is_near }
import ./rooms { Room }
import ./spacings { Spacings }
import ./stock { Timber }
import ./units { Depth, Spacing }

pub const lanes = 16

// Each result takes fewer than a dozen roundings of 6e-8, which this margin covers many times over.
pub const leniency: F32 = 1.00001

// A length in millimeters, or a count.
pub type Whole = i32 where 0 <= it <= 200_000
pub type Pitch = Whole where it >= 1

pub type Row = [F32; lanes]
pub type Wholes = [Whole; lanes]

// A timber's side of the formulas, which is the same for any length.
pub type Section {
  own_weight: F32,
  bending: F32,   // b d² times the strength
  shear: F32,     // b d times the strength
  rigidity: F32,  // b d³ E
  pub readonly breadth: Whole,
  pub readonly timber: ProofOnly<Timber>,
}
  claim beam.own_weight(@timber) is some(weight) and identical(@own_weight, F32(weight))
  claim identical(@bending, F32(factors.strength(:bending, @timber)))
  claim identical(@shear, F32(factors.strength(:shear, @timber)))
  claim identical(@rigidity, F32(factors.strength(:sag, @timber)))
  claim @breadth == @timber.breadth_mm

pub fn Section.of(timber: Timber) -> Section {
  claim result.timber == timber

  Section {
    own_weight: F32(beam.own_weight(timber) else panic("a shortlisted timber has every value")),
    bending: F32(factors.strength(:bending, timber)),
    shear: F32(factors.strength(:shear, timber)),
    rigidity: F32(factors.strength(:sag, timber)),
    breadth: i32(timber.breadth_mm),
    timber: proof_only(timber),
  }
}

// The rooms' side of the formulas. Each of the first four, times a Section's figure for that check,
// is the most line load that the check allows. In a lane that's unused, no gap is allowed.
pub type Group {
  bending: Row = [1.0; lanes],
  shear: Row = [1.0; lanes],
  sag: Row = [1.0; lanes],
  bounce: Row = [1.0; lanes],
  mm_per_load: Row = [1.0; lanes],  // The spacing that puts one unit of line load on a joist.
  mm_per_dead: Row = [1.0; lanes],
  max_gap: Wholes = [0; lanes],
  max_depth: Wholes = [0; lanes],
  pub readonly width: Wholes = [1; lanes],
  pub readonly pitch: [Pitch; lanes] = [1; lanes],  // A joist's length and one saw cut.
  pub readonly least_pitch: Pitch = 200_000,
  pub readonly most_pitch: Pitch = 1,
  pub readonly kerf: Kerf,
  pub readonly rooms: List<read Room> = [],
}
  claim @rooms.size <= lanes and every room in @rooms { room.loads.is_empty() }
  claim every k, room in @rooms {
    identical(@bending[k], give(:bending, room))
      and identical(@shear[k], give(:shear, room))
      and identical(@sag[k], give(:sag, room))
      and identical(@bounce[k], give(:bounce, room))
      and identical(@mm_per_load[k], reciprocal(factors.pascals(:sag, room)))
      and identical(@mm_per_dead[k], reciprocal(factors.pascals(:bounce, room)))
  }
  claim every k, room in @rooms {
    @max_gap[k] == room.max_gap_mm and @max_depth[k] == (room.max_depth_mm else 200_000)
  }
  claim every k, room in @rooms {
    @width[k] == room.width_mm
      and @pitch[k] == costs.pitch(room, @kerf)
      and @least_pitch <= @pitch[k] <= @most_pitch
  }

pub fn Group.new(kerf: Kerf) -> Group {
  claim result.rooms == [] and result.kerf == kerf

  Group { kerf }
}

pub fn Group.add(edit self, room: Room) {
  from room
  require @rooms.size < lanes, room.loads.is_empty()
  claim @rooms == old @rooms + [room] and @kerf == old @kerf

  lane = @rooms.size
  @bending[lane] = give(:bending, room)
  @shear[lane] = give(:shear, room)
  @sag[lane] = give(:sag, room)
  @bounce[lane] = give(:bounce, room)
  @mm_per_load[lane] = reciprocal(factors.pascals(:sag, room))
  @mm_per_dead[lane] = reciprocal(factors.pascals(:bounce, room))
  @max_gap[lane] = i32(room.max_gap_mm)
  @max_depth[lane] = i32(room.max_depth_mm else 200_000)
  @width[lane] = i32(room.width_mm)

  pitch = i32(room.cut_length() + @kerf)
  @pitch[lane] = pitch
  (@least_pitch, @most_pitch) = (min(@least_pitch, pitch), max(@most_pitch, pitch))
  @rooms.push(room)
}

// These two stand in for infinity, which a proof can't follow. No line load reaches the first, and
// with the second, the least load to spare allows any spacing.
const any_load = 2e9
const any_spacing: F32 = 1e10

fn give(check: Check, room: Room) -> F32 { give_of(factors.severity(check, room)) }

fn give_of(side: Severity) -> F32 {
  if side.factor == 0 { return F32(any_load) }
  F32(min(F64(side.divisor) / (F64(side.span) * F64(side.factor)), any_load))
}

fn reciprocal(pascals: Pascals) -> F32 {
  if pascals == 0 { any_spacing } else { F32(1.0 / F64(pascals)) }
}

// The timber passes the four checks, and the room's limits on the gap and the depth.
pub spec fn allows(room: Room, timber: Timber, spacing: Spacing) -> Bool {
  beam.carries(room, timber, spacing, beam.bare)
    and spacing <= room.max_gap_mm
    and timber.depth_mm <= (room.max_depth_mm else timber.depth_mm)
}

pub spec fn none_is_wider(most: Int, room: Room, timber: Timber, spacings: [Spacing]) -> Bool {
  every spacing in spacings { spacing <= most or not allows(room, timber, spacing) }
}

pub data Widest {
  spacing: Wholes,  // The widest that's listed and may pass, or else 0.
  sure: Row,        // Any spacing up to this passes.
}

inline fn least(a: F32, b: F32) -> F32 {
  if a < b { a } else { b }
}

// The spacing at which the floor's load takes up all that the joist's own weight leaves.
inline fn spacing_for(load: F32, own_weight: F32, mm_per_load: F32) -> F32 {
  (load - own_weight) * mm_per_load
}

// Solves the four checks for the spacing, with each limit multiplied by `factor`.
inline fn solve(section: Section, group: Group, k: Int, factor: F32) -> F32 {
  require 0 <= k < lanes

  strength = least(section.bending * group.bending[k], section.shear * group.shear[k])
  load = least(strength, section.rigidity * group.sag[k])
  dead = section.rigidity * group.bounce[k]
  least(
    spacing_for(load * factor, section.own_weight, group.mm_per_load[k]),
    spacing_for(dead * factor, section.own_weight, group.mm_per_dead[k]),
  )
}

inline fn most_allowed(section: Section, depth: Depth, group: Group, k: Int) -> Whole {
  require 0 <= k < lanes
  claim if k < group.rooms.size and section.timber.depth_mm == depth {
    every spacing: Spacing {
      spacing <= result or not allows(group.rooms[k], section.timber, spacing)
    }
  }

  lenient = i32(solve(section, group, k, leniency).to_int_clamped(0, 5000))
  prove if k < group.rooms.size {
    every spacing: Spacing {
      spacing <= lenient or not beam.carries(group.rooms[k], section.timber, spacing, beam.bare)
    }
  } by {
    prove every spacing: Spacing {
      spacing <= lenient or not beam.carries(group.rooms[k], section.timber, spacing, beam.bare)
    } by {
      if beam.carries(group.rooms[k], section.timber, spacing, beam.bare) {
        solve_is_lenient(section, group, k, spacing)
      }
    }
  }

  min(lenient, if i32(depth) <= group.max_depth[k] { group.max_gap[k] } else { 0 })
}

// Applies the four checks, and the rooms' limits on the gap and the depth.
pub inline fn widest(section: Section, depth: Depth, group: Group, spacings: Spacings) -> Widest {
  claim if section.timber.depth_mm == depth {
    every k, room in group.rooms {
      none_is_wider(result.spacing[k], room, section.timber, spacings.ascending)
    }
  }

  var allowed: Wholes = [0; lanes], sure: Row = [0.0; lanes]
  for k in 0..lanes {
    invariant every i in 0..k { allowed[i] == most_allowed(section, depth, group, i) }

    allowed[k] = most_allowed(section, depth, group, k)
    sure[k] = solve(section, group, k, 2.0 - leniency)
  }

  Widest { spacing: widest_listed(allowed, spacings), sure }
}

inline fn widest_listed(allowed: Wholes, spacings: Spacings) -> Wholes {
  claim every k in 0..lanes {
    every spacing in spacings.ascending { spacing <= result[k] or spacing > allowed[k] }
  }

  var found: Wholes = [0; lanes]
  for done, range in spacings.ranges {
    invariant every k in 0..lanes {
      every i in 0..done {
        spacings.ranges[i].low > allowed[k] or found[k] >= min(allowed[k], spacings.ranges[i].high)
      }
    }

    (low, high) = (i32(range.low), i32(range.high))
    for k in 0..lanes {
      found[k] = max(found[k], if allowed[k] >= low { min(allowed[k], high) } else { 0 })
    }
  }

  found
}

// Vectors can't divide whole numbers. The half keeps the quotient well clear of one.
pub inline fn divide(a: Whole, b: Pitch) -> Whole {
  claim result == a / b

  i32(((F32(a) + 0.5) / F32(b)).to_int_clamped(0, 200_000))
}

pub inline fn divide_up(a: Whole, b: Pitch) -> Whole {
  claim result == costs.groups(a, b)

  i32(((F32(a + b) - 0.5) / F32(b)).to_int_clamped(0, 200_000))
}
