// The fast version of the beam formulas, which tries 16 lines of the supplier's list at a time.
//
// It works in floats, and leans toward passing: it may let through a joist that's a hair over a
// limit, but it never turns down one that beam.stet would pass. So it only says what's worth
// rechecking.
import ./beam { bounce_constant, micro }
import ./cutting { Kerf }
import ./rooms { Room, Spacing }
import ./stock { Timber }

pub const lanes = 16

// Each comparison takes fewer than ten roundings of 6e-8, which this margin covers many times over.
pub const leniency: F32 = 1.00001

pub type Row = [F32; lanes]

// A lane that's unused, or whose timber has a value missing, can't even carry its own weight.
pub type Block {
  own_weight: Row = [1.0; lanes],
  bending: Row = [0.0; lanes],   // b d² times the strength
  shear: Row = [0.0; lanes],     // b d times the strength
  rigidity: Row = [0.0; lanes],  // b d³ E
  breadth: Row = [0.0; lanes],
  length: Row = [0.0; lanes],
  price: Row = [0.0; lanes],
}

pub fn Block.of(timbers: [Timber], lines: [Size]) -> Block {
  require lines.size <= lanes

  var block = Block {}
  for lane, line in lines {
    timber = timbers[line]
    bending = timber.bending_mpa else continue
    shear = timber.shear_mpa else continue
    stiffness = timber.stiffness_mpa else continue
    own_weight = beam.own_weight(timber) else continue
    (area, depth) = (timber.breadth_mm * timber.depth_mm, timber.depth_mm)
    block.own_weight[lane] = F32(own_weight)
    block.bending[lane] = F32(area * depth * bending.units)
    block.shear[lane] = F32(area * shear.units)
    block.rigidity[lane] = F32(area * depth * depth * stiffness)
    block.breadth[lane] = F32(timber.breadth_mm)
    block.length[lane] = F32(timber.length_mm)
    block.price[lane] = F32(timber.price.units)
  }

  block
}

// A room's side of the formulas. Each of the first four, times a Block's figure for that check, is
// the most line load that the check allows.
pub type Demands {
  bending: F32,
  shear: F32,
  sag: F32,
  bounce: F32,
  dead_pascals: F32,
  live_pascals: F32,
  width: F32,
  cut_length: F32,
  kerf: F32,
  spacings: List<F32>,
}

// The spacings have to be in ascending order.
pub fn Demands.of(room: Room, spacings: [Spacing], kerf: Kerf) -> Demands {
  span = F64(room.working_span())
  factor = F64(room.safety_factor.units)
  (limit, per) = beam.sag_limit(room)
  hz = F64(room.min_hz.units)  // If this is 0, bounce allows an infinite load.
  scale = F64(micro) * F64(leniency)
  Demands {
    bending: F32(scale * 4.0 / (3.0 * span * span * factor)),
    shear: F32(scale * 4.0 / (3.0 * span * factor)),
    sag: F32(scale * 32.0 * F64(limit) / (5.0 * span.powi(4) * F64(per))),
    bounce: F32(scale * F64(100 * bounce_constant) / (span.powi(4) * hz * hz)),
    dead_pascals: F32(room.dead_kpa.units),
    live_pascals: F32(room.live_kpa.units),
    width: F32(room.width_mm),
    cut_length: F32(room.cut_length()),
    kerf: F32(kerf),
    spacings: spacings.filter(spacing => spacing <= room.max_gap_mm).map(spacing => F32(spacing)),
  }
}

// Applies the four checks at every spacing. Returns each lane's widest that may pass, or else 0.
inline fn widest_spacings(block: Block, demands: Demands) -> Row {
  var most_load: Row = [0.0; lanes], most_dead: Row = [0.0; lanes], widest: Row = [0.0; lanes]
  for k in 0..lanes {
    bending = block.bending[k] * demands.bending
    shear = block.shear[k] * demands.shear
    sag = block.rigidity[k] * demands.sag
    strength = if shear < bending { shear } else { bending }
    most_load[k] = if sag < strength { sag } else { strength }
    most_dead[k] = block.rigidity[k] * demands.bounce
  }

  for spacing in demands.spacings {
    (floor, live) = (demands.dead_pascals * spacing, demands.live_pascals * spacing)
    for k in 0..lanes {
      dead = block.own_weight[k] + floor
      passes = (dead + live <= most_load[k]) & (dead <= most_dead[k])
      widest[k] = if passes { spacing } else { widest[k] }
    }
  }

  widest
}

// Works out the least that each line could cost for a room, in hundredths, and gives infinity to
// one that can't pass. A cost may be too high by its last rounding, so compare it with `leniency`.
pub simd fn least_costs(blocks: [Block], demands: Demands, edit costs: [Row]) {
  require costs.size == blocks.size

  for at, block in blocks {
    widest = widest_spacings(block, demands)
    var row: Row = [0.0; lanes]
    for k in 0..lanes {
      // These divide whole numbers under 2²³, so rounding never takes a quotient to a whole number.
      joists = ((demands.width - block.breadth[k]) / widest[k]).ceil() + 1.0
      per_board = ((block.length[k] + demands.kerf) / (demands.cut_length + demands.kerf)).floor()
      cost = (joists / per_board).ceil() * block.price[k]

      pair = 2.0 * block.breadth[k]
      fits = (per_board >= 1.0) & (widest[k] >= pair) & (demands.width >= pair)
      row[k] = if fits { cost } else { F32.infinity() }
    }

    costs[at] = row
  }
}
