// The fast way to the shares that beam.usage gives, with one SIMD lane for each of the four checks.
//
// A share is a straight line in the spacing, which is worked out in floats. Where that comes too
// close to a whole number to say which way it rounds, the plain version decides.
import ./beam { Check, bounce_constant, micro }
import ./rooms { Room, Spacing }
import ./stock { Timber }

// In thousandths of the limit, or else `unknown`.
pub type Share = i32
pub type Shares = [Share; 4]

pub const unknown = -1

// Shares up to this take eight characters at most, as in 99999.9%.
pub const max_share = 999_999

// A share takes fewer than twenty roundings of 1.2e-16, and nothing in it is subtracted. So up to
// max_share, it's off by less than 3e-9.
const margin = 1e-7

type Row = [F64; 4]

// A room's side of the formulas, in the order of Check's cases.
pub data Demands {
  severity: Row,  // A line load times this, over a timber's capacity, is its share of the limit.
  pascals: Row,   // The floor's load, which for bounce is only the dead load.
}

pub fn Demands.of(room: Room) -> Demands {
  span = F64(room.working_span())
  fourth = span * span * span * span
  factor = F64(room.safety_factor.units)
  (limit, per) = beam.sag_limit(room)
  hz = F64(room.min_hz.units)
  dead = F64(room.dead_kpa.units)
  load = dead + F64(room.live_kpa.units)
  Demands {
    severity: [
      3.0 * span * span * factor / F64(4 * micro),
      3.0 * span * factor / F64(4 * micro),
      5.0 * fourth * F64(per) / F64(32 * limit * micro),
      fourth * hz * hz / F64(100 * bounce_constant * micro),
    ],
    pascals: [load, load, load, dead],
  }
}

// A timber's side of the formulas. It's 0 for a check whose value is missing.
pub fn capacities(timber: Timber) -> Row {
  (area, depth) = (timber.breadth_mm * timber.depth_mm, timber.depth_mm)
  rigidity = F64(area * depth * depth * (timber.stiffness_mpa else 0))
  [
    F64(area * depth * (timber.bending_mpa?.units else 0)),
    F64(area * (timber.shear_mpa?.units else 0)),
    rigidity,
    rigidity,
  ]
}

// The shares of one timber in one room.
pub type Gauge { base: Row, per_mm: Row }

pub fn Gauge.of(demands: Demands, timber: Timber) -> Gauge {
  var gauge = Gauge { base: [surely(unknown); 4], per_mm: [0.0; 4] }
  own_weight = beam.own_weight(timber) else return gauge
  for lane, capacity in capacities(timber) {
    if capacity == 0.0 { continue }
    scale = 1000.0 * demands.severity[lane] / capacity
    gauge.base[lane] = if scale == 0.0 { surely(0) } else { scale * F64(own_weight) }
    gauge.per_mm[lane] = scale * demands.pascals[lane]
  }

  gauge
}

// A number that rounds up to this share beyond any doubt.
fn surely(share: Int) -> F64 { F64(share) - 0.5 }

// Whether every share is at most max_share, at this spacing and any closer one.
pub fn Gauge.reaches(self, spacing: Spacing) -> Bool {
  var most = 0.0
  for k in 0..4 { most = max(most, @base[k] + @per_mm[k] * F64(spacing)) }
  most < F64(max_share - 1)
}

// Returns false only if the check governs at none of the spacings from `closest` to `widest`.
pub fn Gauge.may_govern(self, check: Check, closest: Spacing, widest: Spacing) -> Bool {
  for other in 0..4 {
    // A lead of more than 1 outlasts the rounding, and one at both ends holds between them.
    (base, per_mm) = (@base[other] - @base[Int(check)], @per_mm[other] - @per_mm[Int(check)])
    if min(base + per_mm * F64(closest), base + per_mm * F64(widest)) > 1.01 { return false }
  }

  true
}

// The shares at a spacing that the gauge reaches.
pub fn Gauge.at(self, room: Room, timber: Timber, spacing: Spacing) -> Shares {
  var shares: [Shares; 1] = [[0; 4]]
  if estimate(self, [spacing], edit shares) {
    shares[0]
  } else {
    exact_shares(room, timber, spacing)
  }
}

// Fills in the shares at each spacing, which have to be in ascending order.
pub fn Gauge.read(self, room: Room, timber: Timber, spacings: [Spacing], edit shares: [Shares]) {
  require shares.size == spacings.size, @reaches(spacings[spacings.size - 1])

  if estimate(self, spacings, edit shares) { return }
  for index, spacing in spacings { shares[index] = @at(room, timber, spacing) }
}

// Returns false if any of the shares is in doubt.
simd fn estimate(gauge: Gauge, spacings: [Spacing], edit shares: [Shares]) -> Bool {
  require shares.size == spacings.size

  var least: Row = [0.5; 4], most: Row = [0.5; 4]  // How far any share was rounded up.
  for at, spacing in spacings {
    var found: Shares = [0; 4]
    for k in 0..4 {
      share = gauge.base[k] + gauge.per_mm[k] * F64(spacing)
      added = share.ceil() - share
      least[k] = if least[k] < added { least[k] } else { added }
      most[k] = if most[k] > added { most[k] } else { added }
      found[k] = i32(share.ceil().to_int_clamped(unknown, max_share))  // The gauge reaches it.
    }

    shares[at] = found
  }

  var is_sure = true
  for k in 0..4 {
    is_sure = is_sure & (least[k] > margin) & (most[k] < 1.0 - margin)
  }

  is_sure
}

fn exact_shares(room: Room, timber: Timber, spacing: Spacing) -> Shares {
  used = beam.usage(room, timber, spacing).per_mille
  var shares: Shares = [0; 4]
  for check, share in used { shares[check] = i32(share else unknown) }
  shares
}

// The place in Check.all of the check that governs, or `undecided` if a share is unknown.
pub type Governor = u8

pub const undecided = 4

// The first of the greatest shares governs.
pub inline fn governor(shares: Shares) -> Governor {
  (strength, stiffness) = (max(shares[0], shares[1]), max(shares[2], shares[3]))
  of_strength: Governor = if shares[0] >= shares[1] { 0 } else { 1 }
  of_stiffness: Governor = if shares[2] >= shares[3] { 2 } else { 3 }
  found = if strength >= stiffness { of_strength } else { of_stiffness }
  if min(min(shares[0], shares[1]), shares[2]) == unknown { undecided } else { found }
}

pub simd fn find_governors(all: [Shares], edit governors: [Governor]) {
  require governors.size == all.size

  for at, shares in all { governors[at] = governor(shares) }
}

pub fn greatest(a: Shares, b: Shares) -> Shares {
  [max(a[0], b[0]), max(a[1], b[1]), max(a[2], b[2]), max(a[3], b[3])]
}
