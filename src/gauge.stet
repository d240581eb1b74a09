// The fast way to the shares that beam.usage gives, with one SIMD lane for each of the four checks.
//
// A share is a straight line in the spacing, which is worked out in floats. Where that comes too
// close to a whole number to say which way it rounds, the plain version decides.
must only panic explicitly

part proofs/gauge

import ./beam { Check, Weight }
import ./factors { Large, Pascals, Severity }
import ./float_lemmas { is_near }
import ./rooms { Room }
import ./stock { Timber }
import ./units { Spacing }

// In thousandths of the limit, or else `unknown`.
pub type Share = i32
pub type Shares = [Share; 4]

pub const unknown = -1

// Shares up to this take eight characters at most, as in 99999.9%.
pub const max_share = 999_999

// A share takes fewer than twenty roundings of 1.2e-16, and nothing in it is subtracted. So up to
// max_share, it's off by less than 3e-9. The proof allows for half of this margin.
const margin = 1e-7

type Row = [F64; 4]

// The share that the plain version gives, for the check at a place in Check.all.
pub spec fn exact(lane: Int, room: Room, timber: Timber, spacing: Spacing) -> Int {
  require 0 <= lane < 4

  beam.share(Check.all[lane], room, timber, spacing, beam.bare) else unknown
}

pub spec fn are_exact(shares: Shares, room: Room, timber: Timber, spacing: Spacing) -> Bool {
  every k in 0..4 { shares[k] == exact(k, room, timber, spacing) }
}

pub spec fn is_in_reach(room: Room, timber: Timber, spacing: Spacing) -> Bool {
  every k in 0..4 { exact(k, room, timber, spacing) <= max_share }
}

// A room's side of the formulas, in the order of Check's cases.
pub type Demands {
  // A line load times this, over a strength, is its share of the limit.
  pub readonly severity: Row,
  pub readonly pascals: Row,
  pub readonly room: ProofOnly<Room>,
}
  claim every k in 0..4 {
    identical(@severity[k], quotient(factors.severity(Check.all[k], @room)))
      and identical(@pascals[k], F64(factors.pascals(Check.all[k], @room)))
  }

inline fn quotient(side: Severity) -> F64 { F64(side.span) * F64(side.factor) / F64(side.divisor) }

pub fn Demands.of(room: Room) -> Demands {
  claim result.room == room

  var severity: Row = [0.0; 4], pascals: Row = [0.0; 4]
  for k in 0..4 {
    severity[k] = quotient(factors.severity(Check.all[k], room))
    pascals[k] = F64(factors.pascals(Check.all[k], room))
  }

  Demands { severity, pascals, room: proof_only(room) }
}

// The shares of one timber in one room.
pub type Gauge {
  base: Row,
  per_mm: Row,
  pub readonly room: ProofOnly<Room>,
  pub readonly timber: ProofOnly<Timber>,
}
  claim every k in 0..4 { follows(@base[k], @per_mm[k], k, @room, @timber) }

pub fn Gauge.of(demands: Demands, timber: Timber) -> Gauge {
  claim result.room == demands.room and result.timber == timber

  own_weight = beam.own_weight(timber)
  var base: Row = [0.0; 4], per_mm: Row = [0.0; 4]
  for k in 0..4 {
    strength = factors.strength(Check.all[k], timber)
    (base[k], per_mm[k]) = line(demands.severity[k], demands.pascals[k], strength, own_weight)
    proof line_follows(k, demands.room, timber)
  }

  Gauge { base, per_mm, room: proof_only(demands.room), timber: proof_only(timber) }
}

// One share at no spacing, and what each millimeter adds.
inline fn line(severity: F64, pascals: F64, strength: Large, own_weight: Weight?) -> (F64, F64) {
  weight = own_weight else return (surely(unknown), 0.0)
  if strength == 0 { return (surely(unknown), 0.0) }
  if severity == 0.0 { return (surely(0), 0.0) }
  scale = 1000.0 * severity / F64(strength)
  (scale * F64(weight), scale * pascals)
}

// A number that rounds up to this share beyond any doubt.
fn surely(share: Int) -> F64 { F64(share) - 0.5 }

// Whether every share is at most max_share, at this spacing and any closer one.
pub fn Gauge.reaches(self, spacing: Spacing) -> Bool {
  claim if result {
    every closer in 1..=spacing { is_in_reach(@room, @timber, closer) }
  }

  var is_reached = true
  for k in 0..4 {
    is_within = @base[k] + @per_mm[k] * F64(spacing) < F64(max_share - 1)
    prove every closer in 1..=spacing {
      not is_within or exact(k, @room, @timber, closer) <= max_share
    } by {
      prove is_close(@base[k] + @per_mm[k] * F64(closer), exact(k, @room, @timber, closer))
      rises(@base[k], @per_mm[k], closer, spacing)
    }

    is_reached = is_reached & is_within
  }

  is_reached
}

// Returns false only if the check governs at none of the spacings from `closest` to `widest`.
pub fn Gauge.may_govern(self, check: Check, closest: Spacing, widest: Spacing) -> Bool {
  for other in 0..4 {
    // A lead of more than 1 outlasts the rounding, and one at both ends holds between them.
    (base, per_mm) = (@base[other] - @base[Int(check)], @per_mm[other] - @per_mm[Int(check)])
    if min(base + per_mm * F64(closest), base + per_mm * F64(widest)) > 1.01 { return false }
  }

  true
}

// The shares at a spacing that the gauge reaches.
pub fn Gauge.at(self, room: Room, timber: Timber, spacing: Spacing) -> Shares {
  proved require @room == room and @timber == timber
  claim if is_in_reach(room, timber, spacing) { are_exact(result, room, timber, spacing) }

  var shares: [Shares; 1] = [[0; 4]]
  if estimate(self, [spacing], edit shares) {
    shares[0]
  } else {
    exact_shares(room, timber, spacing)
  }
}

// Fills in the shares at each spacing, which have to be in ascending order.
pub fn Gauge.read(self, room: Room, timber: Timber, spacings: [Spacing], edit shares: [Shares]) {
  require shares.size == spacings.size, spacings.size >= 1, @reaches(spacings[spacings.size - 1])
  proved require @room == room and @timber == timber
  claim every at, spacing in spacings {
    if spacing <= spacings[spacings.size - 1] { are_exact(shares[at], room, timber, spacing) }
  }

  if estimate(self, spacings, edit shares) { return }
  for index, spacing in spacings { shares[index] = @at(room, timber, spacing) }
}

// Returns false if any of the shares is in doubt.
simd fn estimate(gauge: Gauge, spacings: [Spacing], edit shares: [Shares]) -> Bool {
  require shares.size == spacings.size
  claim if result {
    every at, spacing in spacings { is_read(gauge, spacing, shares[at]) }
  }

  var rounded = Rounding {}
  for at, spacing in spacings {
    // A doubt never goes away, so if there's none at the end, there was none for any spacing.
    invariant if rounded.is_sure() {
      every i in 0..at { is_read(gauge, spacings[i], shares[i]) }
    }

    shares[at] = rounded.round_up(gauge, spacing)
  }

  rounded.is_sure()
}

// How far any share was rounded up, in each lane.
data Rounding { least: Row = [0.5; 4], most: Row = [0.5; 4] }

inline fn Rounding.round_up(edit self, gauge: Gauge, spacing: Spacing) -> Shares {
  proved require @is_number()
  claim @is_number()
  claim if @is_sure() { (old self).is_sure() and is_read(gauge, spacing, result) }

  proof {
    rounds_to_exact(gauge, 0, spacing)
    rounds_to_exact(gauge, 1, spacing)
    rounds_to_exact(gauge, 2, spacing)
    rounds_to_exact(gauge, 3, spacing)
  }

  var found: Shares = [0; 4]
  for k in 0..4 {
    share = gauge.base[k] + gauge.per_mm[k] * F64(spacing)
    added = share.ceil() - share
    @least[k] = if @least[k] < added { @least[k] } else { added }
    @most[k] = if @most[k] > added { @most[k] } else { added }
    found[k] = i32(share.ceil().to_int_clamped(unknown, max_share))  // The gauge reaches it.
  }

  found
}

inline fn Rounding.is_sure(self) -> Bool {
  claim result == every k in 0..4 { @least[k] > margin and @most[k] < 1.0 - margin }

  var is_sure = true
  for k in 0..4 {
    is_sure = is_sure & (@least[k] > margin) & (@most[k] < 1.0 - margin)
  }

  is_sure
}

fn exact_shares(room: Room, timber: Timber, spacing: Spacing) -> Shares {
  claim are_exact(result, room, timber, spacing)

  used = beam.usage(room, timber, spacing).per_mille
  var shares: Shares = [0; 4]
  for check, share in used {
    shares[check] = Share.of(share else unknown) else panic("the gauge reaches this spacing")
  }

  shares
}

// The place in Check.all of the check that governs, or `undecided` if a share is unknown.
pub type Governor = u8

pub const undecided = 4

// The first of the greatest shares governs.
pub inline fn governor(shares: Shares) -> Governor {
  claim if shares.all(share => share >= 0) {
    result < 4 and every k in 0..4 {
      if k < result { shares[k] < shares[result] } else { shares[k] <= shares[result] }
    }
  }

  claim if shares.all(share => share >= unknown) and shares.has(unknown) { result == undecided }

  (strength, stiffness) = (max(shares[0], shares[1]), max(shares[2], shares[3]))
  of_strength: Governor = if shares[0] >= shares[1] { 0 } else { 1 }
  of_stiffness: Governor = if shares[2] >= shares[3] { 2 } else { 3 }
  found = if strength >= stiffness { of_strength } else { of_stiffness }
  if min(min(shares[0], shares[1]), min(shares[2], shares[3])) == unknown {
    undecided
  } else {
    found
  }
}

pub simd fn find_governors(all: [Shares], edit governors: [Governor]) {
  require governors.size == all.size
  claim every at, shares in all { governors[at] == governor(shares) }

  for at, shares in all { governors[at] = governor(shares) }
}

pub fn greatest(a: Shares, b: Shares) -> Shares {
  [max(a[0], b[0]), max(a[1], b[1]), max(a[2], b[2]), max(a[3], b[3])]
}
