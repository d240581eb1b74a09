// The four beam formulas as a textbook prints them, in meters, newtons and exact fractions. It's
// only for claims, and takes none of beam.stet's scaled units or constants.
import ./beam { Duty }
import ./rooms { Load, Room }
import ./stock { Timber }

// What's below the line is positive.
pub spec data Fraction { above: Int, below: Int = 1 }

spec fn whole(n: Int) -> Fraction { Fraction { above: n } }

spec fn exactly<D: Decimal>(x: D) -> Fraction {
  Fraction { above: x.units, below: (10).power(D.places) }
}

spec fn Fraction.times(self, other: Fraction) -> Fraction {
  Fraction { above: @above * other.above, below: @below * other.below }
}

spec fn Fraction.over(self, other: Fraction) -> Fraction {
  Fraction { above: @above * other.below, below: @below * other.above }
}

pub spec fn Fraction.plus(self, other: Fraction) -> Fraction {
  Fraction { above: @above * other.below + other.above * @below, below: @below * other.below }
}

spec fn Fraction.minus(self, other: Fraction) -> Fraction { @plus(other.times(whole(-1))) }

spec fn Fraction.squared(self) -> Fraction { @times(self) }

pub spec fn Fraction.is_at_most(self, other: Fraction) -> Bool {
  @above * other.below <= other.above * @below
}

spec fn milli(x: Fraction) -> Fraction { x.over(whole(1000)) }
spec fn kilo(x: Fraction) -> Fraction { x.times(whole(1000)) }
spec fn mega(x: Fraction) -> Fraction { kilo(kilo(x)) }
spec fn gravity() -> Fraction { Fraction { above: 981, below: 100 } }

// A value to use for π, and a load in N/m to add to each joist's own weight.
pub spec data Allowance { pi: Fraction, extra: Fraction }

// π is a little more than this, and that only raises the frequency.
pub spec fn exact() -> Allowance {
  Allowance { pi: Fraction { above: 314_159, below: 100_000 }, extra: whole(0) }
}

// This is more than all of beam.stet's rounding.
pub spec fn cautious() -> Allowance {
  Allowance { pi: Fraction { above: 31_415, below: 10_000 }, extra: milli(whole(1)) }
}

spec fn span(room: Room) -> Fraction { milli(whole(room.span_mm + room.bearing_mm)) }
pub spec fn span_fourth(room: Room) -> Fraction { span(room).squared().squared() }

spec fn breadth(timber: Timber, duty: Duty) -> Fraction {
  milli(whole(duty.plies * timber.breadth_mm))
}

spec fn depth(timber: Timber) -> Fraction { milli(whole(timber.depth_mm)) }
spec fn area(timber: Timber, duty: Duty) -> Fraction { breadth(timber, duty).times(depth(timber)) }

// E I, where I is b d³ / 12.
pub spec fn rigidity_of(timber: Timber, stiffness_mpa: Int, duty: Duty) -> Fraction {
  mega(whole(stiffness_mpa))
    .times(area(timber, duty))
    .times(depth(timber).squared())
    .over(whole(12))
}

// The moment, w L² / 8, over the section's modulus, b d² / 6.
pub spec fn bends_safely(room: Room, timber: Timber, load: Fraction, duty: Duty) -> Bool {
  moment = load.times(span(room).squared()).over(whole(8))
  stress = moment.over(area(timber, duty).times(depth(timber)).over(whole(6)))
  timber.bending_mpa is some(strength)
    and stress.times(exactly(room.safety_factor)).is_at_most(mega(exactly(strength)))
}

// The force at a support is w L / 2 and what the loads add, and the greatest stress is 3/2 of the
// mean.
pub spec fn shears_safely(room: Room, timber: Timber, load: Fraction, duty: Duty) -> Bool {
  force = load.times(span(room)).over(whole(2)).plus(whole(duty.force))
  stress = force.over(area(timber, duty)).times(Fraction { above: 3, below: 2 })
  timber.shear_mpa is some(strength)
    and stress.times(exactly(room.safety_factor)).is_at_most(mega(exactly(strength)))
}

// It's 5 w L⁴ / (384 E I).
pub spec fn sag(load: Fraction, fourth: Fraction, rigidity: Fraction) -> Fraction {
  whole(5).times(load).times(fourth).over(whole(384).times(rigidity))
}

pub spec fn sags_safely(room: Room, timber: Timber, load: Fraction, duty: Duty) -> Bool {
  stiffness = timber.stiffness_mpa else return false
  found = sag(load, span_fourth(room), rigidity_of(timber, stiffness, duty))
  found.is_at_most(span(room).over(whole(room.sag_ratio)))
    and if room.max_sag_mm is some(most) { found.is_at_most(milli(exactly(most))) } else { true }
}

// The frequency is π / (2 L²) √(E I / m), where m is the mass of a meter.
pub spec fn frequency_squared(
  dead: Fraction,
  fourth: Fraction,
  rigidity: Fraction,
  pi: Fraction,
) -> Fraction {
  pi.squared().over(whole(4).times(fourth)).times(rigidity).over(dead.over(gravity()))
}

pub spec fn bounces_safely(
  room: Room,
  timber: Timber,
  dead: Fraction,
  duty: Duty,
  pi: Fraction,
) -> Bool {
  stiffness = timber.stiffness_mpa else return false
  exactly(room.min_hz)
    .squared()
    .is_at_most(
      frequency_squared(dead, span_fourth(room), rigidity_of(timber, stiffness, duty), pi)
    )
}

// The floor's weight and the joist's, in N/m.
pub spec fn dead_load(
  room: Room,
  timber: Timber,
  density: Int,
  spacing_mm: Int,
  duty: Duty,
  allowance: Allowance,
) -> Fraction {
  extra = allowance.extra.times(whole(duty.plies))
  own_weight = whole(density).times(gravity()).times(area(timber, duty)).plus(extra)
  kilo(exactly(room.dead_kpa)).times(milli(whole(spacing_mm))).plus(own_weight)
}

pub spec fn full_load(room: Room, spacing_mm: Int, dead: Fraction) -> Fraction {
  kilo(exactly(room.live_kpa)).times(milli(whole(spacing_mm))).plus(dead)
}

pub spec fn burdened(load: Fraction, duty: Duty) -> Fraction { load.plus(whole(duty.line_load)) }
pub spec fn bouncing(dead: Fraction, duty: Duty) -> Fraction { dead.plus(whole(duty.bounce_load)) }

pub spec fn is_safe(
  room: Room,
  timber: Timber,
  spacing_mm: Int,
  duty: Duty,
  allowance: Allowance,
) -> Bool {
  density = timber.density_kg_m3 else return false
  dead = dead_load(room, timber, density, spacing_mm, duty, allowance)
  is_safe_under(room, timber, spacing_mm, duty, dead, allowance.pi)
}

pub spec fn is_safe_under(
  room: Room,
  timber: Timber,
  spacing_mm: Int,
  duty: Duty,
  dead: Fraction,
  pi: Fraction,
) -> Bool {
  opaque
  load = full_load(room, spacing_mm, dead)
  bends_safely(room, timber, burdened(load, duty), duty)
    and shears_safely(room, timber, load, duty)
    and sags_safely(room, timber, burdened(load, duty), duty)
    and bounces_safely(room, timber, bouncing(dead, duty), duty, pi)
}

// From the middle of each bearing to the middle of a load.
spec fn arms(room: Room, load: Load) -> (Fraction, Fraction) {
  middle = milli(whole(load.along_from_mm + load.along_to_mm)).over(whole(2))
  half_bearing = milli(whole(room.bearing_mm)).over(whole(2))
  (half_bearing.plus(middle), half_bearing.plus(milli(whole(room.span_mm))).minus(middle))
}

spec fn length(load: Load) -> Fraction { milli(whole(load.along_to_mm - load.along_from_mm)) }

// The even load that bends a joist as much as its part of a load does, 4 P a b (2 L - c) / L⁴.
pub spec fn even_load(room: Room, load: Load, part: Int) -> Fraction {
  ((a, b), c) = (arms(room, load), length(load))
  whole(4 * part)
    .times(a)
    .times(b)
    .times(whole(2).times(span(room)).minus(c))
    .over(span_fourth(room))
}

// An even load that lowers the frequency at least as much as that part does. One is P / c, as if
// the load went on for the whole span, and Dunkerley's rule gives another.
pub spec fn bounce_load(room: Room, load: Load, part: Int) -> Fraction {
  opaque
  ((a, b), c) = (arms(room, load), length(load))
  whole(part).over(c).min(dunkerley_load(part, mean_sag(a, b, c), span(room)))
}

// It's 32.5 P (a² b² + (a² - 4 a b + b²) c² / 12 + c⁴ / 80) / L⁵.
pub spec fn dunkerley_load(part: Int, mean: Fraction, l: Fraction) -> Fraction {
  opaque
  Fraction { above: 325, below: 10 }
    .times(whole(part))
    .times(mean)
    .over(l.squared().squared().times(l))
}

// The mean along a load of x² (L - x)², which goes with how far a weight at x sags at that point.
pub spec fn mean_sag(a: Fraction, b: Fraction, c: Fraction) -> Fraction {
  opaque
  spread = a.squared().minus(whole(4).times(a).times(b)).plus(b.squared())
  a.times(b)
    .squared()
    .plus(spread.times(c.squared()).over(whole(12)))
    .plus(c.squared().squared().over(whole(80)))
}

// What that part puts on the nearer support, P max(a, b) / L.
pub spec fn reaction(room: Room, load: Load, part: Int) -> Fraction {
  (a, b) = arms(room, load)
  whole(part).times(if a.is_at_most(b) { b } else { a }).over(span(room))
}

pub spec fn Fraction.min(self, other: Fraction) -> Fraction {
  if @is_at_most(other) { self } else { other }
}

pub spec fn Fraction.rounds_up_to(self, n: Int) -> Bool {
  @is_at_most(whole(n)) and not @is_at_most(whole(n - 1))
}
