// Why the gauge's floats round to the exact shares.
part of gauge

// The float is within half the margin of something that rounds up to the share.
spec fn is_close(value: F64, share: Int) -> Bool {
  if share <= max_share {
    share >= unknown and F64(share) - 1.0 - margin / 2.0 <= value <= F64(share) + margin / 2.0
  } else {
    value >= F64(max_share) - 0.5
  }
}

spec fn follows(base: F64, per_mm: F64, lane: Int, room: Room, timber: Timber) -> Bool {
  require 0 <= lane < 4

  -2.0 <= base <= 1e35 and 0.0 <= per_mm <= 1e35 and every spacing: Spacing {
    is_close(base + per_mm * F64(spacing), exact(lane, room, timber, spacing))
  }
}

proof fn rises(base: F64, per_mm: F64, close: Spacing, wide: Spacing) {
  require -2.0 <= base <= 1e35, 0.0 <= per_mm <= 1e35, close <= wide
  claim if base + per_mm * F64(wide) < F64(max_share - 1) {
    base + per_mm * F64(close) < F64(max_share) - 0.5
  }
}

spec fn is_read(gauge: Gauge, spacing: Spacing, shares: Shares) -> Bool {
  not is_in_reach(gauge.room, gauge.timber, spacing)
    or are_exact(shares, gauge.room, gauge.timber, spacing)
}

spec fn Rounding.is_number(self) -> Bool {
  every k in 0..4 { not @least[k].is_nan() and not @most[k].is_nan() }
}

proof fn close_rounds_up(value: F64, share: Int) {
  require is_close(value, share), share <= max_share
  require margin < value.ceil() - value < 1.0 - margin
  claim value.ceil().to_int_clamped(unknown, max_share) == share

  prove -3.0 <= value <= 1e6
  prove F64(share) - 1.0 < value.ceil() < F64(share) + 1.0
  prove F64(value.ceil().to_int_clamped(-10, 2 * max_share)) == value.ceil()
  prove value.ceil().to_int_clamped(-10, 2 * max_share) == share
}

proof fn rounds_to_exact(gauge: Gauge, lane: Int, spacing: Spacing) {
  require 0 <= lane < 4

  spec value = gauge.base[lane] + gauge.per_mm[lane] * F64(spacing)
  spec added = value.ceil() - value
  spec share = exact(lane, gauge.room, gauge.timber, spacing)
  claim not added.is_nan()
  claim if margin < added < 1.0 - margin and share <= max_share {
    value.ceil().to_int_clamped(unknown, max_share) == share
  }

  prove is_close(value, share)
  if share <= max_share and margin < added < 1.0 - margin { close_rounds_up(value, share) }
}

// A line load, times a thousand and a Severity's factor.
type Demand = Int where 1000 <= it <= 1_100_000_000_000_000_000

spec fn ideal(span: Large, demand: Demand, strength: Large, divisor: Large) -> F64 {
  F64(span) * F64(demand) / (F64(strength) * F64(divisor))
}

proof fn line_is_near(
  side: Severity,
  pascals: Pascals,
  strength: Large,
  weight: Weight,
  spacing: Spacing,
  demand: Demand,
) {
  require strength >= 1, side.factor >= 1
  require demand == 1000 * side.factor * (pascals * spacing + weight)

  spec scale = 1000.0 * quotient(side) / F64(strength)
  claim is_near(
    scale * F64(weight) + scale * F64(pascals) * F64(spacing),
    ideal(side.span, demand, strength, side.divisor),
    1e-14,
  )

  load = pascals * spacing + weight
  prove is_near(F64(pascals) * F64(spacing) + F64(weight), F64(load), 1e-15)
  prove is_near(1000.0 * F64(side.factor) * F64(load), F64(demand), 1e-15)
  prove is_near(scale * F64(weight) + scale * F64(pascals) * F64(spacing), scale * F64(load), 3e-15)
  prove is_near(scale * F64(load), ideal(side.span, demand, strength, side.divisor), 5e-15)
  float_lemmas.near_twice(
    scale * F64(weight) + scale * F64(pascals) * F64(spacing),
    scale * F64(load),
    ideal(side.span, demand, strength, side.divisor),
  )
}

proof fn ideal_compares(
  span: Large,
  demand: Demand,
  strength: Large,
  divisor: Large,
  share: Int,
  product: Int,
) {
  require span >= 1, strength >= 1, 1 <= divisor <= 3_200_000_000_000, 1 <= share <= max_share
  require product == divisor * share, 1 <= product <= 3_200_000_000_000_000_000
  claim if span * demand <= strength * product {
    ideal(span, demand, strength, divisor) <= F64(share) + 2e-8
  }

  claim if span * demand >= strength * product {
    ideal(span, demand, strength, divisor) >= F64(share) - 2e-8
  }

  if span * demand <= strength * product {
    float_lemmas.products_compare(span, demand, strength, product)
  }

  if span * demand >= strength * product {
    float_lemmas.products_compare(strength, product, span, demand)
  }
}

proof fn line_is_close(
  side: Severity,
  pascals: Pascals,
  strength: Large,
  weight: Weight,
  spacing: Spacing,
  share: Int,
) {
  require strength >= 1, side.factor >= 1, share >= 0

  spec demand = 1000 * side.factor * (pascals * spacing + weight)

  require strength * (side.divisor * (share - 1))
    < side.span * demand
    <= strength * (side.divisor * share)

  spec scale = 1000.0 * quotient(side) / F64(strength)
  claim is_close(scale * F64(weight) + scale * F64(pascals) * F64(spacing), share)

  line_is_near(side, pascals, strength, weight, spacing, demand)
  if share > max_share {
    ideal_compares(side.span, demand, strength, side.divisor, max_share, side.divisor * max_share)
  } else {
    ideal_compares(side.span, demand, strength, side.divisor, share, side.divisor * share)
    if share > 1 {
      ideal_compares(
        side.span,
        demand,
        strength,
        side.divisor,
        share - 1,
        side.divisor * (share - 1),
      )
    }
  }

  near_is_close(
    scale * F64(weight) + scale * F64(pascals) * F64(spacing),
    ideal(side.span, demand, strength, side.divisor),
    share,
  )
}

proof fn near_is_close(value: F64, ideal: F64, share: Int) {
  require 0.0 <= ideal <= 1e40, 0.0 <= value <= 1e40, is_near(value, ideal, 1e-14), share >= 1
  require if share > max_share {
    ideal >= F64(max_share) - 2e-8
  } else {
    F64(share - 1) - 2e-8 <= ideal <= F64(share) + 2e-8
  }

  claim is_close(value, share)
}

proof fn line_follows(lane: Int, room: Room, timber: Timber) {
  require 0 <= lane < 4

  spec check = Check.all[lane]
  spec (side, pascals, strength) =
    (factors.severity(check, room), factors.pascals(check, room), factors.strength(check, timber))
  spec found = line(quotient(side), F64(pascals), strength, beam.own_weight(timber))
  claim follows(found.0, found.1, lane, room, timber)

  prove every spacing: Spacing {
    is_close(found.0 + found.1 * F64(spacing), exact(lane, room, timber, spacing))
  } by {
    share_of_factors(lane, room, timber, spacing)
    if beam.own_weight(timber) is some(weight) and strength >= 1 and side.factor >= 1 {
      line_is_close(side, pascals, strength, weight, spacing, exact(lane, room, timber, spacing))
    }
  }
}

proof fn share_of_factors(lane: Int, room: Room, timber: Timber, spacing: Spacing) {
  require 0 <= lane < 4

  spec check = Check.all[lane]
  spec (side, strength) = (factors.severity(check, room), factors.strength(check, timber))
  spec share = exact(lane, room, timber, spacing)
  claim if beam.own_weight(timber) is some(weight) and strength >= 1 {
    demand = 1000 * side.factor * (factors.pascals(check, room) * spacing + weight)
    share >= 0
      and (side.factor >= 1 or share == 0)
      and strength * (side.divisor * (share - 1))
        < side.span * demand
        <= strength * (side.divisor * share)
  } else {
    share == unknown
  }

  factors.make_the_ratio(check, room, timber, spacing)
}
