// Lemmas that carry a comparison of whole numbers over to floats. The prover does that by itself
// only for what fits an Int, so a longer product is cut in two.

pub spec fn is_near(found: F64, ideal: F64, tolerance: F64) -> Bool {
  (found - ideal).abs() <= tolerance * ideal
}

pub proof fn near_twice(first: F64, second: F64, third: F64) {
  require 1e-40 <= first <= 1e50, 1e-40 <= second <= 1e50, 1e-40 <= third <= 1e50
  require is_near(first, second, 3e-15), is_near(second, third, 5e-15)
  claim is_near(first, third, 1e-14)
}

const base = 1_000_000_000_000_000_000

type Digit = Int where 0 <= it <= base
type Factor = Int where 0 <= it <= 4 * base

proof fn product_is_near(a: Digit, b: Factor, high: Factor, low: Digit) {
  require a >= 1, b >= 1, a * b == high * base + low
  claim is_near(F64(a) * F64(b), F64(high) * 1e18 + F64(low), 1e-15)
}

pub proof fn products_compare(a: Digit, b: Factor, c: Digit, d: Factor) {
  require a * b <= c * d
  claim F64(a) * F64(b) <= F64(c) * F64(d) * (1.0 + 1e-14)

  if a >= 1 and b >= 1 {
    cut_products_compare(a, b, a * b / base, a * b % base, c, d, c * d / base, c * d % base)
  }
}

proof fn cut_products_compare(
  a: Digit,
  b: Factor,
  high: Factor,
  low: Digit,
  c: Digit,
  d: Factor,
  other_high: Factor,
  other_low: Digit,
) {
  require a >= 1, b >= 1, a * b == high * base + low
  require c >= 1, d >= 1, c * d == other_high * base + other_low
  require high * base + low <= other_high * base + other_low
  claim F64(a) * F64(b) <= F64(c) * F64(d) * (1.0 + 1e-14)

  // Each product is near the sum of its halves, and those can be compared.
  product_is_near(a, b, high, low)
  product_is_near(c, d, other_high, other_low)
}
