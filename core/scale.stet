// Lengths and factors. A float alone can't tell what period a long length has, or whether a count
// such as 2.5 is a tie. So the fraction that each float stands for is kept beside it.
//
// A length's fraction and a factor's have different limits, and users' values depend on both.
// - A length's becomes a period, so `stretched` and `common_multiple` lose it once a term passes
//   2^53. If a factor isn't exact, they look for a fraction that's near the length.
// - A factor's only settles ties, so `times` and `over` keep it for as long as the odd parts of its
//   terms fit in an Int. They never look for a nearby one.
import ./fraction { Fraction, Term, max_whole, tolerance }

// Noises are fitted to the `rounded` number, and periods and ties come from the `exact` one.
pub data Scale { rounded: F64, exact: Exactly }

// What's known of the number that a float stands for.
// - `:fraction` is that very number.
// - `:near` is a fraction that was only found to be near a float, or that came from one that was.
// - `:unknown` follows a factor such as the square root of 2, which another may undo.
// - `:too_large` is a length that has passed its limit, and is lost for good.
// - `:not_sought` is a factor whose fraction nothing has a use for. It may well have one.
pub type Exactly = fraction(Fraction) | near(Fraction) | unknown | too_large | not_sought

// A period from a nearby fraction may be off by the tolerance, which in a longer one would leave a
// cliff.
pub const max_approximate_period = 100_000_000

// Below this, the tolerance is far less than a whole count, so it can stand in for a fraction in
// telling a tie.
const max_approximate_tie = 100_000_000.0

pub const one = Scale.whole(1)

pub fn Scale.whole(number: Term) -> Scale {
  Scale { rounded: F64(number), exact: :fraction(Fraction { numerator: number }) }
}

pub fn Scale.of_factor(factor: F64) -> Scale {
  ratio = fraction.of_factor(factor) else return Scale { rounded: factor, exact: :unknown }
  Scale { rounded: factor, exact: :fraction(ratio) }
}

// The product of two factors.
pub fn Scale.times(self, other: Scale) -> Scale {
  Scale { rounded: @rounded * other.rounded, exact: @exact.times(other.exact) }
}

// The quotient of two factors.
pub fn Scale.over(self, other: Scale) -> Scale {
  Scale { rounded: @rounded / other.rounded, exact: @exact.times(other.exact.inverse()) }
}

fn Exactly.inverse(self) -> Exactly {
  if self is :fraction(ratio) { :fraction(ratio.inverse()) } else { self }
}

fn Exactly.times(self, other: Exactly) -> Exactly {
  if self is :not_sought or other is :not_sought { return :not_sought }
  (some(a), some(b)) = (@with_odd_terms(), other.with_odd_terms()) else return :unknown
  :fraction(fraction.product([a, b]) else return :unknown)
}

fn Exactly.with_odd_terms(self) -> Fraction? {
  if self is :fraction(exact) { exact.with_odd_terms() } else { none }
}

// The whole number that's nearest to how often `units`, each of size `unit`, go into this length.
// A tie is rounded up.
pub fn Scale.count(self, units: Scale, unit: Scale) -> F64 {
  count = @rounded / (units.rounded * unit.rounded)
  if @exact.with_odd_terms() is some(a)
      and units.exact.with_odd_terms() is some(b)
      and unit.exact.with_odd_terms() is some(c) {
    return match fraction.product([a, b.inverse(), c.inverse()]) {
      some(Fraction { numerator, denominator: 1, power: -1 }) => F64(numerator / 2 + 1)
      else => count.round()
    }
  }

  tie = count.floor() + 0.5
  is_tie = tie < max_approximate_tie and (count - tie).abs() <= tolerance * tie
  if is_tie { tie + 0.5 } else { count.round() }
}

// Says whether this length is shorter, by more than rounding, than `units` of size `unit`.
pub fn Scale.is_shorter(self, units: Scale, unit: Scale) -> Bool {
  ratio = units.rounded * unit.rounded / @rounded
  if (ratio - 1.0).abs() > tolerance { return ratio > 1.0 }

  // Very long lengths, such as 2^50 and 2^50 + 1, can be this close with no rounding at all. The
  // unit counts as one stretch by its float, so 1.1 times 1.1 isn't exact here, and pi times 1 / pi
  // is. Its own fraction would say the opposite, which would change those recipes' values.
  @plain_fraction() is some(length)
    and units.stretched(unit.rounded).plain_fraction() is some(other)
    and length.is_less(than: other)
}

// A length's fraction, whether exact or near, unless it has a power of two that doesn't fit in it.
pub fn Scale.plain_fraction(self) -> Fraction? {
  if @exact is :fraction(length) | :near(length) and length.power == 0 { length } else { none }
}

pub fn Scale.is_exact(self) -> Bool { @exact is :fraction(length) and length.power == 0 }

// A length after a stretch.
pub fn Scale.stretched(self, factor: F64) -> Scale {
  rounded = @rounded * factor
  if @exact is :too_large { return lost(rounded) }
  :fraction(length) | :near(length) = @exact else return approximate(rounded)
  ratio = fraction.of_factor(factor) else return approximate(rounded)
  product = within_limit(fraction.product([length, ratio])) else return lost(rounded)

  // A power that doesn't fit in the terms is kept beside them, until another stretch undoes it.
  kept = product.without_power() else product
  Scale { rounded, exact: if @exact is :near(_) { :near(kept) } else { :fraction(kept) } }
}

// The shortest length that two others both go into, if one can be found.
pub fn Scale.common_multiple(self, other: Scale) -> Scale? {
  estimate = estimate_common_multiple(@rounded, other.rounded)
  if @exact is :too_large or other.exact is :too_large { return lost(try estimate) }
  (some(a), some(b)) =
    (@plain_fraction(), other.plain_fraction()) else return approximate(try estimate)
  both = within_limit(a.common_multiple(b)) else return lost(try estimate)

  // Octaves are fitted to the estimate, so its last bits are part of a seed's values. It's only
  // replaced if it's missing or wrong.
  rounded = if estimate is some(x) and (x - both.rounded()).abs() <= 1e-12 * x {
    x
  } else {
    both.rounded()
  }

  are_exact = @is_exact() and other.is_exact()
  Scale { rounded, exact: if are_exact { :fraction(both) } else { nearly(both) } }
}

fn estimate_common_multiple(a: F64, b: F64) -> F64? {
  if fraction.nearly_whole(a) is some(x) and fraction.nearly_whole(b) is some(y) {
    return F64(x / x.gcd(y)) * F64(y)
  }

  (shorter, longer) = (min(a, b), max(a, b))
  ratio = try fraction.near(longer / shorter)
  longer * F64(ratio.denominator)
}

fn within_limit(length: Fraction?) -> Fraction? {
  found = try length
  if found.numerator <= max_whole and found.denominator <= max_whole { found } else { none }
}

fn lost(rounded: F64) -> Scale { Scale { rounded, exact: :too_large } }

// A length that's only known by its float.
fn approximate(rounded: F64) -> Scale {
  length = fraction.near(rounded) else return Scale { rounded, exact: :unknown }
  Scale { rounded, exact: nearly(length) }
}

// A length counts as a nearby fraction, unless that would give it too long a period.
fn nearly(length: Fraction) -> Exactly {
  if length.numerator <= max_approximate_period { :near(length) } else { :unknown }
}
