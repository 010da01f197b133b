// Counts how often one length goes into another. A quotient of floats can land on either side of a
// tie such as 2.5, so the fraction that each float stands for is kept beside it.
import ./periods { Exactly, Length, Power, max_approximate_period, tolerance }

// A length or a factor. It's `exact` if all that it came from were, and its terms fit.
pub data Scale { rounded: F64, exact: Ratio? }

// A fraction in its lowest terms, times 2 to a power. Both terms are odd.
data Ratio { numerator: Term, denominator: Term, power: Power }

type Term = Int where it >= 1

pub const one = Scale { rounded: 1.0, exact: Ratio { numerator: 1, denominator: 1, power: 0 } }

// A factor is exact just when it would keep a period exact.
pub fn Scale.of_factor(factor: F64) -> Scale {
  Scale { rounded: factor, exact: Ratio.of(Exactly.of_factor(factor)) }
}

pub fn Scale.of_length(length: Length) -> Scale {
  exact = if length.is_approximate { none } else { Ratio.of(length.exact) }
  Scale { rounded: length.rounded, exact }
}

pub fn Scale.times(self, other: Scale) -> Scale {
  Scale { rounded: @rounded * other.rounded, exact: product([@exact, other.exact]) }
}

pub fn Scale.over(self, other: Scale) -> Scale {
  Scale { rounded: @rounded / other.rounded, exact: product([@exact, other.inverse()]) }
}

// The whole number that's nearest to how often `units`, each of size `unit`, go into this length.
// A tie is rounded up.
pub fn Scale.count(self, units: Scale, unit: Scale) -> F64 {
  count = @rounded / (units.rounded * unit.rounded)
  if @exact is none or units.exact is none or unit.exact is none {
    // The limit keeps the tolerance far below a whole count.
    tie = count.floor() + 0.5
    is_tie = tie < F64(max_approximate_period) and (count - tie).abs() <= tolerance * tie
    return if is_tie { tie + 0.5 } else { count.round() }
  }

  match product([@exact, units.inverse(), unit.inverse()]) {
    some(Ratio { numerator, denominator: 1, power: -1 }) => F64(numerator / 2 + 1)
    else => count.round()
  }
}

fn Scale.inverse(self) -> Ratio? {
  Ratio { numerator, denominator, power } = try @exact
  Ratio { numerator: denominator, denominator: numerator, power: -power }
}

fn Ratio.of(exact: Exactly) -> Ratio? {
  (fraction, power) = try exact.parts()
  (up, down) = (fraction.numerator.trailing_zeros(), fraction.denominator.trailing_zeros())
  Ratio {
    numerator: fraction.numerator >> up,
    denominator: fraction.denominator >> down,
    power: try Power.of(power + up - down),
  }
}

// Cancels before it multiplies, so a term only overflows if the answer's does.
fn product<n>(factors: [Ratio?; n]) -> Ratio? {
  var tops: [Term; n] = [1; n], bottoms: [Term; n] = [1; n], power = 0
  for i, factor in factors {
    ratio = try factor
    (tops[i], bottoms[i]) = (ratio.numerator, ratio.denominator)
    power += ratio.power
  }

  for edit top in tops {
    for edit bottom in bottoms {
      shared = top.gcd(bottom)
      (top, bottom) = (top / shared, bottom / shared)
    }
  }

  Ratio {
    numerator: try product_of_terms(tops),
    denominator: try product_of_terms(bottoms),
    power: try Power.of(power),
  }
}

fn product_of_terms(terms: [Term]) -> Term? {
  var total: Term = 1
  for term in terms { total = try total.checked_mul(term) }
  total
}
