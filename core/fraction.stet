// Fractions, and how to find the one that a float stands for.

// `numerator / denominator`, times 2 to a `power`. That holds a factor such as 2^-60, which would
// be too large for a term.
pub data Fraction { numerator: Term, denominator: Term = 1, power: Power = 0 }

pub type Term = Int where it >= 1

// A power of two that's past this range would take any length out of a float's range. An i16 keeps
// a Scale small, since each step of a plan copies several on the stack.
type Power = i16 where -2048 <= it <= 2048

// Past this, a float can't hold every whole number.
pub const max_whole = 1 << 53

// The part of a number that's put down to rounding, by which 50 * 1.1 isn't quite 55.
pub const tolerance = 1e-14

// The largest denominator that a float is taken to stand for.
const max_denominator = 1000

// The fraction that an exact factor stands for. Those are the simple fractions and the powers of
// two.
pub fn of_factor(factor: F64) -> Fraction? {
  if near(factor) is some(simple) and simple.rounded() == factor { return simple }
  (mantissa, exponent) = factor.frexp()
  if mantissa != 0.5 { return none }
  Fraction { numerator: 1, power: try Power.of(exponent - 1) }
}

// The simplest fraction that could have been rounded to `x`. Finding it takes a search.
pub fn near(x: F64) -> Fraction? {
  for denominator in 1..=max_denominator {
    if nearly_whole(x * F64(denominator)) is some(numerator) {
      return Fraction { numerator, denominator }
    }
  }

  none
}

pub fn nearly_whole(x: F64) -> Term? {
  if (x - x.round()).abs() > tolerance * x { return none }
  x.round().to_int(1, max_whole)
}

// The float of a fraction that has no power.
pub fn Fraction.rounded(self) -> F64 { F64(@numerator) / F64(@denominator) }

// Compares two fractions that have no power.
pub fn Fraction.is_less(self, than: Fraction) -> Bool {
  i128(@numerator) * than.denominator < i128(than.numerator) * @denominator
}

// The least common multiple of two fractions that have no power.
pub fn Fraction.common_multiple(self, other: Fraction) -> Fraction? {
  shared = @numerator.gcd(other.numerator)
  numerator = try (@numerator / shared).checked_mul(other.numerator)
  Fraction { numerator, denominator: @denominator.gcd(other.denominator) }
}

pub fn Fraction.inverse(self) -> Fraction {
  Fraction { numerator: @denominator, denominator: @numerator, power: -@power }
}

// Cancels each factor against the others before it multiplies, so a term only overflows if the
// answer's does. One that's `near` a float may not be in its lowest terms, and is left so, since
// its numerator is a period that users see.
pub fn product<n>(factors: [Fraction; n]) -> Fraction? {
  var rest = factors
  for i in 0..n {
    for j in 0..n {
      if i == j or rest[i].numerator == 1 or rest[j].denominator == 1 { continue }
      shared = rest[i].numerator.gcd(rest[j].denominator)
      rest[i].numerator /= shared
      rest[j].denominator /= shared
    }
  }

  var numerator: Term = 1, denominator: Term = 1, power = 0
  for factor in rest {
    numerator = try numerator.checked_mul(factor.numerator)
    denominator = try denominator.checked_mul(factor.denominator)
    power += factor.power
  }

  Fraction { numerator, denominator, power: try Power.of(power) }
}

// The same number, with every two moved out of its terms and into its power.
pub fn Fraction.with_odd_terms(self) -> Fraction? {
  (up, down) = (@numerator.trailing_zeros(), @denominator.trailing_zeros())
  power = try Power.of(Int(@power) + up - down)
  Fraction { numerator: @numerator >> up, denominator: @denominator >> down, power }
}

// The same number, with its power moved into its terms. Returns none if one would pass `max_whole`.
pub fn Fraction.without_power(self) -> Fraction? {
  var (grown, shrunk): (Term, Term) = if @power < 0 {
    (@denominator, @numerator)
  } else {
    (@numerator, @denominator)
  }

  for _ in 0..Int(@power).abs() {
    if shrunk % 2 == 0 {
      shrunk /= 2
    } else if grown <= max_whole / 2 {
      grown *= 2
    } else {
      return none
    }
  }

  doubled = Fraction { numerator: grown, denominator: shrunk }
  if @power < 0 { doubled.inverse() } else { doubled }
}
