// Works out a recipe's period from those of its parts.

// How a recipe varies along one axis.
pub type Rhythm = flat | repeats(Length) | irregular

pub type Period = Int where 1 <= it <= 1 << 53

// Noises are fitted to the `rounded` length. The period comes from the `exact` one, since a long
// length's float no longer shows which fraction it was. A length `is_approximate` if that fraction,
// or one that it came from, was only found to be near a float.
pub data Length { rounded: F64, exact: Exactly, is_approximate: Bool = false }

// A length is `:unknown` after a stretch such as the square root of 2, which another may undo. It's
// `:too_large` once a term of its fraction has passed 2^53. But a factor such as 2^-60 that doesn't
// fit in the fraction is kept beside it, as the power in `:scaled`, until another undoes it.
pub type Exactly = fraction(Fraction) | scaled(Fraction, Power) | unknown | too_large

// A power of two. One that's past this range would take any length out of a float's range.
pub type Power = Int where -2048 <= it <= 2048

pub data Fraction { numerator: Period, denominator: Period }

// How many repeats of a length such as 7.5 are tried, in looking for a whole number of units.
const max_multiple = 1000

// The part of a length that's put down to rounding, by which 50 * 1.1 isn't quite 55.
pub const tolerance = 1e-14

// An approximate period may be off by the tolerance, which in a longer one would leave a cliff.
pub const max_approximate_period = 100_000_000

pub fn Rhythm.with_period(period: Period) -> Rhythm { :repeats(Length.whole(period)) }

pub fn Rhythm.length(self) -> Length? {
  if self is :repeats(length) { length } else { none }
}

pub fn Rhythm.stretched(self, factor: F64) -> Rhythm {
  if self is :repeats(length) { :repeats(length.stretched(factor)) } else { self }
}

// The rhythm of anything that's made from two recipes.
pub fn Rhythm.joined(self, other: Rhythm) -> Rhythm {
  // Two periods give their least common multiple, unless that's too long to be a period.
  claim if @period() is some(a) and other.period() is some(b) {
    if @is_exact() and other.is_exact() {
      result.period() == Period.of(a / a.gcd(b) * b)
        and (result.period() is none or result.is_exact())
    } else if a / a.gcd(b) * b <= max_approximate_period {
      result.period() == Period.of(a / a.gcd(b) * b) and not result.is_exact()
    } else {
      result.period() is none
    }
  }

  // A field is wrapped at its period, which would tear a part that hadn't come round by then.
  claim if result.period() is some(both) and @period() is some(a) and other.period() is some(b) {
    both % a == 0 and both % b == 0
  }

  claim if self is :irregular or other is :irregular { result.period() is none }

  match (self, other) {
    (:flat, _) => other
    (_, :flat) => self
    (:repeats(a), :repeats(b)) => :repeats(a.common_multiple(b) else return :irregular)
    (:irregular, _) | (_, :irregular) => :irregular
  }
}

// The shortest whole number of units after which it repeats.
pub fn Rhythm.period(self) -> Period? {
  :repeats(Length { exact: :fraction(length), .. }) = self else return none
  if length.denominator <= max_multiple { length.numerator } else { none }
}

pub spec fn Rhythm.is_exact(self) -> Bool { self is :repeats(length) and length.is_exact() }

pub fn Length.whole(period: Period) -> Length {
  Length { rounded: F64(period), exact: :fraction(Fraction { numerator: period, denominator: 1 }) }
}

// Says whether this is the longer one, by more than rounding, once it's been stretched.
pub fn Length.is_longer(self, than: Length, stretch: F64) -> Bool {
  ratio = @rounded * stretch / than.rounded
  if (ratio - 1.0).abs() > tolerance { return ratio > 1.0 }

  // Very long lengths, such as 2^50 + 1 and 2^50, can be this close with no rounding at all.
  (@stretched(stretch).exact, than.exact) is (:fraction(a), :fraction(b))
    and i128(a.numerator) * b.denominator > i128(b.numerator) * a.denominator
}

fn Length.stretched(self, factor: F64) -> Length {
  rounded = @rounded * factor
  exact = @exact.stretched(factor)
  if exact is not :unknown { return Length { ..self, rounded, exact } }
  approximate(rounded, guess(rounded))
}

fn Length.common_multiple(self, other: Length) -> Length? {
  estimate = estimate_common_multiple(@rounded, other.rounded)
  exact: Exactly = match (@exact, other.exact) {
    (:too_large, _) | (_, :too_large) => :too_large
    (:fraction(a), :fraction(b)) => a.common_multiple(b)
    else => guess(try estimate)
  }

  // Octaves are fitted to the estimate, so its last bits are part of a seed's values. It's only
  // replaced if it's missing or wrong.
  rounded = match (exact, estimate) {
    (:fraction(length), some(x)) if (x - length.rounded()).abs() <= 1e-12 * x => x
    (:fraction(length), _) => length.rounded()
    else => try estimate
  }

  if @is_exact() and other.is_exact() {
    Length { rounded, exact }
  } else {
    approximate(rounded, exact)
  }
}

fn Length.is_exact(self) -> Bool { @exact is :fraction(_) and not @is_approximate }

// A length that counts as a `nearby` fraction, unless that would give it too long a period.
fn approximate(rounded: F64, nearby: Exactly) -> Length {
  is_too_long = nearby is :fraction(length) and length.numerator > max_approximate_period
  Length { rounded, exact: if is_too_long { :unknown } else { nearby }, is_approximate: true }
}

pub fn Exactly.of_factor(factor: F64) -> Exactly { Length.whole(1).exact.stretched(factor) }

// The fraction, and the power of two that it's multiplied by.
pub fn Exactly.parts(self) -> (Fraction, Power)? {
  match self {
    :fraction(length) => (length, 0)
    :scaled(length, power) => (length, power)
    :unknown | :too_large => none
  }
}

// The exact factors are the simple fractions and the powers of two.
fn Exactly.stretched(self, factor: F64) -> Exactly {
  (length, power) = @parts() else return self
  if guess(factor) is :fraction(ratio) and ratio.rounded() == factor {
    :fraction(stretched) = length.times(ratio) else return :too_large
    return stretched.doubled(power)
  }

  (mantissa, exponent) = factor.frexp()
  if mantissa != 0.5 { return :unknown }
  length.doubled(Power.of(power + exponent - 1) else return :too_large)
}

// Multiplies by 2 to this power.
fn Fraction.doubled(self, power: Power) -> Exactly {
  step = if power < 0 {
    Fraction { numerator: 1, denominator: 2 }
  } else {
    Fraction { numerator: 2, denominator: 1 }
  }

  var length = self
  for _ in 0..power.abs() {
    :fraction(next) = length.times(step) else return :scaled(self, power)
    length = next
  }

  :fraction(length)
}

fn Fraction.rounded(self) -> F64 { F64(@numerator) / F64(@denominator) }

fn Fraction.times(self, other: Fraction) -> Exactly {
  (a, b) = (@numerator.gcd(other.denominator), other.numerator.gcd(@denominator))
  numerator = product(@numerator / a, other.numerator / b) else return :too_large
  denominator = product(@denominator / b, other.denominator / a) else return :too_large
  :fraction(Fraction { numerator, denominator })
}

fn Fraction.common_multiple(self, other: Fraction) -> Exactly {
  shared = @numerator.gcd(other.numerator)
  numerator = product(@numerator / shared, other.numerator) else return :too_large
  :fraction(Fraction { numerator, denominator: @denominator.gcd(other.denominator) })
}

fn product(a: Int, b: Int) -> Period? { Period.of(try a.checked_mul(b)) }

fn estimate_common_multiple(a: F64, b: F64) -> F64? {
  if nearly_whole(a) is some(x) and nearly_whole(b) is some(y) { return F64(x / x.gcd(y)) * F64(y) }
  (shorter, longer) = (min(a, b), max(a, b))
  :fraction(ratio) = guess(longer / shorter) else return none
  longer * F64(ratio.denominator)
}

// The simplest fraction that could have been rounded to `x`.
fn guess(x: F64) -> Exactly {
  for denominator in 1..=max_multiple {
    if nearly_whole(x * F64(denominator)) is some(numerator) {
      return :fraction(Fraction { numerator, denominator })
    }
  }

  :unknown
}

fn nearly_whole(x: F64) -> Period? {
  if (x - x.round()).abs() > tolerance * x { return none }
  x.round().to_int(1, 1 << 53)
}
