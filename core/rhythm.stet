// How a recipe varies along one axis, and the period that gives it.
import ./scale { Scale, max_approximate_period }

pub type Rhythm = flat | repeats(Scale) | irregular

pub type Period = Int where 1 <= it <= 1 << 53

// How many repeats of a length such as 7.5 are tried, in looking for a whole number of units.
const max_multiple = 1000

pub fn Rhythm.with_period(period: Period) -> Rhythm { :repeats(Scale.whole(period)) }

pub fn Rhythm.length(self) -> Scale? {
  if self is :repeats(length) { length } else { none }
}

pub fn Rhythm.stretched(self, factor: F64) -> Rhythm {
  if self is :repeats(length) { :repeats(length.stretched(factor)) } else { self }
}

// The rhythm of anything that's made from two recipes.
pub fn Rhythm.joined(self, other: Rhythm) -> Rhythm {
  // Two periods give their least common multiple, unless that's too long to be a period.
  claim if @period() is some(a) and other.period() is some(b) {
    if @is_exact() and other.is_exact() {
      result.period() == Period.of(a / a.gcd(b) * b)
        and (result.period() is none or result.is_exact())
    } else if a / a.gcd(b) * b <= max_approximate_period {
      result.period() == Period.of(a / a.gcd(b) * b) and not result.is_exact()
    } else {
      result.period() is none
    }
  }

  // A field is wrapped at its period, which would tear a part that hadn't come round by then.
  claim if result.period() is some(both) and @period() is some(a) and other.period() is some(b) {
    both % a == 0 and both % b == 0
  }

  claim if self is :irregular or other is :irregular { result.period() is none }

  match (self, other) {
    (:flat, _) => other
    (_, :flat) => self
    (:repeats(a), :repeats(b)) => :repeats(a.common_multiple(b) else return :irregular)
    (:irregular, _) | (_, :irregular) => :irregular
  }
}

// The shortest whole number of units after which it repeats.
pub fn Rhythm.period(self) -> Period? {
  :repeats(length) = self else return none
  units = try length.plain_fraction()
  if units.denominator <= max_multiple { Period.of(units.numerator) } else { none }
}

pub spec fn Rhythm.is_exact(self) -> Bool { self is :repeats(length) and length.is_exact() }
