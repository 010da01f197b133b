// Works out a recipe's period from those of its parts.

// How a recipe varies along one axis.
pub type Rhythm = flat | repeats(F64) | irregular

pub type Period = Int where 1 <= it <= 1 << 53

// How many repeats of a length such as 7.5 are tried, in looking for a whole number of units.
const max_multiple = 1000

pub fn Rhythm.length(self) -> F64? {
  if self is :repeats(length) { length } else { none }
}

pub fn Rhythm.stretched(self, factor: F64) -> Rhythm {
  if self is :repeats(length) { :repeats(length * factor) } else { self }
}

// The rhythm of anything that's made from two recipes.
pub fn Rhythm.joined(self, other: Rhythm) -> Rhythm {
  match (self, other) {
    (:flat, _) => other
    (_, :flat) => self
    (:repeats(a), :repeats(b)) =>
      common_multiple(a, b).map(length => Rhythm.repeats(length)) else :irregular
    (:irregular, _) | (_, :irregular) => :irregular
  }
}

// The shortest whole number of units after which it repeats.
pub fn Rhythm.period(self) -> Period? {
  length = try @length()
  nearly_whole(length * try whole_multiplier(length))
}

fn common_multiple(a: F64, b: F64) -> F64? {
  if nearly_whole(a) is some(x) and nearly_whole(b) is some(y) { return F64(x / x.gcd(y)) * F64(y) }
  (shorter, longer) = (min(a, b), max(a, b))
  longer * try whole_multiplier(longer / shorter)
}

// The least whole number that makes `x` whole when it multiplies it.
fn whole_multiplier(x: F64) -> F64? {
  for multiplier in 1..=max_multiple {
    if nearly_whole(x * F64(multiplier)) is not none { return F64(multiplier) }
  }

  none
}

// Allows for rounding, by which 50 * 1.1 isn't quite 55.
fn nearly_whole(x: F64) -> Period? {
  if (x - x.round()).abs() > 1e-14 * x { return none }
  x.round().to_int(1, 1 << 53)
}
