// The terms that the claims in noise.stet use, and the laws about repeats. A user's own claims can
// use them too.
part of noise

// Says that this recipe's fields have this period along an axis, whatever their seed.
pub spec fn Recipe.has_period<n>(self, axis: Int, period: Period) -> Bool {
  require 0 <= axis < n

  periodic.has_period(@step, axis, period)
}

// Says also that the period doesn't rest on a length that was only near to a fraction, as one is
// after a stretch by 1.0001.
pub spec fn Recipe.has_exact_period<n>(self, axis: Int, period: Period) -> Bool {
  require 0 <= axis < n

  @has_period(axis, period) and periodic.is_exact(@step, axis)
}

// Says that wherever `other` has a period, this has the same one, which is exact if that is.
pub spec fn Recipe.has_periods_of<n>(self, other: Recipe<n>) -> Bool {
  every axis in 0..n, period: Period {
    (if other.has_period(axis, period) { @has_period(axis, period) })
      and (if other.has_exact_period(axis, period) { @has_exact_period(axis, period) })
  }
}

// Says that where `a` and `b` both have a period, this has their least common multiple, unless
// that's over 100,000,000. If both are exact, so is this, and it may be up to 2^53.
pub spec fn Recipe.has_common_periods_of<n>(self, a: Recipe<n>, b: Recipe<n>) -> Bool {
  every axis in 0..n, p: Period, q: Period {
    if a.has_period(axis, p)
        and b.has_period(axis, q)
        and Period.of(p / p.gcd(q) * q) is some(both) {
      if a.has_exact_period(axis, p) and b.has_exact_period(axis, q) {
        @has_exact_period(axis, both)
      } else {
        both > 100_000_000 or @has_period(axis, both)
      }
    }
  }
}

pub spec fn is_inside<n>(at: [F64; n], low: [F64; n], high: [F64; n]) -> Bool {
  every axis in 0..n { low[axis] <= at[axis] <= high[axis] }
}

// Says that along each axis, two positions are the same, or are whole numbers that are a whole
// number of that axis's periods apart.
pub spec fn are_periods_apart<n>(a: [F64; n], b: [F64; n], periods: [Period?; n]) -> Bool {
  is_position(a) and is_position(b) and every axis in 0..n {
    identical(a[axis], b[axis])
      or (periods[axis] is some(period) and tiling.are_periods_apart(a[axis], b[axis], period))
  }
}

// Says that two positions have the identical value and slope.
pub spec fn Field.matches_at<n>(self, a: [F64; n], b: [F64; n]) -> Bool {
  require 1 <= n <= 4, is_position(a), is_position(b)

  (if @value(a) returns x and @value(b) returns y { identical(x, y) })
    and (if @sample(a) returns x and @sample(b) returns y { identical(x, y) })
}

// Two positions match exactly if, along each axis, they're the same or are whole numbers that are a
// whole number of periods apart.
pub proof fn repeats_exactly<n>(field: Field<n>, a: [F64; n], b: [F64; n]) {
  require 1 <= n <= 4, are_periods_apart(a, b, field.tiling.periods)
  claim field.matches_at(a, b)

  tiling.repeats(field.tiling, a, b)
}

// The same, starting from the recipe. Whatever the recipe and the seed, `repeating` makes positions
// match exactly if they're a whole number of that very period apart.
pub proof fn repeating_is_exact<n>(
  recipe: Recipe<n>,
  period: Period,
  seed: Int,
  a: [F64; n],
  b: [F64; n],
) {
  require 1 <= n <= 4, are_periods_apart(a, b, [period; n])
  claim if recipe.repeating(period).field(seed) returns field { field.matches_at(a, b) }

  if recipe.repeating(period).field(seed) returns field { repeats_exactly(field, a, b) }
}

// So does `repeating_axes`, along each axis that it's given a period for.
pub proof fn repeating_axes_is_exact<n>(
  recipe: Recipe<n>,
  periods: [Period?; n],
  seed: Int,
  a: [F64; n],
  b: [F64; n],
) {
  require 1 <= n <= 4, are_periods_apart(a, b, periods)
  claim if recipe.repeating_axes(periods).field(seed) returns field { field.matches_at(a, b) }

  if recipe.repeating_axes(periods).field(seed) returns field { repeats_exactly(field, a, b) }
}
