// Compares the periods of stretched and combined repeats with a model that has no floats. It keeps
// a length as the power of each prime in it, so 7.5 is 3 * 5 / 2.
import noise { Period, Recipe }
import random
import ./helpers { between, moved, seam, somewhere }

const primes = [2, 3, 5, 7, 11, 1009, 1013]

type Powers = [Int; 7]

// A recipe, and the length after which it repeats along each axis, if it does. None of its repeats
// has more than `cells` cells in it, which is the product of all the sizes that it was built with.
data Modeled<n> { recipe: Recipe<n>, lengths: [Powers?; n], cells: F64 }

// The product of the positive powers, or with a `sign` of -1 of the negative ones. It's none if
// that's over 2^53.
fn product(powers: Powers, sign: Int) -> Period? {
  var total: Period = 1
  for i, prime in primes {
    for _ in 0..sign * powers[i] { total = try Period.of(total * prime) }
  }

  total
}

fn expected_period(length: Powers?) -> Period? {
  powers = try length
  repeats = try product(powers, -1)
  if repeats <= 1000 { product(powers, 1) } else { none }
}

// A period that has once passed 2^53 is gone for good.
fn modeled<n>(take recipe: Recipe<n>, lengths: [Powers?; n], cells: F64) -> Modeled<n> {
  var kept = lengths
  for axis in 0..n {
    if lengths[axis] is some(powers) and product(powers, 1) is none { kept[axis] = none }
  }

  Modeled { recipe, lengths: kept, cells }
}

// A product of up to `most` primes.
fn any_whole(edit rng: random.Rng, most: Int) -> Powers {
  var powers = [0; 7]
  for _ in 0..rng.below(most + 1) {
    prime = rng.below(7)
    powers[prime] += 1
    if product(powers, 1) is none { powers[prime] -= 1 }
  }

  powers
}

fn repeated<n>(edit rng: random.Rng, inner: Modeled<n>, most: Int) -> Modeled<n> {
  var periods: [Period?; n] = [none; n], lengths = inner.lengths
  for axis in 0..n {
    if rng.below(12) == 0 { continue }
    powers = any_whole(edit rng, most)
    (periods[axis], lengths[axis]) = (product(powers, 1), powers)
  }

  longest = periods.filter_map(period => period).max() else 1
  modeled(inner.recipe.repeating_axes(periods), lengths, inner.cells * F64(longest))
}

fn stretched<n>(edit rng: random.Rng, inner: Modeled<n>) -> Modeled<n> {
  var factors = [1.0; n], lengths = inner.lengths
  for axis in 0..n {
    (up, down, further) = (rng.below(5), rng.below(5), rng.below(3))
    factors[axis] = F64(2 * primes[up]) / F64(primes[down] * primes[further])
    if edit lengths[axis] is some(powers) {
      for (prime, change) in [(0, 1), (up, 1), (down, -1), (further, -1)] {
        powers[prime] += change
      }
    }
  }

  modeled(inner.recipe.stretched_axes(factors), lengths, inner.cells * 22.0 * 55.0)
}

fn least_common_multiple(a: Powers?, b: Powers?) -> Powers? {
  var powers = try a
  for i, power in try b { powers[i] = max(powers[i], power) }
  powers
}

fn combined<n>(edit rng: random.Rng, a: Modeled<n>, b: Modeled<n>) -> Modeled<n> {
  var lengths = a.lengths
  for axis in 0..n {
    lengths[axis] = least_common_multiple(a.lengths[axis], b.lengths[axis])
  }

  recipe = match rng.below(6) {
    0 => a.recipe.plus(b.recipe)
    1 => a.recipe.minus(b.recipe)
    2 => a.recipe.times(b.recipe)
    3 => a.recipe.min(b.recipe)
    4 => a.recipe.max(b.recipe)
    else => a.recipe.warped(b.recipe, 0.3)
  }

  modeled(recipe, lengths, a.cells * b.cells)
}

// Takes a step that leaves the periods alone.
fn with_same_periods<n>(edit rng: random.Rng, inner: Modeled<n>) -> Modeled<n> {
  recipe = match rng.below(5) {
    0 => inner.recipe.ridged().clamped(-0.9, 0.9)
    1 => inner.recipe.scaled(3.0).zigzag()
    2 => inner.recipe.shifted(somewhere<n>(edit rng, 10.0))
    3 => inner.recipe.reseeded(1)
    else => inner.recipe.octaves(2, lacunarity: between(edit rng, 0.5, 2.5))
  }

  modeled(recipe, inner.lengths, inner.cells * 3.0)
}

// Each period that's written in the recipe is a product of up to `most` primes.
fn any_repeat<n>(edit rng: random.Rng, depth: Int, most: Int) -> Modeled<n> {
  if depth == 0 {
    start = if rng.below(4) == 0 { noise.cellular<n>() } else { noise.gradient<n>() }
    return repeated(edit rng, modeled(start.stretched(1.3), [none; n], 1.0), most)
  }

  inner = any_repeat<n>(edit rng, depth - 1, most)
  match rng.below(9) {
    0..=2 => stretched(edit rng, inner)
    3..=5 => {
      other = any_repeat<n>(edit rng, rng.below(depth), most)
      combined(edit rng, inner, other)
    }
    6 => repeated(edit rng, inner, most)
    else => with_same_periods(edit rng, inner)
  }
}

fn check_periods<n>(edit rng: random.Rng, most: Int) {
  Modeled { recipe, lengths, cells } = any_repeat<n>(edit rng, 1 + rng.below(4), most)
  field = recipe.field(rng.below(100)) catch problem {
    expect problem == :out_of_range and cells > F64(1 << 53)
    return
  }

  for axis in 0..n {
    expect field.period(axis) == expected_period(lengths[axis])
    period = field.period(axis) else continue
    var at = somewhere<n>(edit rng, 50.0)
    at[axis] = -F64(rng.below(period))
    expect field.value(moved(at, axis, F64(period))).bits() == field.value(at).bits()

    // The pattern itself has to repeat too, or it would jump where positions are wrapped. A float
    // can only get close to that seam if it isn't too many cells from the origin.
    if cells > 1e12 { continue }
    at[axis] = seam(period)

    // The step is a few roundings long, since nested repeats can squeeze a cell to under 1e-8.
    step = 1e-15 * F64(period)
    (before, after) = (field.sample(moved(at, axis, -step)), field.sample(at))
    steepness = 1.0 + max(before.slope[axis].abs(), after.slope[axis].abs())

    // Each noise rounds its own count of cells, even where the slopes of two noises cancel.
    rounding = 1e-15 * cells
    expect (before.value - after.value).abs() < (100.0 * step + 1e-11) * steepness + rounding
  }
}

test "stretched and combined repeats have the period that exact arithmetic gives" (seed: Int) {
  var rng = random.new(seed)
  for most in [1, 2, 3, 3, 3, 20, 20] {
    check_periods<1>(edit rng, most)
    check_periods<2>(edit rng, most)
    check_periods<3>(edit rng, most)
    check_periods<4>(edit rng, most)
  }
}
