// The periods of stretched and combined repeats.
import noise { Period, Recipe }
import random
import ./helpers { any_recipe, between, moved, seam, somewhere, tile }

const primes = [2, 3, 5, 7, 11, 1009, 1013]

// The model has no floats. It keeps a length as the power of each prime in it, so 7.5 is 3 * 5 / 2.
type Powers = [Int; 7]

// A recipe, and the length after which it repeats along each axis, if it does. None of its repeats
// has more than `cells` cells in it, which is the product of all the sizes that it was built with.
data Modeled<n> { recipe: Recipe<n>, lengths: [Powers?; n], cells: F64 }

// The product of the positive powers, or with a `sign` of -1 of the negative ones. It's none if
// that's over 2^53.
fn product(powers: Powers, sign: Int) -> Period? {
  var total: Period = 1
  for i, prime in primes {
    for _ in 0..sign * powers[i] { total = try Period.of(total * prime) }
  }

  total
}

fn expected_period(length: Powers?) -> Period? {
  powers = try length
  repeats = try product(powers, -1)
  if repeats <= 1000 { product(powers, 1) } else { none }
}

// A period that has once passed 2^53 is gone for good.
fn modeled<n>(take recipe: Recipe<n>, lengths: [Powers?; n], cells: F64) -> Modeled<n> {
  var kept = lengths
  for axis in 0..n {
    if lengths[axis] is some(powers) and product(powers, 1) is none { kept[axis] = none }
  }

  Modeled { recipe, lengths: kept, cells }
}

// A product of up to `most` primes.
fn any_whole(edit rng: random.Rng, most: Int) -> Powers {
  var powers = [0; 7]
  for _ in 0..rng.below(most + 1) {
    prime = rng.below(7)
    powers[prime] += 1
    if product(powers, 1) is none { powers[prime] -= 1 }
  }

  powers
}

fn repeated<n>(edit rng: random.Rng, inner: Modeled<n>, most: Int) -> Modeled<n> {
  var periods: [Period?; n] = [none; n], lengths = inner.lengths
  for axis in 0..n {
    if rng.below(12) == 0 { continue }
    powers = any_whole(edit rng, most)
    (periods[axis], lengths[axis]) = (product(powers, 1), powers)
  }

  longest = periods.filter_map(period => period).max() else 1
  modeled(inner.recipe.repeating_axes(periods), lengths, inner.cells * F64(longest))
}

fn stretched<n>(edit rng: random.Rng, inner: Modeled<n>) -> Modeled<n> {
  var factors = [1.0; n], lengths = inner.lengths
  for axis in 0..n {
    (up, down, further) = (rng.below(5), rng.below(5), rng.below(3))
    factors[axis] = F64(2 * primes[up]) / F64(primes[down] * primes[further])
    if edit lengths[axis] is some(powers) {
      for (prime, change) in [(0, 1), (up, 1), (down, -1), (further, -1)] {
        powers[prime] += change
      }
    }
  }

  modeled(inner.recipe.stretched_axes(factors), lengths, inner.cells * 22.0 * 55.0)
}

fn least_common_multiple(a: Powers?, b: Powers?) -> Powers? {
  var powers = try a
  for i, power in try b { powers[i] = max(powers[i], power) }
  powers
}

fn combined<n>(edit rng: random.Rng, a: Modeled<n>, b: Modeled<n>) -> Modeled<n> {
  var lengths = a.lengths
  for axis in 0..n {
    lengths[axis] = least_common_multiple(a.lengths[axis], b.lengths[axis])
  }

  recipe = match rng.below(6) {
    0 => a.recipe.plus(b.recipe)
    1 => a.recipe.minus(b.recipe)
    2 => a.recipe.times(b.recipe)
    3 => a.recipe.min(b.recipe)
    4 => a.recipe.max(b.recipe)
    else => a.recipe.warped(b.recipe, 0.3)
  }

  modeled(recipe, lengths, a.cells * b.cells)
}

// Takes a step that leaves the periods alone.
fn with_same_periods<n>(edit rng: random.Rng, inner: Modeled<n>) -> Modeled<n> {
  recipe = match rng.below(5) {
    0 => inner.recipe.ridged().clamped(-0.9, 0.9)
    1 => inner.recipe.scaled(3.0).zigzag()
    2 => inner.recipe.shifted(somewhere<n>(edit rng, 10.0))
    3 => inner.recipe.reseeded(1)
    else => inner.recipe.octaves(2, lacunarity: between(edit rng, 0.5, 2.5))
  }

  modeled(recipe, inner.lengths, inner.cells * 3.0)
}

// Each period that's written in the recipe is a product of up to `most` primes.
fn any_repeat<n>(edit rng: random.Rng, depth: Int, most: Int) -> Modeled<n> {
  if depth == 0 {
    start = if rng.below(4) == 0 { noise.cellular<n>() } else { noise.gradient<n>() }
    return repeated(edit rng, modeled(start.stretched(1.3), [none; n], 1.0), most)
  }

  inner = any_repeat<n>(edit rng, depth - 1, most)
  match rng.below(9) {
    0..=2 => stretched(edit rng, inner)
    3..=5 => {
      other = any_repeat<n>(edit rng, rng.below(depth), most)
      combined(edit rng, inner, other)
    }
    6 => repeated(edit rng, inner, most)
    else => with_same_periods(edit rng, inner)
  }
}

fn check_periods<n>(edit rng: random.Rng, most: Int) {
  Modeled { recipe, lengths, cells } = any_repeat<n>(edit rng, 1 + rng.below(4), most)
  field = recipe.field(rng.below(100)) catch problem {
    expect problem == :out_of_range and cells > F64(1 << 53)
    return
  }

  for axis in 0..n {
    expect field.period(axis) == expected_period(lengths[axis])
    period = field.period(axis) else continue
    var at = somewhere<n>(edit rng, 50.0)
    at[axis] = -F64(rng.below(period))
    expect field.value(moved(at, axis, F64(period))).bits() == field.value(at).bits()

    // The pattern itself has to repeat too, or it would jump where positions are wrapped. A float
    // can only get close to that seam if it isn't too many cells from the origin.
    if cells > 1e12 { continue }
    at[axis] = seam(period)

    // The step is a few roundings long, since nested repeats can squeeze a cell to under 1e-8.
    step = 1e-15 * F64(period)
    (before, after) = (field.sample(moved(at, axis, -step)), field.sample(at))
    steepness = 1.0 + max(before.slope[axis].abs(), after.slope[axis].abs())

    // Each noise rounds its own count of cells, even where the slopes of two noises cancel.
    rounding = 1e-15 * cells
    expect (before.value - after.value).abs() < (100.0 * step + 1e-11) * steepness + rounding
  }
}

test "stretched and combined repeats have the period that exact arithmetic gives" (seed: Int) {
  var rng = random.new(seed)
  for most in [1, 2, 3, 3, 3, 20, 20] {
    check_periods<1>(edit rng, most)
    check_periods<2>(edit rng, most)
    check_periods<3>(edit rng, most)
    check_periods<4>(edit rng, most)
  }
}

// A tile whose noise had to be resized to fit.
fn refitted(period: Int) -> Recipe<1> { tile(period, width: 0.7) }

test "a recipe that's made of repeating ones has their period, and repeats exactly" {
  root = 2.0.sqrt()
  cases: List<(Recipe<1>, Int?)> = [
    (refitted(16).shifted([0.1]).abs().scaled(3.0).reseeded(1), 16),
    (refitted(16).stretched(3.0), 48),
    (refitted(50).stretched(1.1), 55),
    (refitted(5).stretched(1.5), 15),
    (refitted(10).stretched(0.25).stretched(4.0), 10),
    (refitted(10).octaves(5, lacunarity: 2.137), 10),
    (refitted(12).plus(refitted(8)), 24),
    (refitted(1009).plus(refitted(1013)), 1009 * 1013),
    (refitted(5).stretched(1.5).max(refitted(5)), 15),
    (refitted(6).warped(refitted(4), 0.3), 12),
    (refitted(6).warped(noise.gradient<1>(), 0.3), none),
    (refitted(6).plus(noise.coordinate<1>(0)), none),
    (refitted(6).stretched(root), none),
    (refitted(6).stretched(root).plus(refitted(4).stretched(root)).stretched(root), 24),
    (refitted(20_000).stretched(1.0001), 20_002),
    (refitted(7).stretched(1.0 / 1000.0), 7),
    (refitted(2).stretched(1.0 / 1001.0), none),
    (refitted(1009).stretched(0.5).plus(refitted(1013)), 1009 * 1013),
    (refitted(1 << 50).stretched(0.1), 1 << 49),
    (refitted(1 << 50).plus(refitted(1).stretched(1.5)), 3 << 50),
    (refitted(((1 << 53) + 1) / 3).stretched(3.0), none),
    (noise.constant<1>(1.0).minus(refitted(6)), 6),
    (refitted(6).stretched(1.0 + 1e-13), none),
    (refitted(1009).stretched(1e8 / 1009.0), 100_000_000),
    (refitted(1009).stretched(1e12 / 1009.0), none),
    (refitted(1 << 50).plus(refitted(1).stretched(1.5)).stretched(1.0 / 1024.0), 3 << 40),
    (refitted(1 << 40).plus(refitted((1 << 40) - 1)), none),
  ]

  for (recipe, expected) in cases {
    field = recipe.field(1)
    expect field.period(0) == expected
    period = expected else continue
    for x in -20..20 {
      expect field.value([F64(x)]).bits() == field.value([F64(x + period)]).bits()
    }
  }
}

test "each axis gets its period from the parts that vary along it" {
  (hills, still) = (noise.gradient<3>(), noise.constant<3>(0.0))
  (block, height) = (hills.repeating_axes([4, 6, 9]), noise.coordinate<3>(1))
  cases: List<(Recipe<3>, [Int?; 3])> = [
    (block.minus(height), [4, none, 9]),
    (height.minus(block), [4, none, 9]),
    (height.warped(block, 1.0), [4, none, 9]),
    (block.warped_axes([height, still, still]), [4, none, 9]),
    (block.warped_axes([still, hills.repeating(5), hills.repeating(3)]), [60, 30, 45]),
    (block.warped_axes([still, still, hills]), [none, none, none]),
    (hills.repeating_axes([2, none, none]).repeating_axes([none, none, 5]), [2, none, 5]),
  ]

  for (recipe, expected) in cases {
    for axis in 0..3 { expect recipe.field(1).period(axis) == expected[axis] }
  }
}

// A wrong period would still match exactly, but would leave a jump where positions are wrapped.
test "any recipe is continuous at its seam, whatever period it's found to have" (seed: Int) {
  var rng = random.new(seed)
  (a, b) = (any_recipe<2>(edit rng, 2, true), any_recipe<2>(edit rng, 2, true))
  (p, q) = (1 + rng.below(9), 1 + rng.below(9))
  stretched = b.repeating(q).stretched(F64(1 + rng.below(30)) / 10.0)
  field = a.repeating(p).octaves(2, lacunarity: 1.9).warped(stretched, 0.5).field(seed)
  x = seam(field.period(0) else panic("both parts repeat"))
  expect (field.value([x - 1e-11, 0.3]) - field.value([x + 1e-11, 0.3])).abs() < 1e-7
}
