// Turns inside repeats, and repeats inside turns.
import noise { Period, Recipe }
import random
import ./helpers { any_axes, any_recipe, between, gives, hills, moved, seam, somewhere }

fn block() -> Recipe<3> { hills<3>(0.7).repeating_axes([4, 6, 9]) }

test "a turn keeps the periods that still lie along an axis, with no jump at their seams" {
  (level, height) = (noise.constant<3>(1.0), noise.coordinate<3>(2))
  cases: List<(Recipe<3>, [Int?; 3])> = [
    (block().turned(0.0), [4, 6, 9]),
    (block().turned(90.0), [6, 4, 9]),
    (block().turned(-180.0), [4, 6, 9]),
    (block().turned(-450.0, 2, 0), [9, 6, 4]),
    (block().turned(90.0).plus(block()), [12, 12, 9]),
    (block().turned(90.0).octaves(3, lacunarity: 1.7), [6, 4, 9]),
    (block().turned(270.0).stretched_axes([0.5, 2.0, 1.0]), [3, 8, 9]),
    (block().minus(height).turned(90.0, 1, 2), [4, none, 6]),
    (block().turned(30.0), [none, none, 9]),
    (block().turned(1e-300), [none, none, 9]),
    (block().turned(90.0.nextafter(91.0)), [none, none, 9]),
    (block().turned(45.0, 2, 1).octaves(3, lacunarity: 1.7), [4, none, none]),
    (block().turned(30.0).turned(-30.0), [none, none, 9]),
    (block().warped(block().turned(30.0), 0.3), [none, none, 9]),
    (block().plus(level.turned(30.0)).octaves(2), [4, 6, 9]),
    (block().plus(height.turned(30.0)).octaves(2), [4, 6, none]),
    (block().plus(height.turned(30.0, 1, 2)).octaves(2), [4, none, none]),
    (hills<3>(0.7).turned(30.0).repeating_axes([none, none, 5]), [none, none, 5]),
    (hills<3>(0.7).plus(level.turned(30.0)).repeating(5), [5, 5, 5]),
    (hills<3>(0.7).turned(90.0).repeating_axes([5, none, none]), [5, none, none]),
  ]

  for (recipe, expected) in cases {
    field = recipe.field(1)
    for axis in 0..3 {
      expect field.period(axis) == expected[axis]
      period = expected[axis] else continue
      var at = [-3.0, 2.0, 7.0]
      expect field.sample(moved(at, axis, F64(period))) == field.sample(at)
      at[axis] = seam(period)
      expect (field.value(moved(at, axis, -1e-11)) - field.value(at)).abs() < 1e-9
    }
  }
}

test "a repeat around a slant is refused" {
  expect hills<3>(0.7).turned(30.0).repeating(8).field(1) fails :cannot_repeat(0)
  expect block().turned(45.0).repeating_axes([none, 8, 8]).field(1) fails :cannot_repeat(1)
  bent = hills<3>(0.7).warped(hills<3>(0.7).turned(1.0, 1, 2), 0.3)
  expect bent.repeating(8).field(1) fails :cannot_repeat(1)

  // The slant makes it vary along axis 1 too.
  ramp = noise.coordinate<3>(0).turned(30.0)
  expect ramp.repeating_axes([none, 8, none]).field(1) fails :cannot_repeat(1)
}

test "a refusal names the axis as its repeat does" {
  x = noise.coordinate<3>(0)
  expect x.turned(90.0).repeating_axes([8, none, 8]).field(1) succeeds
  expect x.turned(90.0).repeating(8).field(1) fails :cannot_repeat(1)
  expect x.repeating(8).turned(90.0).field(1) fails :cannot_repeat(0)
  slanted = hills<3>(0.7).turned(30.0).turned(90.0, 0, 2)
  expect slanted.repeating_axes([8, none, none]).field(1) succeeds
  expect slanted.repeating_axes([8, none, 8]).field(1) fails :cannot_repeat(2)
}

// Stretches, shifts and repeats a recipe after some quarter turns, and then does the same before.
fn check_either_order<n>(edit rng: random.Rng) {
  recipe = any_recipe<n>(edit rng, rng.below(4), can_repeat: true)
  (first, second) = any_axes<n>(edit rng)
  quarters = rng.below(4)
  var factors = [1.0; n], periods: [Period?; n] = [none; n], to = somewhere<n>(edit rng, 10.0)
  for axis in 0..n {
    factors[axis] = between(edit rng, 0.5, 4.0)
    if rng.below(4) > 0 { periods[axis] = 1 + rng.below(20) }
  }

  turned = recipe.turned(90.0 * F64(quarters), first, second)
  after = turned.stretched_axes(factors).shifted(to).repeating_axes(periods).field(1)
  for _ in 0..quarters {
    factors.swap(first, second)
    periods.swap(first, second)
    to.swap(first, second)
    to[second] = -to[second]
  }

  tile = recipe.stretched_axes(factors).shifted(to).repeating_axes(periods)
  before = tile.turned(90.0 * F64(quarters), first, second).field(1)
  at = somewhere<n>(edit rng, 50.0)
  expect after.sample(at) == before.sample(at)
  for axis in 0..n { expect after.period(axis) == before.period(axis) }
}

test "a repeat around a right angle fits the pattern as one inside it would" (seed: Int) {
  var rng = random.new(seed)
  check_either_order<2>(edit rng)
  check_either_order<3>(edit rng)
  check_either_order<4>(edit rng)
}

test "two slants aren't a right angle" {
  plane = noise.gradient<2>()
  expect plane.turned(30.0).turned(60.0).repeating(256).field(42) fails :cannot_repeat(0)
  field = plane.turned(90.0).repeating(256).field(42)
  expect field.period(0) == 256 and field.period(1) == 256
  expect gives(field, [10.0, 25.5], 0.340496)
}
