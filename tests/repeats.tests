import noise
import random
import ./helpers { any_recipe, moved, somewhere }

fn check_seams<n>(seed: Int) {
  var rng = random.new(seed)
  period = 1 + rng.below(20)
  recipe = any_recipe<n>(edit rng, rng.below(4), can_repeat: true)

  // Two sizes of one noise are equal at their origin, where their `min` has a real crease. So the
  // origin is moved off the seam.
  field = recipe.shifted(somewhere<n>(edit rng, 5.0)).repeating(period).field(seed)
  for axis in 0..n {
    var at = somewhere<n>(edit rng, 50.0)
    expect (field.value(moved(at, axis, F64(period))) - field.value(at)).abs() < 1e-9
    at[axis] = 0.0
    (before, after) = (field.sample(moved(at, axis, -1e-11)), field.sample(moved(at, axis, 1e-11)))
    expect (before.value - after.value).abs() < 1e-7
    expect (before.slope[axis] - after.slope[axis]).abs() < 1e-5
  }
}

test "any recipe can repeat, with no seam in its values or its slopes" (seed: Int) {
  check_seams<1>(seed)
  check_seams<2>(seed)
  check_seams<3>(seed)
  check_seams<4>(seed)
}

test "a noise is resized to the nearest size that fits" {
  hills = noise.gradient<1>()
  (size, fitted) = each((30.0, 100.0 / 3.0), (28.0, 25.0), (25.0, 25.0), (5000.0, 100.0))
  tile = hills.stretched(size).repeating(100).field(3)
  exact = hills.stretched(fitted).repeating(100).field(3)
  expect (tile.value([2.0]) - exact.value([2.0])).abs() < 1e-12
  expect tile.value([2.0]) != tile.value([52.0])
}

test "a repeat inside a longer one is resized to fit" {
  field = noise.gradient<1>().repeating(7).repeating(24).field(3)
  expect (field.value([1.5]) - field.value([9.5])).abs() < 1e-12
}

test "an axis with no period doesn't repeat, and may use its coordinate" {
  ground = noise.gradient<2>().minus(noise.coordinate<2>(1).scaled(0.01))
  field = ground.repeating_axes([8, none]).field(1)
  expect (field.value([0.5, 0.5]) - field.value([8.5, 0.5])).abs() < 1e-12
  expect (field.value([0.5, 0.5]) - field.value([0.5, 8.5]) - 0.08).abs() > 1e-3
  expect ground.repeating(8).field(1) fails :cannot_repeat(1)
}

test "a period with more cells than a float can count is refused" {
  expect noise.gradient<1>().repeating(1 << 53).field(0) succeeds
  expect noise.gradient<1>().stretched(0.5).repeating(1 << 53).field(0) fails :out_of_range
}
