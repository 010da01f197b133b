// A repeat matches itself, has no seam, and keeps its pattern when it's resized.
import noise { Recipe }
import random
import ./helpers { any_recipe, between, gives, inside, moved, seam, somewhere }

fn check_seams<n>(seed: Int) {
  var rng = random.new(seed)
  period = 1 + rng.below(20)
  recipe = any_recipe<n>(edit rng, rng.below(4), can_repeat: true)

  // Two sizes of one noise are equal at their origin, where their `min` has a real crease. So the
  // origin is moved off the seam.
  field = recipe.shifted(somewhere<n>(edit rng, 5.0)).repeating(period).field(seed)
  for axis in 0..n {
    var at = somewhere<n>(edit rng, 50.0)
    expect (field.value(moved(at, axis, F64(period))) - field.value(at)).abs() < 1e-9
    at[axis] = seam(period)
    (before, after) = (field.sample(moved(at, axis, -1e-11)), field.sample(moved(at, axis, 1e-11)))
    expect (before.value - after.value).abs() < 1e-7
    expect (before.slope[axis] - after.slope[axis]).abs() < 1e-5
  }
}

test "any recipe can repeat, with no seam in its values or its slopes" (seed: Int) {
  check_seams<1>(seed)
  check_seams<2>(seed)
  check_seams<3>(seed)
  check_seams<4>(seed)
}

test "a noise is resized to the nearest size that fits" {
  hills = noise.gradient<1>()
  (size, fitted) = each((30.0, 100.0 / 3.0), (28.0, 25.0), (25.0, 25.0), (5000.0, 100.0))
  tile = hills.stretched(size).repeating(100).field(3)
  exact = hills.stretched(fitted).repeating(100).field(3)
  expect (tile.value([2.0]) - exact.value([2.0])).abs() < 1e-12
  expect tile.value([2.0]) != tile.value([52.0])
}

test "hills are flatter in a tile of one cell, and have their full height in one of two" {
  hills = noise.gradient<2>().stretched(200.0)
  expect gives(hills.repeating(256).field(42), [10.0, 25.5], 0.073411)
  expect gives(hills.repeating(300).field(42), [10.0, 25.5], 0.757213)
  expect 0.25 < highest(hills.repeating(256)) < 0.3
  expect 0.25 < highest(hills.repeating(299)) < 0.3
  expect highest(hills.repeating(300)) > 0.85
}

// The furthest from 0 that 200 seeds get, on a grid that's 300 wide.
fn highest(recipe: Recipe<2>) -> F64 {
  var most = 0.0
  for seed in 0..200 {
    field = recipe.field(seed)
    for x in 0..300 by 15 {
      for y in 0..300 by 15 { most = max(most, field.value([F64(x), F64(y)]).abs()) }
    }
  }

  most
}

test "an axis with no period doesn't repeat, and may use its coordinate" {
  ground = noise.gradient<2>().minus(noise.coordinate<2>(1).scaled(0.01))
  field = ground.repeating_axes([8, none]).field(1)
  expect (field.value([0.5, 0.5]) - field.value([8.5, 0.5])).abs() < 1e-12
  expect (field.value([0.5, 0.5]) - field.value([0.5, 8.5]) - 0.08).abs() > 1e-3
  expect ground.repeating(8).field(1) fails :cannot_repeat(1)
}

fn check_exact<n>(seed: Int) {
  var rng = random.new(seed)
  period = 1 + rng.below(1000)
  field = any_recipe<n>(edit rng, rng.below(4), can_repeat: true).repeating(period).field(seed)
  var at = somewhere<n>(edit rng, [2000.0, 1e15][rng.below(2)])
  for axis in 0..n { at[axis] = at[axis].floor() }
  for axis in 0..n {
    expect field.period(axis) == period
    for distance in [F64(period), F64(-1000 * period)] {
      expect field.value(moved(at, axis, distance)).bits() == field.value(at).bits()
      expect field.sample(moved(at, axis, distance)) == field.sample(at)
    }
  }
}

test "whole-number positions a period apart match exactly" (seed: Int) {
  check_exact<1>(seed)
  check_exact<2>(seed)
  check_exact<3>(seed)
  check_exact<4>(seed)
}

test "bounds hold across a seam, and stay close there" (seed: Int) {
  var rng = random.new(seed)
  field = any_recipe<3>(edit rng, 2, can_repeat: true).repeating(10).field(seed)
  for reach in [0.0, 1e-15, 1e-6, 0.2, 8.0, 25.0] {
    (low, high) = ([5.0 - reach, -5.0 - reach, -1e-20], [5.0 + reach, -5.0, reach])
    bounds = field.bounds(low, high)
    for _ in 0..8 { expect bounds.has(field.value(inside(edit rng, low, high))) }
    if reach <= 1e-6 { expect bounds.high - bounds.low < 0.01 }
  }
}

test "a long period costs no precision just below 0" {
  field = noise.gradient<1>().repeating(1 << 50).field(1)
  expect field.value([-0.3]) != field.value([-0.300001])
}

test "a stretched tile is the same tile, even if its period was two and a half cells" {
  tile = noise.gradient<1>().stretched(40.0).repeating(100)
  (small, large) = (tile.field(1), tile.stretched(2.3).field(1))
  expect (large.value([69.0]) - small.value([30.0])).abs() < 1e-11
}

test "a stretched tile is the same tile, even with so many cells that a rounding would lose one" {
  hills = noise.gradient<1>()
  tiles = hills.repeating(4_203_881_371_027_850).plus(hills.repeating(16_357_040_023))
  resized = tiles.stretched(2.5).octaves(1)
  expect (resized.field(1).value([-25.0]) - tiles.field(1).value([-10.0])).abs() < 1e-11
}

// Round sizes and periods often leave a count of cells or of repeats exactly between two numbers.
fn check_resizing<n>(edit rng: random.Rng) {
  inner = any_recipe<n>(edit rng, rng.below(4), can_repeat: true)
  period = 1 + rng.below(30)
  tile = inner.stretched(F64(1 + rng.below(20)) / 2.0).repeating(period)

  // A tile is resized by a stretch, and by being fitted into a longer repeat.
  factor = between(edit rng, 0.1, 10.0)
  longer = 10 * period + rng.below(period / 2 + 1) / 2
  cases = [
    (tile.stretched(factor), factor),
    (tile.octaves(1).stretched(factor), factor),
    (tile.repeating(longer), F64(longer) / F64(10 * period)),
  ]

  at = somewhere<n>(edit rng, 20.0)
  expected = tile.field(1).value(at)
  for (resized, scale) in cases {
    var there = copy at
    for axis in 0..n { there[axis] *= scale }
    expect (resized.field(1).value(there) - expected).abs() < 1e-8
  }
}

test "resizing any tile keeps its pattern" (seed: Int) {
  var rng = random.new(seed)
  for _ in 0..5 {
    check_resizing<1>(edit rng)
    check_resizing<2>(edit rng)
    check_resizing<3>(edit rng)
    check_resizing<4>(edit rng)
  }
}
