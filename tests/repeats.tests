import noise { Recipe }
import random
import ./helpers { any_recipe, gives, inside, moved, seam, somewhere, tile }

fn check_seams<n>(seed: Int) {
  var rng = random.new(seed)
  period = 1 + rng.below(20)
  recipe = any_recipe<n>(edit rng, rng.below(4), can_repeat: true)

  // Two sizes of one noise are equal at their origin, where their `min` has a real crease. So the
  // origin is moved off the seam.
  field = recipe.shifted(somewhere<n>(edit rng, 5.0)).repeating(period).field(seed)
  for axis in 0..n {
    var at = somewhere<n>(edit rng, 50.0)
    expect (field.value(moved(at, axis, F64(period))) - field.value(at)).abs() < 1e-9
    at[axis] = seam(period)
    (before, after) = (field.sample(moved(at, axis, -1e-11)), field.sample(moved(at, axis, 1e-11)))
    expect (before.value - after.value).abs() < 1e-7
    expect (before.slope[axis] - after.slope[axis]).abs() < 1e-5
  }
}

test "any recipe can repeat, with no seam in its values or its slopes" (seed: Int) {
  check_seams<1>(seed)
  check_seams<2>(seed)
  check_seams<3>(seed)
  check_seams<4>(seed)
}

test "a noise is resized to the nearest size that fits" {
  hills = noise.gradient<1>()
  (size, fitted) = each((30.0, 100.0 / 3.0), (28.0, 25.0), (25.0, 25.0), (5000.0, 100.0))
  tile = hills.stretched(size).repeating(100).field(3)
  exact = hills.stretched(fitted).repeating(100).field(3)
  expect (tile.value([2.0]) - exact.value([2.0])).abs() < 1e-12
  expect tile.value([2.0]) != tile.value([52.0])
}

test "hills are flatter in a tile of one cell, and have their full height in one of two" {
  hills = noise.gradient<2>().stretched(200.0)
  expect gives(hills.repeating(256).field(42), [10.0, 25.5], 0.073411)
  expect gives(hills.repeating(300).field(42), [10.0, 25.5], 0.757213)
  expect 0.25 < highest(hills.repeating(256)) < 0.3
  expect 0.25 < highest(hills.repeating(299)) < 0.3
  expect highest(hills.repeating(300)) > 0.85
}

// The furthest from 0 that 200 seeds get, on a grid that's 300 wide.
fn highest(recipe: Recipe<2>) -> F64 {
  var most = 0.0
  for seed in 0..200 {
    field = recipe.field(seed)
    for x in 0..300 by 15 {
      for y in 0..300 by 15 { most = max(most, field.value([F64(x), F64(y)]).abs()) }
    }
  }

  most
}

test "a repeat inside a longer one is resized to fit" {
  field = noise.gradient<1>().repeating(7).repeating(24).field(3)
  expect (field.value([1.5]) - field.value([9.5])).abs() < 1e-12
}

test "an axis with no period doesn't repeat, and may use its coordinate" {
  ground = noise.gradient<2>().minus(noise.coordinate<2>(1).scaled(0.01))
  field = ground.repeating_axes([8, none]).field(1)
  expect (field.value([0.5, 0.5]) - field.value([8.5, 0.5])).abs() < 1e-12
  expect (field.value([0.5, 0.5]) - field.value([0.5, 8.5]) - 0.08).abs() > 1e-3
  expect ground.repeating(8).field(1) fails :cannot_repeat(1)
}

test "tiles whose common period is too long to report can still have octaves" {
  var tiles = noise.constant<1>(0.0)
  for period in [1009, 1013, 1019, 1021, 1031, 1033] {
    tiles = tiles.plus(noise.gradient<1>().repeating(period))
  }

  expect tiles.field(0).period(0) is none
  expect tiles.octaves(5).field(0) succeeds
}

// Tiles of any lengths, which are stretched and combined in up to `depth` nested steps.
fn any_layered_tiles(edit rng: random.Rng, depth: Int) -> Recipe<2> {
  if depth == 0 {
    return noise.gradient<2>().repeating(1 + rng.below(1 << rng.below(54)))
  }

  inner = any_layered_tiles(edit rng, depth - 1)
  other = any_layered_tiles(edit rng, rng.below(depth))
  match rng.below(5) {
    0 => inner.stretched(F64(1 + rng.below(30)) / 10.0)
    1 => inner.octaves(2)
    2 => inner.warped(other, 0.3)
    else => inner.plus(other)
  }
}

test "whatever their common period, tiles take octaves and keep their shapes" (seed: Int) {
  var rng = random.new(seed)
  for _ in 0..10 {
    tiles = any_layered_tiles(edit rng, 1 + rng.below(4))
    detailed = tiles.octaves(1 + rng.below(8), gain: 1e-9)
    expect detailed.field(seed) succeeds
    at = somewhere<2>(edit rng, 50.0)
    expect (detailed.field(seed).value(at) - tiles.field(seed).value(at)).abs() < 1e-6
  }
}

fn check_exact<n>(seed: Int) {
  var rng = random.new(seed)
  period = 1 + rng.below(1000)
  field = any_recipe<n>(edit rng, rng.below(4), can_repeat: true).repeating(period).field(seed)
  var at = somewhere<n>(edit rng, [2000.0, 1e15][rng.below(2)])
  for axis in 0..n { at[axis] = at[axis].floor() }
  for axis in 0..n {
    expect field.period(axis) == period
    for distance in [F64(period), F64(-1000 * period)] {
      expect field.value(moved(at, axis, distance)).bits() == field.value(at).bits()
      expect field.sample(moved(at, axis, distance)) == field.sample(at)
    }
  }
}

test "whole-number positions a period apart match exactly" (seed: Int) {
  check_exact<1>(seed)
  check_exact<2>(seed)
  check_exact<3>(seed)
  check_exact<4>(seed)
}

// A tile whose noise had to be resized to fit.
fn refitted(period: Int) -> Recipe<1> { tile(period, width: 0.7) }

test "a recipe that's made of repeating ones repeats exactly too" {
  root = 2.0.sqrt()
  cases: List<(Recipe<1>, Int?)> = [
    (refitted(16).shifted([0.1]).abs().scaled(3.0).reseeded(1), 16),
    (refitted(16).stretched(3.0), 48),
    (refitted(50).stretched(1.1), 55),
    (refitted(5).stretched(1.5), 15),
    (refitted(10).stretched(0.25).stretched(4.0), 10),
    (refitted(10).octaves(5, lacunarity: 2.137), 10),
    (refitted(12).plus(refitted(8)), 24),
    (refitted(1009).plus(refitted(1013)), 1009 * 1013),
    (refitted(5).stretched(1.5).max(refitted(5)), 15),
    (refitted(6).warped(refitted(4), 0.3), 12),
    (refitted(6).warped(noise.gradient<1>(), 0.3), none),
    (refitted(6).plus(noise.coordinate<1>(0)), none),
    (refitted(6).stretched(root), none),
    (refitted(6).stretched(root).plus(refitted(4).stretched(root)).stretched(root), 24),
    (refitted(20_000).stretched(1.0001), 20_002),
    (refitted(7).stretched(1.0 / 1000.0), 7),
    (refitted(2).stretched(1.0 / 1001.0), none),
    (refitted(1009).stretched(0.5).plus(refitted(1013)), 1009 * 1013),
    (refitted(1 << 50).stretched(0.1), 1 << 49),
    (refitted(1 << 50).plus(refitted(1).stretched(1.5)), 3 << 50),
    (refitted(((1 << 53) + 1) / 3).stretched(3.0), none),
    (noise.constant<1>(1.0).minus(refitted(6)), 6),
    (refitted(6).stretched(1.0 + 1e-13), none),
    (refitted(1009).stretched(1e8 / 1009.0), 100_000_000),
    (refitted(1009).stretched(1e12 / 1009.0), none),
    (refitted(1 << 50).plus(refitted(1).stretched(1.5)).stretched(1.0 / 1024.0), 3 << 40),
    (refitted(1 << 40).plus(refitted((1 << 40) - 1)), none),
  ]

  for (recipe, expected) in cases {
    field = recipe.field(1)
    expect field.period(0) == expected
    period = expected else continue
    for x in -20..20 {
      expect field.value([F64(x)]).bits() == field.value([F64(x + period)]).bits()
    }
  }
}

test "each axis gets its period from the parts that vary along it" {
  (hills, still) = (noise.gradient<3>(), noise.constant<3>(0.0))
  (block, height) = (hills.repeating_axes([4, 6, 9]), noise.coordinate<3>(1))
  cases: List<(Recipe<3>, [Int?; 3])> = [
    (block.minus(height), [4, none, 9]),
    (height.minus(block), [4, none, 9]),
    (height.warped(block, 1.0), [4, none, 9]),
    (block.warped_axes([height, still, still]), [4, none, 9]),
    (block.warped_axes([still, hills.repeating(5), hills.repeating(3)]), [60, 30, 45]),
    (block.warped_axes([still, still, hills]), [none, none, none]),
    (hills.repeating_axes([2, none, none]).repeating_axes([none, none, 5]), [2, none, 5]),
  ]

  for (recipe, expected) in cases {
    for axis in 0..3 { expect recipe.field(1).period(axis) == expected[axis] }
  }
}

// A wrong period would still match exactly, but would leave a jump where positions are wrapped.
test "any recipe is continuous at its seam, whatever period it's found to have" (seed: Int) {
  var rng = random.new(seed)
  (a, b) = (any_recipe<2>(edit rng, 2, true), any_recipe<2>(edit rng, 2, true))
  (p, q) = (1 + rng.below(9), 1 + rng.below(9))
  stretched = b.repeating(q).stretched(F64(1 + rng.below(30)) / 10.0)
  field = a.repeating(p).octaves(2, lacunarity: 1.9).warped(stretched, 0.5).field(seed)
  x = seam(field.period(0) else panic("both parts repeat"))
  expect (field.value([x - 1e-11, 0.3]) - field.value([x + 1e-11, 0.3])).abs() < 1e-7
}

test "bounds hold across a seam, and stay close there" (seed: Int) {
  var rng = random.new(seed)
  field = any_recipe<3>(edit rng, 2, can_repeat: true).repeating(10).field(seed)
  for reach in [0.0, 1e-15, 1e-6, 0.2, 8.0, 25.0] {
    (low, high) = ([5.0 - reach, -5.0 - reach, -1e-20], [5.0 + reach, -5.0, reach])
    bounds = field.bounds(low, high)
    for _ in 0..8 { expect bounds.has(field.value(inside(edit rng, low, high))) }
    if reach <= 1e-6 { expect bounds.high - bounds.low < 0.01 }
  }
}

test "a long period costs no precision just below 0" {
  field = noise.gradient<1>().repeating(1 << 50).field(1)
  expect field.value([-0.3]) != field.value([-0.300001])
}
