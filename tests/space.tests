import noise
import random
import ./helpers { any_recipe, between, gives, somewhere }

test "stretches and shifts apply in the order that they're written" (seed: Int) {
  base = noise.gradient<2>().plus(noise.cellular<2>()).plus(noise.coordinate<2>(1))
  var rng = random.new(seed)
  [x, y] = somewhere<2>(edit rng, 100.0)
  cases = [
    (base.stretched(10.0), [10.0 * x, 10.0 * y]),
    (base.stretched_axes([0.5, 3.0]), [0.5 * x, 3.0 * y]),
    (base.shifted([1.5, -7.0]), [x + 1.5, y - 7.0]),
    (base.shifted([1.5, -7.0]).stretched(3.0), [3.0 * (x + 1.5), 3.0 * (y - 7.0)]),
    (base.stretched(3.0).shifted([1.5, -7.0]), [3.0 * x + 1.5, 3.0 * y - 7.0]),
  ]

  expected = base.field(seed).value([x, y])
  for (recipe, at) in cases {
    expect (recipe.field(seed).value(at) - expected).abs() < 1e-11
  }
}

test "a stretched tile is the same tile, even if its period was two and a half cells" {
  tile = noise.gradient<1>().stretched(40.0).repeating(100)
  (small, large) = (tile.field(1), tile.stretched(2.3).field(1))
  expect (large.value([69.0]) - small.value([30.0])).abs() < 1e-11
}

test "so it is if its period has so many cells that a rounding would lose one" {
  hills = noise.gradient<1>()
  tiles = hills.repeating(4_203_881_371_027_850).plus(hills.repeating(16_357_040_023))
  resized = tiles.stretched(2.5).octaves(1)
  expect (resized.field(1).value([-25.0]) - tiles.field(1).value([-10.0])).abs() < 1e-11
}

// Round sizes and periods often leave a count of cells or of repeats exactly between two numbers.
fn check_resizing<n>(edit rng: random.Rng) {
  inner = any_recipe<n>(edit rng, rng.below(4), can_repeat: true)
  period = 1 + rng.below(30)
  tile = inner.stretched(F64(1 + rng.below(20)) / 2.0).repeating(period)

  // A tile is resized by a stretch, and by being fitted into a longer repeat.
  factor = between(edit rng, 0.1, 10.0)
  longer = 10 * period + rng.below(period / 2 + 1) / 2
  cases = [
    (tile.stretched(factor), factor),
    (tile.octaves(1).stretched(factor), factor),
    (tile.repeating(longer), F64(longer) / F64(10 * period)),
  ]

  at = somewhere<n>(edit rng, 20.0)
  expected = tile.field(1).value(at)
  for (resized, scale) in cases {
    var there = copy at
    for axis in 0..n { there[axis] *= scale }
    expect (resized.field(1).value(there) - expected).abs() < 1e-8
  }
}

test "resizing any tile keeps its pattern" (seed: Int) {
  var rng = random.new(seed)
  for _ in 0..5 {
    check_resizing<1>(edit rng)
    check_resizing<2>(edit rng)
    check_resizing<3>(edit rng)
    check_resizing<4>(edit rng)
  }
}

test "each reseeding gives another pattern" {
  a = noise.gradient<1>()
  recipes = [a, a.reseeded(0), a.reseeded(1), a.reseeded(-1), a.reseeded(1).reseeded(1)]
  var values = Set<u64>()
  for seed in 0..3 {
    for recipe in recipes { values.add(recipe.field(seed).value([0.4]).bits()) }
  }

  expect values.size == 15
}

test "octaves are a weighted average of finer and finer layers" {
  line = noise.coordinate<1>(0)
  expect line.octaves(3).field(0).value([7.0]) == 7.0 * 3.0 / 1.75
  expect line.octaves(2, gain: 3.0, lacunarity: 4.0).field(0).value([1.0]) == 13.0 / 4.0
}

test "more octaves keep the large shapes, and add unrelated ones" (seed: Int) {
  hills = noise.gradient<2>()
  at = [0.3, 5.1]
  coarse = hills.field(seed).value(at)
  expect hills.octaves(1).field(seed).value(at) == coarse
  expect (hills.octaves(2, gain: 0.001).field(seed).value(at) - coarse).abs() < 0.002
  expect hills.octaves(2, gain: 1.0, lacunarity: 1.0).field(seed).value(at) != coarse
}

test "a warp moves the position by all of its pushes at once" (seed: Int) {
  (base, east, north) = (noise.cellular<2>(), noise.gradient<2>(), noise.coordinate<2>(0))
  at = [0.7, -2.9]
  to = [at[0] + east.field(seed).value(at), at[1] + at[0]]
  warped = base.warped_axes([east, north])
  expected = base.field(seed).value(to)
  expect warped.field(seed).value(at) == expected

  // Stretching a warped recipe stretches the warp too.
  stretched = warped.stretched_axes([10.0, 3.0]).field(seed)
  expect (stretched.value([10.0 * at[0], 3.0 * at[1]]) - expected).abs() < 1e-12
}

test "one push moves each axis differently, by no more than the distance" (seed: Int) {
  hills = noise.gradient<3>()
  moves =
    [0, 1, 2].map(axis => noise.coordinate<3>(axis).warped(hills, 5.0).field(seed).value([0.0; 3]))
  expect moves.all(move => 0.0 < move.abs() <= 5.0)
  expect moves[0] != moves[1] and moves[1] != moves[2]
  expect not moves.has(5.0 * hills.field(seed).value([0.0; 3]))
}

test "two warps by one push all but cancel" {
  hills = noise.gradient<2>()
  expect gives(hills.field(42), [0.3, 0.3], 0.684272)
  expect gives(hills.warped(hills, 0.01).warped(hills, -0.01).field(42), [0.3, 0.3], 0.684208)
}
