// Repeats inside other repeats.
import math { pi }
import noise { Period, Recipe }
import random
import ./helpers { any_recipe, gives, hills, somewhere, tile }

fn check_agrees(a: Recipe<1>, b: Recipe<1>) {
  (first, second) = (a.field(1), b.field(1))
  for quarter in -8000..=8000 {
    at = [F64(quarter) / 4.0]
    expect (first.value(at) - second.value(at)).abs() < 1e-9
  }
}

test "hills keep their size when a shorter tile is made of them" {
  longer = each(
    hills<1>(32.0).repeating(4096),
    hills<1>(32.0).repeating(300),
    noise.gradient<1>().repeating(16).stretched(32.0),
  )

  tile = longer.repeating(256)
  expect tile.field(1).period(0) == 256
  expect gives(tile.field(1), [10.0], 0.215206264, within: 1e-9)
  check_agrees(tile, hills<1>(32.0).repeating(256))
}

test "octaves of tiles with a long common period keep their size in a shorter tile" {
  tiles = hills<1>(32.0).repeating(256).plus(hills<1>(32.0).repeating(250))
  check_agrees(tiles.octaves(1).repeating(1024), tiles.repeating(1024))
  for (count, expected) in [(1, 0.430412527), (3, 0.294788423)] {
    tile = tiles.octaves(count).repeating(1024)
    expect tile.field(1).period(0) == 1024
    expect gives(tile.field(1), [10.0], expected, within: 1e-9)
  }
}

test "a repeat is only ignored along the axes where it's longer" {
  tile = hills<2>(32.0).repeating_axes([4096, 64]).repeating(256)
  expect gives(tile.field(1), [10.0, 25.5], 0.487322350, within: 1e-9)
  (field, expected) = (tile.field(1), hills<2>(32.0).repeating_axes([256, 64]).field(1))
  expect field.period(0) == 256 and field.period(1) == 256
  for x in -2000..=2000 by 25 {
    for y in -2000..=2000 by 125 {
      expect (field.value([F64(x), F64(y)]) - expected.value([F64(x), F64(y)])).abs() < 1e-9
    }
  }
}

test "a lacunarity under 1 gives coarser layers within the period" {
  tile = hills<1>(32.0).repeating(256).octaves(2, lacunarity: 0.5)
  expect gives(tile.field(1), [10.0], 0.144729054, within: 1e-9)
  check_agrees(tile, hills<1>(32.0).octaves(2, lacunarity: 0.5).repeating(256))
}

test "a repeat that's shorter, or equal but for rounding, is resized as a whole" {
  expect gives(tile(100, width: 32.0).repeating(256).field(1), [10.0], 0.135280066, within: 1e-9)
  tie = noise.gradient<1>().stretched(20.0).repeating(50)
  expect gives(tie.stretched(1.1).repeating(55).field(1), [10.0], -0.191092241, within: 1e-9)
}

// How far a field goes, on average, before it turns from rising to falling or back.
fn feature_size(recipe: Recipe<1>) -> F64 {
  field = recipe.field(1)
  rising = List.filled_by(4000, step => field.sample([F64(step) * 0.51]).slope[0] > 0.0)
  2040.0 / F64(rising.chunks_by(is_rising => is_rising).size)
}

test "features keep about their size in any nest of repeats that have room for them" (seed: Int) {
  var rng = random.new(seed), recipe = hills<1>(32.0)
  for _ in 0..2 + rng.below(2) {
    recipe = recipe.repeating(256 + rng.below(256 << rng.below(12)))
    match rng.below(4) {
      0 => recipe = recipe.octaves(1)
      1 => recipe = recipe.plus(hills<1>(32.0).repeating(256 + rng.below(256))).octaves(1)
      else => {}
    }
  }

  // A cell has one to three turns, and each fit of a whole repeat may resize it by up to a half.
  expect 5.0 < feature_size(recipe) < 80.0
}

// Takes one of the steps that can come between two repeats without changing their lengths.
fn with_step<n>(recipe: Recipe<n>, step: Int, other: Recipe<n>) -> Recipe<n> {
  match step {
    0 => recipe.shifted([0.7; n]).abs().reseeded(1)
    1 => recipe.plus(other)
    2 => recipe.warped(other, 0.3)
    3 => other.warped(recipe, 0.3)
    else => recipe
  }
}

// Round sizes and periods often leave a count of cells or of repeats exactly between two numbers.
fn check_ignored<n>(edit rng: random.Rng) {
  size = F64(1 + rng.below(20)) / 2.0
  inner = any_recipe<n>(edit rng, rng.below(4), can_repeat: true).stretched(size)
  var longer: [Period?; n] = [none; n], outer: [Period?; n] = [none; n], factors = [1.0; n]
  for axis in 0..n {
    (period, tenths) = (1 + rng.below(30), 1 + rng.below(30))
    (outer[axis], factors[axis]) = (period, F64(tenths) / 10.0)
    if rng.below(4) > 0 {
      longer[axis] = period * 10 / tenths + 1 + rng.below(1 << rng.below(20))
    }
  }

  (step, other) = (rng.below(5), any_recipe<n>(edit rng, 1, can_repeat: true))
  written = with_step(inner.repeating_axes(longer), step, other)
  unwritten = with_step(inner, step, other)
  at = somewhere<n>(edit rng, 50.0)
  expect written.stretched_axes(factors).repeating_axes(outer).field(1).sample(at)
    == unwritten.stretched_axes(factors).repeating_axes(outer).field(1).sample(at)
}

test "any recipe is the same with a longer repeat in it as without" (seed: Int) {
  var rng = random.new(seed)
  for _ in 0..5 {
    check_ignored<1>(edit rng)
    check_ignored<2>(edit rng)
    check_ignored<3>(edit rng)
    check_ignored<4>(edit rng)
  }
}

test "a repeat that's longer by 1 is ignored, however long it is" {
  period = (1 << each(8..=53)) - 1
  tile = noise.gradient<1>().repeating(period + 1).repeating(period)
  expect tile.field(1).value([-2.5]) == noise.gradient<1>().repeating(period).field(1).value([-2.5])
}

test "a tile that's stretched to the very length of a repeat keeps its pattern" {
  (tens, tenths) = (each(1..=30), each(1..=30))

  // It has two and a half cells, so fitting it afresh could round the other way.
  tie = noise.gradient<1>().stretched(F64(4 * tens)).repeating(10 * tens)
  factor = F64(tenths) / 10.0
  for tile in [tie.stretched(factor), tie.stretched(factor.sqrt()).stretched(factor.sqrt())] {
    expected = tile.field(1).value([-0.3])
    expect gives(tile.repeating(tens * tenths).field(1), [-0.3], expected, within: 1e-9)
    expect gives(tile.octaves(1).repeating(tens * tenths).field(1), [-0.3], expected, within: 1e-9)
  }
}

test "each layer's repeat is compared with the one around it at that layer's size" {
  (inner, expected) = each((512, -0.028303), (none, -0.025346), (256, -0.022476))
  layered = hills<1>(32.0).repeating_axes([inner]).octaves(3).repeating(256)
  expect gives(layered.field(42), [138.0], expected)
}

// Says whether a repeat of `inner` is ignored inside one of `outer`, with these stretches between.
fn is_ignored(inner: Period, factors: [F64], outer: Period) -> Bool {
  var written = noise.gradient<1>().repeating(inner), unwritten = noise.gradient<1>()
  for factor in factors {
    (written, unwritten) = (written.stretched(factor), unwritten.stretched(factor))
  }

  at = [-0.3 * F64(outer)]
  written.repeating(outer).field(1).sample(at) == unwritten.repeating(outer).field(1).sample(at)
}

test "very close repeats are only told apart if the stretches between make one exact factor" {
  expect is_ignored(100 << 43, [1.21], (121 << 43) - 1)
  expect not is_ignored(100 << 43, [1.1, 1.1], (121 << 43) - 1)
  expect is_ignored(1 << 50, [pi, 1.0 / pi], (1 << 50) - 1)
}

test "a repeat inside a longer one is resized to fit" {
  field = noise.gradient<1>().repeating(7).repeating(24).field(3)
  expect (field.value([1.5]) - field.value([9.5])).abs() < 1e-12
}
