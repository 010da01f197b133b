import noise { Band, Bounds, Field, Recipe }
import random
import ./helpers { any_bands, any_box, any_recipe, is_near }

fn flat(low: F64, high: F64, value: F64 = 0.0) -> Band<1> {
  Band { low, high, recipe: noise.constant<1>(value) }
}

fn blend_by_x(bands: [Band<1>]) -> Field<1> { noise.coordinate<1>(0).blended(bands).field(0) }

fn three_bands() -> Field<1> {
  hillside = Band { low: 2.0, high: 3.0, recipe: noise.coordinate<1>(0).scaled(10.0) }
  blend_by_x([flat(-1.0, 0.0, 10.0), hillside, flat(4.0, 4.0, -8.0)])
}

test "a mask chooses a band, or fades between two" {
  (x, value, slope) = each(
    (-5.0, 10.0, 0.0),
    (0.5, 9.21875, -1.25),
    (2.0, 20.0, 10.0),
    (2.5, 25.0, 10.0),
    (3.0, 30.0, 10.0),
    (3.5, 13.5, -59.5),
    (4.0, -8.0, 0.0),
    (9.0, -8.0, 0.0),
  )

  expect three_bands().value([x]) == value and three_bands().sample([x]).slope == [slope]
}

test "a blend's bounds take in only the bands that are reached, and close in inside a gap" {
  field = three_bands()
  expect field.bounds([2.25], [2.75]) == Bounds { low: 22.5, high: 27.5 }
  expect field.bounds([2.0], [3.0]) == Bounds { low: 20.0, high: 30.0 }
  expect field.side([3.499], [3.501], 13.0) == :above
  expect field.side([3.499], [3.501], 14.0) == :below
}

test "a world has sea, plains and mountains, and their range" {
  hills = noise.gradient<2>()
  sea = hills.reseeded(1).stretched(300.0).scaled(10.0).raised(-40.0)
  plains = hills.reseeded(2).stretched(300.0).scaled(4.0).raised(8.0)
  mountains = hills.reseeded(3).ridged().octaves(6).stretched(400.0).scaled(300.0)
  lands = [
    Band { low: -1.0, high: -0.1, recipe: sea },
    Band { low: 0.0, high: 0.1, recipe: plains },
    Band { low: 0.3, high: 1.0, recipe: mountains },
  ]

  world = hills.octaves(4).stretched(2000.0).blended(lands).field(42)
  heights = [
    (1000.0, 224.425598),
    (1500.0, 70.013219),
    (2000.0, -35.424018),
    (3000.0, -38.946604),
    (7000.0, 7.515273),
  ]

  for (x, height) in heights { expect is_near(world.value([x, 500.0]), height) }
  expect is_near(world.range.low, -50.0) and is_near(world.range.high, 300.0)
}

test "every band counts toward the period, reached or not" {
  hills = noise.gradient<1>()
  var bands: List<Band<1>> = [
    Band { low: -1.0, high: -0.1, recipe: hills.repeating(4) },
    Band { low: 0.1, high: 1.0, recipe: hills.repeating(10) },
  ]

  coast = [(-1.0, -40.0), (0.0, 0.0), (0.25, 5.0), (0.5, 5.0), (1.0, 105.0)]
  tiled = hills.repeating(6).blended(bands)
  expect tiled.field(0).period(0) == 60 and tiled.curved(coast).field(0).period(0) == 60

  bands.push(Band { low: 50.0, high: 60.0, recipe: noise.coordinate<1>(0) })
  untiled = hills.repeating(6).blended(bands)
  expect untiled.field(0).period(0) is none
  expect untiled.repeating(60).field(0) fails :cannot_repeat(0)
}

test "a list of bands can be tested first" {
  expect noise.is_blend([flat(0.0, 0.0), flat(1.0, 1.0)])
  expect not noise.is_blend<1>([])
  expect not noise.is_blend([flat(0.0, 1.0)])
  expect not noise.is_blend([flat(0.0, 1.0), flat(1.0, 2.0)])
  expect not noise.is_blend([flat(1.0, 0.0), flat(2.0, 3.0)])
  expect not noise.is_blend([flat(0.0, 1.0), flat(3.0, 2.0)])
  for bad in [F64.nan(), F64.infinity(), -F64.infinity()] {
    expect not noise.is_blend([flat(bad, 1.0), flat(2.0, 3.0)])
    expect not noise.is_blend([flat(0.0, 1.0), flat(2.0, bad)])
  }
}

test "bands that are too large or too close pass the test, but are out of range" {
  bands = each(
    [flat(-1e60, 0.0), flat(1.0, 2.0)],
    [flat(-1.0, 0.0), flat(1.0, 1e60)],
    [flat(-1.0, 0.0), flat(1e-60, 1.0)],
  )

  expect noise.is_blend(bands)
  expect blend_by_x(bands) fails :out_of_range
}

test "bands may be right at the limits" {
  field = blend_by_x([flat(-1e50, 0.0, -1e50), flat(1e-50, 1e50, 1e50)])
  expect field.range == Bounds { low: -1e50, high: 1e50 }
  expect field.sample([0.5e-50]).slope[0].is_finite()
  expect blend_by_x([flat(0.0, 1e-60), flat(1.0, 2.0)]) succeeds
}

test "a band that's never reached is only refused for a number of its own" {
  huge = noise.coordinate<1>(0).scaled(1e40)
  bands = [flat(0.0, 1.0), flat(2.0, 3.0), Band { low: 4.0, high: 5.0, recipe: huge }]
  expect noise.constant<1>(3.0).blended(bands).field(0) succeeds
  expect noise.constant<1>(3.1).blended(bands).field(0) fails :out_of_range
  expect noise.constant<1>(0.0)
    .blended([flat(0.0, 1.0), flat(2.0, 3.0, 1e60)])
    .field(0) fails :out_of_range
}

test "a blend can have 100,000 bands" {
  field = blend_by_x(List.filled_by(100_000, i => flat(F64(2 * i), F64(2 * i + 1), F64(i))))
  expect field.value([1401.5]) == 700.5

  // This would take billions of steps if each call looked at every band.
  for i in 0..99_999 {
    at = [F64(2 * i) + 1.5]
    expect field.value(at) == F64(i) + 0.5 and field.sample(at).slope == [1.5]
    expect field.side(at, at, F64(i)) == :above
  }
}

// This would never end if any call worked out one of its parts twice.
test "curves and blends can be nested a thousand deep" {
  x = noise.coordinate<1>(0)
  var recipe = copy x
  for _ in 0..334 {
    recipe = recipe.curved([(0.0, 0.0), (1.0, 1.0)])
    recipe = recipe.blended([flat(0.0, 0.0, 0.0), flat(1.0, 1.0, 1.0)])
    recipe =
      x.blended([flat(-1.0, -1.0), Band { low: 0.0, high: 0.0, recipe }, flat(1.0, 1.0, 0.5)])
  }

  field = recipe.field(0)
  expect field.value([0.5]) == 0.5 and field.sample([0.5]).slope[0] > 0.0
  expect field.range == Bounds { low: 0.0, high: 1.0 }
}

fn plain_blend<n>(bands: [Band<n>], values: [F64], mask: F64) -> F64 {
  i = bands.find_where(band => mask <= band.high) else return values[values.size - 1]
  if i == 0 or mask >= bands[i].low { return values[i] }
  t = (mask - bands[i - 1].high) / (bands[i].low - bands[i - 1].high)
  weight = 3.0 * t * t - 2.0 * t * t * t
  weight * values[i] + (1.0 - weight) * values[i - 1]
}

fn is_reached<n>(bands: [Band<n>], i: Int, masks: Bounds) -> Bool {
  (i == 0 or masks.high > bands[i - 1].high)
    and (i == bands.size - 1 or masks.low < bands[i + 1].low)
}

// A field with a period wraps its positions, which rounds them differently from a blend that has
// another period or none. So to compare them exactly, each loses its period.
fn unwrapped<n>(recipe: Recipe<n>) -> Field<n> {
  recipe.plus(noise.gradient<n>().scaled(0.0)).field(1)
}

fn check_blend<n>(edit rng: random.Rng) {
  recipe = any_recipe<n>(edit rng, rng.below(3))
  bands = any_bands<n>(edit rng, rng.below(3))
  (mask, field) = (unwrapped(recipe), unwrapped(recipe.blended(bands)))
  lands = bands.map(band => unwrapped(band.recipe))
  for _ in 0..10 {
    (low, high) = any_box<n>(edit rng)
    expected = plain_blend(bands, lands.map(land => land.value(low)), mask.value(low))
    expect (field.value(low) - expected).abs() < 1e-12

    var reached = List<Bounds>()
    for i, land in lands {
      if is_reached(bands, i, mask.bounds(low, high)) { reached.push(land.bounds(low, high)) }
    }

    bounds = field.bounds(low, high)
    expect reached.any(land => land.low <= bounds.low)
    expect reached.any(land => land.high >= bounds.high)
  }
}

test "a blend agrees with a plain version, and is no wider than the bands it reaches" (seed: Int) {
  var rng = random.new(seed)
  check_blend<1>(edit rng)
  check_blend<2>(edit rng)
  check_blend<3>(edit rng)
  check_blend<4>(edit rng)
}

test "a blend has the period of the sum of its mask and its bands" (seed: Int) {
  var rng = random.new(seed)
  mask = noise.gradient<2>().repeating(1 + rng.below(12))
  var bands = any_bands<2>(edit rng, 1, can_repeat: true), sum = copy mask
  for edit band in bands {
    factor = [1.0, 1.5, 0.1, 1.0001][rng.below(4)]
    band.recipe = band.recipe.repeating_axes([1 + rng.below(12), none]).stretched(factor)
    sum = sum.plus(band.recipe)
  }

  for axis in 0..2 {
    expect mask.blended(bands).field(1).period(axis) == sum.field(1).period(axis)
  }
}
