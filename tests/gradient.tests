import noise
import random
import ./helpers { deviation, gives, moved, somewhere }

fn check_spread<n>() {
  field = noise.gradient<n>().field(1)
  var rng = random.new(2)
  var values = List<F64>()
  for _ in 0..4000 { values.push(field.value(somewhere<n>(edit rng, 1000.0))) }
  expect values.all(value => -1.0 < value < 1.0)
  expect (values.sum() / 4000.0).abs() < 0.02
  expect 0.15 < (values.sum(value => value * value) / 4000.0).sqrt() < 0.4
}

test "gradient noise averages 0, and uses a fair part of -1 to 1" {
  check_spread<1>()
  check_spread<2>()
  check_spread<3>()
  check_spread<4>()
}

test "neighboring seeds, and cells that don't touch, are unrelated" {
  (one, two) = (noise.gradient<3>().field(1), noise.gradient<3>().field(2))
  var rng = random.new(3), square = 0.0, across_seeds = 0.0, across_cells = [0.0; 3]
  for _ in 0..4000 {
    at = somewhere<3>(edit rng, 1000.0)
    value = one.value(at)
    square += value * value
    across_seeds += value * two.value(at)
    for axis in 0..3 {
      across_cells[axis] += value * one.value(moved(at, axis, 2.0))
    }
  }

  expect (across_seeds / square).abs() < 0.06
  expect across_cells.all(sum => (sum / square).abs() < 0.06)
}

test "gradient noise doesn't jump between cells" (seed: Int) {
  axis = each(0..4)
  field = noise.gradient<4>().field(seed)
  for step in -200..200 {
    at = moved([0.3; 4], axis, F64(step) / 100.0)
    expect (field.value(moved(at, axis, 0.01)) - field.value(at)).abs() < 0.04
  }
}

// The standard deviation over the whole-number positions from 0 up to `side` along each axis.
fn grid_deviation<n>(field: noise.Field<n>, side: Int) -> F64 {
  values = List.filled_by(side.pow(n), index => {
    var at = [0.0; n]
    for axis in 0..n { at[axis] = F64(index / side.pow(axis) % side) }
    field.value(at)
  })

  deviation(values)
}

test "a camera that's read by frame number shakes" {
  expect grid_deviation(noise.gradient<1>().field(each(651, 389)), 1000) >= 0.1
}

test "a camera whose lattice is clear of the corners shakes by its pinned amount" {
  expect (grid_deviation(noise.gradient<1>().field(42), 1000) - 0.4155).abs() < 0.00005
}

test "whole-number positions vary in 2D to 4D, for seeds that start near a corner" {
  expect grid_deviation(noise.gradient<2>().field(436), 32) >= 0.05
  expect grid_deviation(noise.gradient<3>().field(534), 10) >= 0.05
  expect grid_deviation(noise.gradient<4>().field(534), 6) >= 0.05
}

// Gradient noise by itself, reseeded, as the finest layer of octaves, or as a warp's push.
fn any_layer<n>(edit rng: random.Rng) -> noise.Recipe<n> {
  hills = noise.gradient<n>()
  match rng.below(4) {
    0 => hills
    1 => hills.reseeded(rng.below(1000))
    2 => hills.octaves(2 + rng.below(3), gain: 1e9, lacunarity: [2.0, 3.0, 1.5][rng.below(3)])
    else => {
      position = noise.coordinate<n>(rng.below(n))
      position.warped(hills, 1.0).minus(position)
    }
  }
}

// Few seeds are at risk, so each gets a glance, and the full measure if it looks still.
fn check_varies<n>(edit rng: random.Rng, glance: Int, side: Int, least: F64) {
  field = any_layer<n>(edit rng).field(rng.below(1 << 40))
  if grid_deviation(field, glance) < 1.3 * least { expect grid_deviation(field, side) >= least }
}

test "whole-number positions vary for any seed, reseeding and layer" (seed: Int) {
  var rng = random.new(seed)
  for _ in 0..3 { check_varies<1>(edit rng, 16, 1000, 0.1) }
  for _ in 0..10 { check_varies<2>(edit rng, 4, 32, 0.05) }
  for _ in 0..30 { check_varies<3>(edit rng, 3, 10, 0.05) }
  for _ in 0..60 { check_varies<4>(edit rng, 2, 6, 0.05) }
}

test "a lattice that was moved off a corner stays moved" {
  hills = noise.gradient<1>()
  (recipe, at) = each(
    (hills, 10.0),
    (hills.stretched(200.0), 2000.0),
    (hills.shifted([5.0]), 15.0),
    (hills.repeating(64), 74.0),
  )

  expect gives(recipe.field(651), [at], 0.589714)
}
