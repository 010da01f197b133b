import noise { Recipe }
import random
import ./helpers { any_axes, any_recipe, between, is_near, somewhere }

fn x() -> Recipe<2> { noise.coordinate<2>(0) }
fn y() -> Recipe<2> { noise.coordinate<2>(1) }

fn check_sample(recipe: Recipe<2>, at: [F64; 2], value: F64, slope: [F64; 2]) {
  sample = recipe.field(42).sample(at)
  expect is_near(recipe.field(42).value(at), value) and is_near(sample.value, value)
  expect is_near(sample.slope[0], slope[0]) and is_near(sample.slope[1], slope[1])
}

test "a turn carries the first axis toward the second" {
  at = [10.0, 20.0]
  check_sample(x().turned(30.0), at, 18.660254, [0.866025, 0.5])
  check_sample(y().turned(30.0), at, 12.320508, [-0.5, 0.866025])
  check_sample(x().turned(30.0, 1, 0), at, -1.339746, [0.866025, -0.5])
}

test "a turned recipe's bounds are close on a small box" {
  field = x().turned(30.0).field(42)
  expect field.side([9.99, 19.99], [10.01, 20.01], 18.6) == :above
  expect field.side([9.99, 19.99], [10.01, 20.01], 18.7) == :below
}

test "a turn by a multiple of 90 is exact" {
  at = [1e15, 3.0]
  expect x().turned(90.0).field(42).value(at) == 3.0
  expect y().turned(180.0).field(42).value(at) == -3.0
  quarters = each(-8..=8) + each(0, 1 << 40)
  (cos, sin) = [(1.0, 0.0), (0.0, 1.0), (-1.0, 0.0), (0.0, -1.0)][quarters.floor_mod(4)]
  expect x().turned(90.0 * F64(quarters)).field(42).sample(at).slope == [cos, sin]
}

fn bits_when_turned(degrees: F64) -> List<u64> {
  sample = x().turned(degrees).field(42).sample([10.0, 20.0])
  [sample.value, sample.slope[0], sample.slope[1]].map(number => number.bits())
}

test "angles that are a multiple of 360 apart give identical values" {
  expect is_near(x().turned(-80.0).field(42).value([10.0, 20.0]), -17.959673)
  for (a, b) in [(-80.0, 280.0), (-80.0, 1e20), (0.0, -0.0), (128.0, F64.max_value())] {
    expect bits_when_turned(a) == bits_when_turned(b)
    expect bits_when_turned(-a) == bits_when_turned(-b)
  }

  // These include the ties between two right angles.
  for halves in -720..=720 {
    degrees = F64(halves) / 2.0
    for turns in [-1e12, -1.0, 1.0, 2.0] {
      expect bits_when_turned(degrees + 360.0 * turns) == bits_when_turned(degrees)
    }
  }
}

test "a tiny angle isn't lost, whichever its sign" {
  sign = each(1.0, -1.0)
  expect is_near(x().turned(sign * 1e-15).field(42).value([0.0, 1e15]), sign * 0.017453)
}

test "a turn and a stretch apply in the order that they're written" {
  (hills, at) = (noise.gradient<2>(), [10.0, 25.5])
  check_sample(hills.stretched_axes([40.0, 4.0]).turned(30.0), at, 0.1105295, [-0.099187, 0.176864])
  check_sample(hills.turned(30.0).stretched_axes([40.0, 4.0]), at, 0.246269, [0.040054, -0.075626])
}

test "a turn and a shift apply in the order that they're written" {
  expect x().shifted([5.0, 0.0]).turned(90.0).field(42).value([1.0, 2.0]) == -3.0
  expect x().turned(90.0).shifted([5.0, 0.0]).field(42).value([1.0, 2.0]) == 2.0
}

test "a turn leaves the other axes alone" {
  fields = List.filled_by(4, axis => noise.coordinate<4>(axis).turned(90.0, 1, 3).field(42))
  expect fields.map(field => field.value([1.0, 2.0, 3.0, 4.0])) == [1.0, 4.0, 3.0, -2.0]
}

test "a turned crease takes its side by the field's own axes" {
  check_sample(x().abs().turned(120.0), [0.0, 0.0], 0.0, [0.5, -0.866025])
}

// Where a turned recipe looks up the original, worked out plainly.
fn looked_up<n>(at: [F64; n], degrees: F64, first: Int, second: Int) -> [F64; n] {
  (cos, sin) = (degrees.to_radians().cos(), degrees.to_radians().sin())
  var there = at
  there[first] = at[first] * cos + at[second] * sin
  there[second] = at[second] * cos - at[first] * sin
  there
}

fn check_turn<n>(edit rng: random.Rng) {
  recipe = any_recipe<n>(edit rng, rng.below(4))
  (first, second) = any_axes<n>(edit rng)
  degrees = [between(edit rng, -720.0, 720.0), 45.0 * F64(rng.below(33) - 16)][rng.below(2)]
  at = somewhere<n>(edit rng, 20.0)
  expected = recipe.field(1).sample(looked_up(at, degrees, first, second))

  turned = recipe.turned(degrees, first, second)
  found = turned.field(1).sample(at)
  expect (found.value - expected.value).abs() < 1e-9

  // The slope is as steep as it was, and has been turned with the pattern.
  slope = looked_up(found.slope, degrees, first, second)
  for axis in 0..n { expect is_near(slope[axis], expected.slope[axis]) }

  // Later steps stretch and move the turned pattern as a whole.
  to = somewhere<n>(edit rng, 10.0)
  var factors = [1.0; n], there = [0.0; n]
  for axis in 0..n {
    factors[axis] = between(edit rng, 0.5, 4.0)
    there[axis] = at[axis] * factors[axis] + to[axis]
  }

  placed = turned.stretched_axes(factors).shifted(to).field(1)
  expect (placed.value(there) - expected.value).abs() < 1e-9
  bounds = placed.bounds(there, there)
  expect bounds.has(placed.value(there)) and bounds.high - bounds.low < 1e-5
}

test "any turned recipe gives the original's value at the turned position" (seed: Int) {
  var rng = random.new(seed)
  for _ in 0..3 {
    check_turn<2>(edit rng)
    check_turn<3>(edit rng)
    check_turn<4>(edit rng)
  }
}

test "no angle changes a distance or a noise's range" {
  distance_squared = x().times(x()).plus(y().times(y()))
  hills = noise.gradient<2>().octaves(3)
  for degrees in List.filled_by(1000, i => (-2.03).powi(i)) {
    expect (distance_squared.turned(degrees).field(42).value([3.0, 4.0]) - 25.0).abs() < 1e-13
    expect hills.turned(degrees).field(42).range == hills.field(42).range
  }
}

test "a whole turn changes nothing" (seed: Int) {
  var rng = random.new(seed)
  recipe = any_recipe<3>(edit rng, 3)
  (at, to) = (somewhere<3>(edit rng, 20.0), somewhere<3>(edit rng, 20.0))
  expect recipe.turned(360.0).stretched(1.7).shifted(to).field(seed).sample(at)
    == recipe.stretched(1.7).shifted(to).field(seed).sample(at)
}
