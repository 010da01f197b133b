// Recipes that `field` refuses, and what it says. The limits of clamps, curves, blends and turns
// are tested with those steps.
import noise { Recipe }
import ./helpers { is_near, tile }

test "a recipe that could overflow anywhere is refused" {
  (x, huge) = (noise.coordinate<2>(0), noise.gradient<2>().scaled(1e30))
  expect x.times(x).times(x).field(0) succeeds
  expect x.times(x).times(x).times(x).field(0) fails :out_of_range
  expect huge.times(huge).clamped(0.0, 1.0).field(0) fails :out_of_range
  expect noise.gradient<2>().stretched_axes([1.0, 1e-40]).field(0) fails :out_of_range
}

test "sizes that a float can't carry are refused" {
  hills = noise.gradient<2>()
  expect hills.octaves(100).field(0) succeeds
  expect hills.octaves(200).field(0) fails :out_of_range
  expect hills.octaves(3, gain: 1e300).field(0) fails :out_of_range
  expect hills.stretched(1e300).stretched(1e300).field(0) fails :out_of_range
  expect hills.stretched(5e-324).field(0) fails :out_of_range
  expect hills.shifted([0.0, 1e300]).field(0) fails :out_of_range
}

test "a period with more cells than a float can count is refused" {
  expect noise.gradient<1>().repeating(1 << 53).field(0) succeeds
  expect noise.gradient<1>().stretched(0.5).repeating(1 << 53).field(0) fails :out_of_range

  // Only a noise's own period counts, and not one that it shares or is fitted into.
  expect tile(1, 0.7).plus(tile(7, 0.7)).plus(tile(1 << 52, 0.7)).octaves(2).field(0) succeeds
  expect tile(1, 0.7).stretched(0.5).repeating(1 << 53).field(0) succeeds
}

test "a refusal's message gives its reason" {
  too_fine = noise.gradient<1>().octaves(50).repeating(256)
  expect too_fine.field(0) fails :out_of_range
  expect "{noise.Problem.out_of_range}".contains("over 2^53 cells")
  expect "{noise.Problem.out_of_range}".contains("less than 1e-50 apart")
  expect "{noise.Problem.cannot_repeat(1)}".contains("axis 1")
  expect "{noise.Problem.cannot_repeat(1)}".contains("isn't a multiple of 90")
}

fn fourth_power(x: Recipe<2>) -> Recipe<2> { x.times(x).times(x).times(x) }

test "a coordinate's fourth power is refused, with a message that gives the way out" {
  x = noise.coordinate<2>(0).stretched(1000.0)
  expect fourth_power(x).field(42) fails :out_of_range
  expect fourth_power(x).clamped(0.0, 1.0).field(42) fails :out_of_range
  expect "{noise.Problem.out_of_range}".contains("clamp the coordinate first, before multiplying")
}

test "a coordinate's fourth power is accepted if the coordinate is clamped first" {
  falloff = fourth_power(noise.coordinate<2>(0).stretched(1000.0).clamped(-1.0, 1.0)).field(42)
  halfway = falloff.sample([500.0, 0.0])
  expect is_near(halfway.value, 0.0625)
  expect (halfway.slope[0] - 0.0005).abs() < 1e-12 and halfway.slope[1] == 0.0
  expect falloff.value([5000.0, 0.0]) == 1.0
}
