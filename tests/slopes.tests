import noise
import random
import ./helpers { any_recipe, moved, somewhere }

fn check_slopes<n>(seed: Int) {
  var rng = random.new(seed)
  field = any_recipe<n>(edit rng, rng.below(4)).field(seed)
  at = somewhere<n>(edit rng, 20.0)
  sample = field.sample(at)
  expect sample.value.bits() == field.value(at).bits()
  for axis in 0..n {
    // A crease may be within a step on one side, so the other side is allowed too.
    rises = [1e-8, -1e-8].map(step => (field.value(moved(at, axis, step)) - sample.value) / step)
    slope = sample.slope[axis]
    expect rises.any(rise => (rise - slope).abs() <= 1e-4 * (1.0 + slope.abs()))
  }
}

test "a slope is how fast the value changes" (seed: Int) {
  check_slopes<1>(seed)
  check_slopes<2>(seed)
  check_slopes<3>(seed)
  check_slopes<4>(seed)
}

test "on a crease, the slope is one side's" {
  x = noise.coordinate<1>(0)
  expect x.abs().field(0).sample([0.0]).slope == [1.0]
  expect x.zigzag().field(0).sample([1.0]).slope == [-1.0]
  expect x.min(x.scaled(2.0)).field(0).sample([0.0]).slope == [1.0]
}

test "where two creases meet, the slope is still one side's" {
  (x, zero) = (noise.coordinate<1>(0), noise.constant<1>(0.0))

  // These two have no crease left.
  expect x.max(zero).plus(x.min(zero)).field(0).sample([0.0]).slope == [1.0]
  expect x.clamped(5.0, 5.0).field(0).sample([5.0]).slope == [0.0]

  // This rises by 1 as far as 10, and then by 2.
  hillside = x.clamped(0.0, 10.0).plus(x.clamped(10.0, 20.0).scaled(2.0))
  expect [1.0, 2.0].has(hillside.field(0).sample([10.0]).slope[0])
}
