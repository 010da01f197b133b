import noise
import random
import ./helpers { any_recipe, moved, somewhere }

fn check_slopes<n>(seed: Int) {
  var rng = random.new(seed)
  field = any_recipe<n>(edit rng, rng.below(4)).field(seed)
  at = somewhere<n>(edit rng, 20.0)
  sample = field.sample(at)
  expect sample.value.bits() == field.value(at).bits()
  for axis in 0..n {
    // A crease may be within a step on one side, so the other side is allowed too.
    rises = [1e-8, -1e-8].map(step => (field.value(moved(at, axis, step)) - sample.value) / step)
    slope = sample.slope[axis]
    expect rises.any(rise => (rise - slope).abs() <= 1e-4 * (1.0 + slope.abs()))
  }
}

test "a slope is how fast the value changes" (seed: Int) {
  check_slopes<1>(seed)
  check_slopes<2>(seed)
  check_slopes<3>(seed)
  check_slopes<4>(seed)
}
