// Clamps with one side left open.
import noise { Bounds }
import random
import ./helpers { any_recipe, is_near, somewhere }

test "a clamp can leave either side open" {
  (hills, largest) = (noise.gradient<2>(), F64.max_value())
  above = hills.clamped(0.0, largest).field(42)
  expect above.range == Bounds { low: 0.0, high: 1.0 }
  expect is_near(above.value([0.3, 0.3]), 0.684272)

  below = hills.clamped(-largest, 0.0).field(42)
  expect below.range == Bounds { low: -1.0, high: 0.0 }
  expect below.value([0.3, 0.3]) == 0.0
}

test "a clamp that would push every value out of range is refused" {
  (low, high) = each((1e60, 1e70), (-1e70, -1e60))
  expect noise.gradient<2>().clamped(low, high).field(42) fails :out_of_range
}

const limit_sizes = [
  0.0,
  0.2,
  1e49,
  1e50,
  1e50.nextafter(1e60),
  1e60,
  F64.max_value(),
  F64.infinity(),
]

fn any_limit(edit rng: random.Rng) -> F64 {
  limit_sizes[rng.below(limit_sizes.size)] * [1.0, -1.0][rng.below(2)]
}

fn check_clamp<n>(edit rng: random.Rng) {
  recipe = any_recipe<n>(edit rng, rng.below(3))
  (a, b) = (any_limit(edit rng), any_limit(edit rng))
  (low, high) = (min(a, b), max(a, b))
  if low > 1e50 or high < -1e50 {
    expect recipe.clamped(low, high).field(1) fails :out_of_range
    return
  }

  (plain, clamped) = (recipe.field(1), recipe.clamped(low, high).field(1))
  at = somewhere<n>(edit rng, 20.0)
  expect clamped.value(at) == plain.value(at).clamp(low, high)
  if low < plain.value(at) < high { expect clamped.sample(at) == plain.sample(at) }
  expect clamped.range.low == plain.range.low.clamp(low, high)
  expect clamped.range.high == plain.range.high.clamp(low, high)
  for axis in 0..n { expect clamped.period(axis) == plain.period(axis) }
}

test "any limits clamp as they would a number, unless every value would pass 1e50" (seed: Int) {
  var rng = random.new(seed)
  for _ in 0..5 {
    check_clamp<1>(edit rng)
    check_clamp<2>(edit rng)
    check_clamp<3>(edit rng)
    check_clamp<4>(edit rng)
  }
}
