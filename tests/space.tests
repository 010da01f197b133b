// Stretches, shifts and reseedings.
import noise
import random
import ./helpers { somewhere }

test "stretches and shifts apply in the order that they're written" (seed: Int) {
  base = noise.gradient<2>().plus(noise.cellular<2>()).plus(noise.coordinate<2>(1))
  var rng = random.new(seed)
  [x, y] = somewhere<2>(edit rng, 100.0)
  cases = [
    (base.stretched(10.0), [10.0 * x, 10.0 * y]),
    (base.stretched_axes([0.5, 3.0]), [0.5 * x, 3.0 * y]),
    (base.shifted([1.5, -7.0]), [x + 1.5, y - 7.0]),
    (base.shifted([1.5, -7.0]).stretched(3.0), [3.0 * (x + 1.5), 3.0 * (y - 7.0)]),
    (base.stretched(3.0).shifted([1.5, -7.0]), [3.0 * x + 1.5, 3.0 * y - 7.0]),
  ]

  expected = base.field(seed).value([x, y])
  for (recipe, at) in cases {
    expect (recipe.field(seed).value(at) - expected).abs() < 1e-11
  }
}

test "each reseeding gives another pattern" {
  a = noise.gradient<1>()
  recipes = [a, a.reseeded(0), a.reseeded(1), a.reseeded(-1), a.reseeded(1).reseeded(1)]
  var values = Set<u64>()
  for seed in 0..3 {
    for recipe in recipes { values.add(recipe.field(seed).value([0.4]).bits()) }
  }

  expect values.size == 15
}
