import noise
import random
import ./helpers { any_recipe, somewhere }

test "each way of combining recipes does that to their values" (seed: Int) {
  (hills, pits) = (noise.gradient<2>(), noise.cellular<2>())
  var rng = random.new(seed)
  at = somewhere<2>(edit rng, 100.0)
  (a, b) = (hills.field(seed).value(at), pits.field(seed).value(at))
  cases = [
    (hills.plus(pits), a + b),
    (hills.minus(pits), a - b),
    (hills.minus(hills), 0.0),
    (hills.times(pits), a * b),
    (hills.min(pits), min(a, b)),
    (hills.max(pits), max(a, b)),
    (hills.scaled(-3.0).raised(0.5), a * -3.0 + 0.5),
    (hills.clamped(-0.1, 0.2), a.clamp(-0.1, 0.2)),
    (hills.abs(), a.abs()),
    (hills.ridged(), 1.0 - a.abs()),
    (noise.constant<2>(7.0), 7.0),
    (noise.coordinate<2>(1), at[1]),
  ]

  for (recipe, expected) in cases { expect recipe.field(seed).value(at) == expected }
}

test "a zigzag leaves -1 to 1 alone, and folds the rest back" {
  field = noise.coordinate<1>(0).zigzag().field(0)
  values = [-1.25, -1.0, 0.0, 0.5, 1.0, 1.25, 3.0, 4.5].map(x => field.value([x]))
  expect values == [-0.75, -1.0, 0.0, 0.5, 1.0, 0.75, -1.0, 0.5]
}

test "a border is the second distance less the nearest, to the same points" (seed: Int) {
  difference = noise.cellular<2>(:second).minus(noise.cellular<2>(:nearest))
  at = [1.7, -4.2]
  expect noise.cellular<2>(:border).field(seed).value(at) == difference.field(seed).value(at)
}

test "recipes are equal if they were built in the same way" {
  expect noise.gradient<3>().scaled(2.0) == noise.gradient<3>().scaled(2.0)
  expect noise.gradient<3>().scaled(2.0) != noise.gradient<3>().scaled(3.0)
}

test "the order of asking makes no difference" (seed: Int) {
  var rng = random.new(seed)
  recipe = any_recipe<3>(edit rng, 3)
  var positions = List<[F64; 3]>()
  for _ in 0..10 { positions.push(somewhere<3>(edit rng, 5.0)) }
  field = recipe.field(seed)
  values = positions.map(at => field.value(at).bits())
  again = recipe.field(seed)
  for i, at in reverse positions {
    expect again.sample(at).value.bits() == values[i]
    expect field.value(at).bits() == values[i]
  }
}
