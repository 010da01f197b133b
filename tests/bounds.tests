import noise { Bounds }
import random
import ./helpers { any_recipe, inside, somewhere }

fn check_box<n>(seed: Int) {
  var rng = random.new(seed)
  field = any_recipe<n>(edit rng, rng.below(4)).field(seed)
  low = somewhere<n>(edit rng, [3.0, 100.0, 1e9, 9e15][rng.below(4)])
  width = [0.0, 1e-14, 0.01, 0.2, 1.0, 50.0][rng.below(6)]
  var high = copy low
  for axis in 0..n { high[axis] += width * rng.float() }
  bounds = field.bounds(low, high)
  for _ in 0..12 {
    value = field.value(inside(edit rng, low, high))
    expect bounds.has(value) and field.range.has(value)

    // The box has a point that's on this threshold.
    expect field.side(low, high, value) == :unsure
  }
}

test "bounds hold every value in a box, for any recipe" (seed: Int) {
  check_box<1>(seed)
  check_box<2>(seed)
  check_box<3>(seed)
  check_box<4>(seed)
}

test "the bounds of a single point close in on its value" (seed: Int) {
  var rng = random.new(seed)
  field = any_recipe<3>(edit rng, 3).field(seed)
  at = somewhere<3>(edit rng, 100.0)
  bounds = field.bounds(at, at)
  expect bounds.high - bounds.low < 1e-5
}

test "a box is only above or below if it doesn't touch the threshold" {
  field = noise.coordinate<2>(1).field(0)
  sides =
    [0.9, 1.0, 1.5, 2.0, 2.1, F64.nan()].map(level => field.side([0.0, 1.0], [9.0, 2.0], level))
  expect sides == [:above, :unsure, :unsure, :unsure, :below, :unsure]
}

test "a field knows its range" {
  hills = noise.gradient<2>()
  expect hills.scaled(3.0).raised(1.0).field(0).range == Bounds { low: -2.0, high: 4.0 }
  expect hills.ridged().field(0).range == Bounds { low: 0.0, high: 1.0 }
  expect hills.scaled(9.0).zigzag().field(0).range == Bounds { low: -1.0, high: 1.0 }
  expect noise.cellular<2>().field(0).range == Bounds { low: 0.0, high: 2.0 }
}

test "most small chunks of a landscape are settled without asking for a value" {
  land = noise.gradient<2>().octaves(5).stretched(200.0).field(7)
  var settled = 0
  for x in 0..40 {
    for y in 0..40 {
      low = [F64(100 * x), F64(100 * y)]
      settled += Int(land.side(low, [low[0] + 4.0, low[1] + 4.0], 0.0) != :unsure)
    }
  }

  expect settled > 1000
}

test "a box's corners have to be in order" {
  expect noise.is_box([1.0, 2.0], [1.0, 3.0])
  expect not noise.is_box([1.0, 2.0], [3.0, 1.0])
  expect not noise.is_box([0.0], [F64.infinity()])
}
