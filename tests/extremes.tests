// Recipes and positions at the ends of what the signatures accept.
import noise { Band, Point, Recipe }
import random
import ./helpers { any_axes, any_recipe, between }

const sizes = [5e-324, 1e-300, 1e-30, 1e-9, 0.1, 1.0, 3.0, 1e9, 1e16, 1e30, 1e50, F64.max_value()]
const periods = [1, 3, 1 << 31, (1 << 53) - 1, 1 << 53]
const distances = [0.0, 5e-324, 1e-17, 0.5, 1.0, 4_503_599_627_370_495.5, noise.max_coordinate]

fn signed(edit rng: random.Rng, choices: [F64]) -> F64 {
  choices[rng.below(choices.size)] * [1.0, -1.0][rng.below(2)]
}

fn extreme_recipe<n>(edit rng: random.Rng, depth: Int) -> Recipe<n> {
  if depth == 0 { return any_recipe<n>(edit rng, 1, can_repeat: true) }
  inner = extreme_recipe<n>(edit rng, depth - 1)
  other = extreme_recipe<n>(edit rng, rng.below(depth))
  number = signed(edit rng, sizes)
  match rng.below(8) {
    0 => inner.scaled(number).zigzag()
    1 => inner.stretched(number.abs())
    2 => inner.shifted([number; n])
    3 => inner.octaves(3, gain: number.abs())
    4 => inner.octaves(2, lacunarity: number.abs())
    5 => inner.warped(other, number)
    6 => inner.raised(number).times(other)
    else => inner.repeating(periods[rng.below(periods.size)])
  }
}

// Returns false if the recipe was refused.
fn try_extreme<n>(edit rng: random.Rng, is_turned: Bool = false) -> Bool {
  var recipe = extreme_recipe<n>(edit rng, 1 + rng.below(4))

  // The turn comes after any repeat, which would refuse it.
  if is_turned {
    (first, second) = any_axes<n>(edit rng)
    var factors = [1.0; n]
    factors[first] = sizes[rng.below(sizes.size)]
    recipe = recipe.turned(signed(edit rng, sizes), first, second).stretched_axes(factors)
  }

  field = recipe.field(1) catch :out_of_range { return false }

  var low = [0.0; n], high = [0.0; n]
  for axis in 0..n {
    a = signed(edit rng, distances)
    b = signed(edit rng, distances)
    (low[axis], high[axis]) = (min(a, b), max(a, b))
  }

  bounds = field.bounds(low, high)
  expect bounds.low.is_finite() and bounds.high.is_finite()
  for at in [low, high] {
    expect bounds.has(field.value(at))
    expect field.sample(at).slope.all(slope => slope.is_finite())
  }

  true
}

test "an extreme recipe is refused, or else has finite bounds and slopes" (seed: Int) {
  var rng = random.new(seed), accepted = 0
  for _ in 0..25 {
    accepted += Int(try_extreme<1>(edit rng))
    accepted += Int(try_extreme<2>(edit rng))
    accepted += Int(try_extreme<3>(edit rng))
    accepted += Int(try_extreme<4>(edit rng))
  }

  expect accepted > 25
}

test "an extreme turn is refused, or else has finite bounds and slopes" (seed: Int) {
  var rng = random.new(seed), accepted = 0
  for _ in 0..25 {
    accepted += Int(try_extreme<2>(edit rng, is_turned: true))
    accepted += Int(try_extreme<3>(edit rng, is_turned: true))
    accepted += Int(try_extreme<4>(edit rng, is_turned: true))
  }

  expect accepted > 10
}

test "a recipe that's a thousand steps deep fits on the stack" {
  var recipe = noise.coordinate<4>(0)
  for _ in 0..1000 { recipe = recipe.raised(1.0) }
  field = recipe.field(0)
  expect field.value([0.5; 4]) == 1000.5
  expect field.sample([0.5; 4]).slope == [1.0, 0.0, 0.0, 0.0]
  expect field.side([0.0; 4], [1.0; 4], 999.0) == :above
}

test "a thousand turns fit on the stack, and their periods are found in good time" {
  var slanted = noise.coordinate<4>(0), level = noise.constant<4>(1.0)
  for _ in 0..1000 {
    (slanted, level) = (slanted.turned(0.09), level.turned(0.09))
  }

  field = slanted.field(0)
  expect (field.value([1.0, 2.0, 3.0, 4.0]) - 2.0).abs() < 1e-9
  expect (field.sample([0.5; 4]).slope[1] - 1.0).abs() < 1e-9
  expect field.side([1.0; 4], [1.01; 4], 0.9) == :above
  expect level.plus(noise.gradient<4>().repeating(8)).field(0).period(0) == 8
}

// Neighbors may be a hundred orders of magnitude apart, or only a few floats.
fn awkward_numbers(edit rng: random.Rng) -> List<F64> {
  var numbers = List<F64>(), x = 0.1
  for _ in 0..5 {
    size = [0.0, 1e-322, 1e-300, 1e-49, 1e-9, 1.0, 1.0, 1e16, 1e50][rng.below(9)]
    x = if rng.below(3) == 0 {
      x * (1.0 - 1e-15 * rng.float())
    } else {
      between(edit rng, -size, size)
    }

    numbers.push(x)
  }

  numbers
}

test "no curve or blend of extreme numbers overshoots, jumps or leaves its bounds" (seed: Int) {
  var rng = random.new(seed), points = List<Point>()
  outputs = awkward_numbers(edit rng)
  for i, x in awkward_numbers(edit rng).sorted() {
    // Closer inputs are out of range.
    if points.all(point => x - point.0 >= 1e-50) { points.push((x, outputs[i])) }
  }

  bands = points.map(((x, y)) => Band { low: x, high: x, recipe: noise.constant<1>(y) })
  for i in 1..points.size {
    ((x0, y0), (x1, y1)) = (points[i - 1], points[i])

    // From 0 to 1, this crosses the gap. Each end has its turn at 0, where positions are finest.
    (from, to, start) = if rng.below(2) == 0 { (x0, x1, y0) } else { (x1, x0, y1) }
    input = noise.coordinate<1>(0).curved([(0.0, from), (1.0, to)])
    for recipe in [input.curved(points), input.curved(points, :smooth), input.blended(bands)] {
      field = recipe.field(0)
      expect field.value([0.0]).bits() == start.bits()
      for t in [1e-300, 1e-20, 1e-9, 0.5 - 1e-16, rng.float(), 1.0 - 1e-16] {
        close = List.filled_by(8, step => F64.from_bits(t.bits() + u64(step)))
        bounds = field.bounds([close[0]], [close[7]])
        expect min(y0, y1) <= bounds.low and bounds.high <= max(y0, y1)
        expect close.all(at => bounds.has(field.value([at])))
        expect field.sample([t]).slope[0].is_finite()

        // Nothing is over twice as steep as the line. The input and the value are then rounded,
        // each of which can double how far it has come.
        expect (field.value([t]) - start).abs() <= 8.0 * t * (y1 - y0).abs()
      }
    }
  }
}

test "the farthest positions have values, and nothing else is a position" {
  far = noise.max_coordinate
  expect noise.gradient<2>().field(1).value([far, -far]).abs() <= 1.0
  expect not noise.is_position([0.0, each(F64.nan(), F64.infinity(), -2.0 * far)])
}
