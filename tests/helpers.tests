import noise { Band, Field, Period, Point, Recipe, Shape }
import random

// Gradient noise whose cells are this wide.
pub fn hills<n>(width: F64) -> Recipe<n> { noise.gradient<n>().stretched(width) }

// A line of hills that are fitted into a repeat.
pub fn tile(period: Int, width: F64 = 1.0) -> Recipe<1> { hills<1>(width).repeating(period) }

// Where a field wraps its positions, which is where a seam would show.
pub fn seam(period: Int) -> F64 { F64(period - period / 2) }

pub fn is_near(a: F64, b: F64) -> Bool { (a - b).abs() <= 1e-6 }

// The usual tolerance suits a value that's written to six places.
pub fn gives<n>(field: Field<n>, at: [F64; n], expected: F64, within: F64 = 1e-6) -> Bool {
  (field.value(at) - expected).abs() < within
}

// The standard deviation.
pub fn deviation(values: [F64]) -> F64 {
  mean = values.sum() / F64(values.size)
  (values.sum(value => (value - mean) * (value - mean)) / F64(values.size)).sqrt()
}

// A position within `reach` of the origin along each axis.
pub fn somewhere<n>(edit rng: random.Rng, reach: F64) -> [F64; n] {
  var at = [0.0; n]
  for axis in 0..n { at[axis] = (2.0 * rng.float() - 1.0) * reach }
  at
}

pub fn moved<n>(at: [F64; n], axis: Int, distance: F64) -> [F64; n] {
  var to = at
  to[axis] += distance
  to
}

pub fn between(edit rng: random.Rng, low: F64, high: F64) -> F64 {
  low + (high - low) * rng.float()
}

// Two different axes, in either order.
pub fn any_axes<n>(edit rng: random.Rng) -> (Int, Int) {
  first = rng.below(n)
  (first, (first + 1 + rng.below(n - 1)) % n)
}

// A recipe of up to `depth` nested steps, of every kind. One that `can_repeat` has no coordinates,
// and only turns by multiples of 90.
pub fn any_recipe<n>(edit rng: random.Rng, depth: Int, can_repeat: Bool = false) -> Recipe<n> {
  if depth == 0 { return any_start<n>(edit rng, can_repeat) }
  step = rng.below(if n == 1 { 18 } else { 19 })
  inner = any_recipe<n>(edit rng, depth - 1, can_repeat or step is 16 | 17)
  other = any_recipe<n>(edit rng, rng.below(depth), can_repeat)
  match step {
    0 => inner.plus(other)
    1 => inner.minus(other)
    2 => inner.times(other)
    3 => inner.min(other)
    4 => inner.max(other)
    5 => inner.abs()
    6 => inner.ridged()
    7 => inner.scaled(between(edit rng, -6.0, 6.0)).zigzag()
    8 => {
      var factors = [1.0; n]
      for axis in 0..n { factors[axis] = between(edit rng, 0.5, 4.0) }
      inner.stretched_axes(factors)
    }
    9 => inner.shifted(somewhere<n>(edit rng, 10.0))
    10 => inner.reseeded(rng.below(3))
    11 => inner.octaves(1 + rng.below(3), between(edit rng, 0.3, 1.2), between(edit rng, 1.5, 2.5))
    12 => inner.clamped(-0.3, 0.4)
    13 => inner.warped(other, between(edit rng, -1.0, 1.0))
    14 => inner.curved(any_points(edit rng), Shape.all[rng.below(2)])
    15 => inner.blended(any_bands<n>(edit rng, rng.below(depth), can_repeat))
    16 => inner.repeating(1 + rng.below(6))
    17 => {
      var periods: [Period?; n] = [none; n]
      periods[rng.below(n)] = 1 + rng.below(6)
      inner.repeating_axes(periods)
    }
    else => {
      (first, second) = any_axes<n>(edit rng)
      slant = if can_repeat or rng.below(3) == 0 { 0.0 } else { between(edit rng, 0.0, 90.0) }
      inner.turned(90.0 * F64(rng.below(9) - 4) + slant, first, second)
    }
  }
}

// Points whose outputs rise, fall and stay level, over the values that most recipes have.
pub fn any_points(edit rng: random.Rng) -> List<Point> {
  var points = List<Point>(), input = between(edit rng, -1.5, 0.0), output = 0.3
  for _ in 0..2 + rng.below(5) {
    if rng.below(4) > 0 { output = between(edit rng, -1.0, 1.0) }
    points.push((input, output))
    input += between(edit rng, 0.3, 1.0)
  }

  points
}

// Bands of any recipes. Some of them have no width.
pub fn any_bands<n>(edit rng: random.Rng, depth: Int, can_repeat: Bool = false) -> List<Band<n>> {
  var bands = List<Band<n>>(), low = between(edit rng, -1.5, 0.0)
  for _ in 0..2 + rng.below(4) {
    high = low + max(0.0, between(edit rng, -0.2, 0.4))
    bands.push(Band { low, high, recipe: any_recipe<n>(edit rng, depth, can_repeat) })
    low = high + between(edit rng, 0.3, 0.8)
  }

  bands
}

fn any_start<n>(edit rng: random.Rng, can_repeat: Bool) -> Recipe<n> {
  match rng.below(9) {
    0 => noise.constant<n>(between(edit rng, -2.0, 2.0))
    1 if not can_repeat => noise.coordinate<n>(rng.below(n)).scaled(0.1)
    2 => noise.cellular<n>(:nearest)
    3 => noise.cellular<n>(:second)
    4 => noise.cellular<n>(:border)
    else => noise.gradient<n>()
  }
}

// A position in a box, which is often on a face or at a corner.
pub fn inside<n>(edit rng: random.Rng, low: [F64; n], high: [F64; n]) -> [F64; n] {
  var at = low
  for axis in 0..n {
    middle = min(between(edit rng, low[axis], high[axis]), high[axis])
    at[axis] = [low[axis], high[axis], middle][rng.below(3)]
  }

  at
}

// The corners of a box near the origin, which may be a single point.
pub fn any_box<n>(edit rng: random.Rng) -> ([F64; n], [F64; n]) {
  low = somewhere<n>(edit rng, 10.0)
  var high = copy low
  width = [0.0, 0.01, 0.1, 2.0][rng.below(4)]
  for axis in 0..n { high[axis] += width * rng.float() }
  (low, high)
}
