// Curves and blends against plain versions, and with numbers of every size.
import noise { Band, Bounds, Field, Point, Recipe, Shape }
import random
import ./helpers { any_bands, any_points, any_recipe, between, somewhere }

fn line_steepness(a: Point, b: Point) -> F64 { (b.1 - a.1) / (b.0 - a.0) }

fn plain_steepness(points: [Point], i: Int) -> F64 {
  if i == 0 or i == points.size - 1 { return 0.0 }
  (a, b) = (line_steepness(points[i - 1], points[i]), line_steepness(points[i], points[i + 1]))
  if a * b > 0.0 { 2.0 * a * b / (a + b) } else { 0.0 }
}

fn plain_curve(points: [Point], shape: Shape, x: F64) -> F64 {
  if x <= points[0].0 { return points[0].1 }
  i = points.find_where(point => x < point.0) else return points[points.size - 1].1
  ((x0, y0), (x1, y1)) = (points[i - 1], points[i])
  t = (x - x0) / (x1 - x0)
  if shape is :straight { return y0 + t * (y1 - y0) }
  (square, cube) = (t * t, t * t * t)
  (2.0 * cube - 3.0 * square + 1.0) * y0
    + (3.0 * square - 2.0 * cube) * y1
    + (cube - 2.0 * square + t) * (x1 - x0) * plain_steepness(points, i - 1)
    + (cube - square) * (x1 - x0) * plain_steepness(points, i)
}

fn plain_blend<n>(bands: [Band<n>], values: [F64], mask: F64) -> F64 {
  i = bands.find_where(band => mask <= band.high) else return values[values.size - 1]
  if i == 0 or mask >= bands[i].low { return values[i] }
  t = (mask - bands[i - 1].high) / (bands[i].low - bands[i - 1].high)
  weight = 3.0 * t * t - 2.0 * t * t * t
  weight * values[i] + (1.0 - weight) * values[i - 1]
}

fn any_box<n>(edit rng: random.Rng) -> ([F64; n], [F64; n]) {
  low = somewhere<n>(edit rng, 10.0)
  var high = copy low
  width = [0.0, 0.01, 0.1, 2.0][rng.below(4)]
  for axis in 0..n { high[axis] += width * rng.float() }
  (low, high)
}

fn check_curve<n>(edit rng: random.Rng, shape: Shape) {
  recipe = any_recipe<n>(edit rng, rng.below(3))
  points = any_points(edit rng)
  (inner, field) = (recipe.field(1), recipe.curved(points, shape).field(1))
  for _ in 0..10 {
    (low, high) = any_box<n>(edit rng)
    expect (field.value(low) - plain_curve(points, shape, inner.value(low))).abs() < 1e-12

    xs = inner.bounds(low, high)
    turns = points.map(point => point.0).filter(x => xs.has(x)) + [xs.low, xs.high]
    ys = turns.map(x => plain_curve(points, shape, x)).sorted()
    bounds = field.bounds(low, high)
    expect (bounds.low - ys[0]).abs() < 1e-12 and (bounds.high - ys[ys.size - 1]).abs() < 1e-12
  }
}

test "a curve and its bounds agree with a plain version" (seed: Int, shape: Shape) {
  var rng = random.new(seed)
  check_curve<1>(edit rng, shape)
  check_curve<2>(edit rng, shape)
  check_curve<3>(edit rng, shape)
  check_curve<4>(edit rng, shape)
}

fn is_reached<n>(bands: [Band<n>], i: Int, masks: Bounds) -> Bool {
  (i == 0 or masks.high > bands[i - 1].high)
    and (i == bands.size - 1 or masks.low < bands[i + 1].low)
}

// A field with a period wraps its positions, which rounds them differently from a blend that has
// another period or none. So to compare them exactly, each loses its period.
fn unwrapped<n>(recipe: Recipe<n>) -> Field<n> {
  recipe.plus(noise.gradient<n>().scaled(0.0)).field(1)
}

fn check_blend<n>(edit rng: random.Rng) {
  recipe = any_recipe<n>(edit rng, rng.below(3))
  bands = any_bands<n>(edit rng, rng.below(3))
  (mask, field) = (unwrapped(recipe), unwrapped(recipe.blended(bands)))
  lands = bands.map(band => unwrapped(band.recipe))
  for _ in 0..10 {
    (low, high) = any_box<n>(edit rng)
    expected = plain_blend(bands, lands.map(land => land.value(low)), mask.value(low))
    expect (field.value(low) - expected).abs() < 1e-12

    var reached = List<Bounds>()
    for i, land in lands {
      if is_reached(bands, i, mask.bounds(low, high)) { reached.push(land.bounds(low, high)) }
    }

    bounds = field.bounds(low, high)
    expect reached.any(land => land.low <= bounds.low)
    expect reached.any(land => land.high >= bounds.high)
  }
}

test "a blend agrees with a plain version, and is no wider than the bands it reaches" (seed: Int) {
  var rng = random.new(seed)
  check_blend<1>(edit rng)
  check_blend<2>(edit rng)
  check_blend<3>(edit rng)
  check_blend<4>(edit rng)
}

test "a blend has the period of the sum of its mask and its bands" (seed: Int) {
  var rng = random.new(seed)
  mask = noise.gradient<2>().repeating(1 + rng.below(12))
  var bands = any_bands<2>(edit rng, 1, can_repeat: true), sum = copy mask
  for edit band in bands {
    factor = [1.0, 1.5, 0.1, 1.0001][rng.below(4)]
    band.recipe = band.recipe.repeating_axes([1 + rng.below(12), none]).stretched(factor)
    sum = sum.plus(band.recipe)
  }

  for axis in 0..2 {
    expect mask.blended(bands).field(1).period(axis) == sum.field(1).period(axis)
  }
}

// Neighbors may be a hundred orders of magnitude apart, or only a few floats.
fn awkward_numbers(edit rng: random.Rng) -> List<F64> {
  var numbers = List<F64>(), x = 0.1
  for _ in 0..5 {
    size = [0.0, 1e-322, 1e-300, 1e-49, 1e-9, 1.0, 1.0, 1e16, 1e50][rng.below(9)]
    x = if rng.below(3) == 0 {
      x * (1.0 - 1e-15 * rng.float())
    } else {
      between(edit rng, -size, size)
    }

    numbers.push(x)
  }

  numbers
}

test "with numbers of any size, neither step overshoots, jumps or leaves its bounds" (seed: Int) {
  var rng = random.new(seed), points = List<Point>()
  outputs = awkward_numbers(edit rng)
  for i, x in awkward_numbers(edit rng).sorted() {
    // Closer inputs are out of range.
    if points.all(point => x - point.0 >= 1e-50) { points.push((x, outputs[i])) }
  }

  bands = points.map(((x, y)) => Band { low: x, high: x, recipe: noise.constant<1>(y) })
  for i in 1..points.size {
    ((x0, y0), (x1, y1)) = (points[i - 1], points[i])

    // From 0 to 1, this crosses the gap. Each end has its turn at 0, where positions are finest.
    (from, to, start) = if rng.below(2) == 0 { (x0, x1, y0) } else { (x1, x0, y1) }
    input = noise.coordinate<1>(0).curved([(0.0, from), (1.0, to)])
    for recipe in [input.curved(points), input.curved(points, :smooth), input.blended(bands)] {
      field = recipe.field(0)
      expect field.value([0.0]).bits() == start.bits()
      for t in [1e-300, 1e-20, 1e-9, 0.5 - 1e-16, rng.float(), 1.0 - 1e-16] {
        close = List.filled_by(8, step => F64.from_bits(t.bits() + u64(step)))
        bounds = field.bounds([close[0]], [close[7]])
        expect min(y0, y1) <= bounds.low and bounds.high <= max(y0, y1)
        expect close.all(at => bounds.has(field.value([at])))
        expect field.sample([t]).slope[0].is_finite()

        // Nothing is over twice as steep as the line. The input and the value are then rounded,
        // each of which can double how far it has come.
        expect (field.value([t]) - start).abs() <= 8.0 * t * (y1 - y0).abs()
      }
    }
  }
}
