import noise { Bounds, Field, Point, Shape }
import random
import ./helpers { any_box, any_points, any_recipe, is_near }

const coast: List<Point> = [(-1.0, -40.0), (0.0, 0.0), (0.25, 5.0), (0.5, 5.0), (1.0, 105.0)]

fn curve_of_x(points: [Point], shape: Shape = :straight) -> Field<1> {
  noise.coordinate<1>(0).curved(points, shape).field(0)
}

test "straight lines join a curve's points" {
  (x, value, slope) = each(
    (-3.0, -40.0, 0.0),
    (-0.5, -20.0, 40.0),
    (0.0, 0.0, 20.0),
    (0.375, 5.0, 0.0),
    (0.75, 55.0, 200.0),
    (1.0, 105.0, 0.0),
  )

  field = curve_of_x(coast)
  expect field.value([x]) == value and field.sample([x]).slope == [slope]
}

test "a corner's slope is that of the side with greater coordinates" {
  field = noise.coordinate<1>(0).scaled(-1.0).curved(coast).field(0)
  expect [0.0, -1.0, 1.0].map(x => field.sample([x]).slope[0]) == [-40.0, -200.0, 0.0]
}

test "a straight curve's bounds are its least and greatest" {
  field = curve_of_x([(0.0, 0.0), (1.0, 10.0), (2.0, 0.0)])
  expect field.bounds([0.5], [1.5]) == Bounds { low: 5.0, high: 10.0 }
  expect field.side([0.5], [1.5], 4.9) == :above
  expect field.bounds([0.25], [0.5]) == Bounds { low: 2.5, high: 5.0 }
  expect field.range == Bounds { low: 0.0, high: 10.0 }
}

test "cubics join a smooth curve's points" {
  (x, value, slope) = each(
    (-1.0, -40.0, 0.0),
    (-0.5, -23.333333, 53.333333),
    (0.0, 0.0, 26.666667),
    (0.125, 3.333333, 23.333333),
    (0.75, 55.0, 300.0),
  )

  field = curve_of_x(coast, :smooth)
  expect is_near(field.value([x]), value) and is_near(field.sample([x]).slope[0], slope)
}

test "a shelf is exactly level" {
  field = curve_of_x(coast, each(Shape.all))
  for i in 1000..=2000 { expect field.value([F64(i) / 4000.0]) == 5.0 }
  expect field.bounds([0.25], [0.5]) == Bounds { low: 5.0, high: 5.0 }
}

test "a smooth curve's bounds are its least and greatest, apart from a margin" {
  field = curve_of_x([(0.0, 0.0), (1.0, 10.0), (2.0, 0.0)], :smooth)
  (peak, side) = (field.bounds([0.5], [1.5]), field.bounds([0.25], [0.5]))
  expect is_near(peak.low, 5.0) and peak.high == 10.0
  expect field.side([0.5], [1.5], 4.9) == :above
  expect is_near(side.low, 1.5625) and is_near(side.high, 5.0)
}

test "a smooth curve keeps its shape where its steepness is too small for a float" {
  field = curve_of_x([(-1e50, -1e-300), (0.0, 0.0), (1e50, 1e-300)], :smooth)
  far = noise.constant<1>(0.5e50).curved([(-1e50, -1e-300), (0.0, 0.0), (1e50, 1e-300)], :smooth)
  expect field.sample([1.0]).slope == [0.0]
  expect is_near(far.field(0).value([0.0]) * 1e300, 0.625)
}

test "a distant point costs no detail beside its neighbor" {
  field = curve_of_x([(-1e50, -1e50), (0.0, 1.0), (1e50, 1e50)], each(Shape.all))
  expect is_near(field.value([-0.25]), 0.75) and is_near(field.value([0.25]), 1.25)
  bounds = field.bounds([-0.25], [0.25])
  expect is_near(bounds.low, 0.75) and is_near(bounds.high, 1.25)
}

test "a curve keeps its recipe's period" {
  field = noise.gradient<2>().repeating_axes([6, none]).curved(coast).field(0)
  expect field.period(0) == 6 and field.period(1) is none
}

test "a list of points can be tested first" {
  expect noise.is_curve(coast)
  expect not noise.is_curve([])
  expect not noise.is_curve([(0.0, 1.0)])
  expect not noise.is_curve([(0.0, 1.0), (0.0, 2.0)])
  expect not noise.is_curve([(0.0, 1.0), (2.0, 2.0), (1.0, 3.0)])
  for bad in [F64.nan(), F64.infinity(), -F64.infinity()] {
    expect not noise.is_curve([(0.0, 0.0), (1.0, bad)])
    expect not noise.is_curve([(0.0, 0.0), (bad, 1.0)])
    expect not noise.is_curve([(bad, 0.0), (1.0, 1.0)])
  }
}

test "points that are too large or too close pass the test, but are out of range" {
  points = [(0.0, 0.0), each((1.0, 1e60), (1.0, -1e60), (1e60, 1.0), (1e-60, 1.0))]
  expect noise.is_curve(points)
  expect curve_of_x(points, each(Shape.all)) fails :out_of_range
  expect noise.constant<1>(-1.0).curved(points).field(0) fails :out_of_range
}

test "points may be right at the limits" {
  field = curve_of_x([(-1e50, 1e50), (0.0, -1e50), (1e-50, 1e50), (1e50, -1e50)], each(Shape.all))
  expect field.range == Bounds { low: -1e50, high: 1e50 }
  expect field.sample([0.5e-50]).slope[0].is_finite()
}

test "a curve can have 100,000 points" {
  field = curve_of_x(List.filled_by(100_000, i => (F64(i), F64(i * i))))
  expect field.value([5000.5]) == 25_005_000.5
}

fn line_steepness(a: Point, b: Point) -> F64 { (b.1 - a.1) / (b.0 - a.0) }

fn plain_steepness(points: [Point], i: Int) -> F64 {
  if i == 0 or i == points.size - 1 { return 0.0 }
  (a, b) = (line_steepness(points[i - 1], points[i]), line_steepness(points[i], points[i + 1]))
  if a * b > 0.0 { 2.0 * a * b / (a + b) } else { 0.0 }
}

fn plain_curve(points: [Point], shape: Shape, x: F64) -> F64 {
  if x <= points[0].0 { return points[0].1 }
  i = points.find_where(point => x < point.0) else return points[points.size - 1].1
  ((x0, y0), (x1, y1)) = (points[i - 1], points[i])
  t = (x - x0) / (x1 - x0)
  if shape is :straight { return y0 + t * (y1 - y0) }
  (square, cube) = (t * t, t * t * t)
  (2.0 * cube - 3.0 * square + 1.0) * y0
    + (3.0 * square - 2.0 * cube) * y1
    + (cube - 2.0 * square + t) * (x1 - x0) * plain_steepness(points, i - 1)
    + (cube - square) * (x1 - x0) * plain_steepness(points, i)
}

fn check_curve<n>(edit rng: random.Rng, shape: Shape) {
  recipe = any_recipe<n>(edit rng, rng.below(3))
  points = any_points(edit rng)
  (inner, field) = (recipe.field(1), recipe.curved(points, shape).field(1))
  for _ in 0..10 {
    (low, high) = any_box<n>(edit rng)
    expect (field.value(low) - plain_curve(points, shape, inner.value(low))).abs() < 1e-12

    xs = inner.bounds(low, high)
    turns = points.map(point => point.0).filter(x => xs.has(x)) + [xs.low, xs.high]
    ys = turns.map(x => plain_curve(points, shape, x)).sorted()
    bounds = field.bounds(low, high)
    expect (bounds.low - ys[0]).abs() < 1e-12 and (bounds.high - ys[ys.size - 1]).abs() < 1e-12
  }
}

test "a curve and its bounds agree with a plain version" (seed: Int, shape: Shape) {
  var rng = random.new(seed)
  check_curve<1>(edit rng, shape)
  check_curve<2>(edit rng, shape)
  check_curve<3>(edit rng, shape)
  check_curve<4>(edit rng, shape)
}
