import noise { Bounds, Field, Point, Shape }
import ./helpers { is_near }

const coast: List<Point> = [(-1.0, -40.0), (0.0, 0.0), (0.25, 5.0), (0.5, 5.0), (1.0, 105.0)]

fn curve_of_x(points: [Point], shape: Shape = :straight) -> Field<1> {
  noise.coordinate<1>(0).curved(points, shape).field(0)
}

test "straight lines join a curve's points" {
  (x, value, slope) = each(
    (-3.0, -40.0, 0.0),
    (-0.5, -20.0, 40.0),
    (0.0, 0.0, 20.0),
    (0.375, 5.0, 0.0),
    (0.75, 55.0, 200.0),
    (1.0, 105.0, 0.0),
  )

  field = curve_of_x(coast)
  expect field.value([x]) == value and field.sample([x]).slope == [slope]
}

test "a corner's slope is that of the side with greater coordinates" {
  field = noise.coordinate<1>(0).scaled(-1.0).curved(coast).field(0)
  expect [0.0, -1.0, 1.0].map(x => field.sample([x]).slope[0]) == [-40.0, -200.0, 0.0]
}

test "a straight curve's bounds are its least and greatest" {
  field = curve_of_x([(0.0, 0.0), (1.0, 10.0), (2.0, 0.0)])
  expect field.bounds([0.5], [1.5]) == Bounds { low: 5.0, high: 10.0 }
  expect field.side([0.5], [1.5], 4.9) == :above
  expect field.bounds([0.25], [0.5]) == Bounds { low: 2.5, high: 5.0 }
  expect field.range == Bounds { low: 0.0, high: 10.0 }
}

test "cubics join a smooth curve's points" {
  (x, value, slope) = each(
    (-1.0, -40.0, 0.0),
    (-0.5, -23.333333, 53.333333),
    (0.0, 0.0, 26.666667),
    (0.125, 3.333333, 23.333333),
    (0.75, 55.0, 300.0),
  )

  field = curve_of_x(coast, :smooth)
  expect is_near(field.value([x]), value) and is_near(field.sample([x]).slope[0], slope)
}

test "a shelf is exactly level" {
  field = curve_of_x(coast, each(Shape.all))
  for i in 1000..=2000 { expect field.value([F64(i) / 4000.0]) == 5.0 }
  expect field.bounds([0.25], [0.5]) == Bounds { low: 5.0, high: 5.0 }
}

test "a smooth curve's bounds are its least and greatest, apart from a margin" {
  field = curve_of_x([(0.0, 0.0), (1.0, 10.0), (2.0, 0.0)], :smooth)
  (peak, side) = (field.bounds([0.5], [1.5]), field.bounds([0.25], [0.5]))
  expect is_near(peak.low, 5.0) and peak.high == 10.0
  expect field.side([0.5], [1.5], 4.9) == :above
  expect is_near(side.low, 1.5625) and is_near(side.high, 5.0)
}

test "a smooth curve keeps its shape where its steepness is too small for a float" {
  field = curve_of_x([(-1e50, -1e-300), (0.0, 0.0), (1e50, 1e-300)], :smooth)
  far = noise.constant<1>(0.5e50).curved([(-1e50, -1e-300), (0.0, 0.0), (1e50, 1e-300)], :smooth)
  expect field.sample([1.0]).slope == [0.0]
  expect is_near(far.field(0).value([0.0]) * 1e300, 0.625)
}

test "a distant point costs no detail beside its neighbor" {
  field = curve_of_x([(-1e50, -1e50), (0.0, 1.0), (1e50, 1e50)], each(Shape.all))
  expect is_near(field.value([-0.25]), 0.75) and is_near(field.value([0.25]), 1.25)
  bounds = field.bounds([-0.25], [0.25])
  expect is_near(bounds.low, 0.75) and is_near(bounds.high, 1.25)
}

test "a curve keeps its recipe's period" {
  field = noise.gradient<2>().repeating_axes([6, none]).curved(coast).field(0)
  expect field.period(0) == 6 and field.period(1) is none
}

test "a list of points can be tested first" {
  expect noise.is_curve(coast)
  expect not noise.is_curve([])
  expect not noise.is_curve([(0.0, 1.0)])
  expect not noise.is_curve([(0.0, 1.0), (0.0, 2.0)])
  expect not noise.is_curve([(0.0, 1.0), (2.0, 2.0), (1.0, 3.0)])
  for bad in [F64.nan(), F64.infinity(), -F64.infinity()] {
    expect not noise.is_curve([(0.0, 0.0), (1.0, bad)])
    expect not noise.is_curve([(0.0, 0.0), (bad, 1.0)])
    expect not noise.is_curve([(bad, 0.0), (1.0, 1.0)])
  }
}

test "points that are too large or too close pass the test, but are out of range" {
  points = [(0.0, 0.0), each((1.0, 1e60), (1.0, -1e60), (1e60, 1.0), (1e-60, 1.0))]
  expect noise.is_curve(points)
  expect curve_of_x(points, each(Shape.all)) fails :out_of_range
  expect noise.constant<1>(-1.0).curved(points).field(0) fails :out_of_range
}

test "points may be right at the limits" {
  field = curve_of_x([(-1e50, 1e50), (0.0, -1e50), (1e-50, 1e50), (1e50, -1e50)], each(Shape.all))
  expect field.range == Bounds { low: -1e50, high: 1e50 }
  expect field.sample([0.5e-50]).slope[0].is_finite()
}

test "a curve can have 100,000 points" {
  field = curve_of_x(List.filled_by(100_000, i => (F64(i), F64(i * i))))
  expect field.value([5000.5]) == 25_005_000.5
}
