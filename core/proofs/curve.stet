// Why a curve keeps to its points, and why its bounds hold.
part of curve

// Says that an input `x` may give the output `y`, going by points `i` and `i + 1`.
pub spec fn keeps_to(points: [Point], i: Int, x: F64, y: F64) -> Bool {
  require 0 <= i < points.size - 1

  ((x0, y0), (x1, y1)) = (points[i], points[i + 1])
  (if x0 <= x <= x1 { y0 <= y <= y1 or y1 <= y <= y0 })
    and (if x == x0 or (x < x0 and i == 0) { y == y0 })
    and (if x == x1 or (x > x1 and i == points.size - 2) { y == y1 })
}

pub proof fn keeps_to_its_points(points: Points, shape: Shape, i: Int, x: F64) {
  require 0 <= i < points.size - 1, x.is_finite()
  claim if Curve.new(points, shape) returns curve { keeps_to(points, i, x, curve.value(x)) }

  if Curve.new(points, shape) returns curve {
    ladder.rungs_near_gap(curve.ladder, x, i)
    if points[i].0 < x < points[i + 1].0 {
      gap.never_overshoots(curve.ladder.gaps[i], curve.outputs[i], curve.outputs[i + 1], x)
    }
  }
}

pub proof fn bounds_hold(curve: Curve, xs: Interval, x: F64) {
  require xs.encloses(x)
  claim if curve.bounds(xs) returns bounds { bounds.encloses(curve.value(x)) }

  (below, above) = curve.ladder.rungs(x)
  (first, last) = curve.ladder.reach(xs)
  ladder.reach_holds(curve.ladder, xs, x)
  reached = curve.outputs[first..last + 1].map(y => Interval { low: y, high: y })
  ladder.bounds_hold(curve.ladder, xs, x, reached, curve.outputs[below], curve.outputs[above])
}
