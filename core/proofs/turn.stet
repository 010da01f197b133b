// Why a turned box holds every position that was in the box.
part of turn

proof fn weighted_bounds_hold(xs: Interval, x: F64, a: Bounded, ys: Interval, y: F64, b: Bounded) {
  require xs.encloses(x), ys.encloses(y)
  claim if weighted_bounds(xs, a, ys, b) returns bounds { bounds.encloses(x * a + y * b) }

  operations.join_bounds_hold(:multiply, xs, x, Interval { low: a, high: a }, a)
  operations.join_bounds_hold(:multiply, ys, y, Interval { low: b, high: b }, b)
  if xs.times(Interval { low: a, high: a }) returns left
      and ys.times(Interval { low: b, high: b }) returns right {
    interval.sums_keep_order(left, x * a, right, y * b)
  }
}

pub proof fn box_holds<n>(pivot: Pivot<n>, box: [Interval; n], at: [F64; n]) {
  require 1 <= n <= 4, interval.encloses(box, at)
  claim if pivot.box(box) returns turned { interval.encloses(turned, pivot.position(at)) }

  lattice.axis_bounds_hold(pivot.u, box[pivot.first], at[pivot.first])
  lattice.axis_bounds_hold(pivot.v, box[pivot.second], at[pivot.second])
  if pivot.u.bounds(box[pivot.first]) returns us and pivot.v.bounds(box[pivot.second]) returns vs {
    (u, v) = (pivot.u.along(at[pivot.first]), pivot.v.along(at[pivot.second]))
    weighted_bounds_hold(us, u, pivot.cos, vs, v, pivot.sin)
    weighted_bounds_hold(vs, v, pivot.cos, us, u, -pivot.sin)
  }
}
