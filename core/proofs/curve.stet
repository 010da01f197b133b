// Why a curve's bounds hold.
part of curve

pub proof fn bounds_hold(curve: Curve, xs: Interval, x: F64) {
  require xs.encloses(x)
  claim if curve.bounds(xs) returns bounds { bounds.encloses(curve.value(x)) }

  (below, above) = curve.ladder.rungs(x)
  (first, last) = curve.ladder.reach(xs)
  ladder.reach_holds(curve.ladder, xs, x)
  reached = curve.outputs[first..last + 1].map(y => Interval { low: y, high: y })
  ladder.bounds_hold(curve.ladder, xs, x, reached, curve.outputs[below], curve.outputs[above])
}
