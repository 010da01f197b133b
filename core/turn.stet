// A turn about the origin, in the plane of two axes.
part proofs/turn

import ./interval { Interval }
import ./lattice { Axis, AxisIndex }
import ./limits { Bounded, bounded }
import ./operations
import ./sample { Rates, multiple, weighted_sum }

// A positive angle carries what lay along the first axis toward the second.
pub data Turn<n> { degrees: F64, first: AxisIndex<n>, second: AxisIndex<n> }

// A slant is a turn that leaves its axes pointing between the field's.
pub fn Turn.is_slant<n>(self) -> Bool { @degrees % 90.0 != 0.0 }

pub fn Turn.swaps_axes<n>(self) -> Bool { (@degrees % 180.0).abs() == 90.0 }

// Takes a position to the one where a turned part is looked up. It's measured by `u` along the
// first axis and by `v` along the second, and then turned.
pub data Pivot<n> {
  first: AxisIndex<n>,
  second: AxisIndex<n>,
  u: Axis,
  v: Axis,
  cos: Bounded,
  sin: Bounded,
}

pub fn Turn.pivot<n>(self, u: Axis, v: Axis) -> Pivot<n> {
  (cos, sin) = cos_and_sin(@degrees)
  Pivot { first: @first, second: @second, u, v, cos: bounded(cos), sin: bounded(sin) }
}

// Whole turns and right angles are taken out in degrees, where that's exact. The angle is brought
// to within 180 of 0, since adding 360 to a small negative one would round it.
fn cos_and_sin(degrees: F64) -> (F64, F64) {
  var angle = degrees % 360.0
  if angle > 180.0 { angle -= 360.0 } else if angle <= -180.0 { angle += 360.0 }
  quarters = (angle / 90.0).round()
  rest = (angle - 90.0 * quarters).to_radians()
  (cos, sin) = (rest.cos(), rest.sin())
  if quarters == 0.0 {
    (cos, sin)
  } else if quarters == 1.0 {
    (-sin, cos)
  } else if quarters == -1.0 {
    (sin, -cos)
  } else {
    (-cos, -sin)
  }
}

pub fn Pivot.position<n>(self, at: [F64; n]) -> [F64; n] {
  (u, v) = (@u.along(at[@first]), @v.along(at[@second]))
  var turned = at
  turned[@first] = u * @cos + v * @sin
  turned[@second] = v * @cos + u * -@sin
  turned
}

pub fn Pivot.rates<n>(self, rates: Rates<n>) -> Rates<n> {
  u = multiple(@u.frequency, rates[@first])
  v = multiple(@v.frequency, rates[@second])
  var turned = rates
  turned[@first] = weighted_sum(@cos, u, @sin, v)
  turned[@second] = weighted_sum(@cos, v, -@sin, u)
  turned
}

// The upright box around a turned one. Fails if it's too large.
pub fn Pivot.box<n>(self, box: [Interval; n]) -> [Interval; n] {
  (us, vs) = (@u.bounds(box[@first]), @v.bounds(box[@second]))
  var turned = box
  turned[@first] = weighted_bounds(us, @cos, vs, @sin)
  turned[@second] = weighted_bounds(vs, @cos, us, -@sin)
  turned
}

// Holds `x * a + y * b`.
fn weighted_bounds(xs: Interval, a: F64, ys: Interval, b: F64) -> Interval {
  xs.times(Interval { low: a, high: a }).plus(ys.times(Interval { low: b, high: b }))
}
