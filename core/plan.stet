// A recipe that's ready to be evaluated: each of its noises has its own lattice, seeded and in
// place.
part proofs/plan

import ./basic { Basic }
import ./interval { Interval, encloses }
import ./lattice { Axis }
import ./limits { Bounded }
import ./operations { Fold, Join }
import ./sample { Sample, weighted_sum }

pub type Plan<n> =
  | constant(Bounded)
  | coordinate(AxisIndex<n>, Axis)
  | basic(Basic<n>)
  | join(Join, Plan<n>, Plan<n>)
  | fold(Fold, Plan<n>)
  | warp(Pushes<n>, Plan<n>)

pub type AxisIndex<n> = Int where 0 <= it < n

// How far a warp moves the position along each axis.
pub type Pushes<n> = List<Plan<n>> where it.size == n

pub fn Plan.value<n>(self, at: [F64; n]) -> F64 {
  match self {
    :constant(value) => value
    :coordinate(index, axis) => axis.along(at[index])
    :basic(basic) => basic.value(at)
    :join(join, a, b) => join.value(a.value(at), b.value(at))
    :fold(fold, inner) => fold.value(inner.value(at))
    :warp(pushes, inner) => inner.value(pushed(pushes, at))
  }
}

fn pushed<n>(pushes: Pushes<n>, at: [F64; n]) -> [F64; n] {
  var moved = at
  for axis in 0..n { moved[axis] += pushes[axis].value(at) }
  moved
}

// The same value as `value` gives, with its slope.
pub fn Plan.sample<n>(self, at: [F64; n]) -> Sample<n> {
  match self {
    :constant(value) => Sample { value, slope: [0.0; n] }
    :coordinate(index, axis) => {
      var slope = [0.0; n]
      slope[index] = axis.frequency
      Sample { value: axis.along(at[index]), slope }
    }
    :basic(basic) => basic.sample(at)
    :join(join, a, b) => join.sample(a.sample(at), b.sample(at))
    :fold(fold, inner) => fold.sample(inner.sample(at))
    :warp(pushes, inner) => {
      (moved, push_slopes) = pushed_with_slopes(pushes, at)
      chained(inner.sample(moved), push_slopes)
    }
  }
}

// Where a position is pushed to, and the slope of each push.
fn pushed_with_slopes<n>(pushes: Pushes<n>, at: [F64; n]) -> ([F64; n], [[F64; n]; n]) {
  var moved = at, slopes = [[0.0; n]; n]
  for axis in 0..n {
    push = pushes[axis].sample(at)
    moved[axis] += push.value
    slopes[axis] = push.slope
  }

  (moved, slopes)
}

// A step along one axis also changes each push, so the chain rule adds a term for each.
fn chained<n>(there: Sample<n>, push_slopes: [[F64; n]; n]) -> Sample<n> {
  var slope = there.slope
  for axis in 0..n {
    slope = weighted_sum(1.0, slope, there.slope[axis], push_slopes[axis])
  }

  Sample { value: there.value, slope }
}

// Holds the value at every position in a box. Fails if a number on the way could be too large.
pub fn Plan.bounds<n>(self, box: [Interval; n]) -> Interval {
  match self {
    :constant(value) => Interval { low: value, high: value }
    :coordinate(index, axis) => axis.bounds(box[index])
    :basic(basic) => basic.bounds(box)
    :join(join, a, b) => join.bounds(a.bounds(box), b.bounds(box))
    :fold(fold, inner) => fold.bounds(inner.bounds(box))
    :warp(pushes, inner) => inner.bounds(pushed_box(pushes, box))
  }
}

fn pushed_box<n>(pushes: Pushes<n>, box: [Interval; n]) -> [Interval; n] {
  var moved = box
  for axis in 0..n { moved[axis] = box[axis].plus(pushes[axis].bounds(box)) }
  moved
}
