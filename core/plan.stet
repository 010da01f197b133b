// A recipe that's ready to be evaluated: each of its noises has its own lattice, seeded and in
// place.
part proofs/plan

import ./basic { Basic }
import ./curve { Curve }
import ./gap
import ./interval { Interval, encloses }
import ./ladder { Ladder }
import ./lattice { Axis, AxisIndex }
import ./limits { Bounded }
import ./operations { Fold, Join }
import ./sample { Rates, Sample, multiple, weighted_sum }
import ./turn { Pivot }

pub type Plan<n> =
  | constant(Bounded)
  | coordinate(AxisIndex<n>, Axis)
  | basic(Basic<n>)
  | join(Join, Plan<n>, Plan<n>)
  | fold(Fold, Plan<n>)
  | curve(Curve, Plan<n>)
  | blend(Bands<n>, Plan<n>)
  | warp(Pushes<n>, Plan<n>)
  | turn(Pivot<n>, Plan<n>)

// How far a warp moves the position along each axis.
pub type Pushes<n> = List<Plan<n>> where it.size == n

// A blend has a plan for each rung.
pub data Bands<n> { ladder: Ladder, plans: List<Plan<n>> } where plans.size == ladder.gaps.size + 1

pub fn Plan.value<n>(self, at: [F64; n]) -> F64 {
  match self {
    :constant(value) => value
    :coordinate(index, axis) => axis.along(at[index])
    :basic(basic) => basic.value(at)
    :join(join, a, b) => join.value(a.value(at), b.value(at))
    :fold(fold, inner) => fold.value(inner.value(at))
    :curve(shape, inner) => shape.value(inner.value(at))
    :blend(bands, mask) => bands.value(mask.value(at), at)
    :warp(pushes, inner) => inner.value(pushed(pushes, at))
    :turn(pivot, inner) => inner.value(pivot.position(at))
  }
}

fn Bands.value<n>(self, mask: F64, at: [F64; n]) -> F64 {
  (below, above) = @ladder.rungs(mask)
  lower = @plans[below].value(at)
  if below == above { return lower }
  @ladder.gaps[below].value(lower, @plans[above].value(at), mask)
}

fn pushed<n>(pushes: Pushes<n>, at: [F64; n]) -> [F64; n] {
  var moved = at
  for axis in 0..n { moved[axis] += pushes[axis].value(at) }
  moved
}

// The same value as `value` gives, with its slope along the field's axes.
pub fn Plan.sample<n>(self, at: [F64; n], rates: Rates<n>) -> Sample<n> {
  match self {
    :constant(value) => Sample { value, slope: [0.0; n] }
    :coordinate(index, axis) => Sample {
      value: axis.along(at[index]),
      slope: multiple(axis.frequency, rates[index]),
    }
    :basic(basic) => basic.sample(at, rates)
    :join(join, a, b) => join.sample(a.sample(at, rates), b.sample(at, rates))
    :fold(fold, inner) => fold.sample(inner.sample(at, rates))
    :curve(shape, inner) => shape.sample(inner.sample(at, rates))
    :blend(bands, mask) => bands.sample(mask.sample(at, rates), at, rates)
    :warp(pushes, inner) => {
      (moved, moved_rates) = pushed_with_rates(pushes, at, rates)
      inner.sample(moved, moved_rates)
    }
    :turn(pivot, inner) => inner.sample(pivot.position(at), pivot.rates(rates))
  }
}

// A fade is level at both of its ends, so a band's edge is no crease.
fn Bands.sample<n>(self, mask: Sample<n>, at: [F64; n], rates: Rates<n>) -> Sample<n> {
  (below, above) = @ladder.rungs(mask.value)
  lower = @plans[below].sample(at, rates)
  if below == above { return lower }
  @ladder.gaps[below].sample(lower, @plans[above].sample(at, rates), mask)
}

fn pushed_with_rates<n>(pushes: Pushes<n>, at: [F64; n], rates: Rates<n>) -> ([F64; n], Rates<n>) {
  var moved = at, moved_rates = rates
  for axis in 0..n {
    push = pushes[axis].sample(at, rates)
    moved[axis] += push.value
    moved_rates[axis] = weighted_sum(1.0, rates[axis], 1.0, push.slope)
  }

  (moved, moved_rates)
}

// Holds the value at every position in a box. Fails if a number on the way could be too large.
pub fn Plan.bounds<n>(self, box: [Interval; n]) -> Interval {
  match self {
    :constant(value) => Interval { low: value, high: value }
    :coordinate(index, axis) => axis.bounds(box[index])
    :basic(basic) => basic.bounds(box)
    :join(join, a, b) => join.bounds(a.bounds(box), b.bounds(box))
    :fold(fold, inner) => fold.bounds(inner.bounds(box))
    :curve(shape, inner) => shape.bounds(inner.bounds(box))
    :blend(bands, mask) => bands.bounds(mask.bounds(box), box)
    :warp(pushes, inner) => inner.bounds(pushed_box(pushes, box))
    :turn(pivot, inner) => inner.bounds(pivot.box(box))
  }
}

fn Bands.bounds<n>(self, masks: Interval, box: [Interval; n]) -> Interval {
  (first, last) = @ladder.reach(masks)
  @ladder.bounds(masks, first, bounds_of_each(@plans[first..last + 1], box))
}

fn bounds_of_each<n>(plans: [Plan<n>], box: [Interval; n]) -> List<Interval> {
  claim if succeeds {
    result.size == plans.size and every i in 0..plans.size {
      plans[i].bounds(box) returns each and identical(each, result[i])
    }
  }

  plans.map(plan => plan.bounds(box))
}

fn pushed_box<n>(pushes: Pushes<n>, box: [Interval; n]) -> [Interval; n] {
  var moved = box
  for axis in 0..n { moved[axis] = box[axis].plus(pushes[axis].bounds(box)) }
  moved
}
