// Why a plan's bounds hold, given that those of its parts do, and why a blend never overshoots.
part of plan

pub proof fn bounds_hold<n>(plan: Plan<n>, box: [Interval; n], at: [F64; n]) {
  require 1 <= n <= 4, encloses(box, at)
  claim if plan.bounds(box) returns bounds and plan.value(at) returns value {
    bounds.encloses(value)
  }

  unfold Plan.bounds
  unfold Plan.value
  if plan is :coordinate(index, axis) { lattice.axis_bounds_hold(axis, box[index], at[index]) }

  if plan is :basic(noise) { basic.bounds_hold(noise, box, at) }
  if plan is :join(join, a, b)
      and a.bounds(box) returns xs
      and b.bounds(box) returns ys
      and a.value(at) returns x
      and b.value(at) returns y {
    bounds_hold(a, box, at)
    bounds_hold(b, box, at)
    operations.join_bounds_hold(join, xs, x, ys, y)
  }

  if plan is :fold(fold, inner) and inner.bounds(box) returns xs and inner.value(at) returns x {
    bounds_hold(inner, box, at)
    operations.fold_bounds_hold(fold, xs, x)
  }

  if plan is :curve(shape, inner) and inner.bounds(box) returns xs and inner.value(at) returns x {
    bounds_hold(inner, box, at)
    curve.bounds_hold(shape, xs, x)
  }

  if plan is :blend(bands, mask) and mask.bounds(box) returns xs and mask.value(at) returns x {
    bounds_hold(mask, box, at)
    (below, above) = bands.ladder.rungs(x)
    bounds_hold(bands.plans[below], box, at)
    bounds_hold(bands.plans[above], box, at)
    bands_bounds_hold(bands, xs, x, box, at)
  }

  if plan is :warp(pushes, inner)
      and pushed_box(pushes, box) returns moved_box
      and pushed(pushes, at) returns moved {
    prove every axis in 0..n { moved_box[axis].encloses(moved[axis]) } by {
      bounds_hold(pushes[axis], box, at)
      if pushes[axis].bounds(box) returns xs and pushes[axis].value(at) returns x {
        interval.sums_keep_order(box[axis], at[axis], xs, x)
      }
    }

    bounds_hold(inner, moved_box, moved)
  }

  if plan is :turn(pivot, inner) and pivot.box(box) returns turned_box {
    turn.box_holds(pivot, box, at)
    bounds_hold(inner, turned_box, pivot.position(at))
  }
}

spec fn is_bounded<n>(plan: Plan<n>, box: [Interval; n], at: [F64; n]) -> Bool {
  if plan.bounds(box) returns bounds and plan.value(at) returns value { bounds.encloses(value) }
}

proof fn bands_bounds_hold<n>(
  bands: Bands<n>,
  xs: Interval,
  x: F64,
  box: [Interval; n],
  at: [F64; n],
) {
  require xs.encloses(x)
  require is_bounded(bands.plans[bands.ladder.rungs(x).0], box, at)
  require is_bounded(bands.plans[bands.ladder.rungs(x).1], box, at)
  claim if bands.bounds(xs, box) returns bounds and bands.value(x, at) returns value {
    bounds.encloses(value)
  }

  (below, above) = bands.ladder.rungs(x)
  (first, last) = bands.ladder.reach(xs)
  ladder.reach_holds(bands.ladder, xs, x)
  if bounds_of_each(bands.plans[first..last + 1], box) returns reached
      and bands.plans[below].value(at) returns a
      and bands.plans[above].value(at) returns b {
    ladder.bounds_hold(bands.ladder, xs, x, reached, a, b)
  }
}

// Where its mask is in gap `i`, a blend is between the values of the bands on either side.
pub proof fn blend_never_overshoots<n>(plan: Plan<n>, at: [F64; n], i: Int) {
  claim if plan is :blend(bands, mask)
      and 0 <= i < bands.ladder.gaps.size
      and mask.value(at) returns x
      and bands.ladder.gaps[i].from <= x <= bands.ladder.gaps[i].to
      and bands.plans[i].value(at) returns a
      and bands.plans[i + 1].value(at) returns b
      and a.abs() <= 1e50
      and b.abs() <= 1e50
      and plan.value(at) returns value {
    gap.is_between(value, a, b)
  }

  unfold Plan.value
  if plan is :blend(bands, mask)
      and 0 <= i < bands.ladder.gaps.size
      and mask.value(at) returns x
      and bands.ladder.gaps[i].from <= x <= bands.ladder.gaps[i].to
      and bands.plans[i].value(at) returns a
      and bands.plans[i + 1].value(at) returns b
      and a.abs() <= 1e50
      and b.abs() <= 1e50 {
    ladder.rungs_near_gap(bands.ladder, x, i)
    gap.never_overshoots(bands.ladder.gaps[i], a, b, x)
  }
}

pub proof fn sample_has_value<n>(plan: Plan<n>, at: [F64; n], rates: Rates<n>) {
  require 1 <= n <= 4
  claim if plan.sample(at, rates) returns sample and plan.value(at) returns value {
    identical(sample.value, value)
  }

  unfold Plan.sample
  unfold Plan.value

  if plan is :join(join, a, b)
      and a.sample(at, rates) returns x
      and b.sample(at, rates) returns y
      and a.value(at) returns u
      and b.value(at) returns v {
    sample_has_value(a, at, rates)
    sample_has_value(b, at, rates)
    prove identical(join.sample(x, y).value, join.value(u, v))
  }

  if plan is :fold(fold, inner)
      and inner.sample(at, rates) returns x
      and inner.value(at) returns u {
    sample_has_value(inner, at, rates)
    prove identical(fold.sample(x).value, fold.value(u))
  }

  if plan is :curve(shape, inner)
      and inner.sample(at, rates) returns x
      and inner.value(at) returns u {
    sample_has_value(inner, at, rates)
    prove identical(shape.sample(x).value, shape.value(u))
  }

  if plan is :blend(bands, mask) and mask.value(at) returns x {
    sample_has_value(mask, at, rates)
    (below, above) = bands.ladder.rungs(x)
    sample_has_value(bands.plans[below], at, rates)
    sample_has_value(bands.plans[above], at, rates)
  }

  if plan is :warp(pushes, inner)
      and pushed_with_rates(pushes, at, rates) returns (same, moved_rates)
      and pushed(pushes, at) returns moved {
    prove every axis in 0..n { identical(same[axis], moved[axis]) } by {
      sample_has_value(pushes[axis], at, rates)
    }

    sample_has_value(inner, moved, moved_rates)
  }

  if plan is :turn(pivot, inner) {
    sample_has_value(inner, pivot.position(at), pivot.rates(rates))
  }
}
