// How one value gives way to another, as an input crosses the gap between two levels. Each half of
// a gap is measured from its own end, so that a far larger number at the other end can't round away
// the detail there and leave a jump.
part proofs/gap

import ./ease { Ease }
import ./interval { Interval, greater, lesser }
import ./limits { Bounded, Problem, bounded, min_gap }
import ./sample { Sample, weighted_sum }

pub data Gap { from: Bounded, to: Bounded, ease: Ease } where to - from >= min_gap

// Fails if an end is too large, or the two are too close.
pub fn Gap.new(low: F64, high: F64, ease: Ease) -> Gap {
  (from, to) = (bounded(low), bounded(high))
  if not (to - from >= min_gap) { fail Problem.out_of_range }
  Gap { from, to, ease }
}

inline fn Gap.is_in_lower_half(self, x: F64) -> Bool { x - @from <= @to - x }

// The part of the gap that this distance from one end covers, as far as the middle.
inline fn Gap.fraction(self, distance: F64) -> F64 { (distance / (@to - @from)).clamp(0.0, 0.5) }

// Goes from `a` to `b` as `x` crosses the gap.
pub fn Gap.value(self, a: F64, b: F64, x: F64) -> F64 {
  if @is_in_lower_half(x) {
    toward(a, b, @ease.weight(@fraction(x - @from)))
  } else {
    toward(b, a, @ease.reversed().weight(@fraction(@to - x)))
  }
}

// This is never past either end, however the weight or the sum rounds.
inline fn toward(near: F64, far: F64, weight: F64) -> F64 {
  kept_between(near + (far - near) * weight, near, far)
}

inline fn kept_between(x: F64, a: F64, b: F64) -> F64 { x.clamp(lesser(a, b), greater(a, b)) }

// The same value as `value` gives, with its slope. At either end, that's the slope inside the gap.
pub fn Gap.sample<n>(self, a: Sample<n>, b: Sample<n>, x: Sample<n>) -> Sample<n> {
  claim identical(result.value, @value(a.value, b.value, x.value))

  (near, far, outward, t) = if @is_in_lower_half(x.value) {
    (a, b, @ease, @fraction(x.value - @from))
  } else {
    (b, a, @ease.reversed(), @fraction(@to - x.value))
  }

  weight = outward.weight(t)
  mixed = weighted_sum(1.0 - weight, near.slope, weight, far.slope)
  steepness = (b.value - a.value) / (@to - @from) * outward.steepness(t)
  Sample {
    value: @value(a.value, b.value, x.value),
    slope: weighted_sum(1.0, mixed, steepness, x.slope),
  }
}

// Holds the value for any `a`, `b` and `x` in these intervals.
pub fn Gap.bounds(self, a: Interval, b: Interval, xs: Interval) -> Interval {
  lower = toward_bounds(a, b, @ease.bounds(@fractions(xs.low - @from, xs.high - @from)))
  if @is_in_lower_half(xs.high) { return lower }
  upper = toward_bounds(b, a, @ease.reversed().bounds(@fractions(@to - xs.high, @to - xs.low)))
  if @is_in_lower_half(xs.low) { lower.hull(upper) } else { upper }
}

inline fn Gap.fractions(self, least: F64, most: F64) -> Interval {
  Interval { low: @fraction(least), high: @fraction(most) }
}

// `near` is in the formula twice, which could make its bounds wider than those of both ends.
fn toward_bounds(near: Interval, far: Interval, weights: Interval) -> Interval {
  (least, most) = (far.low - near.high, far.high - near.low)
  low = near.low + min(least * weights.low, least * weights.high)
  high = near.high + max(most * weights.low, most * weights.high)
  Interval {
    low: kept_between(low, near.low, far.low),
    high: kept_between(high, near.high, far.high),
  }
}
