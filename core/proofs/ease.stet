// Why an ease's bounds hold.
part of ease

// Rounding aside, `mean_steepness` changes from `s` to `t` by `t - s` times this.
spec fn bend(start: Steepness, end: Steepness, s: F64, t: F64) -> F64 {
  3.0 - 2.0 * start - end + (s + t) * (start + end - 2.0)
}

proof fn mean_is_in_range(start: Steepness, end: Steepness, t: F64) {
  require 0.0 <= t <= 0.5
  claim 0.0 <= mean_steepness(start, end, t) <= 5.0
  claim if t <= 1e-20 { (mean_steepness(start, end, t) - start).abs() <= 1e-14 }
}

// The last claim's left side is how steep the cubic is on average, from `s` to `t`.
proof fn cubic_never_falls(start: Steepness, end: Steepness, s: F64, t: F64) {
  require 0.0 <= s <= t <= 0.5

  spec k = bend(start, end, s, t)
  claim (mean_steepness(start, end, t) - mean_steepness(start, end, s) - (t - s) * k).abs() <= 2e-14
  claim -10.0 <= k <= 10.0
  claim mean_steepness(start, end, t) + s * k >= 0.25 * mean_steepness(start, end, s) - 1e-14
}

// Dividing both weights by `t` gives an error that shrinks with `t`.
proof fn ratio_is_in_order(s: F64, t: F64, at_s: F64, at_t: F64, k: F64) {
  require 0.0 <= s <= t <= 0.5,
    1e-20 <= t,
    -10.0 <= k <= 10.0,
    0.0 <= at_s <= 5.0,
    0.0 <= at_t <= 5.0
  require (at_t - at_s - (t - s) * k).abs() <= 2e-14, at_t + s * k >= 0.25 * at_s - 1e-14
  claim (0.25 + 0.75 * (s / t)) * at_s <= at_t + 7e-14

  ratio = s / t
  prove (1.0 - ratio) * (at_t + s * k - 0.25 * at_s) >= -1.5e-14
}

proof fn margin_is_enough(s: F64, t: F64, a: F64, b: F64) {
  require 0.0 <= s <= t <= 0.5, 0.0 <= a <= 5.0, 0.0 <= b <= 5.0
  require a <= b + 7e-14 or (1e-20 <= t and (0.25 + 0.75 * (s / t)) * a <= b + 7e-14)
  claim s * a <= t * (b + margin)
  claim s * max(0.0, a - margin) <= t * b
}

proof fn cubic_rises(start: Steepness, end: Steepness, s: F64, t: F64) {
  require 0.0 <= s <= t <= 0.5

  spec a = mean_steepness(start, end, s)
  spec b = mean_steepness(start, end, t)
  claim s * a <= t * (b + margin)
  claim s * max(0.0, a - margin) <= t * b

  mean_is_in_range(start, end, s)
  mean_is_in_range(start, end, t)
  if t >= 1e-20 {
    cubic_never_falls(start, end, s, t)
    ratio_is_in_order(s, t, a, b, bend(start, end, s, t))
  }

  margin_is_enough(s, t, a, b)
}

pub proof fn bounds_hold(ease: Ease, ts: Interval, t: F64) {
  require 0.0 <= ts.low <= t <= ts.high <= 0.5
  claim ease.bounds(ts).has(ease.weight(t))
  claim ease.bounds(ts).is_fractions()

  if ease is :cubic(start, end) {
    cubic_rises(start, end, ts.low, t)
    cubic_rises(start, end, t, ts.high)
  }
}

pub proof fn weight_is_in_range(ease: Ease, t: F64) {
  require 0.0 <= t <= 0.5
  claim 0.0 <= ease.weight(t) <= 0.8
}
