// Arithmetic on ranges of numbers. Rounding never reverses the order of two results, so doing a sum
// or a product on the ends bounds the rounded result for everything between them, with no margin.
import ./limits { bounded, max_magnitude }

// Both ends are included.
pub data Interval { low: F64, high: F64 }

// Longer formulas can round out of order, so their bounds are widened by this much.
pub const margin = 1e-10

pub inline fn Interval.has(self, x: F64) -> Bool { @low <= x <= @high }

pub spec fn Interval.is_within(self, limit: F64) -> Bool { -limit <= @low and @high <= limit }

pub spec fn Interval.is_fractions(self) -> Bool { 0.0 <= @low and @high <= 1.0 }

// Says whether a position is in a box.
pub spec fn holds<n>(box: [Interval; n], at: [F64; n]) -> Bool {
  every axis in 0..n { box[axis].has(at[axis]) }
}

// The same as `has`, for an interval that's small enough to do arithmetic on.
pub spec fn Interval.encloses(self, x: F64) -> Bool { @has(x) and @is_within(max_magnitude) }

pub spec fn encloses<n>(box: [Interval; n], at: [F64; n]) -> Bool {
  every axis in 0..n { box[axis].encloses(at[axis]) }
}

// Fails if either end is too large.
pub inline fn between(low: F64, high: F64) -> Interval {
  Interval { low: bounded(low), high: bounded(high) }
}

// A box's lower and upper corners.
pub inline fn corners<n>(box: [Interval; n]) -> ([F64; n], [F64; n]) {
  var low = [0.0; n], high = [0.0; n]
  for axis in 0..n { (low[axis], high[axis]) = (box[axis].low, box[axis].high) }
  (low, high)
}

// The smallest interval that holds both.
pub inline fn Interval.hull(self, other: Interval) -> Interval {
  between(min(@low, other.low), max(@high, other.high))
}

pub inline fn Interval.plus(self, other: Interval) -> Interval {
  between(@low + other.low, @high + other.high)
}

pub inline fn Interval.times(self, other: Interval) -> Interval {
  (a, b, c, d) = (@low * other.low, @low * other.high, @high * other.low, @high * other.high)
  between(min(min(a, b), min(c, d)), max(max(a, b), max(c, d)))
}

pub inline fn Interval.abs(self) -> Interval {
  Interval { low: max(0.0, max(@low, -@high)), high: max(-@low, @high) }
}

// These are one instruction each, since unlike `min` and `max` they don't look for a NaN.
pub inline fn lesser(a: F64, b: F64) -> F64 {
  if a < b { a } else { b }
}

pub inline fn greater(a: F64, b: F64) -> F64 {
  if a > b { a } else { b }
}

pub proof fn sums_keep_order(xs: Interval, x: F64, ys: Interval, y: F64) {
  require xs.has(x), ys.has(y), xs.is_within(max_magnitude), ys.is_within(max_magnitude)
  claim xs.low + ys.low <= x + y <= xs.high + ys.high
}
