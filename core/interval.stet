// Arithmetic on ranges of numbers. Rounding never reverses the order of two results, so doing a sum
// or a product on the ends bounds the rounded result for everything between them, with no margin.
import ./limits { Bounded, bounded }

// Both ends are included.
pub data Interval { low: Bounded, high: Bounded } where low <= high

// Longer formulas can round out of order, so their bounds are widened by this much.
pub const margin = 1e-10

pub inline fn Interval.has(self, x: F64) -> Bool { @low <= x <= @high }

// Fails if either end is too large.
pub inline fn between(low: F64, high: F64) -> Interval {
  Interval { low: bounded(low), high: bounded(high) }
}

// The smallest interval that holds both.
pub inline fn Interval.hull(self, other: Interval) -> Interval {
  Interval { low: min(@low, other.low), high: max(@high, other.high) }
}

pub inline fn Interval.plus(self, other: Interval) -> Interval {
  between(@low + other.low, @high + other.high)
}

pub inline fn Interval.times(self, other: Interval) -> Interval {
  (a, b, c, d) = (@low * other.low, @low * other.high, @high * other.low, @high * other.high)
  between(min(min(a, b), min(c, d)), max(max(a, b), max(c, d)))
}

pub inline fn Interval.abs(self) -> Interval {
  Interval { low: max(0.0, max(@low, -@high)), high: max(-@low, @high) }
}
