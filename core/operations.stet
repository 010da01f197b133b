// What a recipe can do to the values of its parts.
part proofs/operations

import ./interval { Interval }
import ./lattice { fraction_of, split }
import ./sample { Sample, multiple, weighted_sum }

pub type Join = add | multiply | min | max
pub type Fold = abs | zigzag

pub inline fn Join.value(self, a: F64, b: F64) -> F64 {
  match self {
    :add => a + b
    :multiply => a * b
    :min => min(a, b)
    :max => max(a, b)
  }
}

pub inline fn Join.sample<n>(self, a: Sample<n>, b: Sample<n>) -> Sample<n> {
  slope = match self {
    :add => weighted_sum(1.0, a.slope, 1.0, b.slope)
    :multiply => weighted_sum(b.value, a.slope, a.value, b.slope)
    :min => if a.is_below(b) { a.slope } else { b.slope }
    :max => if a.is_below(b) { b.slope } else { a.slope }
  }

  Sample { value: @value(a.value, b.value), slope }
}

pub inline fn Join.bounds(self, a: Interval, b: Interval) -> Interval {
  match self {
    :add => a.plus(b)
    :multiply => a.times(b)
    :min => Interval { low: min(a.low, b.low), high: min(a.high, b.high) }
    :max => Interval { low: max(a.low, b.low), high: max(a.high, b.high) }
  }
}

pub inline fn Fold.value(self, x: F64) -> F64 {
  match self {
    :abs => x.abs()
    :zigzag => zigzag_at(fraction_of(zigzag_turns(x)))
  }
}

pub inline fn Fold.sample<n>(self, inner: Sample<n>) -> Sample<n> {
  is_flipped = match self {
    :abs => inner.is_below(Sample { value: 0.0, slope: [0.0; n] })
    :zigzag => {
      fraction = fraction_of(zigzag_turns(inner.value))
      if inner.is_falling() { 0.0 < fraction <= 0.5 } else { fraction < 0.5 }
    }
  }

  slope = multiple(if is_flipped { -1.0 } else { 1.0 }, inner.slope)
  Sample { value: @value(inner.value), slope }
}

pub inline fn Fold.bounds(self, xs: Interval) -> Interval {
  match self {
    :abs => xs.abs()
    :zigzag => zigzag_bounds(xs)
  }
}

fn zigzag_bounds(xs: Interval) -> Interval {
  turns = Interval { low: zigzag_turns(xs.low), high: zigzag_turns(xs.high) }
  pieces = split(turns) else return Interval { low: -1.0, high: 1.0 }
  first = zigzag_over(pieces.first.fractions)
  second = pieces.second else return first
  first.hull(zigzag_over(second.fractions))
}

inline fn zigzag_over(fractions: Interval) -> Interval {
  folded = Interval { low: fractions.low * 4.0 - 2.0, high: fractions.high * 4.0 - 2.0 }.abs()
  Interval { low: folded.low - 1.0, high: folded.high - 1.0 }
}

// A zigzag goes from 1 down to -1 and back in each turn. One turn starts at an `x` of 1.
inline fn zigzag_turns(x: F64) -> F64 { x * 0.25 - 0.25 }
inline fn zigzag_at(fraction: F64) -> F64 { (fraction * 4.0 - 2.0).abs() - 1.0 }
