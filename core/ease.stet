// How much the far end of a gap weighs, at a fraction `t` of the way across. It's only asked as far
// as the middle, since the other half is measured from the other end.
part proofs/ease

import ./interval { Interval }

// A cubic has a steepness at its start and at its end.
pub type Ease = straight | cubic(Steepness, Steepness)

// A multiple of the straight line's steepness. Within this range, a cubic never turns back.
pub type Steepness = F64 where 0.0 <= it <= 2.0

// This is 3t² - 2t³.
pub const smoothstep = Ease.cubic(0.0, 0.0)

// A cubic can round out of order, so its bounds are widened by this much, times `t`. It's far less
// than a noise's margin, since it's then multiplied by the whole rise across the gap.
const margin = 4e-13

// The same ease, as it's seen from the other end.
pub inline fn Ease.reversed(self) -> Ease {
  match self {
    :straight => :straight
    :cubic(start, end) => :cubic(end, start)
  }
}

pub inline fn Ease.weight(self, t: F64) -> F64 {
  match self {
    :straight => t
    :cubic(start, end) => t * mean_steepness(start, end, t)
  }
}

// How steep a cubic is on average, from its start to `t`.
inline fn mean_steepness(start: Steepness, end: Steepness, t: F64) -> F64 {
  start * ((1.0 - t) * (1.0 - t)) + t * (3.0 - end - (2.0 - end) * t)
}

// How fast the weight rises with `t`.
pub inline fn Ease.steepness(self, t: F64) -> F64 {
  match self {
    :straight => 1.0
    :cubic(start, end) =>
      start * (1.0 - t) * (1.0 - 3.0 * t) + t * (2.0 * (3.0 - end) - 3.0 * (2.0 - end) * t)
  }
}

pub inline fn Ease.bounds(self, ts: Interval) -> Interval {
  match self {
    :straight => ts
    :cubic(start, end) => Interval {
      low: ts.low * max(0.0, mean_steepness(start, end, ts.low) - margin),
      high: ts.high * (mean_steepness(start, end, ts.high) + margin),
    }
  }
}
