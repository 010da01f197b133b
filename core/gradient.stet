// Gradient noise. Each corner of a cell has a ramp in a random direction, and the noise is a smooth
// blend of those ramps. It's 0 at every corner, so its lattice is placed to keep the corners away
// from whole-number positions.
part proofs/gradient

import ./frame { Frame }
import ./hash
import ./interval { Interval, greater, holds, lesser, margin }
import ./lattice { Cell, Lattice, Patch, Spot }
import ./sample { Rates, Sample, chained, multiple, weighted_sum }

type Component = F64 where -1.0 <= it <= 1.0

pub const range = Interval { low: -1.0, high: 1.0 }

// For each number of dimensions, the directions that a corner can have.
const directions: [[[Component; 4]; 256]; 4] =
  all_directions() else panic("at least three attempts in ten succeed")

// A blend reaches sqrt(n) / 2 when every corner points at the center. These scale that to 1.
const scales: [F64; 4] = [2.0, 1.414213562373095, 1.154700538379251, 1.0]

// How many cells from a corner count as near it. Over whole-number positions that are nearer, the
// noise's standard deviation is at most about 0.15. Elsewhere it's at least about 0.15 in 1D, and
// 0.06 in more dimensions.
const corner_reach = 0.125

// If its seed leaves whole-number positions near the corners, the lattice is moved half a cell.
pub inline fn new_lattice<n>(frame: Frame<n>) -> Lattice<n> {
  seeded = frame.reseeded(:lattice, 0)
  var offsets = seeded.offsets()
  if is_near_corner(offsets) { offsets[0] += 0.5 }
  seeded.lattice(offsets)
}

fn is_near_corner(fractions: [F64]) -> Bool {
  fractions.sum(x => min(x, 1.0 - x) * min(x, 1.0 - x)) < corner_reach * corner_reach
}

fn all_directions() -> [[[Component; 4]; 256]; 4]? {
  [
    try random_directions(1),
    try random_directions(2),
    try random_directions(3),
    try random_directions(4),
  ]
}

// Directions come in opposite pairs, so that the noise averages 0.
fn random_directions(dimensions: Int) -> [[Component; 4]; 256]? {
  require 1 <= dimensions <= 4

  var all: [[Component; 4]; 256] = [[0.0; 4]; 256], pairs = 0
  for attempt in 0..10_000 {
    key = hash.derive(u64(dimensions), :direction, attempt)
    var point = [0.0; 4], square = 0.0
    for axis in 0..dimensions {
      point[axis] = 2.0 * hash.to_fraction(hash.derive(key, :direction, axis)) - 1.0
      square += point[axis] * point[axis]
    }

    // Points in the cube's corners would favor the diagonals.
    if not (0.01 < square <= 1.0) { continue }

    // A line has only two directions, so there the lengths are left to vary.
    length = if dimensions == 1 { 1.0 } else { square.sqrt() }
    for axis in 0..dimensions {
      component = try Component.of(point[axis] / length)
      all[2 * pairs][axis] = component
      all[2 * pairs + 1][axis] = -component
    }

    pairs += 1
    if pairs == 128 { return all }
  }

  none
}

inline fn direction<n>(corner: u64) -> [Component; 4] {
  directions[n - 1][Int(hash.mix(corner) >> 56)]
}

// What the cell's lower and upper sides along each axis add to a corner's hash.
data Sides<n> { lower: [u64; n], upper: [u64; n] }

inline fn sides_of<n>(lattice: Lattice<n>, cell: [Cell; n]) -> Sides<n> {
  var sides = Sides { lower: [u64(0); n], upper: [u64(0); n] }
  for axis in 0..n {
    sides.lower[axis] = lattice.term(axis, cell[axis])
    sides.upper[axis] = lattice.term(axis, cell[axis] + 1)
  }

  sides
}

// Rises from 0 to 1, with no slope or curvature at either end, so that cells join smoothly.
inline fn fade(t: F64) -> F64 { t * t * t * (t * (t * 6.0 - 15.0) + 10.0) }

inline fn lerp(from: F64, to: F64, weight: F64) -> F64 { from + (to - from) * weight }

// The noise at a spot, from -1 to 1.
pub inline fn value<n>(lattice: Lattice<n>, spot: Spot<n>) -> F64 {
  scaled<n>(blend<n, 0>(sides_of(lattice, spot.cell), lattice.key, spot.fraction))
}

// Only rounding could take a blend past 1.
inline fn scaled<n>(blended: F64) -> F64 { (blended * scales[n - 1]).clamp(-1.0, 1.0) }

// Blends the corners along `axis` and all later axes. A side has been chosen on each earlier axis:
// `corner` has its term, and `offset` is measured from it.
fn blend<n, axis>(sides: Sides<n>, corner: u64, offset: [F64; n]) -> F64 {
  if axis == n {
    ramp<n, n>(direction<n>(corner), offset)
  } else {
    lower = blend<n, axis + 1>(sides, corner +% sides.lower[axis], offset)
    upper = blend<n, axis + 1>(sides, corner +% sides.upper[axis], from_upper(offset, axis))
    lerp(lower, upper, fade(offset[axis]))
  }
}

inline fn from_upper<n>(offset: [F64; n], axis: Int) -> [F64; n] {
  var moved = offset
  moved[axis] -= 1.0
  moved
}

// The height of a corner's ramp, counting the first few axes.
fn ramp<n, axes>(toward: [Component; 4], offset: [F64; n]) -> F64 {
  last = toward[axes - 1] * offset[axes - 1]
  if axes <= 1 { last } else { ramp<n, axes - 1>(toward, offset) + last }
}

// The same value as `value` gives, with its slope. The rates are in cells.
pub inline fn sample<n>(lattice: Lattice<n>, spot: Spot<n>, rates: Rates<n>) -> Sample<n> {
  blended = blend_sample<n, 0>(sides_of(lattice, spot.cell), lattice.key, spot.fraction)
  slope = chained(multiple(scales[n - 1], blended.slope), rates)
  Sample { value: scaled<n>(blended.value), slope }
}

fn blend_sample<n, axis>(sides: Sides<n>, corner: u64, offset: [F64; n]) -> Sample<n> {
  claim identical(result.value, blend<n, axis>(sides, corner, offset))

  if axis == n {
    var slope = [0.0; n]
    for along in 0..n { slope[along] = direction<n>(corner)[along] }
    Sample { value: ramp<n, n>(direction<n>(corner), offset), slope }
  } else {
    lower = blend_sample<n, axis + 1>(sides, corner +% sides.lower[axis], offset)
    upper = blend_sample<n, axis + 1>(sides, corner +% sides.upper[axis], from_upper(offset, axis))
    weight = fade(offset[axis])
    var slope = weighted_sum(1.0 - weight, lower.slope, weight, upper.slope)
    slope[axis] += (upper.value - lower.value) * fade_slope(offset[axis])
    Sample { value: lerp(lower.value, upper.value, weight), slope }
  }
}

inline fn fade_slope(t: F64) -> F64 { 30.0 * t * t * (1.0 - t) * (1.0 - t) }

// Holds the value at every spot in a patch.
pub fn bounds<n>(lattice: Lattice<n>, patch: Patch<n>) -> Interval {
  blended = blend_bounds<n, 0>(sides_of(lattice, patch.cell), lattice.key, patch.fractions)
  Interval { low: scaled<n>(blended.low), high: scaled<n>(blended.high) }
}

fn blend_bounds<n, axis>(sides: Sides<n>, corner: u64, offsets: [Interval; n]) -> Interval {
  if axis == n {
    ramp_bounds<n, n>(direction<n>(corner), offsets)
  } else {
    lower = blend_bounds<n, axis + 1>(sides, corner +% sides.lower[axis], offsets)
    upper =
      blend_bounds<n, axis + 1>(sides, corner +% sides.upper[axis], all_from_upper(offsets, axis))
    lerp_bounds(lower, upper, offsets[axis])
  }
}

inline fn all_from_upper<n>(offsets: [Interval; n], axis: Int) -> [Interval; n] {
  var moved = offsets
  moved[axis] = Interval { low: offsets[axis].low - 1.0, high: offsets[axis].high - 1.0 }
  moved
}

fn ramp_bounds<n, axes>(toward: [Component; 4], offsets: [Interval; n]) -> Interval {
  (a, b) = (toward[axes - 1] * offsets[axes - 1].low, toward[axes - 1] * offsets[axes - 1].high)
  last = Interval { low: lesser(a, b), high: greater(a, b) }
  if axes <= 1 {
    last
  } else {
    earlier = ramp_bounds<n, axes - 1>(toward, offsets)
    Interval { low: earlier.low + last.low, high: earlier.high + last.high }
  }
}

// A blend rises with both of its ends, and is a straight line in its weight.
inline fn lerp_bounds(from: Interval, to: Interval, fractions: Interval) -> Interval {
  (least, most) = (fade(fractions.low), fade(fractions.high))
  Interval {
    low: min(lerp(from.low, to.low, least), lerp(from.low, to.low, most)) - margin,
    high: max(lerp(from.high, to.high, least), lerp(from.high, to.high, most)) + margin,
  }
}
