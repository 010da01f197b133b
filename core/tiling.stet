// A repeating lattice only repeats to within rounding, since positions a period apart round
// differently. To make it exact, a field first moves each position into one tile. That tile is
// centered on the origin, so that positions near it keep their precision however long the period.
part proofs/tiling

import ./interval { Interval }
import ./plan { Plan }
import ./rhythm { Period }

// The largest size of a coordinate. Past it, a float can't hold every whole number.
pub const max_coordinate = 9_007_199_254_740_992.0

type Whole = Int where -(1 << 53) <= it <= 1 << 53

inline fn are_coordinates(xs: Interval) -> Bool {
  -max_coordinate <= xs.low <= max_coordinate and -max_coordinate <= xs.high <= max_coordinate
}

pub data Tiling<n> { periods: [Period?; n] }

pub inline fn Tiling.wrap<n>(self, at: [F64; n]) -> [F64; n] {
  require every axis in 0..n { -max_coordinate <= at[axis] <= max_coordinate }

  var wrapped = at
  for axis in 0..n {
    if @periods[axis] is some(period) { wrapped[axis] = wrap(at[axis], period) }
  }

  wrapped
}

// The whole part is wrapped as an integer, so that it's exact.
fn wrap(x: F64, period: Period) -> F64 {
  require -max_coordinate <= x <= max_coordinate

  F64(wrap_whole(whole_part(x), period)) + (x - x.floor())
}

inline fn whole_part(x: F64) -> Whole {
  require -max_coordinate <= x <= max_coordinate

  Int(x.floor())
}

fn wrap_whole(whole: Whole, period: Period) -> Int {
  (whole - start(period)).floor_mod(period) + start(period)
}

inline fn start(period: Period) -> Int { -(period / 2) }

fn tile_of(x: F64, period: Period) -> Int {
  require -max_coordinate <= x <= max_coordinate
  claim -(1 << 54) <= result <= 1 << 54

  (whole_part(x) - start(period)).floor_div(period)
}

// Holds the plan's value at every position in a box, once that position is wrapped.
pub fn Tiling.bounds<n>(self, plan: Plan<n>, box: [Interval; n]) -> Interval {
  require every axis in 0..n { are_coordinates(box[axis]) }

  (first, rest) = @wrap_box(box)
  bounds_of_parts(plan, first, rest, 0)
}

// Returns the first part along each axis, and any second part.
fn Tiling.wrap_box<n>(self, box: [Interval; n]) -> ([Interval; n], [Interval?; n]) {
  require every axis in 0..n { are_coordinates(box[axis]) }

  var first = box, rest: [Interval?; n] = [none; n]
  for axis in 0..n {
    if @periods[axis] is some(period) {
      (first[axis], rest[axis]) = wrap_interval(box[axis], period)
    }
  }

  (first, rest)
}

// An interval that crosses one seam wraps to two parts.
fn wrap_interval(xs: Interval, period: Period) -> (Interval, Interval?) {
  require are_coordinates(xs)

  (low, high) = (wrap(xs.low, period), wrap(xs.high, period))
  tile = Interval { low: F64(start(period)), high: F64(start(period) + period) }
  match tile_of(xs.high, period) - tile_of(xs.low, period) {
    0 => (Interval { low, high }, none)
    1 => (Interval { low, high: tile.high }, Interval { low: tile.low, high })
    else => (tile, none)
  }
}

// Covers `box`, and each box that has parts from `rest` instead, along `axis` or later axes.
fn bounds_of_parts<n>(
  plan: Plan<n>,
  box: [Interval; n],
  rest: [Interval?; n],
  axis: Int,
) -> Interval {
  require 0 <= axis <= n
  decreases n - axis

  if axis == n { return plan.bounds(box) }
  first = bounds_of_parts(plan, box, rest, axis + 1)
  part = rest[axis] else return first
  first.hull(bounds_of_parts(plan, with_interval(box, axis, part), rest, axis + 1))
}

inline fn with_interval<n>(box: [Interval; n], axis: Int, xs: Interval) -> [Interval; n] {
  var changed = box
  changed[axis] = xs
  changed
}
