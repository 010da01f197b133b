// Why wrapping keeps bounds true, and makes repeats exact.
part of tiling

pub spec fn is_coordinate(x: F64) -> Bool { -max_coordinate <= x <= max_coordinate }

proof fn wholes_are_apart(a: Int, b: Int) {
  require -(1 << 53) <= a < b <= 1 << 53
  claim -max_coordinate <= F64(a) and F64(a) + 1.0 <= F64(b) <= max_coordinate
}

proof fn wrap_is_in_tile(x: F64, period: Period) {
  require is_coordinate(x)
  claim -max_coordinate <= F64(start(period)) <= wrap(x, period)
  claim wrap(x, period) <= F64(start(period) + period) <= max_coordinate

  whole = wrap_whole(Int(x.floor()), period)
  prove 0.0 <= x - x.floor() <= 1.0
  prove F64(whole) <= wrap(x, period) <= F64(whole) + 1.0
}

proof fn tiles_keep_order(a: Int, b: Int, period: Period) {
  require a <= b
  claim a.floor_div(period) <= b.floor_div(period)
  claim if a.floor_div(period) == b.floor_div(period) {
    b.floor_mod(period) - a.floor_mod(period) == b - a
  }
}

proof fn wrap_keeps_order(x: F64, y: F64, period: Period) {
  require is_coordinate(x), is_coordinate(y), x <= y
  claim tile_of(x, period) <= tile_of(y, period)
  claim if tile_of(x, period) == tile_of(y, period) { wrap(x, period) <= wrap(y, period) }

  (a, b) = (Int(x.floor()), Int(y.floor()))
  prove a <= b
  tiles_keep_order(a - start(period), b - start(period), period)
  prove 0.0 <= x - x.floor() <= 1.0 and 0.0 <= y - y.floor() <= 1.0
  if a == b {
    prove x - x.floor() <= y - y.floor()
  } else if tile_of(x, period) == tile_of(y, period) {
    wholes_are_apart(wrap_whole(a, period), wrap_whole(b, period))
    prove wrap(x, period) <= F64(wrap_whole(a, period)) + 1.0
    prove F64(wrap_whole(b, period)) <= wrap(y, period)
  }
}

spec fn either_encloses(first: Interval, second: Interval?, x: F64) -> Bool {
  first.encloses(x) or (second is some(xs) and xs.encloses(x))
}

proof fn wrap_interval_holds(xs: Interval, x: F64, period: Period) {
  require xs.has(x), xs.is_within(max_coordinate)
  claim either_encloses(wrap_interval(xs, period).0, wrap_interval(xs, period).1, wrap(x, period))

  // Both ends and the position between them land in the same tile.
  wrap_is_in_tile(xs.low, period)
  wrap_is_in_tile(x, period)
  wrap_is_in_tile(xs.high, period)
  wrap_keeps_order(xs.low, x, period)
  wrap_keeps_order(x, xs.high, period)
}

// Says that `bounds_of_parts` will come to a box that has the position.
spec fn will_reach<n>(box: [Interval; n], rest: [Interval?; n], from: Int, at: [F64; n]) -> Bool {
  every axis in 0..n {
    box[axis].encloses(at[axis])
      or (axis >= from and rest[axis] is some(xs) and xs.encloses(at[axis]))
  }
}

proof fn bounds_of_parts_hold<n>(
  whole: Plan<n>,
  box: [Interval; n],
  rest: [Interval?; n],
  axis: Int,
  at: [F64; n],
) {
  require 1 <= n <= 4, 0 <= axis <= n, will_reach(box, rest, axis, at)
  decreases n - axis
  claim if bounds_of_parts(whole, box, rest, axis) returns bounds
      and whole.value(at) returns value {
    bounds.encloses(value)
  }

  unfold bounds_of_parts
  if axis == n {
    plan.bounds_hold(whole, box, at)
  } else if box[axis].encloses(at[axis]) {
    bounds_of_parts_hold(whole, box, rest, axis + 1, at)
  } else if rest[axis] is some(xs) {
    bounds_of_parts_hold(whole, with_interval(box, axis, xs), rest, axis + 1, at)
  }
}

pub proof fn bounds_hold<n>(tiles: Tiling<n>, whole: Plan<n>, box: [Interval; n], at: [F64; n]) {
  require 1 <= n <= 4,
    every axis in 0..n {
      box[axis].has(at[axis]) and box[axis].is_within(max_coordinate)
    }

  claim if tiles.bounds(whole, box) returns bounds
      and tiles.wrap(at) returns wrapped
      and whole.value(wrapped) returns value {
    bounds.encloses(value)
  }

  if tiles.wrap_box(box) returns (first, rest) and tiles.wrap(at) returns wrapped {
    prove every axis in 0..n { either_encloses(first[axis], rest[axis], wrapped[axis]) } by {
      if tiles.periods[axis] is some(period) { wrap_interval_holds(box[axis], at[axis], period) }
    }

    bounds_of_parts_hold(whole, first, rest, 0, wrapped)
  }
}

// Says that two coordinates are whole numbers, which are a whole number of periods apart.
pub spec fn are_periods_apart(x: F64, y: F64, period: Period) -> Bool {
  is_coordinate(x)
    and is_coordinate(y)
    and x == x.floor()
    and y == y.floor()
    and (Int(y) - Int(x)) % period == 0
}

proof fn wrap_repeats(x: F64, y: F64, period: Period) {
  require are_periods_apart(x, y, period)
  claim identical(wrap(x, period), wrap(y, period))

  prove wrap_whole(Int(x), period) == wrap_whole(Int(y), period)
}

pub proof fn repeats<n>(tiles: Tiling<n>, a: [F64; n], b: [F64; n]) {
  require 1 <= n <= 4,
    every axis in 0..n {
      is_coordinate(a[axis])
        and (identical(a[axis], b[axis])
          or (tiles.periods[axis] is some(period) and are_periods_apart(a[axis], b[axis], period)))
    }

  claim identical(tiles.wrap(a), tiles.wrap(b))

  prove every axis in 0..n {
    -1e16 <= a[axis].floor() <= 1e16 and -1e16 <= b[axis].floor() <= 1e16
  }

  prove every axis in 0..n { identical(tiles.wrap(a)[axis], tiles.wrap(b)[axis]) } by {
    if tiles.periods[axis] is some(period) and not identical(a[axis], b[axis]) {
      wrap_repeats(a[axis], b[axis], period)
    }
  }
}
