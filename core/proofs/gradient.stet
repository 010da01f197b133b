// Why gradient noise's bounds hold.
part of gradient

// Rounding aside, `fade(b) - fade(a)` is `b - a` times a sum of squares.
proof fn fade_rises(a: F64, b: F64) {
  require 0.0 <= a <= b <= 1.0
  claim fade(a) <= fade(b) + 1e-12

  step = b - a
  middle = (a + b) * 0.5 - 0.5
  first = 0.25 - middle * middle - step * step * 0.08333333333333333
  second = middle * step
  third = step * step
  squares = 30.0 * (first * first) + 10.0 * (second * second) + third * third * 0.16666666666666667
  prove squares >= 0.0

  // This is the identity that the lemma rests on.
  prove (fade(b) - fade(a) - step * squares).abs() <= 5e-13
}

proof fn fade_is_a_weight(t: F64) {
  require 0.0 <= t <= 1.0
  claim -1e-12 <= fade(t) <= 1.0 + 1e-12
}

spec fn is_weight(weight: F64) -> Bool { -1e-12 <= weight <= 1.0 + 1e-12 }

proof fn lerp_rises_with_ends(a: F64, b: F64, higher_a: F64, higher_b: F64, weight: F64) {
  require -10.0 <= a <= higher_a <= 10.0, -10.0 <= b <= higher_b <= 10.0, is_weight(weight)
  claim lerp(a, b, weight) <= lerp(higher_a, higher_b, weight) + 3e-11
}

proof fn lerp_is_straight(a: F64, b: F64, least: F64, weight: F64, most: F64) {
  require -10.0 <= a <= 10.0,
    -10.0 <= b <= 10.0,
    is_weight(least),
    is_weight(weight),
    is_weight(most)
  require least <= weight + 1e-12, weight <= most + 1e-12
  claim min(lerp(a, b, least), lerp(a, b, most)) - 3e-11 <= lerp(a, b, weight)
  claim lerp(a, b, weight) <= max(lerp(a, b, least), lerp(a, b, most)) + 3e-11

  (down, up) = ((b - a) * (weight - least), (b - a) * (most - weight))
  prove (lerp(a, b, most) - lerp(a, b, weight) - up).abs() <= 1e-12
  if b - a >= 0.0 {
    prove down >= -2.5e-11 and up >= -2.5e-11
  } else {
    prove down <= 2.5e-11 and up <= 2.5e-11
  }
}

proof fn lerp_stays_between(a: F64, b: F64, weight: F64, limit: F64) {
  require -limit <= a <= limit, -limit <= b <= limit, 0.0 <= limit <= 10.0, is_weight(weight)
  claim -limit - 0.5 <= lerp(a, b, weight) <= limit + 0.5
}

proof fn lerp_bounds_hold(
  from: Interval,
  to: Interval,
  fractions: Interval,
  a: F64,
  b: F64,
  t: F64,
  limit: F64,
) {
  require from.has(a), to.has(b), fractions.has(t), fractions.is_fractions()
  require from.is_within(limit), to.is_within(limit), 0.0 <= limit <= 10.0
  claim lerp_bounds(from, to, fractions).has(lerp(a, b, fade(t)))
  claim lerp_bounds(from, to, fractions).is_within(limit + 1.0)

  (least, weight, most) = (fade(fractions.low), fade(t), fade(fractions.high))
  fade_rises(fractions.low, t)
  fade_rises(t, fractions.high)
  fade_is_a_weight(fractions.low)
  fade_is_a_weight(t)
  fade_is_a_weight(fractions.high)
  lerp_rises_with_ends(from.low, to.low, a, b, weight)
  lerp_rises_with_ends(a, b, from.high, to.high, weight)
  lerp_is_straight(from.low, to.low, least, weight, most)
  lerp_is_straight(from.high, to.high, least, weight, most)
  lerp_stays_between(from.low, to.low, least, limit)
  lerp_stays_between(from.low, to.low, most, limit)
  lerp_stays_between(from.high, to.high, least, limit)
  lerp_stays_between(from.high, to.high, most, limit)
}

proof fn ramp_bounds_hold<n, axes>(
  toward: [Component; 4],
  offsets: [Interval; n],
  offset: [F64; n],
) {
  require holds(offsets, offset), every along in 0..n { offsets[along].is_within(1.0) }
  claim ramp_bounds<n, axes>(toward, offsets).has(ramp<n, axes>(toward, offset))
  claim ramp_bounds<n, axes>(toward, offsets).is_within(F64(axes) * 1.25)

  (factor, xs, x) = (toward[axes - 1], offsets[axes - 1], offset[axes - 1])
  prove xs.has(x) and xs.is_within(1.0)
  prove lesser(factor * xs.low, factor * xs.high) <= factor * x by { cases factor >= 0.0 }
  prove factor * x <= greater(factor * xs.low, factor * xs.high) by { cases factor >= 0.0 }
  prove -1.1 <= factor * xs.low <= 1.1 and -1.1 <= factor * xs.high <= 1.1
  if axes > 1 {
    ramp_bounds_hold<n, axes - 1>(toward, offsets, offset)
    last = Interval {
      low: lesser(factor * xs.low, factor * xs.high),
      high: greater(factor * xs.low, factor * xs.high),
    }

    earlier = ramp_bounds<n, axes - 1>(toward, offsets)
    interval.sums_keep_order(earlier, ramp<n, axes - 1>(toward, offset), last, factor * x)
  }
}

proof fn upper_offsets_hold<n>(offsets: [Interval; n], offset: [F64; n], axis: Int) {
  require 0 <= axis < n, offsets[axis].is_fractions(), holds(offsets, offset)
  claim holds(all_from_upper(offsets, axis), from_upper(offset, axis))
  claim all_from_upper(offsets, axis)[axis].is_within(1.0)
}

proof fn blend_bounds_hold<n, axis>(
  sides: Sides<n>,
  corner: u64,
  offsets: [Interval; n],
  offset: [F64; n],
) {
  require holds(offsets, offset), every along in 0..n { offsets[along].is_within(1.0) }
  require every along in axis..n { offsets[along].is_fractions() }
  claim blend_bounds<n, axis>(sides, corner, offsets).has(blend<n, axis>(sides, corner, offset))
  claim blend_bounds<n, axis>(sides, corner, offsets).is_within(F64(5 + n - axis))

  if axis == n {
    ramp_bounds_hold<n, n>(direction<n>(corner), offsets, offset)
  } else {
    (lower, upper) = (corner +% sides.lower[axis], corner +% sides.upper[axis])
    (moved_offsets, moved) = (all_from_upper(offsets, axis), from_upper(offset, axis))
    upper_offsets_hold(offsets, offset, axis)
    blend_bounds_hold<n, axis + 1>(sides, lower, offsets, offset)
    blend_bounds_hold<n, axis + 1>(sides, upper, moved_offsets, moved)
    lerp_bounds_hold(
      blend_bounds<n, axis + 1>(sides, lower, offsets),
      blend_bounds<n, axis + 1>(sides, upper, moved_offsets),
      offsets[axis],
      blend<n, axis + 1>(sides, lower, offset),
      blend<n, axis + 1>(sides, upper, moved),
      offset[axis],
      F64(4 + n - axis),
    )
  }
}

proof fn scaled_rises<n>(a: F64, b: F64) {
  require -10.0 <= a <= b <= 10.0
  claim -1.0 <= scaled<n>(a) <= scaled<n>(b) <= 1.0

  prove a * scales[n - 1] <= b * scales[n - 1]
}

pub proof fn bounds_hold<n>(lattice: Lattice<n>, patch: Patch<n>, spot: Spot<n>) {
  require 1 <= n <= 4, patch.has(spot)
  claim bounds(lattice, patch).has(value(lattice, spot))
  claim bounds(lattice, patch).is_within(1.0)

  if 1 <= n <= 4 {
    sides = sides_of(lattice, spot.cell)
    prove identical(sides_of(lattice, patch.cell), sides)
    blend_bounds_hold<n, 0>(sides, lattice.key, patch.fractions, spot.fraction)
    blended = blend_bounds<n, 0>(sides, lattice.key, patch.fractions)
    scaled_rises<n>(blended.low, blend<n, 0>(sides, lattice.key, spot.fraction))
    scaled_rises<n>(blend<n, 0>(sides, lattice.key, spot.fraction), blended.high)
  }
}
