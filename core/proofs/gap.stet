// Why a gap never overshoots, and why its bounds hold.
part of gap

pub spec fn is_between(x: F64, a: F64, b: F64) -> Bool { a <= x <= b or b <= x <= a }

proof fn toward_stays_between(near: Bounded, far: Bounded, weight: F64) {
  require 0.0 <= weight <= 1.0
  claim is_between(toward(near, far, weight), near, far)
}

proof fn fraction_rises(gap: Gap, a: F64, b: F64) {
  require -3e50 <= a <= b <= 3e50
  claim 0.0 <= gap.fraction(a) <= gap.fraction(b) <= 0.5

  prove a / (gap.to - gap.from) <= b / (gap.to - gap.from)
}

pub proof fn never_overshoots(gap: Gap, a: Bounded, b: Bounded, x: Bounded) {
  claim is_between(gap.value(a, b, x), a, b)

  if gap.is_in_lower_half(x) {
    fraction_rises(gap, x - gap.from, x - gap.from)
    ease.weight_is_in_range(gap.ease, gap.fraction(x - gap.from))
    toward_stays_between(a, b, gap.ease.weight(gap.fraction(x - gap.from)))
  } else {
    fraction_rises(gap, gap.to - x, gap.to - x)
  }
}

proof fn move_is_between(least: F64, rise: F64, most: F64, weights: Interval, weight: F64) {
  require -3e50 <= least <= rise <= most <= 3e50, weights.has(weight), weights.is_fractions()
  claim -4e50 <= min(least * weights.low, least * weights.high) <= rise * weight
  claim rise * weight <= max(most * weights.low, most * weights.high) <= 4e50

  prove least * weight <= rise * weight <= most * weight
  prove min(least * weights.low, least * weights.high) <= least * weight by { cases least >= 0.0 }
  prove most * weight <= max(most * weights.low, most * weights.high) by { cases most >= 0.0 }
}

proof fn toward_bounds_hold(
  near: Interval,
  a: F64,
  far: Interval,
  b: F64,
  weights: Interval,
  weight: F64,
) {
  require near.encloses(a), far.encloses(b), weights.has(weight), weights.is_fractions()
  claim toward_bounds(near, far, weights).encloses(toward(a, b, weight))

  (least, most) = (far.low - near.high, far.high - near.low)
  move_is_between(least, b - a, most, weights, weight)
  prove near.low + min(least * weights.low, least * weights.high) <= a + (b - a) * weight
  prove a + (b - a) * weight <= near.high + max(most * weights.low, most * weights.high)
  toward_stays_between(a, b, weight)
}

proof fn weights_hold(gap: Gap, outward: Ease, least: F64, distance: F64, most: F64) {
  require -3e50 <= least <= distance <= most <= 3e50

  spec weights = outward.bounds(gap.fractions(least, most))
  spec weight = outward.weight(gap.fraction(distance))
  claim weights.has(weight) and weights.is_fractions()

  fraction_rises(gap, least, distance)
  fraction_rises(gap, distance, most)
  ease.bounds_hold(outward, gap.fractions(least, most), gap.fraction(distance))
}

pub proof fn bounds_hold(
  gap: Gap,
  lower: Interval,
  a: F64,
  upper: Interval,
  b: F64,
  xs: Interval,
  x: F64,
) {
  require lower.encloses(a), upper.encloses(b), xs.encloses(x)
  claim if gap.bounds(lower, upper, xs) returns bounds { bounds.encloses(gap.value(a, b, x)) }

  prove xs.low - gap.from <= x - gap.from <= xs.high - gap.from
  prove gap.to - xs.high <= gap.to - x <= gap.to - xs.low

  if gap.is_in_lower_half(x) {
    (least, distance, most) = (xs.low - gap.from, x - gap.from, xs.high - gap.from)
    weights_hold(gap, gap.ease, least, distance, most)
    weights = gap.ease.bounds(gap.fractions(least, most))
    toward_bounds_hold(lower, a, upper, b, weights, gap.ease.weight(gap.fraction(distance)))
  } else {
    (least, distance, most) = (gap.to - xs.high, gap.to - x, gap.to - xs.low)
    back = gap.ease.reversed()
    weights_hold(gap, back, least, distance, most)
    weights = back.bounds(gap.fractions(least, most))
    toward_bounds_hold(upper, b, lower, a, weights, back.weight(gap.fraction(distance)))
  }
}
