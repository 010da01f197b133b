// Why a step has the periods of its parts.
part of periods

proof fn periods_carry_over<n>(step: Step<n>, axis: Int, period: Period) {
  require 0 <= axis < n

  about has_period(step, axis, period)
  claim if step is :fold(_, inner)
      | :shift(_, inner)
      | :reseed(_, _, inner)
      | :octaves(_, inner)
      | :curve(_, _, inner) {
    if has_period(inner, axis, period) {
      has_period(step, axis, period) and (is_exact(step, axis) or not is_exact(inner, axis))
    }
  }

  claim if step is :turn(turn, inner) and axis != turn.first and axis != turn.second {
    if has_period(inner, axis, period) { has_period(step, axis, period) }
  }

  claim if step is :turn(turn, inner) and turn.swaps_axes() {
    if (axis == turn.first and has_period(inner, turn.second, period))
        or (axis == turn.second and has_period(inner, turn.first, period)) {
      has_period(step, axis, period)
    }
  }

  claim if step is :join(_, inner, :constant(_)) and has_period(inner, axis, period) {
    has_period(step, axis, period) and (is_exact(step, axis) or not is_exact(inner, axis))
  }

  claim if step is :join(_, a, b) {
    every p: Period, q: Period {
      if has_period(a, axis, p) and has_period(b, axis, q) and p / p.gcd(q) * q == period {
        if is_exact(a, axis) and is_exact(b, axis) {
          has_period(step, axis, period) and is_exact(step, axis)
        } else {
          period > scale.max_approximate_period or has_period(step, axis, period)
        }
      }
    }
  }

  // Along each axis, a join's rhythm comes from just that axis of its two parts.
  if step is :join(_, a, b)
      and rhythms_of(step) returns both
      and rhythms_of(a) returns xs
      and rhythms_of(b) returns ys {
    prove identical(both[axis], xs[axis].joined(ys[axis]))
  }
}
