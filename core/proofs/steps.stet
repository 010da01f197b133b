// Why a step has the periods of its parts.
part of steps

proof fn periods_carry_over<n>(step: Step<n>, axis: Int, period: Period) {
  require 0 <= axis < n

  about step.has_period(axis, period)
  claim if step is :fold(_, inner)
      | :shift(_, inner)
      | :reseed(_, _, inner)
      | :octaves(_, inner)
      | :curve(_, _, inner) {
    if inner.has_period(axis, period) {
      step.has_period(axis, period) and (step.is_exact(axis) or not inner.is_exact(axis))
    }
  }

  claim if step is :turn(turn, inner) and axis != turn.first and axis != turn.second {
    if inner.has_period(axis, period) { step.has_period(axis, period) }
  }

  claim if step is :turn(turn, inner) and turn.swaps_axes() {
    if (axis == turn.first and inner.has_period(turn.second, period))
        or (axis == turn.second and inner.has_period(turn.first, period)) {
      step.has_period(axis, period)
    }
  }

  claim if step is :join(_, inner, :constant(_)) and inner.has_period(axis, period) {
    step.has_period(axis, period) and (step.is_exact(axis) or not inner.is_exact(axis))
  }

  claim if step is :join(_, a, b) {
    every p: Period, q: Period {
      if a.has_period(axis, p) and b.has_period(axis, q) and p / p.gcd(q) * q == period {
        if a.is_exact(axis) and b.is_exact(axis) {
          step.has_period(axis, period) and step.is_exact(axis)
        } else {
          period > scale.max_approximate_period or step.has_period(axis, period)
        }
      }
    }
  }

  // Along each axis, a join's rhythm comes from just that axis of its two parts.
  if step is :join(_, a, b)
      and step.rhythms() returns both
      and a.rhythms() returns xs
      and b.rhythms() returns ys {
    prove identical(both[axis], xs[axis].joined(ys[axis]))
  }
}
