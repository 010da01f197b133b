// Why a step has the periods of its parts.
part of steps

proof fn rhythms_carry_over<n>(step: Step<n>, axis: Int) {
  require 0 <= axis < n
  claim if step is :fold(_, inner) | :shift(_, inner) | :reseed(_, _, inner) | :octaves(_, inner) {
    if step.rhythm(axis) returns whole {
      inner.rhythm(axis) returns _ and identical(whole, inner.rhythm(axis))
    }
  }

  claim if step is :join(_, a, b) and step.rhythm(axis) returns whole {
    a.rhythm(axis) returns _
      and b.rhythm(axis) returns _
      and identical(whole, a.rhythm(axis).joined(b.rhythm(axis)))
  }

  unfold Step.rhythm
}

proof fn periods_carry_over<n>(step: Step<n>, axis: Int, period: Period) {
  require 0 <= axis < n

  about step.has_period(axis, period)
  claim if step is :fold(_, inner) | :shift(_, inner) | :reseed(_, _, inner) | :octaves(_, inner) {
    if inner.has_period(axis, period) { step.has_period(axis, period) }
  }

  claim if step is :join(_, inner, :constant(_)) and inner.has_period(axis, period) {
    step.has_period(axis, period)
  }

  claim if step is :join(_, a, b) {
    every p: Period, q: Period {
      if a.has_period(axis, p) and b.has_period(axis, q) and p / p.gcd(q) * q == period {
        step.has_period(axis, period)
      }
    }
  }

  rhythms_carry_over(step, axis)
}
