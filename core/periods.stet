// Works out a recipe's period along each axis, from those of its parts.
part proofs/periods

import ./rhythm { Period, Rhythm }
import ./scale
import ./steps { Step }
import ./turn { Turn }

pub spec fn has_period<n>(step: Step<n>, axis: Int, period: Period) -> Bool {
  require 0 <= axis < n

  if rhythms_of(step) returns rhythms { rhythms[axis].period() == period }
}

pub spec fn is_exact<n>(step: Step<n>, axis: Int) -> Bool {
  require 0 <= axis < n

  if rhythms_of(step) returns rhythms { rhythms[axis].is_exact() }
}

// How the step varies along each axis.
pub fn rhythms_of<n>(step: Step<n>) -> [Rhythm; n] {
  claim if step is :constant(_) {
    every axis in 0..n { result[axis] is :flat }
  }

  claim if step is :repeat(periods, _) {
    every axis in 0..n {
      if periods[axis] is some(period) { result[axis].period() == period }
    }
  }

  match step {
    :constant(_) => [Rhythm.flat; n]
    :coordinate(used) => {
      var rhythms = [Rhythm.flat; n]
      rhythms[used] = :irregular
      rhythms
    }
    :basic(_) => [Rhythm.irregular; n]
    :join(_, a, b) => after_join(rhythms_of(a), rhythms_of(b))
    :fold(_, inner) | :shift(_, inner) | :reseed(_, _, inner) | :octaves(_, inner) =>
      rhythms_of(inner)
    :curve(_, _, inner) => rhythms_of(inner)
    :blend(bands, mask) => after_joins(rhythms_of(mask), bands.steps)
    :stretch(factors, inner) => after_stretch(rhythms_of(inner), factors)
    :turn(turn, inner) => after_turn(rhythms_of(inner), turn)
    :warp(pushes, inner) => after_joins(rhythms_of(inner), pushes)
    :repeat(periods, inner) => after_repeat(rhythms_of(inner), periods)
  }
}

fn after_join<n>(a: [Rhythm; n], b: [Rhythm; n]) -> [Rhythm; n] {
  claim every axis in 0..n { identical(result[axis], a[axis].joined(b[axis])) }

  var rhythms = a
  for axis in 0..n { rhythms[axis] = a[axis].joined(b[axis]) }
  rhythms
}

fn after_joins<n>(first: [Rhythm; n], others: [Step<n>]) -> [Rhythm; n] {
  var rhythms = first
  for other in others { rhythms = after_join(rhythms, rhythms_of(other)) }
  rhythms
}

fn after_stretch<n>(inner: [Rhythm; n], factors: [F64; n]) -> [Rhythm; n] {
  var rhythms = inner
  for axis in 0..n { rhythms[axis] = inner[axis].stretched(factors[axis]) }
  rhythms
}

fn after_turn<n>(inner: [Rhythm; n], turn: Turn<n>) -> [Rhythm; n] {
  var rhythms = inner
  if turn.swaps_axes() {
    rhythms[turn.first] = inner[turn.second]
    rhythms[turn.second] = inner[turn.first]
  } else if turn.is_slant() and not are_flat(inner, turn) {
    rhythms[turn.first] = :irregular
    rhythms[turn.second] = :irregular
  }

  rhythms
}

// Says whether nothing varies along either of a turn's axes.
pub fn are_flat<n>(rhythms: [Rhythm; n], turn: Turn<n>) -> Bool {
  rhythms[turn.first] is :flat and rhythms[turn.second] is :flat
}

fn after_repeat<n>(inner: [Rhythm; n], periods: [Period?; n]) -> [Rhythm; n] {
  var rhythms = inner
  for axis in 0..n {
    if periods[axis] is some(period) { rhythms[axis] = Rhythm.with_period(period) }
  }

  rhythms
}
