// A recipe as its user wrote it, and how that's turned into a plan.
part proofs/steps

import ./basic { Basic, Kind }
import ./curve { Curve, Points, Shape }
import ./ease
import ./frame { Frame }
import ./gap { Gap }
import ./hash { Purpose }
import ./interval { Interval }
import ./ladder { Ladder }
import ./lattice { AxisIndex }
import ./limits { Problem, bounded }
import ./operations { Fold, Join }
import ./periods { Period, Rhythm }
import ./plan { Plan }
import ./scale { Scale }
import ./turn { Turn }

pub type Step<n> =
  | constant(F64)
  | coordinate(AxisIndex<n>)
  | basic(Kind)
  | join(Join, Step<n>, Step<n>)
  | fold(Fold, Step<n>)
  | curve(Points, Shape, Step<n>)
  | blend(Bands<n>, Step<n>)
  | stretch([F64; n], Step<n>)
  | shift([F64; n], Step<n>)
  | turn(Turn<n>, Step<n>)
  | reseed(Purpose, Int, Step<n>)
  | octaves(Octaves, Step<n>)
  | warp(Pushes<n>, Step<n>)
  | repeat([Period?; n], Step<n>)

// A warp has one push for each axis.
pub type Pushes<n> = List<Step<n>> where it.size == n

// A blend has a low level, a high level and a step for each band.
pub data Bands<n> { levels: List<Interval>, steps: List<Step<n>> }
  where levels.size >= 2 and steps.size == levels.size and levels.all(band => band.low <= band.high)

pub data Octaves { count: Int, gain: F64, lacunarity: F64 }

pub fn Step.plan<n>(self, frame: Frame<n>) -> Plan<n> {
  match self {
    :constant(value) => :constant(bounded(value))
    :coordinate(axis) => :coordinate(axis, frame.coordinate(axis))
    :basic(kind) => :basic(Basic.new(kind, frame))
    :join(join, a, b) => :join(join, a.plan(frame), b.plan(frame))
    :fold(fold, inner) => :fold(fold, inner.plan(frame))
    :curve(points, shape, inner) => :curve(Curve.new(points, shape), inner.plan(frame))
    :blend(bands, mask) => {
      plans = List.filled_by(bands.steps.size, i => bands.steps[i].plan(frame))
      :blend(plan.Bands { ladder: bands.ladder(), plans }, mask.plan(frame))
    }
    :stretch(factors, inner) => inner.plan(frame.stretched(axis => frame.scale_of(factors[axis])))
    :shift(distances, inner) => inner.plan(frame.shifted(distances))
    :turn(turn, inner) => {
      // A slanted pattern wouldn't meet itself at the seam.
      if turn.is_slant()
          and frame.repeated_axis(turn) is some(axis)
          and not are_flat(inner.rhythms(), turn) {
        fail Problem.cannot_repeat(axis)
      }

      (pivot, inner_frame) = frame.turned(turn)
      :turn(pivot, inner.plan(inner_frame))
    }
    :reseed(purpose, number, inner) => inner.plan(frame.reseeded(purpose, number))
    :octaves(octaves, inner) => {
      // The finer layers are fitted to the first one's period, so that the sum keeps it.
      var lengths: [Scale?; n] = [none; n]
      for axis, rhythm in inner.rhythms() { lengths[axis] = rhythm.length() }
      plan_octaves(octaves, inner, frame.repeating(lengths))
    }
    :warp(pushes, inner) => {
      plans = List.filled_by(n, axis => scaled(pushes[axis].plan(frame), frame.unit(axis)))
      :warp(plans, inner.plan(frame))
    }
    :repeat(periods, inner) => {
      var lengths: [Scale?; n] = [none; n]
      for axis in 0..n {
        lengths[axis] = periods[axis].map(period => Scale.whole(period))
      }

      inner.plan(frame.repeating(lengths))
    }
  }
}

pub spec fn Step.has_period<n>(self, axis: Int, period: Period) -> Bool {
  require 0 <= axis < n

  if @rhythms() returns rhythms { rhythms[axis].period() == period }
}

pub spec fn Step.is_exact<n>(self, axis: Int) -> Bool {
  require 0 <= axis < n

  if @rhythms() returns rhythms { rhythms[axis].is_exact() }
}

// How the step varies along each axis.
pub fn Step.rhythms<n>(self) -> [Rhythm; n] {
  claim if self is :constant(_) {
    every axis in 0..n { result[axis] is :flat }
  }

  claim if self is :repeat(periods, _) {
    every axis in 0..n {
      if periods[axis] is some(period) { result[axis].period() == period }
    }
  }

  match self {
    :constant(_) => [Rhythm.flat; n]
    :coordinate(used) => {
      var rhythms = [Rhythm.flat; n]
      rhythms[used] = :irregular
      rhythms
    }
    :basic(_) => [Rhythm.irregular; n]
    :join(_, a, b) => joined(a.rhythms(), b.rhythms())
    :fold(_, inner) | :shift(_, inner) | :reseed(_, _, inner) | :octaves(_, inner) =>
      inner.rhythms()
    :curve(_, _, inner) => inner.rhythms()
    :blend(bands, mask) => joined_with_all(mask.rhythms(), bands.steps)
    :stretch(factors, inner) => stretched(inner.rhythms(), factors)
    :turn(turn, inner) => turned(inner.rhythms(), turn)
    :warp(pushes, inner) => joined_with_all(inner.rhythms(), pushes)
    :repeat(periods, inner) => repeating(inner.rhythms(), periods)
  }
}

fn joined<n>(a: [Rhythm; n], b: [Rhythm; n]) -> [Rhythm; n] {
  claim every axis in 0..n { identical(result[axis], a[axis].joined(b[axis])) }

  var rhythms = a
  for axis in 0..n { rhythms[axis] = a[axis].joined(b[axis]) }
  rhythms
}

fn joined_with_all<n>(first: [Rhythm; n], others: [Step<n>]) -> [Rhythm; n] {
  var rhythms = first
  for other in others { rhythms = joined(rhythms, other.rhythms()) }
  rhythms
}

fn stretched<n>(inner: [Rhythm; n], factors: [F64; n]) -> [Rhythm; n] {
  var rhythms = inner
  for axis in 0..n { rhythms[axis] = inner[axis].stretched(factors[axis]) }
  rhythms
}

fn turned<n>(inner: [Rhythm; n], turn: Turn<n>) -> [Rhythm; n] {
  var rhythms = inner
  if turn.swaps_axes() {
    rhythms[turn.first] = inner[turn.second]
    rhythms[turn.second] = inner[turn.first]
  } else if turn.is_slant() and not are_flat(inner, turn) {
    rhythms[turn.first] = :irregular
    rhythms[turn.second] = :irregular
  }

  rhythms
}

fn are_flat<n>(rhythms: [Rhythm; n], turn: Turn<n>) -> Bool {
  rhythms[turn.first] is :flat and rhythms[turn.second] is :flat
}

fn repeating<n>(inner: [Rhythm; n], periods: [Period?; n]) -> [Rhythm; n] {
  var rhythms = inner
  for axis in 0..n {
    if periods[axis] is some(period) { rhythms[axis] = Rhythm.with_period(period) }
  }

  rhythms
}

// Fails if a level is too large, or two bands are too close.
fn Bands.ladder<n>(self) -> Ladder {
  levels = @levels.map(band => interval.between(band.low, band.high))
  gaps = List.filled_by(levels.size - 1, i => {
    Gap.new(levels[i].high, levels[i + 1].low, ease.smoothstep)
  })

  Ladder.new(gaps)
}

// The first layer keeps its seed, so that more octaves add detail to the same large shapes.
fn plan_octaves<n>(octaves: Octaves, layer: Step<n>, frame: Frame<n>) -> Plan<n> {
  lacunarity = frame.scale_of(octaves.lacunarity)
  var sum = layer.plan(frame), total_weight = 1.0, weight = 1.0, size = scale.one
  for octave in 1..octaves.count {
    weight *= octaves.gain
    size = size.over(lacunarity)
    finer = layer.plan(frame.reseeded(:octave, octave).stretched(_ => size))
    sum = :join(:add, sum, scaled(finer, weight))
    total_weight += weight
  }

  scaled(sum, 1.0 / total_weight)
}

fn scaled<n>(take plan: Plan<n>, factor: F64) -> Plan<n> {
  :join(:multiply, plan, :constant(bounded(factor)))
}
