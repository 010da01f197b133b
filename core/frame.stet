// What the steps around a part of a recipe have done to its space and its seed. Stretches and
// shifts are gathered here and built into each lattice, so they cost nothing at a position.
import ./hash { Purpose }
import ./lattice { Axis, Count, Frequency, Lattice }
import ./limits { Problem, bounded }

// Along one axis, where the part's 0 is among the field's positions, how long its unit is, and
// the length in the field after which it has to repeat.
data Ruler { origin: F64 = 0.0, unit: F64 = 1.0, period: F64? = none }

pub type Frame<n> { key: u64, rulers: [Ruler; n] }

pub fn Frame.new<n>(seed: Int) -> Frame<n> {
  Frame { key: hash.derive(0, :seed, seed), rulers: [Ruler {}; n] }
}

pub fn Frame.reseeded<n>(self, purpose: Purpose, number: Int) -> Frame<n> {
  Frame { ..self, key: hash.derive(@key, purpose, number) }
}

pub fn Frame.stretched<n>(self, factors: [F64; n]) -> Frame<n> {
  var frame = self
  for axis in 0..n { frame.rulers[axis].unit *= factors[axis] }
  frame
}

pub fn Frame.shifted<n>(self, distances: [F64; n]) -> Frame<n> {
  var frame = self
  for axis in 0..n {
    frame.rulers[axis].origin += distances[axis] * @rulers[axis].unit
  }

  frame
}

pub fn Frame.repeating<n>(self, periods: [F64?; n]) -> Frame<n> {
  var frame = self
  for axis in 0..n {
    if periods[axis] is some(period) { frame.rulers[axis] = @rulers[axis].repeating(period) }
  }

  frame
}

// How long one of the part's units is in the field.
pub fn Frame.unit<n>(self, axis: Int) -> F64 {
  require 0 <= axis < n

  @rulers[axis].unit
}

// Turns a position in the field into the part's own coordinate.
pub fn Frame.coordinate<n>(self, axis: Int) -> Axis {
  require 0 <= axis < n

  if @rulers[axis].period is not none { fail Problem.cannot_repeat(axis) }
  @rulers[axis].axis(0.0)
}

// Gradient noise is 0 at the corners of its cells. So each lattice is moved by a random part of a
// cell, or whole-number positions would all give 0, and layers would have their zeros in common.
pub fn Frame.lattice<n>(self) -> Lattice<n> {
  var axes = [Axis { frequency: 1.0, offset: 0.0 }; n]
  for axis in 0..n {
    axes[axis] = @rulers[axis].lattice_axis(hash.to_fraction(hash.derive(@key, :offset, axis)))
  }

  Lattice { key: @key, axes }
}

// The axis that reads `at_origin` at the ruler's origin.
fn Ruler.axis(self, at_origin: F64) -> Axis {
  frequency = Frequency.of(1.0 / bounded(@unit)) else fail Problem.out_of_range
  Axis { frequency, offset: bounded(at_origin - @origin * frequency) }
}

fn Ruler.lattice_axis(self, at_origin: F64) -> Axis {
  period = @period else return @axis(at_origin)
  cells: Count = times_within(period, @unit).to_int(1, 1 << 53) else fail Problem.out_of_range
  fitted = Ruler { ..self, unit: period / F64(cells) }
  Axis { ..fitted.axis(at_origin), cells }
}

// Inside another repeat, the part is resized so that a whole number of its periods fit in that one.
fn Ruler.repeating(self, period: F64) -> Ruler {
  outer = @period else return Ruler { ..self, period: period * @unit }
  length = outer / times_within(outer, period * @unit)
  Ruler { ..self, unit: length / period, period: length }
}

// The whole number of times, at least one, that's nearest to how often `length` goes into `period`.
fn times_within(period: F64, length: F64) -> F64 { max(1.0, (period / length).round()) }
