// What the steps around a part of a recipe have done to its space and its seed. Stretches and
// shifts are gathered here and built into each lattice, so they cost nothing at a position.
import ./hash { Purpose }
import ./lattice { Axis, Lattice }
import ./limits { bounded }

// Along one axis, where the part's 0 is among the field's positions, and how long its unit is.
data Ruler { origin: F64 = 0.0, unit: F64 = 1.0 }

pub type Frame<n> { key: u64, rulers: [Ruler; n] }

pub fn Frame.new<n>(seed: Int) -> Frame<n> {
  Frame { key: hash.derive(0, :seed, seed), rulers: [Ruler {}; n] }
}

pub fn Frame.reseeded<n>(self, purpose: Purpose, number: Int) -> Frame<n> {
  Frame { ..self, key: hash.derive(@key, purpose, number) }
}

pub fn Frame.stretched<n>(self, factors: [F64; n]) -> Frame<n> {
  var frame = self
  for axis in 0..n { frame.rulers[axis].unit *= factors[axis] }
  frame
}

pub fn Frame.shifted<n>(self, distances: [F64; n]) -> Frame<n> {
  var frame = self
  for axis in 0..n {
    frame.rulers[axis].origin += distances[axis] * @rulers[axis].unit
  }

  frame
}

// How long one of the part's units is in the field.
pub fn Frame.unit<n>(self, axis: Int) -> F64 { @rulers[axis].unit }

// Turns a position in the field into the part's own coordinate.
pub fn Frame.coordinate<n>(self, axis: Int) -> Axis { @rulers[axis].axis(0.0) }

// Gradient noise is 0 at the corners of its cells. So each lattice is moved by a random part of a
// cell, or whole-number positions would all give 0, and layers would have their zeros in common.
pub fn Frame.lattice<n>(self) -> Lattice<n> {
  var axes = [Axis { frequency: 1.0, offset: 0.0 }; n]
  for axis in 0..n {
    axes[axis] = @rulers[axis].axis(hash.to_fraction(hash.derive(@key, :offset, axis)))
  }

  Lattice { key: @key, axes }
}

// The axis that reads `at_origin` at the ruler's origin.
fn Ruler.axis(self, at_origin: F64) -> Axis {
  frequency = bounded(1.0 / bounded(@unit))
  Axis { frequency, offset: bounded(at_origin - @origin * frequency) }
}
