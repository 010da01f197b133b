// What the steps around a part of a recipe have done to its space and its seed. Stretches and
// shifts are gathered here and built into each lattice, so they cost nothing at a position. A turn
// moves the position itself, so inside one, "the field" means the positions that it hands on.
import ./hash { Purpose }
import ./lattice { Axis, AxisIndex, Count, Frequency, Lattice }
import ./limits { Problem, bounded }
import ./scale { Scale }
import ./turn { Pivot, Turn }

// Along one axis, where the part's 0 is among the field's positions, how long its unit is, and
// the innermost repeat that it's in.
data Ruler { origin: F64 = 0.0, unit: F64 = 1.0, repeat: Repeat? = none }

// A repeat is `length` long in the field. Its `period` and the part's `unit` are in the repeat's
// own units, so that no step outside it can round a count such as 2.5 the other way. `axis` is its
// own number for the axis, which a turn inside it doesn't change.
data Repeat { axis: Int, length: F64, period: Scale, unit: Scale = scale.one }

pub type Frame<n> { key: u64, rulers: [Ruler; n] }

pub fn Frame.new<n>(seed: Int) -> Frame<n> {
  Frame { key: hash.derive(0, :seed, seed), rulers: [Ruler {}; n] }
}

pub fn Frame.reseeded<n>(self, purpose: Purpose, number: Int) -> Frame<n> {
  Frame { ..self, key: hash.derive(@key, purpose, number) }
}

// Finding a factor's fraction takes a search, and only a repeat has a use for it.
pub fn Frame.scale_of<n>(self, factor: F64) -> Scale {
  if @rulers.any(ruler => ruler.repeat is not none) { return Scale.of_factor(factor) }
  Scale { rounded: factor, exact: :not_sought }
}

// `size_along` gives the factor for an axis.
pub fn Frame.stretched<n>(self, size_along: fn(AxisIndex<n>) -> Scale) -> Frame<n> {
  var frame = self
  for axis in 0..n {
    frame.rulers[axis] = @rulers[axis].stretched(size_along(axis))
  }

  frame
}

pub fn Frame.shifted<n>(self, distances: [F64; n]) -> Frame<n> {
  var frame = self
  for axis in 0..n {
    frame.rulers[axis].origin += distances[axis] * @rulers[axis].unit
  }

  frame
}

pub fn Frame.repeating<n>(self, periods: [Scale?; n]) -> Frame<n> {
  var frame = self
  for axis in 0..n {
    if periods[axis] is some(period) { frame.rulers[axis] = @rulers[axis].repeating(axis, period) }
  }

  frame
}

// Returns what a turn does to a position, and the frame inside it.
pub fn Frame.turned<n>(self, turn: Turn<n>) -> (Pivot<n>, Frame<n>) {
  (first, second) = (@rulers[turn.first], @rulers[turn.second])

  // No ruler lies along a slant. So the pivot applies these two, and they start afresh inside it.
  if turn.is_slant() {
    return (turn.pivot(first.axis(0.0), second.axis(0.0)), @with_rulers(turn, Ruler {}, Ruler {}))
  }

  // Any other turn only swaps or reverses the axes, so the rulers go through with their repeats.
  // One of its cosine and sine is 0, and the other says which way each axis now points.
  unchanged = Axis { frequency: 1.0, offset: 0.0 }
  pivot = turn.pivot(unchanged, unchanged)
  (u, v) = if turn.swaps_axes() { (second, first) } else { (first, second) }
  (pivot, @with_rulers(turn, u.facing(pivot.cos + pivot.sin), v.facing(pivot.cos - pivot.sin)))
}

fn Frame.with_rulers<n>(self, turn: Turn<n>, first: Ruler, second: Ruler) -> Frame<n> {
  var frame = self
  frame.rulers[turn.first] = first
  frame.rulers[turn.second] = second
  frame
}

// The axis of a repeat that's along either of a turn's two.
pub fn Frame.repeated_axis<n>(self, turn: Turn<n>) -> Int? {
  @rulers[turn.first].repeat?.axis else @rulers[turn.second].repeat?.axis
}

// How long one of the part's units is in the field.
pub fn Frame.unit<n>(self, axis: Int) -> F64 {
  require 0 <= axis < n

  @rulers[axis].unit
}

// Turns a position in the field into the part's own coordinate.
pub fn Frame.coordinate<n>(self, axis: Int) -> Axis {
  require 0 <= axis < n

  if @rulers[axis].repeat is some(repeat) { fail Problem.cannot_repeat(repeat.axis) }
  @rulers[axis].axis(0.0)
}

// A seeded part of a cell for each axis. Moving a lattice by these keeps its cells out of line with
// whole-number positions, and with the cells of other layers.
pub inline fn Frame.offsets<n>(self) -> [F64; n] {
  var offsets = [0.0; n]
  for axis in 0..n {
    offsets[axis] = hash.to_fraction(hash.derive(@key, :offset, axis))
  }

  offsets
}

// The lattice that has the part's origin at these `offsets`, which are in cells.
pub inline fn Frame.lattice<n>(self, offsets: [F64; n]) -> Lattice<n> {
  var axes = [Axis { frequency: 1.0, offset: 0.0 }; n]
  for axis in 0..n { axes[axis] = @rulers[axis].lattice_axis(offsets[axis]) }
  Lattice { key: @key, axes }
}

// The axis that reads `at_origin` at the ruler's origin.
fn Ruler.axis(self, at_origin: F64) -> Axis {
  frequency = Frequency.of(1.0 / bounded(@unit)) else fail Problem.out_of_range
  Axis { frequency, offset: bounded(at_origin - @origin * frequency) }
}

fn Ruler.lattice_axis(self, at_origin: F64) -> Axis {
  repeat = @repeat else return @axis(at_origin)
  cells: Count = repeat.count(scale.one).to_int(1, 1 << 53) else fail Problem.out_of_range
  fitted = Ruler { ..self, unit: repeat.length / F64(cells) }
  Axis { ..fitted.axis(at_origin), cells }
}

fn Ruler.stretched(self, size: Scale) -> Ruler {
  repeat = @repeat.map(repeat => Repeat { ..repeat, unit: repeat.unit.times(size) })
  Ruler { ..self, unit: @unit * size.rounded, repeat }
}

// The same ruler, for positions that have been multiplied by a `sign` of 1 or -1.
fn Ruler.facing(self, sign: F64) -> Ruler { Ruler { ..self, origin: @origin * sign } }

// Inside another repeat, the part is resized so that a whole number of its periods fit in that one.
// If it's longer than that one, it would have to be squeezed, so its own repeat is ignored.
fn Ruler.repeating(self, axis: Int, period: Scale) -> Ruler {
  outer = @repeat
    else return Ruler { ..self, repeat: Repeat { axis, length: period.rounded * @unit, period } }

  if outer.period.is_shorter(period, outer.unit) { return self }
  length = outer.length / outer.count(period)
  Ruler { ..self, unit: length / period.rounded, repeat: Repeat { axis, length, period } }
}

// The whole number, at least 1, that's nearest to how often this many of the part's units go into
// a period.
fn Repeat.count(self, units: Scale) -> F64 { max(1.0, @period.count(units, @unit)) }
