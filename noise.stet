// Gradient and cellular noise in one to four dimensions. Build a `Recipe`, give it a seed to get a
// `Field`, and ask the field for values. laws.stet defines the terms that the claims here use.

pub module

part laws

import ./core/arguments { are_between, least_positive }
import ./core/cellular as cellular_noise
import ./core/curve
import ./core/frame { Frame }
import ./core/interval { Interval }
import ./core/limits
import ./core/periods as periodic
import ./core/plan { Plan }
import ./core/planning
import ./core/rhythm
import ./core/sample
import ./core/steps { BandSteps, Octaves, Step }
import ./core/tiling { Tiling }
import ./core/turn { Turn }

// The largest size of a coordinate. Past it, a float can't hold every whole number.
pub const max_coordinate = tiling.max_coordinate

pub type Finite = F64 where it.is_finite()
pub type Positive = Finite where it > 0.0
pub type Period = rhythm.Period

// Why a recipe can't be made into a field:
// - `:out_of_range`: some number in it could pass 1e50, as the frequency of a 200th octave would.
//   A `coordinate` can reach 2^53, so clamp it first, before multiplying it by itself. This is also
//   the problem if a noise would have more than 2^53 cells in the innermost repeat that it's in, or
//   if a curve or a blend has a number past 1e50, or inputs or bands less than 1e-50 apart.
// - `:cannot_repeat(axis)`: it's made to repeat along an axis whose `coordinate` it uses, or along
//   which it has been `turned` by an angle that isn't a multiple of 90.
pub type Problem = limits.Problem

// What cellular noise measures:
// - `:nearest` is the distance to the nearest point, which makes round pits.
// - `:second` is the distance to the next nearest, which makes facets.
// - `:border` is the second less the nearest, which is 0 along the cracks between cells.
pub type Measure = cellular_noise.Measure

// One of a curve's points, as `(input, output)`.
pub type Point = curve.Point

// How a curve joins its points:
// - `:straight` is by straight lines, which leave a crease at each corner.
// - `:smooth` is by cubics, with no creases. If the straight lines on a point's two sides both rise
//   or both fall, with steepness a and b, its steepness is 2ab / (a + b). Otherwise, and at both
//   ends, it's 0.
pub type Shape = curve.Shape

// A `value`, and its `slope` along each axis.
pub type Sample<n> = sample.Sample<n>

// The values from `low` to `high`, including both.
pub data Bounds { low: F64, high: F64 }

pub fn Bounds.has(self, value: F64) -> Bool { @low <= value <= @high }

// Where a box's values are, against a threshold. `:unsure` means that they may be on both sides of
// it or on it, and then smaller boxes may settle more.
pub type Side = above | below | unsure

// Says how to make a field in `n` dimensions. It's an ordinary value, which you can copy, compare
// and use in any number of other recipes.
pub type Recipe<n> { step: Step<n> } where 1 <= n <= 4

Recipe is Equal

// One of a blend's recipes, which it takes where its mask is from `low` to `high`, including both.
pub data Band<n> { low: F64, high: F64, recipe: Recipe<n> }

// Smooth hills and hollows from -1 to 1, on cells that are 1 wide.
pub fn gradient<n>() -> Recipe<n> {
  require 1 <= n <= 4

  Recipe { step: :basic(:gradient) }
}

// Distances to scattered points, one in each cell, on cells that are 1 wide. The values are from 0
// to 2, and mostly under 1.
pub fn cellular<n>(measure: Measure = :nearest) -> Recipe<n> {
  require 1 <= n <= 4

  Recipe { step: :basic(:cellular(measure)) }
}

// The same value everywhere.
pub fn constant<n>(value: Finite) -> Recipe<n> {
  require 1 <= n <= 4

  Recipe { step: :constant(value) }
}

// The position along one axis, where the first axis is 0. Subtract the height from a noise to get
// ground that has caves and overhangs.
pub fn coordinate<n>(axis: Int) -> Recipe<n> {
  require 1 <= n <= 4, 0 <= axis < n

  Recipe { step: :coordinate(axis) }
}

pub fn Recipe.plus<n>(take self, take other: Recipe<n>) -> Recipe<n> {
  claim result.has_common_periods_of(self, other)

  Recipe { step: :join(:add, @step, other.step) }
}

pub fn Recipe.minus<n>(take self, take other: Recipe<n>) -> Recipe<n> {
  claim result.has_common_periods_of(self, other)

  @plus(other.scaled(-1.0))
}

pub fn Recipe.times<n>(take self, take other: Recipe<n>) -> Recipe<n> {
  claim result.has_common_periods_of(self, other)

  Recipe { step: :join(:multiply, @step, other.step) }
}

pub fn Recipe.min<n>(take self, take other: Recipe<n>) -> Recipe<n> {
  claim result.has_common_periods_of(self, other)

  Recipe { step: :join(:min, @step, other.step) }
}

pub fn Recipe.max<n>(take self, take other: Recipe<n>) -> Recipe<n> {
  claim result.has_common_periods_of(self, other)

  Recipe { step: :join(:max, @step, other.step) }
}

// Multiplies each value by `factor`.
pub fn Recipe.scaled<n>(take self, factor: Finite) -> Recipe<n> {
  claim result.has_periods_of(self)

  @times(constant<n>(factor))
}

// Adds `amount` to each value.
pub fn Recipe.raised<n>(take self, amount: Finite) -> Recipe<n> {
  claim result.has_periods_of(self)

  @plus(constant<n>(amount))
}

// Flattens whatever is below `low` or above `high`. A `low` below -1e50 or a `high` above 1e50,
// such as the largest float or infinity, leaves that side unclamped.
pub fn Recipe.clamped<n>(take self, low: F64, high: F64) -> Recipe<n> {
  require low <= high
  claim result.has_periods_of(self)

  // `constant` would panic at an infinity, which `field` refuses as it does any number past 1e50.
  (floor, ceiling) = (Recipe<n> { step: :constant(low) }, Recipe<n> { step: :constant(high) })
  floored = if low < -limits.max_magnitude { self } else { @max(floor) }
  if high > limits.max_magnitude { floored } else { floored.min(ceiling) }
}

// Folds the negative values upward, which makes billows with creases between them.
pub fn Recipe.abs<n>(take self) -> Recipe<n> {
  claim result.has_periods_of(self)

  Recipe { step: :fold(:abs, @step) }
}

// 1 less the absolute value, which makes sharp ridges where the value was 0.
pub fn Recipe.ridged<n>(take self) -> Recipe<n> {
  claim result.has_periods_of(self)

  @abs().scaled(-1.0).raised(1.0)
}

// Folds the values back and forth between -1 and 1, so that a steady rise becomes stripes, with one
// stripe for each rise of 4.
pub fn Recipe.zigzag<n>(take self) -> Recipe<n> {
  claim result.has_periods_of(self)

  Recipe { step: :fold(:zigzag, @step) }
}

// Says whether a curve can go through these points. There must be at least two, with finite numbers
// and inputs that strictly rise.
pub fn is_curve(points: [Point]) -> Bool {
  points.size >= 2
    and points.all(((input, output)) => input.is_finite() and output.is_finite())
    and every i in 1..points.size { points[i - 1].0 < points[i].0 }
}

// Reshapes the values, so that each point's input gives exactly its output. Between two points
// the curve stays between their outputs, and beyond either end it stays at that end's output.
// allow(slow-guard): it copies every point anyway.
pub fn Recipe.curved<n>(take self, points: [Point], shape: Shape = :straight) -> Recipe<n> {
  require is_curve(points)
  claim result.has_periods_of(self)

  Recipe { step: :curve(points, shape, @step) }
}

// Says whether a blend can have these bands. There must be at least two, with finite levels. None
// may end below its own start, and each must start strictly above where the one before ends.
pub fn is_blend<n>(bands: [Band<n>]) -> Bool {
  bands.size >= 2
    and bands.all(band => band.low.is_finite() and band.high.is_finite() and band.low <= band.high)
    and every i in 1..bands.size { bands[i - 1].high < bands[i].low }
}

// Uses this recipe as a mask, whose value chooses among the bands. The first band also covers all
// that's below it, and the last all that's above. At the fraction t of the way across a gap, the
// upper band weighs 3t² - 2t³, and the lower one the rest. Nothing is reseeded.
//
// A value, a sample or a box's bounds only works out the bands that count there. But the period is
// that of the sum of the mask and all the bands, reached or not.
// allow(slow-guard): it copies every band anyway.
pub fn Recipe.blended<n>(take self, bands: [Band<n>]) -> Recipe<n> {
  require is_blend(bands)

  levels = bands.map(band => Interval { low: band.low, high: band.high })
  Recipe { step: :blend(BandSteps { levels, steps: bands.map(band => band.recipe.step) }, @step) }
}

// Makes every feature `factor` times as wide, without changing how high it is. A period is
// stretched exactly by a power of two, or by a fraction whose denominator is at most 1,000. After
// any other factor, there's only a period if one of at most 100,000,000 fits to one part in 1e14.
pub fn Recipe.stretched<n>(take self, factor: Positive) -> Recipe<n> {
  Recipe { step: :stretch([factor; n], @step) }
}

// Stretches each axis by its own factor, as for the long fibers of wood.
pub fn Recipe.stretched_axes<n>(take self, factors: [F64; n]) -> Recipe<n> {
  require are_between(factors, [least_positive; n], [F64.max_value(); n])

  Recipe { step: :stretch(factors, @step) }
}

// Moves every feature, so that what was at the origin is at `to`.
pub fn Recipe.shifted<n>(take self, to: [F64; n]) -> Recipe<n> {
  require are_between(to, [-F64.max_value(); n], [F64.max_value(); n])
  claim result.has_periods_of(self)

  Recipe { step: :shift(to, @step) }
}

// Turns the pattern about the origin. A positive angle carries what lay along the `first` axis
// toward the `second`, and any other axes are left alone. Nothing is reseeded.
//
// A multiple of 90 carries each period along with the pattern. After any other angle there's no
// period along the two axes, and `field` refuses a repeat along either of them.
pub fn Recipe.turned<n>(take self, degrees: Finite, first: Int = 0, second: Int = 1) -> Recipe<n> {
  require 0 <= first < n, 0 <= second < n, first != second
  claim every axis in 0..n, period: Period {
    if @has_period(axis, period) {
      if axis != first and axis != second {
        result.has_period(axis, period)
      } else if (degrees % 180.0).abs() == 90.0 {
        result.has_period(if axis == first { second } else { first }, period)
      }
    }
  }

  Recipe { step: :turn(Turn { degrees, first, second }, @step) }
}

// The same kind of pattern, but unrelated to this one and to that of any other number. Without
// this, a recipe that's used twice has the same pattern both times, so `a.minus(a)` is 0.
pub fn Recipe.reseeded<n>(take self, number: Int) -> Recipe<n> {
  claim result.has_periods_of(self)

  Recipe { step: :reseed(:variant, number, @step) }
}

// Adds detail, by averaging `count` unrelated layers of this recipe. Each is `lacunarity` times as
// fine as the one before, and weighs `gain` times as much. The range of values stays the same,
// and so does any period, to which each layer is fitted as it would be by `repeating`. Octaves of
// octaves have some layers in common, unless there's a `reseeded` between the two.
pub fn Recipe.octaves<n>(
  take self,
  count: Int,
  gain: Positive = 0.5,
  lacunarity: Positive = 2.0,
) -> Recipe<n> {
  require count >= 1
  claim result.has_periods_of(self)

  Recipe { step: :octaves(Octaves { count, gain, lacunarity }, @step) }
}

// Bends the pattern into swirls. Along each axis, the position is first moved by `distance` times
// an unrelated copy of `push`. Another warp by the same push gets the same copies, unless there's a
// `reseeded` between the two.
pub fn Recipe.warped<n>(take self, push: Recipe<n>, distance: Finite) -> Recipe<n> {
  scaled = push.scaled(distance)
  pushes = List.filled_by(n, axis => Step<n>.reseed(:warp, axis, copy scaled.step))
  Recipe { step: :warp(pushes, @step) }
}

// The value at a position is this recipe's at that position plus the value of each of `pushes`
// there. They aren't reseeded, and a `constant(0.0)` leaves its axis alone.
pub fn Recipe.warped_axes<n>(take self, pushes: [Recipe<n>; n]) -> Recipe<n> {
  Recipe { step: :warp(pushes.map(push => push.step), @step) }
}

// Makes the pattern repeat along every axis, with no seam. Each noise in it is resized, by rounding
// its count of cells in a period to a whole number that's at least 1. A part that already repeats
// is resized as a whole in the same way, unless its repeat is longer than this one. That repeat is
// then ignored, so that its features keep their size. Gradient noise is much flatter in a tile of
// one cell, which a period of at least 1.5 times its width avoids.
pub fn Recipe.repeating<n>(take self, period: Period) -> Recipe<n> {
  claim every axis in 0..n { result.has_exact_period(axis, period) }

  @repeating_axes([period; n])
}

// Gives each axis its own period, and leaves an axis alone if that's none. To loop an animation,
// repeat just the axis that's time.
pub fn Recipe.repeating_axes<n>(take self, periods: [Period?; n]) -> Recipe<n> {
  claim every axis in 0..n {
    if periods[axis] is some(period) { result.has_exact_period(axis, period) }
  }

  Recipe { step: :repeat(periods, @step) }
}

// A recipe with a seed, which has a value at every position. `range` holds all of those values.
pub type Field<n> { plan: Plan<n>, tiling: Tiling<n>, pub readonly range: Bounds }
  claim every at: [F64; n] {
    if is_position(at) and @tiling.wrap(at) returns wrapped and @plan.value(wrapped) returns value {
      @range.has(value) and value.is_finite()
    }
  }

// Gives the recipe a seed. The same recipe and seed always make the same field.
pub fn Recipe.field<n>(self, seed: Int) -> Field<n> fails Problem {
  require 1 <= n <= 4
  claim never panics except ["deep recursion"]
  claim if succeeds {
    every axis in 0..n, period: Period {
      (result.period(axis) == period) == @has_period(axis, period)
    }
  }

  plan = planning.plan_of(@step, Frame.new<n>(seed))
  var periods: [Period?; n] = [none; n]
  for axis, along in periodic.rhythms_of(@step) { periods[axis] = along.period() }

  // Bounding all of space also shows that no position can make anything overflow.
  everywhere = [Interval { low: -max_coordinate, high: max_coordinate }; n]
  tiles = Tiling { periods }
  range = tiles.bounds(plan, everywhere)
  prove every at: [F64; n] {
    if is_position(at) and tiles.wrap(at) returns wrapped and plan.value(wrapped) returns value {
      range.encloses(value)
    }
  } by {
    tiling.bounds_hold(tiles, plan, everywhere, at)
  }

  Field { plan, tiling: tiles, range: Bounds { low: range.low, high: range.high } }
}

// The whole number of units after which the field repeats along an axis, if it does. Whole-number
// positions that far apart have the identical value and slope. A repeating recipe can be stretched,
// shifted, or combined with others that repeat, and this is the period of the result.
pub fn Field.period<n>(self, axis: Int) -> Period? {
  require 0 <= axis < n

  @tiling.periods[axis]
}

// Says whether a field can be asked about this position. NaN and the infinities are ruled out.
pub fn is_position<n>(at: [F64; n]) -> Bool {
  are_between(at, [-max_coordinate; n], [max_coordinate; n])
}

// The value at a position, which is always finite.
pub fn Field.value<n>(self, at: [F64; n]) -> F64 {
  require 1 <= n <= 4, is_position(at)
  claim never panics except ["deep recursion"]
  claim @range.has(result) and result.is_finite()

  @plan.value(@tiling.wrap(at))
}

// The same value as `value` gives, with its slope. The slope is worked out by calculus, and not by
// comparing nearby values. On a crease, such as a fold makes, it's the slope of the side with
// greater coordinates, taking the axes in order.
pub fn Field.sample<n>(self, at: [F64; n]) -> Sample<n> {
  require 1 <= n <= 4, is_position(at)
  claim never panics except ["deep recursion"]
  claim if @value(at) returns value { identical(result.value, value) }

  proof plan.sample_has_value(@plan, @tiling.wrap(at), sample.unwarped<n>())
  @plan.sample(@tiling.wrap(at), sample.unwarped<n>())
}

// Says whether these are the lower and upper corners of a box. A box includes its faces, and may be
// flat or a single point.
pub fn is_box<n>(low: [F64; n], high: [F64; n]) -> Bool {
  is_position(low) and are_between(high, low, [max_coordinate; n])
}

// Holds what `value` gives at every position in a box, rounding included. The bounds may be wider
// than the values are, and close in on them as the box shrinks.
pub fn Field.bounds<n>(self, low: [F64; n], high: [F64; n]) -> Bounds {
  require 1 <= n <= 4, is_box(low, high)
  claim never panics except ["deep recursion"]
  claim every at: [F64; n] {
    if is_inside(at, low, high) and @value(at) returns value { result.has(value) }
  }

  var box = [Interval { low: 0.0, high: 0.0 }; n]
  for axis in 0..n { box[axis] = Interval { low: low[axis], high: high[axis] } }

  // All of space was bounded without overflow, so only rounding at the very limit could make a box
  // in it overflow. The range is still a true answer then.
  bounds = @tiling.bounds(@plan, box) catch _ { return @range }
  prove every at: [F64; n] {
    if is_inside(at, low, high) and @value(at) returns value { bounds.has(value) }
  } by {
    tiling.bounds_hold(@tiling, @plan, box, at)
  }

  Bounds { low: bounds.low, high: bounds.high }
}

// Returns `:above` only if every value in a box is greater than `threshold`, and `:below` only if
// every one is less.
pub fn Field.side<n>(self, low: [F64; n], high: [F64; n], threshold: F64) -> Side {
  require 1 <= n <= 4, is_box(low, high)
  claim never panics except ["deep recursion"]
  claim every at: [F64; n] {
    if is_inside(at, low, high) and @value(at) returns value {
      (result != :above or value > threshold) and (result != :below or value < threshold)
    }
  }

  // It's only unsure if the box's bounds don't settle it.
  claim if result == :unsure and @bounds(low, high) returns found {
    not (found.low > threshold or found.high < threshold)
  }

  bounds = @bounds(low, high)
  if bounds.low > threshold { :above } else if bounds.high < threshold { :below } else { :unsure }
}
