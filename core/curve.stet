// Reshapes values through a list of points.
import ./gap { Gap }
import ./interval { Interval }
import ./ladder { Ladder }
import ./limits { Bounded, bounded }
import ./sample { Sample }

// An input and its output.
pub type Point = (F64, F64)

pub type Points = List<Point> where it.size >= 2

pub type Curve { ladder: Ladder, outputs: List<Bounded> } where outputs.size == ladder.gaps.size + 1

// Fails if a number is too large, or two inputs are too close.
pub fn Curve.new(points: Points) -> Curve {
  gaps = List.filled_by(points.size - 1, i => Gap.new(points[i].0, points[i + 1].0))
  Curve { ladder: Ladder.new(gaps), outputs: points.map(point => bounded(point.1)) }
}

pub fn Curve.value(self, x: F64) -> F64 {
  (below, above) = @ladder.rungs(x)
  if below == above { return @outputs[below] }
  @ladder.gaps[below].value(@outputs[below], @outputs[above], x)
}

// The same value as `value` gives, with its slope.
pub fn Curve.sample<n>(self, x: Sample<n>) -> Sample<n> {
  (below, above) = @ladder.rungs(x.value)
  if below != above { return @sample_in(below, x) }

  // A point may be a crease, so its slope comes from the gap that the input is heading into.
  ahead = if x.is_falling() { below - 1 } else { below }
  is_entering = @ladder.gaps.get(ahead) is some(gap) and gap.from <= x.value <= gap.to
  slope = if is_entering { @sample_in(ahead, x).slope } else { [0.0; n] }
  Sample { value: @outputs[below], slope }
}

fn Curve.sample_in<n>(self, gap: Int, x: Sample<n>) -> Sample<n> {
  require 0 <= gap < @ladder.gaps.size

  a = Sample { value: @outputs[gap], slope: [0.0; n] }
  b = Sample { value: @outputs[gap + 1], slope: [0.0; n] }
  @ladder.gaps[gap].sample(a, b, x)
}

// The least and greatest values for the inputs in an interval.
pub fn Curve.bounds(self, xs: Interval) -> Interval {
  (first, last) = @ladder.reach(xs)
  @ladder.bounds(xs, first, @outputs[first..last + 1].map(y => Interval { low: y, high: y }))
}
