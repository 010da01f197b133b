// Reshapes values through a list of points.
part proofs/curve

import ./ease { Ease, Steepness }
import ./gap { Gap }
import ./interval { Interval }
import ./ladder { Ladder }
import ./limits { Bounded, Problem, bounded }
import ./sample { Sample }

// An input and its output.
pub type Point = (F64, F64)

pub type Points = List<Point> where it.size >= 2

pub type Shape = straight | smooth

pub type Curve { ladder: Ladder, outputs: List<Bounded> } where outputs.size == ladder.gaps.size + 1

// Fails if a number is too large, or two inputs are too close.
pub fn Curve.new(points: Points, shape: Shape) -> Curve {
  claim if succeeds { result.outputs.size == points.size }
  claim if succeeds {
    every i in 0..points.size { result.outputs[i] == points[i].1 }
  }

  claim if succeeds {
    every i, gap in result.ladder.gaps { gap.from == points[i].0 and gap.to == points[i + 1].0 }
  }

  gaps = List.filled_by(points.size - 1, i => {
    Gap.new(points[i].0, points[i + 1].0, ease_after(points, i, shape))
  })

  Curve { ladder: Ladder.new(gaps), outputs: points.map(point => bounded(point.1)) }
}

// How a curve goes from point `i` to the next.
fn ease_after(points: [Point], i: Int, shape: Shape) -> Ease {
  require 0 <= i < points.size - 1

  if shape is :straight { return :straight }
  (a, b) = (points[i], points[i + 1])
  start = if points.get(i - 1) is some(before) {
    steepness(a, toward: b, other: before)
  } else {
    0.0
  }

  end = if points.get(i + 2) is some(after) { steepness(b, toward: a, other: after) } else { 0.0 }
  :cubic(start, end)
}

// A smooth curve's steepness at a point is 2ab / (a + b), where a is that of the line `toward` one
// neighbor and b that of the line to the `other`. As a multiple of a, that's 2 / (1 + a / b).
// Either of a and b may be too small for a float, so they're never worked out.
fn steepness(at: Point, toward: Point, other: Point) -> Steepness {
  if not (other.1 < at.1 < toward.1 or other.1 > at.1 > toward.1) { return 0.0 }
  ratio = (toward.1 - at.1) / (at.1 - other.1) * ((at.0 - other.0) / (toward.0 - at.0))

  // Only points that are out of range can make this NaN.
  Steepness.of(2.0 / (1.0 + ratio)) else fail Problem.out_of_range
}

pub fn Curve.value(self, x: F64) -> F64 {
  (below, above) = @ladder.rungs(x)
  if below == above { return @outputs[below] }
  @ladder.gaps[below].value(@outputs[below], @outputs[above], x)
}

// The same value as `value` gives, with its slope.
pub fn Curve.sample<n>(self, x: Sample<n>) -> Sample<n> {
  claim identical(result.value, @value(x.value))

  (below, above) = @ladder.rungs(x.value)
  if below != above { return @sample_in(below, x) }

  // A point may be a crease, so its slope comes from the gap that the input is heading into.
  ahead = if x.is_falling() { below - 1 } else { below }
  is_entering = @ladder.gaps.get(ahead) is some(gap) and gap.from <= x.value <= gap.to
  slope = if is_entering { @sample_in(ahead, x).slope } else { [0.0; n] }
  Sample { value: @outputs[below], slope }
}

fn Curve.sample_in<n>(self, gap: Int, x: Sample<n>) -> Sample<n> {
  require 0 <= gap < @ladder.gaps.size

  a = Sample { value: @outputs[gap], slope: [0.0; n] }
  b = Sample { value: @outputs[gap + 1], slope: [0.0; n] }
  @ladder.gaps[gap].sample(a, b, x)
}

// The least and greatest values for the inputs in an interval, apart from a margin for rounding.
pub fn Curve.bounds(self, xs: Interval) -> Interval {
  (first, last) = @ladder.reach(xs)
  @ladder.bounds(xs, first, @outputs[first..last + 1].map(y => Interval { low: y, high: y }))
}
