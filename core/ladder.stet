// A ladder's rungs are a curve's points or a blend's bands, in rising order. It finds the rungs
// that count for an input, by a binary search.
import ./gap { Gap }
import ./interval { Interval }

// Gap `i` is between rungs `i` and `i + 1`. The first and last rungs have no outer end.
pub type Ladder { pub readonly gaps: List<Gap> }

pub fn Ladder.new(take gaps: List<Gap>) -> Ladder { Ladder { gaps } }

// The rung that `x` is on, twice, or else the rungs below and above the gap that it's in. A rung
// includes its edges.
pub fn Ladder.rungs(self, x: F64) -> (Int, Int) {
  claim 0 <= result.0 <= result.1 <= @gaps.size and result.1 <= result.0 + 1

  below = @gaps.partition_point(gap => gap.to <= x)
  is_in_gap = below < @gaps.size and @gaps[below].from < x
  (below, below + Int(is_in_gap))
}

// Holds the value for each input in `xs`, given the bounds of every rung that those inputs reach,
// from the `first` on.
pub fn Ladder.bounds(self, xs: Interval, first: Int, reached: [Interval]) -> Interval {
  require 0 <= first, 1 <= reached.size <= @gaps.size + 1 - first

  last = reached.size - 1
  if last == 0 { return reached[0] }
  bottom = @gaps[first].bounds(reached[0], reached[1], xs)
  if last == 1 { return bottom }

  // The other gaps are between rungs that count in full, and no gap overshoots its rungs.
  var all = bottom.hull(@gaps[first + last - 1].bounds(reached[last - 1], reached[last], xs))
  for rung in 1..last { all = all.hull(reached[rung]) }
  all
}

// The first and last rungs that count for any input in an interval.
pub fn Ladder.reach(self, xs: Interval) -> (Int, Int) {
  claim 0 <= result.0 <= result.1 <= @gaps.size

  (low, high) = (@rungs(xs.low), @rungs(xs.high))
  (min(low.0, high.0), max(low.1, high.1))
}
