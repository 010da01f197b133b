// A ladder's rungs are a curve's points or a blend's bands, in rising order. It finds the rungs
// that count for an input, by a binary search.
part proofs/ladder

import ./gap { Gap }
import ./interval { Interval }
import ./limits { max_magnitude }

// Gap `i` is between rungs `i` and `i + 1`. The first and last rungs have no outer end.
pub type Ladder { pub readonly gaps: List<Gap> }
  claim every i in 1..@gaps.size { @gaps[i - 1].to <= @gaps[i].from }

pub fn Ladder.new(take gaps: List<Gap>) -> Ladder {
  proved require every i in 1..gaps.size { gaps[i - 1].to <= gaps[i].from }
  claim identical(result.gaps, gaps)

  Ladder { gaps }
}

// The rung that `x` is on, twice, or else the rungs below and above the gap that it's in. A rung
// includes its edges.
pub fn Ladder.rungs(self, x: F64) -> (Int, Int) {
  claim 0 <= result.0 <= result.1 <= @gaps.size and result.1 <= result.0 + 1

  below = @gaps.partition_point(gap => gap.to <= x)
  is_in_gap = below < @gaps.size and @gaps[below].from < x
  (below, below + Int(is_in_gap))
}

// Holds the value for each input in `xs`, given the bounds of every rung that those inputs reach,
// from the `first` on.
pub fn Ladder.bounds(self, xs: Interval, first: Int, reached: [Interval]) -> Interval {
  require 0 <= first, 1 <= reached.size <= @gaps.size + 1 - first

  last = reached.size - 1
  if last == 0 { return reached[0] }
  (lowest, highest) = (@gaps[first], @gaps[first + last - 1])
  bottom = lowest.bounds(reached[0], reached[1], xs)
  top = if last == 1 { bottom } else { highest.bounds(reached[last - 1], reached[last], xs) }

  // Each rung that an input is on counts in full. That covers the other gaps, as none overshoots.
  from = if xs.low <= lowest.from { 0 } else { 1 }
  to = if xs.high >= highest.to { last + 1 } else { last }
  hull_of_all(bottom.hull(top), reached[from..to])
}

fn hull_of_all(start: Interval, others: [Interval]) -> Interval {
  proved require start.is_within(max_magnitude)
  claim if succeeds { result.is_within(max_magnitude) and covers(result, start) }
  claim if succeeds {
    every other in others { covers(result, other) }
  }

  var all = start
  for other in others { all = all.hull(other) }

  all
}

// The first and last rungs that count for any input in an interval.
pub fn Ladder.reach(self, xs: Interval) -> (Int, Int) {
  claim 0 <= result.0 <= result.1 <= @gaps.size

  (low, high) = (@rungs(xs.low), @rungs(xs.high))
  (min(low.0, high.0), max(low.1, high.1))
}
