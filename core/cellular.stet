// Cellular noise. Each cell has one point at a random place in it, and the noise is made of the
// distances to the nearest two.
part proofs/cellular

import ./frame { Frame }
import ./hash
import ./interval { Interval, corners, greater, lesser, margin }
import ./lattice { Cell, Lattice, Patch, Spot }
import ./sample { Rates, Sample, chained, weighted_sum }

pub type Measure = nearest | second | border

// In up to four dimensions, any position has two points within this distance: its own cell's and a
// neighbor's. So a search of two cells each way never misses, where the usual one cell can.
const max_distance = 2.0

pub const range = Interval { low: 0.0, high: max_distance }

// The squared distances to the two nearest points that have been found. A search that doesn't need
// the second keeps it equal to the first, and so passes over more cells.
data Nearest { first: F64, second: F64 }

// The slopes of the distances to those two points.
data Slopes<n> { first: [F64; n]?, second: [F64; n]? }

// `terms` has what the cells from 2 below to 2 above add to a hash, along each axis.
//
// Distances are measured downward from `above` and upward from `below`. For one spot, they're the
// same. If they're a box's lower and upper corners, each distance is to the box's nearest part, and
// the other way round, to its farthest.
data Search<n> {
  key: u64,
  terms: [[u64; 5]; n],
  above: [F64; n],
  below: [F64; n],
  needs_second: Bool,
}

// The cells that are left once a step from the middle cell has been chosen along the first few
// axes. None of their points has a squared distance below `least`.
data Slab<n> { hash: u64, steps: [F64; n], least: F64 }

// Every measure gets the same lattice, so that a border lines up with its cells. It's unrelated to
// gradient noise's.
pub inline fn new_lattice<n>(frame: Frame<n>) -> Lattice<n> {
  seeded = frame.reseeded(:lattice, 1)
  seeded.lattice(seeded.offsets())
}

// The noise at a spot, from 0 to `max_distance`.
pub fn value<n>(lattice: Lattice<n>, measure: Measure, spot: Spot<n>) -> F64 {
  measure.of(Search.new(lattice, measure, spot.cell, spot.fraction, spot.fraction).run())
}

// The same value as `value` gives, with its slope. The rates are in cells.
pub fn sample<n>(
  lattice: Lattice<n>,
  measure: Measure,
  spot: Spot<n>,
  rates: Rates<n>,
) -> Sample<n> {
  claim identical(result.value, value(lattice, measure, spot))

  search = Search.new(lattice, measure, spot.cell, spot.fraction, spot.fraction)
  found = search.run()
  slopes = search.slopes(found, rates)

  // With no point in reach, the distance stays at `max_distance`, and so has no slope.
  (nearest, second) = (slopes.first else [0.0; n], slopes.second else [0.0; n])
  slope = match measure {
    :nearest => nearest
    :second => second
    :border => weighted_sum(1.0, second, -1.0, nearest)
  }

  Sample { value: measure.of(found), slope }
}

// Holds the value at every spot in a patch. No spot is nearer to a point than the patch's nearest
// part is, or farther than its farthest.
pub fn bounds<n>(lattice: Lattice<n>, measure: Measure, patch: Patch<n>) -> Interval {
  (low, high) = corners(patch.fractions)
  near = Search.new(lattice, measure, patch.cell, low, high).run()
  far = Search.new(lattice, measure, patch.cell, high, low).run()
  measure.bounds(near, far)
}

inline fn Measure.bounds(self, near: Nearest, far: Nearest) -> Interval {
  (low, high) = match self {
    :nearest | :second => (@of(near), @of(far))
    :border => (near.second.sqrt() - far.first.sqrt(), far.second.sqrt() - near.first.sqrt())
  }

  Interval { low: max(low - margin, range.low), high: min(high + margin, range.high) }
}

inline fn Measure.of(self, found: Nearest) -> F64 {
  match self {
    :nearest => found.first.sqrt()
    :second => found.second.sqrt()
    :border => (found.second.sqrt() - found.first.sqrt()).abs()
  }
}

inline fn Search.new<n>(
  lattice: Lattice<n>,
  measure: Measure,
  cell: [Cell; n],
  above: [F64; n],
  below: [F64; n],
) -> Search<n> {
  terms = terms_around(lattice, cell)
  Search { key: lattice.key, terms, above, below, needs_second: measure != :nearest }
}

inline fn terms_around<n>(lattice: Lattice<n>, cell: [Cell; n]) -> [[u64; 5]; n] {
  var terms = [[u64(0); 5]; n]
  for axis in 0..n {
    for step in -2..3 {
      terms[axis][step + 2] = lattice.term(axis, cell[axis] + step)
    }
  }

  terms
}

inline fn Search.everything<n>(self) -> Slab<n> { Slab { hash: @key, steps: [0.0; n], least: 0.0 } }

fn Search.run<n>(self) -> Nearest {
  farthest = max_distance * max_distance
  visit<n, 0>(self, @everything(), Nearest { first: farthest, second: farthest })
}

// Adds a slab's points to what's been found. The middle goes first, so that most of the others can
// be passed over.
fn visit<n, axis>(search: Search<n>, slab: Slab<n>, found: Nearest) -> Nearest {
  if slab.least >= found.second { return found }
  if axis == n {
    found.adding(squared_distance<n, n>(search, slab), search.needs_second)
  } else {
    a = visit<n, axis + 1>(search, search.narrowed(slab, axis, 0), found)
    b = visit<n, axis + 1>(search, search.narrowed(slab, axis, -1), a)
    c = visit<n, axis + 1>(search, search.narrowed(slab, axis, 1), b)
    d = visit<n, axis + 1>(search, search.narrowed(slab, axis, -2), c)
    visit<n, axis + 1>(search, search.narrowed(slab, axis, 2), d)
  }
}

// Goes back for the points that a search found. That's cheap, and keeps this work out of `value`.
inline fn Search.slopes<n>(self, found: Nearest, rates: Rates<n>) -> Slopes<n> {
  // The nearest point is always found again, unless the search stopped at its limit without one.
  claim if @is_in_cell() and identical(found, @run()) {
    result.first is not none or found.first == max_distance * max_distance
  }

  proof run_finds_a_point(self)
  var slopes = Slopes<n> { first: none, second: none }
  revisit<n, 0>(self, @everything(), found, rates, edit slopes)
  slopes
}

// Looks at each of a slab's cells that could have one of the points that were found.
fn revisit<n, axis>(
  search: Search<n>,
  slab: Slab<n>,
  found: Nearest,
  rates: Rates<n>,
  edit slopes: Slopes<n>,
) {
  claim if (old slopes).first is not none
      or (found.first <= found.second and has_point<n, axis>(search, slab, found.first)) {
    slopes.first is not none
  }

  if slab.least > found.second { return }
  if axis == n {
    squared = squared_distance<n, n>(search, slab)
    if squared == found.first {
      slopes.offer_first(chained(search.away_from(slab), rates))
    } else if squared == found.second {
      slopes.offer_second(chained(search.away_from(slab), rates))
    }
  } else {
    for step in -2..3 {
      invariant if (old slopes).first is not none
          or (found.first <= found.second and any done in -2..step {
            has_point<n, axis + 1>(search, search.narrowed(slab, axis, done), found.first)
          }) {
        slopes.first is not none
      }

      revisit<n, axis + 1>(search, search.narrowed(slab, axis, step), found, rates, edit slopes)
    }
  }
}

// Points that are equally far away are ranked by their slopes, as in `Sample.is_below`.
inline fn Slopes.offer_first<n>(edit self, slope: [F64; n]) {
  if @first is some(rival) {
    @offer_second(if slope < rival { rival } else { slope })
    if slope < rival { @first = slope }
  } else {
    @first = slope
  }
}

inline fn Slopes.offer_second<n>(edit self, slope: [F64; n]) {
  if @second is some(rival) and rival <= slope { return }
  @second = slope
}

inline fn Search.narrowed<n>(self, slab: Slab<n>, axis: Int, step: Int) -> Slab<n> {
  var steps = slab.steps
  steps[axis] = F64(step)
  gap = @gap(axis, F64(step), F64(step) + 1.0)
  Slab { hash: slab.hash +% @terms[axis][step + 2], steps, least: slab.least + gap * gap }
}

// To the point of a slab that's a single cell, counting the first few axes.
fn squared_distance<n, axes>(search: Search<n>, cell: Slab<n>) -> F64 {
  if axes == 0 {
    0.0
  } else {
    point = cell.point(axes - 1)
    gap = search.gap(axes - 1, point, point)
    squared_distance<n, axes - 1>(search, cell) + gap * gap
  }
}

// The slope of the distance to a single cell's point, which is taken to be 0 at the point itself.
fn Search.away_from<n>(self, cell: Slab<n>) -> [F64; n] {
  var slope = [0.0; n]
  distance = squared_distance<n, n>(self, cell).sqrt()
  if distance == 0.0 { return slope }
  for axis in 0..n { slope[axis] = (@above[axis] - cell.point(axis)) / distance }
  slope
}

// Where a single cell's point is. Each axis uses 16 bits of the hash.
inline fn Slab.point<n>(self, axis: Int) -> F64 {
  @steps[axis] + F64(u16.wrap(hash.mix(@hash) >> (16 * axis))) / 65536.0
}

// The distance along an axis to the stretch from `low` to `high`.
inline fn Search.gap<n>(self, axis: Int, low: F64, high: F64) -> F64 {
  greater(greater(@above[axis] - high, low - @below[axis]), 0.0)
}

inline fn Nearest.adding(self, squared: F64, needs_second: Bool) -> Nearest {
  first = lesser(@first, squared)
  second = if needs_second { lesser(@second, greater(@first, squared)) } else { first }
  Nearest { first, second }
}
