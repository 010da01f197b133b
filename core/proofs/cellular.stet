// Why cellular noise's bounds hold. Passing over a slab never changes what a search finds, and so a
// search whose distances are all shorter finds shorter ones. Also, why a second pass finds the
// nearest point again.
part of cellular

spec fn Nearest.is_at_most(self, other: Nearest) -> Bool {
  @first <= other.first and @second <= other.second
}

spec fn Nearest.is_valid(self, needs_second: Bool) -> Bool {
  0.0 <= @first <= @second <= 4.0 and (needs_second or @first == @second)
}

// Says that two searches see the same points, and that this one's distances are no longer.
spec fn Search.is_nearer<n>(self, other: Search<n>) -> Bool {
  @key == other.key
    and @terms == other.terms
    and @needs_second == other.needs_second
    and (every axis in 0..n { 0.0 <= @above[axis] <= other.above[axis] <= 1.0 })
    and (every axis in 0..n { 0.0 <= other.below[axis] <= @below[axis] <= 1.0 })
}

spec fn Search.is_in_cell<n>(self) -> Bool {
  every axis in 0..n { 0.0 <= @above[axis] <= 1.0 and 0.0 <= @below[axis] <= 1.0 }
}

// What `narrowed` has added up along the first few axes.
spec fn least_of<n, axes>(search: Search<n>, steps: [F64; n]) -> F64 {
  if axes == 0 {
    0.0
  } else {
    gap = search.gap(axes - 1, steps[axes - 1], steps[axes - 1] + 1.0)
    least_of<n, axes - 1>(search, steps) + gap * gap
  }
}

spec fn has_small_steps<n>(slab: Slab<n>) -> Bool {
  every axis in 0..n { -2.0 <= slab.steps[axis] <= 2.0 }
}

spec fn is_slab<n, axes>(search: Search<n>, slab: Slab<n>) -> Bool {
  has_small_steps(slab)
    and identical(slab.least, least_of<n, axes>(search, slab.steps))
    and 0.0 <= slab.least <= F64(axes) * 32.0
}

proof fn squares_keep_order(sum: F64, gap: F64, larger_sum: F64, larger_gap: F64) {
  require 0.0 <= sum <= larger_sum <= 1000.0, 0.0 <= gap <= larger_gap <= 5.0
  claim sum <= sum + gap * gap <= larger_sum + larger_gap * larger_gap <= larger_sum + 26.0
}

proof fn point_is_in_cell<n>(cell: Slab<n>, axis: Int) {
  require 0 <= axis < n <= 4, has_small_steps(cell)
  claim cell.steps[axis] <= cell.point(axis) <= cell.steps[axis] + 1.0
}

proof fn gap_is_small<n>(search: Search<n>, axis: Int, low: F64, high: F64) {
  require 0 <= axis < n, search.is_in_cell(), -2.0 <= low <= high <= 3.5
  claim 0.0 <= search.gap(axis, low, high) <= 5.0
}

// The gap to a stretch is no more than to a point in it.
proof fn gaps_keep_order<n>(
  near: Search<n>,
  far: Search<n>,
  axis: Int,
  low: F64,
  point: F64,
  high: F64,
) {
  require 0 <= axis < n, near.is_nearer(far), -2.0 <= low <= point <= high <= 3.5
  claim 0.0 <= near.gap(axis, low, high) <= far.gap(axis, point, point) <= 5.0

  prove 0.0 <= near.above[axis] <= far.above[axis] <= 1.0
  prove 0.0 <= far.below[axis] <= near.below[axis] <= 1.0
  prove near.above[axis] - high <= far.above[axis] - point <= 5.0
  prove low - near.below[axis] <= point - far.below[axis] <= 5.0
}

proof fn point_is_past_least<n, axes>(search: Search<n>, cell: Slab<n>) {
  require search.is_in_cell(), has_small_steps(cell)
  claim 0.0 <= least_of<n, axes>(search, cell.steps) <= squared_distance<n, axes>(search, cell)
  claim squared_distance<n, axes>(search, cell) <= F64(axes) * 32.0

  if axes > 0 {
    (step, point) = (cell.steps[axes - 1], cell.point(axes - 1))
    point_is_past_least<n, axes - 1>(search, cell)
    point_is_in_cell(cell, axes - 1)
    prove -2.0 <= step <= 2.0
    gaps_keep_order(search, search, axes - 1, step, point, step + 1.0)
    squares_keep_order(
      least_of<n, axes - 1>(search, cell.steps),
      search.gap(axes - 1, step, step + 1.0),
      squared_distance<n, axes - 1>(search, cell),
      search.gap(axes - 1, point, point),
    )
  }
}

proof fn point_is_nearer<n, axes>(near: Search<n>, far: Search<n>, cell: Slab<n>, same: Slab<n>) {
  require near.is_nearer(far),
    has_small_steps(cell),
    cell.hash == same.hash,
    identical(cell.steps, same.steps)
  claim squared_distance<n, axes>(near, cell) <= squared_distance<n, axes>(far, same)

  if axes > 0 {
    point = cell.point(axes - 1)
    point_is_nearer<n, axes - 1>(near, far, cell, same)
    point_is_past_least<n, axes - 1>(near, cell)
    point_is_past_least<n, axes - 1>(far, same)
    point_is_in_cell(cell, axes - 1)
    prove -2.0 <= cell.steps[axes - 1] <= 2.0
    prove identical(same.point(axes - 1), point)
    gaps_keep_order(near, far, axes - 1, point, point, point)
    squares_keep_order(
      squared_distance<n, axes - 1>(near, cell),
      near.gap(axes - 1, point, point),
      squared_distance<n, axes - 1>(far, same),
      far.gap(axes - 1, point, point),
    )
  }
}

proof fn narrowed_is_slab<n, axis>(search: Search<n>, slab: Slab<n>, step: Int) {
  require search.is_in_cell(), is_slab<n, axis>(search, slab), -2 <= step <= 2
  claim is_slab<n, axis + 1>(search, search.narrowed(slab, axis, step))
  claim slab.least <= search.narrowed(slab, axis, step).least

  gap = search.gap(axis, F64(step), F64(step) + 1.0)
  gap_is_small(search, axis, F64(step), F64(step) + 1.0)
  squares_keep_order(slab.least, gap, slab.least, gap)
}

// What two searches have so far, at the same slab.
spec fn are_in_order<n, axis>(
  near: Search<n>,
  far: Search<n>,
  slab: Slab<n>,
  same: Slab<n>,
) -> Bool {
  near.is_nearer(far)
    and slab.hash == same.hash
    and identical(slab.steps, same.steps)
    and is_slab<n, axis>(near, slab)
    and is_slab<n, axis>(far, same)
}

spec fn finds_less(a: Nearest, b: Nearest, needs_second: Bool) -> Bool {
  a.is_valid(needs_second) and b.is_valid(needs_second) and a.is_at_most(b)
}

spec fn after_step<n, axis>(
  search: Search<n>,
  slab: Slab<n>,
  step: Int,
  found: Nearest,
) -> Nearest {
  require -2 <= step <= 2

  visit<n, axis + 1>(search, search.narrowed(slab, axis, step), found)
}

proof fn step_keeps_order<n, axis>(
  near: Search<n>,
  far: Search<n>,
  slab: Slab<n>,
  same: Slab<n>,
  step: Int,
  a: Nearest,
  b: Nearest,
) {
  require are_in_order<n, axis>(near, far, slab, same),
    finds_less(a, b, near.needs_second),
    -2 <= step <= 2
  claim finds_less(
    after_step<n, axis>(near, slab, step, a),
    after_step<n, axis>(far, same, step, b),
    near.needs_second,
  )
  claim if slab.least >= a.second { identical(after_step<n, axis>(near, slab, step, a), a) }
  claim if same.least >= b.second { identical(after_step<n, axis>(far, same, step, b), b) }

  narrowed_is_slab<n, axis>(near, slab, step)
  narrowed_is_slab<n, axis>(far, same, step)
  visit_keeps_order<n, axis + 1>(
    near,
    far,
    near.narrowed(slab, axis, step),
    far.narrowed(same, axis, step),
    a,
    b,
  )
}

proof fn visit_keeps_order<n, axis>(
  near: Search<n>,
  far: Search<n>,
  slab: Slab<n>,
  same: Slab<n>,
  a: Nearest,
  b: Nearest,
) {
  require are_in_order<n, axis>(near, far, slab, same), finds_less(a, b, near.needs_second)
  claim finds_less(visit<n, axis>(near, slab, a), visit<n, axis>(far, same, b), near.needs_second)

  if axis == n {
    point_is_past_least<n, n>(near, slab)
    point_is_nearer<n, n>(near, far, slab, same)
  } else {
    step_keeps_order<n, axis>(near, far, slab, same, 0, a, b)
    (a1, b1) = (after_step<n, axis>(near, slab, 0, a), after_step<n, axis>(far, same, 0, b))
    step_keeps_order<n, axis>(near, far, slab, same, -1, a1, b1)
    (a2, b2) = (after_step<n, axis>(near, slab, -1, a1), after_step<n, axis>(far, same, -1, b1))
    step_keeps_order<n, axis>(near, far, slab, same, 1, a2, b2)
    (a3, b3) = (after_step<n, axis>(near, slab, 1, a2), after_step<n, axis>(far, same, 1, b2))
    step_keeps_order<n, axis>(near, far, slab, same, -2, a3, b3)
    (a4, b4) = (after_step<n, axis>(near, slab, -2, a3), after_step<n, axis>(far, same, -2, b3))
    step_keeps_order<n, axis>(near, far, slab, same, 2, a4, b4)
  }
}

proof fn run_keeps_order<n>(near: Search<n>, far: Search<n>) {
  require near.is_nearer(far)
  claim finds_less(near.run(), far.run(), near.needs_second)

  nothing = Nearest { first: 4.0, second: 4.0 }
  visit_keeps_order<n, 0>(near, far, near.everything(), far.everything(), nothing, nothing)
}

proof fn roots_keep_order(a: F64, b: F64) {
  require 0.0 <= a <= b <= 4.0
  claim 0.0 <= a.sqrt() <= b.sqrt() + 1e-12 and 0.0 <= b.sqrt() <= 2.0 and a.sqrt() <= 2.0
}

proof fn measure_bounds_hold(
  measure: Measure,
  near: Nearest,
  found: Nearest,
  far: Nearest,
  needs_second: Bool,
) {
  require finds_less(near, found, needs_second), finds_less(found, far, needs_second)
  claim measure.bounds(near, far).has(measure.of(found))

  roots_keep_order(near.first, found.first)
  roots_keep_order(near.second, found.second)
  roots_keep_order(found.first, far.first)
  roots_keep_order(found.second, far.second)
  roots_keep_order(found.first, found.second)
  prove -2.0 <= found.second.sqrt() - found.first.sqrt() <= 2.0
  cases measure
}

pub proof fn bounds_hold<n>(lattice: Lattice<n>, measure: Measure, patch: Patch<n>, spot: Spot<n>) {
  require 1 <= n <= 4, patch.has(spot)
  claim bounds(lattice, measure, patch).has(value(lattice, measure, spot))
  claim 0.0 <= bounds(lattice, measure, patch).low and bounds(lattice, measure, patch).high <= 2.0

  if 1 <= n <= 4 {
    (low, high) = corners(patch.fractions)
    near = Search.new(lattice, measure, patch.cell, low, high)
    exact = Search.new(lattice, measure, spot.cell, spot.fraction, spot.fraction)
    far = Search.new(lattice, measure, patch.cell, high, low)
    prove near.terms == exact.terms
    run_keeps_order(near, exact)
    run_keeps_order(exact, far)
    measure_bounds_hold(measure, near.run(), exact.run(), far.run(), exact.needs_second)
  }
}

// Says that a slab has a point at this squared distance, which no `least` on the way to it exceeds.
spec fn has_point<n, axis>(search: Search<n>, slab: Slab<n>, squared: F64) -> Bool {
  if axis == n {
    slab.least <= squared and squared_distance<n, n>(search, slab) == squared
  } else {
    slab.least <= squared and any step in -2..3 {
      has_point<n, axis + 1>(search, search.narrowed(slab, axis, step), squared)
    }
  }
}

proof fn step_finds_a_point<n, axis>(search: Search<n>, slab: Slab<n>, step: Int, found: Nearest) {
  require search.is_in_cell(), is_slab<n, axis>(search, slab), -2 <= step <= 2

  spec first = after_step<n, axis>(search, slab, step, found).first
  claim identical(first, found.first) or has_point<n, axis>(search, slab, first)

  narrowed_is_slab<n, axis>(search, slab, step)
  visit_finds_a_point<n, axis + 1>(search, search.narrowed(slab, axis, step), found)
}

proof fn visit_finds_a_point<n, axis>(search: Search<n>, slab: Slab<n>, found: Nearest) {
  require search.is_in_cell(), is_slab<n, axis>(search, slab)

  spec first = visit<n, axis>(search, slab, found).first
  claim identical(first, found.first) or has_point<n, axis>(search, slab, first)

  if axis == n {
    point_is_past_least<n, n>(search, slab)
  } else {
    step_finds_a_point<n, axis>(search, slab, 0, found)
    a = after_step<n, axis>(search, slab, 0, found)
    step_finds_a_point<n, axis>(search, slab, -1, a)
    b = after_step<n, axis>(search, slab, -1, a)
    step_finds_a_point<n, axis>(search, slab, 1, b)
    c = after_step<n, axis>(search, slab, 1, b)
    step_finds_a_point<n, axis>(search, slab, -2, c)
    step_finds_a_point<n, axis>(search, slab, 2, after_step<n, axis>(search, slab, -2, c))
  }
}

proof fn run_finds_a_point<n>(search: Search<n>) {
  spec found = search.run()
  claim if search.is_in_cell() {
    found.first <= found.second
      and (found.first == 4.0 or has_point<n, 0>(search, search.everything(), found.first))
  }

  if search.is_in_cell() {
    run_keeps_order(search, search)
    visit_finds_a_point<n, 0>(search, search.everything(), Nearest { first: 4.0, second: 4.0 })
  }
}
