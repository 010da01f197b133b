// Why a basic noise's bounds hold over a box that crosses cells.
part of basic

// Says that `bounds_of_patches` will come to a patch that has the spot.
spec fn will_reach<n>(patch: Patch<n>, rest: [Piece?; n], from: Int, spot: Spot<n>) -> Bool {
  every axis in 0..n {
    has_along(patch, axis, spot)
      or (axis >= from
        and rest[axis] is some(piece)
        and piece.has(spot.cell[axis], spot.fraction[axis]))
  }
}

spec fn has_along<n>(patch: Patch<n>, axis: Int, spot: Spot<n>) -> Bool {
  require 0 <= axis < n

  Piece { cell: patch.cell[axis], fractions: patch.fractions[axis] }.has(
    spot.cell[axis],
    spot.fraction[axis],
  )
}

proof fn patch_bounds_hold<n>(basic: Basic<n>, patch: Patch<n>, spot: Spot<n>) {
  require 1 <= n <= 4, patch.has(spot)
  claim basic.patch_bounds(patch).encloses(basic.value_at(spot))

  gradient.bounds_hold(basic.lattice, patch, spot)
  if basic.kind is :cellular(measure) { cellular.bounds_hold(basic.lattice, measure, patch, spot) }
}

proof fn bounds_of_patches_hold<n>(
  basic: Basic<n>,
  patch: Patch<n>,
  rest: [Piece?; n],
  axis: Int,
  spot: Spot<n>,
) {
  require 1 <= n <= 4, 0 <= axis <= n, will_reach(patch, rest, axis, spot)
  decreases n - axis
  claim if basic.bounds_of_patches(patch, rest, axis) returns bounds {
    bounds.encloses(basic.value_at(spot))
  }

  unfold Basic.bounds_of_patches
  if axis == n {
    patch_bounds_hold(basic, patch, spot)
  } else if has_along(patch, axis, spot) {
    bounds_of_patches_hold(basic, patch, rest, axis + 1, spot)
  } else if rest[axis] is some(piece) {
    bounds_of_patches_hold(basic, patch.with_piece(axis, piece), rest, axis + 1, spot)
  }
}

// A single spot is a patch too, and no patch's bounds are outside the range.
proof fn range_holds<n>(basic: Basic<n>, spot: Spot<n>) {
  require 1 <= n <= 4, every axis in 0..n { 0.0 <= spot.fraction[axis] <= 1.0 }
  claim basic.kind.range().encloses(basic.value_at(spot))

  patch = Patch { cell: spot.cell, fractions: [Interval { low: 0.0, high: 1.0 }; n] }
  gradient.bounds_hold(basic.lattice, patch, spot)
  if basic.kind is :cellular(measure) { cellular.bounds_hold(basic.lattice, measure, patch, spot) }
}

pub proof fn bounds_hold<n>(basic: Basic<n>, box: [Interval; n], at: [F64; n]) {
  require 1 <= n <= 4, encloses(box, at)
  claim if basic.bounds(box) returns bounds { bounds.encloses(basic.value(at)) }

  spot = basic.lattice.locate(at)
  if basic.lattice.bounds(box) returns along {
    lattice.bounds_hold(basic.lattice, box, at)
    range_holds(basic, spot)
    if split_box(along) is some((patch, rest)) {
      bounds_of_patches_hold(basic, patch, rest, 0, spot)
    }
  }
}
