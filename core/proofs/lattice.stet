// Why cutting an interval into cells loses none of it.
part of lattice

pub spec fn Piece.has(self, cell: Cell, fraction: F64) -> Bool {
  @cell == cell and @fractions.has(fraction) and @fractions.is_fractions()
}

pub spec fn Split.has(self, cell: Cell, fraction: F64) -> Bool {
  @first.has(cell, fraction) or (@second is some(piece) and piece.has(cell, fraction))
}

pub spec fn Split.covers(self, along: F64) -> Bool { @has(cell_of(along), fraction_of(along)) }

pub proof fn axis_bounds_hold(axis: Axis, xs: Interval, x: F64) {
  require xs.encloses(x)
  claim if axis.bounds(xs) returns bounds { bounds.encloses(axis.along(x)) }

  prove xs.low * axis.frequency <= x * axis.frequency <= xs.high * axis.frequency
}

pub proof fn fraction_is_in_range(x: F64) {
  require -1e50 <= x <= 1e50
  claim 0.0 <= fraction_of(x) <= 1.0
}

proof fn cells_keep_order(a: F64, b: F64) {
  require -1e50 <= a <= b <= 1e50
  claim cell_of(a) <= cell_of(b)
  claim if cell_of(a) == cell_of(b) { fraction_of(a) <= fraction_of(b) }

  prove limited(a).floor() <= limited(b).floor()
}

pub proof fn split_covers(along: Interval, x: F64) {
  require along.encloses(x)
  claim if split(along) is some(pieces) { pieces.covers(x) }

  fraction_is_in_range(along.low)
  fraction_is_in_range(x)
  fraction_is_in_range(along.high)
  cells_keep_order(along.low, x)
  cells_keep_order(x, along.high)
}

pub proof fn bounds_hold<n>(lattice: Lattice<n>, box: [Interval; n], at: [F64; n]) {
  require 1 <= n <= 4, encloses(box, at)
  claim if lattice.bounds(box) returns along {
    every axis in 0..n {
      spec spot = lattice.locate(at)
      0.0 <= spot.fraction[axis] <= 1.0
        and (if split(along[axis]) is some(pieces) {
          pieces.has(spot.cell[axis], spot.fraction[axis])
        })
    }
  }

  prove every axis in 0..n {
    if lattice.axes[axis].bounds(box[axis]) returns along {
      spec x = lattice.axes[axis].along(at[axis])
      0.0 <= fraction_of(x) <= 1.0 and (if split(along) is some(pieces) { pieces.covers(x) })
    }
  } by {
    axis_bounds_hold(lattice.axes[axis], box[axis], at[axis])
    if lattice.axes[axis].bounds(box[axis]) returns along {
      x = lattice.axes[axis].along(at[axis])
      fraction_is_in_range(x)
      split_covers(along, x)
    }
  }
}
