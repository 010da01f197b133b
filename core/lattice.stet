// The grid of cells that a basic noise is built on. Each cell has a hash, which is the lattice's
// key plus a term for each axis.
part proofs/lattice

import ./interval { Interval, between, encloses, greater, holds, lesser }
import ./limits { Bounded }

pub type AxisIndex<n> = Int where 0 <= it < n

// A position `x` is `x * frequency + offset` cells along this axis. If there's a number of `cells`,
// the lattice starts again after that many.
pub data Axis { frequency: Frequency, offset: Bounded, cells: Count? = none }

pub type Frequency = Bounded where it >= 0.0

pub type Count = Int where 1 <= it <= 1 << 53

pub data Lattice<n> { key: u64, axes: [Axis; n] }

// The cell that a position is in, and how far across it the position is, from 0 to 1.
pub data Spot<n> { cell: [Cell; n], fraction: [F64; n] }

// The part of an interval that's in one cell, as fractions of that cell.
pub data Piece { cell: Cell, fractions: Interval }

// An interval that's in one cell, or in two.
pub data Split { first: Piece, second: Piece? }

// A box that's inside one cell.
pub data Patch<n> { cell: [Cell; n], fractions: [Interval; n] }

pub spec fn Patch.has<n>(self, spot: Spot<n>) -> Bool {
  @cell == spot.cell
    and holds(@fractions, spot.fraction)
    and every axis in 0..n { @fractions[axis].is_fractions() }
}

// Past 2^52 a float has no fraction left to place it in a cell, so nothing is lost by treating all
// that's past this as one cell.
const last_cell = 1 << 62

pub type Cell = Int where -last_cell <= it <= last_cell

// Large odd numbers with no simple relation, so that no two nearby cells have the same sum.
const strides: [u64; 4] = [
  0x9e37_79b9_7f4a_7c15,
  0xc2b2_ae3d_27d4_eb4f,
  0xd6e8_feb8_6659_fd93,
  0xa076_1d64_78bd_642f,
]

pub inline fn Axis.along(self, x: F64) -> F64 { x * @frequency + @offset }

pub inline fn Axis.bounds(self, xs: Interval) -> Interval {
  between(xs.low * @frequency, xs.high * @frequency).plus(Interval { low: @offset, high: @offset })
}

// A box of positions, measured in cells.
pub inline fn Lattice.bounds<n>(self, box: [Interval; n]) -> [Interval; n] {
  var along = box
  for axis in 0..n { along[axis] = @axes[axis].bounds(box[axis]) }
  along
}

pub inline fn Lattice.locate<n>(self, at: [F64; n]) -> Spot<n> {
  var spot = Spot { cell: [0; n], fraction: [0.0; n] }
  for axis in 0..n {
    along = @axes[axis].along(at[axis])
    spot.cell[axis] = cell_of(along)
    spot.fraction[axis] = fraction_of(along)
  }

  spot
}

inline fn limited(along: F64) -> F64 { lesser(greater(along, F64(-last_cell)), F64(last_cell)) }

inline fn cell_of(along: F64) -> Cell { Int(limited(along).floor()) }

pub inline fn fraction_of(along: F64) -> F64 { limited(along) - limited(along).floor() }

// Cuts an interval where it passes a whole number. Returns none if it passes more than one.
pub fn split(along: Interval) -> Split? {
  (first, last) = (cell_of(along.low), cell_of(along.high))
  if last > first + 1 { return none }
  (low, high) = (fraction_of(along.low), fraction_of(along.high))
  if first == last {
    return Split { first: Piece { cell: first, fractions: Interval { low, high } }, second: none }
  }

  Split {
    first: Piece { cell: first, fractions: Interval { low, high: 1.0 } },
    second: Piece { cell: last, fractions: Interval { low: 0.0, high } },
  }
}

// Splits a box along each axis. Returns the patch of first pieces, and the second pieces.
pub inline fn split_box<n>(along: [Interval; n]) -> (Patch<n>, [Piece?; n])? {
  var patch = Patch { cell: [0; n], fractions: along }, rest: [Piece?; n] = [none; n]
  for axis in 0..n {
    pieces = try split(along[axis])
    patch = patch.with_piece(axis, pieces.first)
    rest[axis] = pieces.second
  }

  (patch, rest)
}

pub inline fn Patch.with_piece<n>(self, axis: Int, piece: Piece) -> Patch<n> {
  require 0 <= axis < n

  var patch = self
  patch.cell[axis] = piece.cell
  patch.fractions[axis] = piece.fractions
  patch
}

// What a cell's index along one axis adds to its hash.
pub inline fn Lattice.term<n>(self, axis: Int, cell: Int) -> u64 {
  require 0 <= axis < n <= 4

  index = if @axes[axis].cells is some(cells) and not (0 <= cell < cells) {
    cell.floor_mod(cells)
  } else {
    cell
  }

  u64.wrap(index) *% strides[axis]
}
