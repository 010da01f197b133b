// The grid of cells that a basic noise is built on. Each cell has a hash, which is the lattice's
// key plus a term for each axis.
import ./limits { Bounded }

// A position `x` is `x * frequency + offset` cells along this axis.
pub data Axis { frequency: Bounded, offset: Bounded }

pub data Lattice<n> { key: u64, axes: [Axis; n] }

// The cell that a position is in, and how far across it the position is, from 0 to 1.
pub data Spot<n> { cell: [Int; n], fraction: [F64; n] }

// Large odd numbers with no simple relation, so that no two nearby cells have the same sum.
const strides: [u64; 4] = [
  0x9e37_79b9_7f4a_7c15,
  0xc2b2_ae3d_27d4_eb4f,
  0xd6e8_feb8_6659_fd93,
  0xa076_1d64_78bd_642f,
]

pub inline fn Axis.along(self, x: F64) -> F64 { x * @frequency + @offset }

pub inline fn Lattice.locate<n>(self, at: [F64; n]) -> Spot<n> {
  var spot = Spot { cell: [0; n], fraction: [0.0; n] }
  for axis in 0..n {
    along = @axes[axis].along(at[axis])
    spot.cell[axis] = cell_of(along)
    spot.fraction[axis] = along - along.floor()
  }

  spot
}

// Past 2^52 a float has no fraction left to place it in a cell, so nothing is lost by treating all
// that's past 2^62 as one cell.
inline fn cell_of(along: F64) -> Int { along.floor().to_int_clamped(-(1 << 62), 1 << 62) }

// What a cell's index along one axis adds to its hash.
pub inline fn Lattice.term<n>(self, axis: Int, cell: Int) -> u64 { u64.wrap(cell) *% strides[axis] }
