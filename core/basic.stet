// The noises that recipes start from.
part proofs/basic

import ./cellular
import ./frame { Frame }
import ./gradient
import ./interval { Interval, encloses }
import ./lattice { Lattice, Patch, Piece, Spot, split_box }
import ./sample { Rates, Sample, multiple }

pub type Kind = gradient | cellular(cellular.Measure)

pub data Basic<n> { kind: Kind, lattice: Lattice<n> }

pub inline fn Basic.new<n>(kind: Kind, frame: Frame<n>) -> Basic<n> {
  match kind {
    :gradient => Basic { kind, lattice: gradient.new_lattice(frame) }
    :cellular(_) => Basic { kind, lattice: cellular.new_lattice(frame) }
  }
}

pub fn Basic.value<n>(self, at: [F64; n]) -> F64 { @value_at(@lattice.locate(at)) }

inline fn Basic.value_at<n>(self, spot: Spot<n>) -> F64 {
  match @kind {
    :gradient => gradient.value(@lattice, spot)
    :cellular(measure) => cellular.value(@lattice, measure, spot)
  }
}

pub fn Basic.sample<n>(self, at: [F64; n], rates: Rates<n>) -> Sample<n> {
  claim identical(result.value, @value(at))

  spot = @lattice.locate(at)
  var in_cells = rates
  for axis in 0..n {
    in_cells[axis] = multiple(@lattice.axes[axis].frequency, rates[axis])
  }

  match @kind {
    :gradient => gradient.sample(@lattice, spot, in_cells)
    :cellular(measure) => cellular.sample(@lattice, measure, spot, in_cells)
  }
}

// Holds the value at every position in a box. A box that's more than a cell or so wide has most of
// the noise's range in it, so its cells aren't looked at.
pub fn Basic.bounds<n>(self, box: [Interval; n]) -> Interval {
  (patch, rest) = split_box(@lattice.bounds(box)) else return @kind.range()
  @bounds_of_patches(patch, rest, 0)
}

fn Kind.range(self) -> Interval {
  match self {
    :gradient => gradient.range
    :cellular(_) => cellular.range
  }
}

// Covers `patch`, and each patch that has pieces from `rest` instead, along `axis` or later axes.
fn Basic.bounds_of_patches<n>(self, patch: Patch<n>, rest: [Piece?; n], axis: Int) -> Interval {
  require 0 <= axis <= n
  decreases n - axis

  if axis == n { return @patch_bounds(patch) }
  first = @bounds_of_patches(patch, rest, axis + 1)
  piece = rest[axis] else return first
  first.hull(@bounds_of_patches(patch.with_piece(axis, piece), rest, axis + 1))
}

fn Basic.patch_bounds<n>(self, patch: Patch<n>) -> Interval {
  match @kind {
    :gradient => gradient.bounds(@lattice, patch)
    :cellular(measure) => cellular.bounds(@lattice, measure, patch)
  }
}
