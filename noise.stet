// Gradient and cellular noise in one to four dimensions. Build a `Recipe`, give it a seed to get a
// `Field`, and ask the field for values.

pub module

import ./core/basic { Basic, Kind }
import ./core/cellular as cellular_noise
import ./core/hash
import ./core/lattice { Lattice }

// The largest size of a coordinate. Past it, a float can't hold every whole number.
pub const max_coordinate = 9_007_199_254_740_992.0

// Says how to make a field in `n` dimensions.
pub type Recipe<n> { kind: Kind }

// A recipe with a seed, which has a value at every position.
pub type Field<n> { basic: Basic<n> }

// What cellular noise measures:
// - `:nearest` is the distance to the nearest point, which makes round pits.
// - `:second` is the distance to the next nearest, which makes facets.
// - `:border` is the second less the nearest, which is 0 along the cracks between cells.
pub type Measure = cellular_noise.Measure

// Smooth hills and hollows from -1 to 1, on cells that are 1 wide.
pub fn gradient<n>() -> Recipe<n> {
  require 1 <= n <= 4

  Recipe { kind: :gradient }
}

// Distances to scattered points, one in each cell, on cells that are 1 wide. The values are from 0
// to 2, and mostly under 1.
pub fn cellular<n>(measure: Measure = :nearest) -> Recipe<n> {
  require 1 <= n <= 4

  Recipe { kind: :cellular(measure) }
}

pub fn Recipe.field<n>(self, seed: Int) -> Field<n> {
  require 1 <= n <= 4

  Field { basic: Basic { kind: @kind, lattice: Lattice.new<n>(hash.derive(0, :seed, seed)) } }
}

// Says whether a field can be asked about this position. NaN and the infinities are ruled out.
pub fn is_position<n>(at: [F64; n]) -> Bool { at.all(x => -max_coordinate <= x <= max_coordinate) }

pub fn Field.value<n>(self, at: [F64; n]) -> F64 {
  require 1 <= n <= 4, is_position(at)

  @basic.value(at)
}
