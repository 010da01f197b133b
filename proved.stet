// This file is only here for its proofs. Generic code is proved for the sizes that it's used with.
import ./core/gradient
import ./core/lattice { Lattice, Patch, Spot }

pub proof fn gradient_1d(lattice: Lattice<1>, patch: Patch<1>, spot: Spot<1>) {
  require patch.has(spot)
  claim gradient.bounds(lattice, patch).has(gradient.value(lattice, spot))

  gradient.bounds_hold(lattice, patch, spot)
}

pub proof fn gradient_2d(lattice: Lattice<2>, patch: Patch<2>, spot: Spot<2>) {
  require patch.has(spot)
  claim gradient.bounds(lattice, patch).has(gradient.value(lattice, spot))

  gradient.bounds_hold(lattice, patch, spot)
}

pub proof fn gradient_3d(lattice: Lattice<3>, patch: Patch<3>, spot: Spot<3>) {
  require patch.has(spot)
  claim gradient.bounds(lattice, patch).has(gradient.value(lattice, spot))

  gradient.bounds_hold(lattice, patch, spot)
}

pub proof fn gradient_4d(lattice: Lattice<4>, patch: Patch<4>, spot: Spot<4>) {
  require patch.has(spot)
  claim gradient.bounds(lattice, patch).has(gradient.value(lattice, spot))

  gradient.bounds_hold(lattice, patch, spot)
}
