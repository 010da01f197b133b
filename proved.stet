// This file is only here for its proofs. Generic code is proved for the sizes that it's used with.
import ./core/cellular { Measure }
import ./core/gradient
import ./core/lattice { Lattice, Patch, Spot }

pub proof fn bounds_hold_1d(lattice: Lattice<1>, measure: Measure, patch: Patch<1>, spot: Spot<1>) {
  require patch.has(spot)
  claim gradient.bounds(lattice, patch).has(gradient.value(lattice, spot))
  claim cellular.bounds(lattice, measure, patch).has(cellular.value(lattice, measure, spot))

  gradient.bounds_hold(lattice, patch, spot)
  cellular.bounds_hold(lattice, measure, patch, spot)
}

pub proof fn bounds_hold_2d(lattice: Lattice<2>, measure: Measure, patch: Patch<2>, spot: Spot<2>) {
  require patch.has(spot)
  claim gradient.bounds(lattice, patch).has(gradient.value(lattice, spot))
  claim cellular.bounds(lattice, measure, patch).has(cellular.value(lattice, measure, spot))

  gradient.bounds_hold(lattice, patch, spot)
  cellular.bounds_hold(lattice, measure, patch, spot)
}

pub proof fn bounds_hold_3d(lattice: Lattice<3>, measure: Measure, patch: Patch<3>, spot: Spot<3>) {
  require patch.has(spot)
  claim gradient.bounds(lattice, patch).has(gradient.value(lattice, spot))
  claim cellular.bounds(lattice, measure, patch).has(cellular.value(lattice, measure, spot))

  gradient.bounds_hold(lattice, patch, spot)
  cellular.bounds_hold(lattice, measure, patch, spot)
}

pub proof fn bounds_hold_4d(lattice: Lattice<4>, measure: Measure, patch: Patch<4>, spot: Spot<4>) {
  require patch.has(spot)
  claim gradient.bounds(lattice, patch).has(gradient.value(lattice, spot))
  claim cellular.bounds(lattice, measure, patch).has(cellular.value(lattice, measure, spot))

  gradient.bounds_hold(lattice, patch, spot)
  cellular.bounds_hold(lattice, measure, patch, spot)
}
