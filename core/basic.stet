// The noises that recipes start from.
import ./cellular
import ./gradient
import ./lattice { Lattice }

pub type Kind = gradient | cellular(cellular.Measure)

pub data Basic<n> { kind: Kind, lattice: Lattice<n> }

pub fn Basic.value<n>(self, at: [F64; n]) -> F64 {
  spot = @lattice.locate(at)
  match @kind {
    :gradient => gradient.value(@lattice, spot)
    :cellular(measure) => cellular.value(@lattice, measure, spot)
  }
}
