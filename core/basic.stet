// The noises that recipes start from.
import ./cellular
import ./gradient
import ./lattice { Lattice }
import ./sample { Sample }

pub type Kind = gradient | cellular(cellular.Measure)

pub data Basic<n> { kind: Kind, lattice: Lattice<n> }

pub fn Basic.value<n>(self, at: [F64; n]) -> F64 {
  spot = @lattice.locate(at)
  match @kind {
    :gradient => gradient.value(@lattice, spot)
    :cellular(measure) => cellular.value(@lattice, measure, spot)
  }
}

pub fn Basic.sample<n>(self, at: [F64; n]) -> Sample<n> {
  spot = @lattice.locate(at)
  var sample = match @kind {
    :gradient => gradient.sample(@lattice, spot)
    :cellular(measure) => cellular.sample(@lattice, measure, spot)
  }

  for axis in 0..n { sample.slope[axis] *= @lattice.axes[axis].frequency }
  sample
}
