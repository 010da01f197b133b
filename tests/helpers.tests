import random

// A position within `reach` of the origin along each axis.
pub fn somewhere<n>(edit rng: random.Rng, reach: F64) -> [F64; n] {
  var at = [0.0; n]
  for axis in 0..n { at[axis] = (2.0 * rng.float() - 1.0) * reach }
  at
}

pub fn moved<n>(at: [F64; n], axis: Int, distance: F64) -> [F64; n] {
  var to = at
  to[axis] += distance
  to
}
