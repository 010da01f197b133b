// This file is only here for its proofs. Generic code is proved for the sizes that it's used with.
import ./core/basic { Basic }
import ./core/interval { Interval, encloses }

pub proof fn bounds_hold_1d(noise: Basic<1>, box: [Interval; 1], at: [F64; 1]) {
  require encloses(box, at)
  claim if noise.bounds(box) returns bounds { bounds.has(noise.value(at)) }

  basic.bounds_hold(noise, box, at)
}

pub proof fn bounds_hold_2d(noise: Basic<2>, box: [Interval; 2], at: [F64; 2]) {
  require encloses(box, at)
  claim if noise.bounds(box) returns bounds { bounds.has(noise.value(at)) }

  basic.bounds_hold(noise, box, at)
}

pub proof fn bounds_hold_3d(noise: Basic<3>, box: [Interval; 3], at: [F64; 3]) {
  require encloses(box, at)
  claim if noise.bounds(box) returns bounds { bounds.has(noise.value(at)) }

  basic.bounds_hold(noise, box, at)
}

pub proof fn bounds_hold_4d(noise: Basic<4>, box: [Interval; 4], at: [F64; 4]) {
  require encloses(box, at)
  claim if noise.bounds(box) returns bounds { bounds.has(noise.value(at)) }

  basic.bounds_hold(noise, box, at)
}
