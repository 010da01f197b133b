// A recipe that's ready to be evaluated: each of its noises has its own lattice, seeded and in
// place.
import ./basic { Basic }
import ./lattice { Axis }
import ./limits { Bounded }
import ./operations { Fold, Join }

pub type Plan<n> =
  | constant(Bounded)
  | coordinate(Int, Axis)
  | basic(Basic<n>)
  | join(Join, Plan<n>, Plan<n>)
  | fold(Fold, Plan<n>)
  | warp(Pushes<n>, Plan<n>)

// How far a warp moves the position along each axis.
pub type Pushes<n> = List<Plan<n>> where it.size == n

pub fn Plan.value<n>(self, at: [F64; n]) -> F64 {
  match self {
    :constant(value) => value
    :coordinate(index, axis) => axis.along(at[index])
    :basic(basic) => basic.value(at)
    :join(join, a, b) => join.value(a.value(at), b.value(at))
    :fold(fold, inner) => fold.value(inner.value(at))
    :warp(pushes, inner) => inner.value(pushed(pushes, at))
  }
}

fn pushed<n>(pushes: Pushes<n>, at: [F64; n]) -> [F64; n] {
  var moved = at
  for axis in 0..n { moved[axis] += pushes[axis].value(at) }
  moved
}
