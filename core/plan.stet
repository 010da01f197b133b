// A recipe that's ready to be evaluated: each of its noises has its own lattice, seeded and in
// place.
import ./basic { Basic }
import ./lattice { Axis }
import ./limits { Bounded }
import ./operations { Fold, Join }

pub type Plan<n> =
  | constant(Bounded)
  | coordinate(Int, Axis)
  | basic(Basic<n>)
  | join(Join, Plan<n>, Plan<n>)
  | fold(Fold, Plan<n>)

pub fn Plan.value<n>(self, at: [F64; n]) -> F64 {
  match self {
    :constant(value) => value
    :coordinate(index, axis) => axis.along(at[index])
    :basic(basic) => basic.value(at)
    :join(join, a, b) => join.value(a.value(at), b.value(at))
    :fold(fold, inner) => fold.value(inner.value(at))
  }
}
