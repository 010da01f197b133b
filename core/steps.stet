// A recipe as its user wrote it, and how that's turned into a plan.
import ./basic { Basic, Kind }
import ./hash
import ./lattice { Lattice }
import ./operations { Fold, Join }
import ./plan { Plan }

pub type Step<n> =
  | constant(F64)
  | coordinate(Int)
  | basic(Kind)
  | join(Join, Step<n>, Step<n>)
  | fold(Fold, Step<n>)

pub fn Step.plan<n>(self, key: u64) -> Plan<n> {
  match self {
    :constant(value) => :constant(value)
    :coordinate(axis) => :coordinate(axis)
    :basic(kind) => {
      // The cellular measures share their points, so that a border lines up with its cells.
      family = Int(kind is :cellular(_))
      :basic(Basic { kind, lattice: Lattice.new<n>(hash.derive(key, :lattice, family)) })
    }
    :join(join, a, b) => :join(join, a.plan(key), b.plan(key))
    :fold(fold, inner) => :fold(fold, inner.plan(key))
  }
}
