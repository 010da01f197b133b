// A recipe as its user wrote it. planning.stet makes a plan of one, and periods.stet finds its
// periods.
import ./basic { Kind }
import ./curve { Points, Shape }
import ./hash { Purpose }
import ./interval { Interval }
import ./lattice { AxisIndex }
import ./operations { Fold, Join }
import ./rhythm { Period }
import ./turn { Turn }

pub type Step<n> =
  | constant(F64)
  | coordinate(AxisIndex<n>)
  | basic(Kind)
  | join(Join, Step<n>, Step<n>)
  | fold(Fold, Step<n>)
  | curve(Points, Shape, Step<n>)
  | blend(BandSteps<n>, Step<n>)
  | stretch([F64; n], Step<n>)
  | shift([F64; n], Step<n>)
  | turn(Turn<n>, Step<n>)
  | reseed(Purpose, Int, Step<n>)
  | octaves(Octaves, Step<n>)
  | warp(PushSteps<n>, Step<n>)
  | repeat([Period?; n], Step<n>)

// A warp has one push for each axis.
pub type PushSteps<n> = List<Step<n>> where it.size == n

// A blend has a low level, a high level and a step for each band.
pub data BandSteps<n> { levels: List<Interval>, steps: List<Step<n>> }
  where levels.size >= 2 and steps.size == levels.size and levels.all(band => band.low <= band.high)

pub data Octaves { count: Int, gain: F64, lacunarity: F64 }
