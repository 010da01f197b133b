// Turns a recipe's steps into a plan, by seeding each noise and putting it in its place.
import ./basic { Basic }
import ./curve { Curve }
import ./ease
import ./frame { Frame }
import ./gap { Gap }
import ./interval
import ./ladder { Ladder }
import ./limits { Problem, bounded }
import ./periods { are_flat, rhythms_of }
import ./plan { Bands, Plan }
import ./scale { Scale }
import ./steps { BandSteps, Octaves, Step }

pub fn plan_of<n>(step: Step<n>, frame: Frame<n>) -> Plan<n> {
  match step {
    :constant(value) => :constant(bounded(value))
    :coordinate(axis) => :coordinate(axis, frame.coordinate(axis))
    :basic(kind) => :basic(Basic.new(kind, frame))
    :join(join, a, b) => :join(join, plan_of(a, frame), plan_of(b, frame))
    :fold(fold, inner) => :fold(fold, plan_of(inner, frame))
    :curve(points, shape, inner) => :curve(Curve.new(points, shape), plan_of(inner, frame))
    :blend(bands, mask) => {
      plans = List.filled_by(bands.steps.size, i => plan_of(bands.steps[i], frame))
      :blend(Bands { ladder: ladder_of(bands), plans }, plan_of(mask, frame))
    }
    :stretch(factors, inner) =>
      plan_of(inner, frame.stretched(axis => frame.scale_of(factors[axis])))
    :shift(distances, inner) => plan_of(inner, frame.shifted(distances))
    :turn(turn, inner) => {
      // A slanted pattern wouldn't meet itself at the seam.
      if turn.is_slant()
          and frame.repeated_axis(turn) is some(axis)
          and not are_flat(rhythms_of(inner), turn) {
        fail Problem.cannot_repeat(axis)
      }

      (pivot, inner_frame) = frame.turned(turn)
      :turn(pivot, plan_of(inner, inner_frame))
    }
    :reseed(purpose, number, inner) => plan_of(inner, frame.reseeded(purpose, number))
    :octaves(octaves, inner) => {
      // The finer layers are fitted to the first one's period, so that the sum keeps it.
      var lengths: [Scale?; n] = [none; n]
      for axis, rhythm in rhythms_of(inner) { lengths[axis] = rhythm.length() }
      plan_octaves(octaves, inner, frame.repeating(lengths))
    }
    :warp(pushes, inner) => {
      plans = List.filled_by(n, axis => multiplied(plan_of(pushes[axis], frame), frame.unit(axis)))
      :warp(plans, plan_of(inner, frame))
    }
    :repeat(periods, inner) => {
      var lengths: [Scale?; n] = [none; n]
      for axis in 0..n {
        lengths[axis] = periods[axis].map(period => Scale.whole(period))
      }

      plan_of(inner, frame.repeating(lengths))
    }
  }
}

// Fails if a level is too large, or two bands are too close.
fn ladder_of<n>(bands: BandSteps<n>) -> Ladder {
  levels = bands.levels.map(band => interval.between(band.low, band.high))
  gaps = List.filled_by(levels.size - 1, i => {
    Gap.new(levels[i].high, levels[i + 1].low, ease.smoothstep)
  })

  Ladder.new(gaps)
}

// The first layer keeps its seed, so that more octaves add detail to the same large shapes.
fn plan_octaves<n>(octaves: Octaves, layer: Step<n>, frame: Frame<n>) -> Plan<n> {
  lacunarity = frame.scale_of(octaves.lacunarity)
  var sum = plan_of(layer, frame), total_weight = 1.0, weight = 1.0, size = scale.one
  for octave in 1..octaves.count {
    weight *= octaves.gain
    size = size.over(lacunarity)
    finer = plan_of(layer, frame.reseeded(:octave, octave).stretched(_ => size))
    sum = :join(:add, sum, multiplied(finer, weight))
    total_weight += weight
  }

  multiplied(sum, 1.0 / total_weight)
}

fn multiplied<n>(take plan: Plan<n>, factor: F64) -> Plan<n> {
  :join(:multiply, plan, :constant(bounded(factor)))
}
