// Times a value, a sample and the bounds of a small box, for some recipes in each dimension.
import noise { Band, Recipe }

const calls = 200_000

fn nanoseconds<n>(ask: fn([F64; n]) -> F64) -> Int {
  start = Clock.monotonic()
  var sum = 0.0
  for call in 0..calls {
    var at = [0.0; n]
    for axis in 0..n { at[axis] = F64(call * (axis + 1)) * 0.013 }
    sum += ask(at)
  }

  // Using the sum keeps the work from being optimized away.
  if sum.is_nan() { panic("every answer is a number") }
  (Clock.monotonic() - start).micros() * 1000 / calls
}

fn time<n>(name: Str, recipe: Recipe<n>) {
  field = recipe.field(1)
  value = nanoseconds<n>(at => field.value(at))
  sample = nanoseconds<n>(at => field.sample(at).slope[0])
  bounds = nanoseconds<n>(low => {
    var high = copy low
    for axis in 0..n { high[axis] += 0.01 }
    field.bounds(low, high).high
  })

  Console.print("{n}D {name}: value {value} ns, sample {sample} ns, bounds {bounds} ns")
}

fn time_all<n>() {
  hills = noise.gradient<n>()
  time("gradient", hills)
  time("cellular", noise.cellular<n>())
  time("cellular border", noise.cellular<n>(:border))
  time("6 octaves", hills.octaves(6))
  time("6 octaves, repeating", hills.octaves(6).repeating(64))
  time("6 octaves, warped", hills.octaves(6).warped(hills, 0.5))
  if n > 1 { time("6 octaves, turned", hills.octaves(6).turned(30.0)) }
  for count in [4, 1000] {
    width = 2.0 / F64(count)
    points = List.filled_by(count, i => (F64(i) * width - 1.0, F64(i * i)))
    time("smooth curve of {count} points", noise.gradient<n>().curved(points, :smooth))
    bands = List.filled_by(count, i => {
      low = F64(i) * width - 1.0
      Band { low, high: low + 0.8 * width, recipe: hills.reseeded(i).octaves(6) }
    })

    time("blend of {count} bands of 6 octaves", noise.gradient<n>().stretched(50.0).blended(bands))
  }
}

fn main() {
  time_all<1>()
  time_all<2>()
  time_all<3>()
  time_all<4>()
}
