// Bounds that were always the whole range would be true, and of no use. These tests hold them to
// about what they are today, on boxes of the sizes that callers use.
import noise { Recipe }
import random
import ./helpers { inside, somewhere }

const boxes = 100

// `looseness` is how many times as wide the bounds are as the values seen in their boxes, and
// `settled` is how many of the boxes are said to be above or below the recipe's middle value.
data Survey { looseness: F64, settled: Int }

fn survey<n>(recipe: Recipe<n>, width: F64) -> Survey {
  field = recipe.field(5)
  var rng = random.new(6), bounded = 0.0, seen = 0.0, settled = 0
  middle = List.filled_by(101, _ => field.value(somewhere<n>(edit rng, 100.0))).sorted()[50]
  for _ in 0..boxes {
    low = somewhere<n>(edit rng, 100.0)
    var high = copy low
    for axis in 0..n { high[axis] += width }
    values = List.filled_by(40, _ => field.value(inside(edit rng, low, high))).sorted()
    bounds = field.bounds(low, high)
    bounded += bounds.high - bounds.low
    seen += values[39] - values[0]
    settled += Int(field.side(low, high, middle) != :unsure)
  }

  Survey { looseness: bounded / seen, settled }
}

type Pattern = gradient | nearest | second | border | octaves | warped | folded | tiled

fn Pattern.recipe<n>(self) -> Recipe<n> {
  hills = noise.gradient<n>()
  match self {
    :gradient => hills
    :nearest => noise.cellular<n>(:nearest)
    :second => noise.cellular<n>(:second)
    :border => noise.cellular<n>(:border)
    :octaves => hills.octaves(5)
    :warped => hills.warped(hills, 0.3)
    :folded => hills.scaled(4.0).zigzag().min(hills.reseeded(1).ridged()).max(hills.reseeded(2))
    :tiled => hills.repeating(2)
  }
}

// A pattern, a box's width in cells, and for 1 to 4 dimensions, the most looseness and the fewest
// settled boxes. Each limit leaves about a tenth to spare.
const limits: List<(Pattern, F64, [F64; 4], [Int; 4])> = [
  (:gradient, 0.02, [2.3, 2.1, 2.4, 2.7], [88, 81, 83, 80]),
  (:gradient, 0.1, [2.3, 2.1, 2.4, 2.7], [72, 63, 40, 36]),
  (:gradient, 0.5, [2.5, 2.5, 2.8, 3.3], [23, 1, 0, 0]),
  (:nearest, 0.02, [1.1, 1.1, 1.2, 1.2], [90, 87, 85, 81]),
  (:nearest, 0.1, [1.2, 1.2, 1.2, 1.3], [76, 67, 64, 57]),
  (:nearest, 0.5, [1.3, 1.4, 1.5, 1.7], [21, 6, 2, 0]),
  (:second, 0.02, [1.2, 1.1, 1.2, 1.2], [88, 84, 85, 79]),
  (:second, 0.1, [1.2, 1.3, 1.3, 1.4], [79, 72, 56, 38]),
  (:second, 0.5, [1.5, 1.7, 1.9, 2.2], [29, 5, 0, 0]),
  (:border, 0.02, [1.6, 1.5, 1.5, 1.7], [87, 84, 83, 71]),
  (:border, 0.1, [1.6, 1.6, 1.5, 1.7], [70, 54, 28, 15]),
  (:border, 0.5, [1.7, 1.7, 2.0, 2.3], [8, 0, 0, 0]),
  (:octaves, 0.02, [5.4, 5.3, 5.4, 6.4], [73, 61, 40, 40]),
  (:octaves, 0.1, [5.7, 5.0, 5.3, 6.1], [19, 5, 1, 0]),
  (:octaves, 0.5, [4.8, 4.0, 4.7, 5.8], [0, 0, 0, 0]),
  (:warped, 0.02, [3.3, 4.1, 4.4, 5.0], [85, 74, 68, 67]),
  (:warped, 0.1, [3.3, 4.2, 4.3, 5.0], [55, 33, 14, 9]),
  (:warped, 0.5, [3.3, 3.3, 3.8, 4.4], [12, 0, 0, 0]),
  (:folded, 0.02, [2.5, 2.2, 2.4, 2.9], [85, 78, 70, 76]),
  (:folded, 0.1, [2.3, 2.1, 2.3, 2.7], [52, 32, 26, 23]),
  (:folded, 0.5, [2.2, 2.0, 2.0, 2.0], [3, 0, 0, 0]),
  (:tiled, 0.02, [1.5, 3.1, 2.7, 2.4], [88, 81, 81, 81]),
  (:tiled, 0.1, [1.5, 3.1, 2.7, 2.4], [84, 45, 45, 25]),
  (:tiled, 0.5, [1.6, 3.1, 2.9, 2.8], [47, 0, 0, 0]),
]

test "bounds stay close to the values, and settle most small boxes" {
  (pattern, width, most_looseness, fewest_settled) = each(limits)
  surveys = [
    survey(pattern.recipe<1>(), width),
    survey(pattern.recipe<2>(), width),
    survey(pattern.recipe<3>(), width),
    survey(pattern.recipe<4>(), width),
  ]

  for i, found in surveys {
    expect 1.0 <= found.looseness <= most_looseness[i]
    expect found.settled >= fewest_settled[i]
  }
}
