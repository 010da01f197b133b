// A drawn position never lands on a crease. So these tests choose the position first, and then
// build a recipe that has all of its creases there. Their arithmetic is exact.
import noise { Band, Field, Recipe }
import random
import ./helpers { any_axes, moved }

const seed_of_fields = 1

// Raises a recipe so that it's 0 at a position.
fn zero_at<n>(at: [F64; n], take recipe: Recipe<n>) -> Recipe<n> {
  value = recipe.field(seed_of_fields).value(at)
  recipe.raised(-value)
}

// A recipe of up to `depth` nested steps, which is 0 at a position, as each of its parts is.
fn creased<n>(edit rng: random.Rng, at: [F64; n], starts: [Recipe<n>], depth: Int) -> Recipe<n> {
  if depth == 0 {
    return zero_at(at, starts[rng.below(starts.size)].scaled(F64(rng.below(5) - 2)))
  }

  inner = creased(edit rng, at, starts, depth - 1)
  other = creased(edit rng, at, starts, rng.below(depth))
  match rng.below(10) {
    0 => inner.plus(other)
    1 => inner.min(other)
    2 => inner.max(other)
    3 => inner.abs()
    4 => inner.scaled(-1.0)
    5 => zero_at(at, inner.raised(F64(rng.below(9) - 4)).zigzag())
    6 => {
      // The crease is at the first point, the last, or one between.
      (before, after) = (F64(rng.below(5) - 2), F64(rng.below(5) - 2))
      points = [(-1.0, before), (0.0, 0.0), (1.0, after)]
      (from, to) = [(0, 2), (0, 3), (1, 3)][rng.below(3)]
      inner.curved(points[from..to])
    }
    7 => other.blended([
      Band { low: -1.0, high: -1.0, recipe: other },
      Band { low: -0.5, high: 0.0, recipe: inner },
    ])
    8 if n > 1 => {
      // The turn is about the position, so that the creases stay there.
      (first, second) = any_axes<n>(edit rng)
      var back = at
      for axis in 0..n { back[axis] = -at[axis] }
      inner.shifted(back).turned(90.0 * F64(rng.below(4)), first, second).shifted(at)
    }
    else => {
      var pushes = [other; n]
      for axis in 1..n { pushes[axis] = creased(edit rng, at, starts, 0) }
      inner.warped_axes(pushes)
    }
  }
}

// Steps along each axis in turn. Each step is far shorter than the one before, so that it stays on
// the side that has been reached.
fn check_slope<n>(field: Field<n>, at: [F64; n], first_step: F64) {
  var here = at, step = first_step, rises = [0.0; n]
  for axis in 0..n {
    next = moved(here, axis, step)
    rises[axis] = (field.value(next) - field.value(here)) / step
    (here, step) = (next, step / 4096.0)
  }

  expect field.sample(at).slope == rises
}

fn check_coordinates<n>(edit rng: random.Rng) {
  var at = [0.0; n]
  for axis in 0..n { at[axis] = F64(rng.below(7) - 3) }
  starts = List.filled_by(n, axis => noise.coordinate<n>(axis))
  recipe = creased(edit rng, at, starts, 1 + rng.below(3))
  check_slope(recipe.field(seed_of_fields), at, 1.0 / 4096.0)
}

test "however many creases meet, the slope is that of the side with greater coordinates" (
  seed: Int,
) {
  var rng = random.new(seed)
  for _ in 0..5 {
    check_coordinates<1>(edit rng)
    check_coordinates<2>(edit rng)
    check_coordinates<3>(edit rng)
    check_coordinates<4>(edit rng)
  }
}

// This far out, positions and distances are all multiples of `finest`.
const far = 1_048_576.0
const finest = 1.0 / 4_294_967_296.0

// On a line, the second distance is straight until two points are equally far away.
fn next_tie(from: F64) -> F64 {
  field = noise.cellular<1>(:second).field(seed_of_fields)
  start = field.sample([from])
  var length = 0.0, step = 2.0
  while step >= finest {
    longer = length + step
    if field.value([from + longer]) == start.value + start.slope[0] * longer { length = longer }
    step /= 2.0
  }

  from + length
}

test "where two cellular points are equally far, the slope is the greater side's" (seed: Int) {
  var rng = random.new(seed)
  starts = noise.Measure.all.map(measure => noise.cellular<1>(measure))
  for _ in 0..5 {
    at = [next_tie(far + F64(rng.below(100)))]
    recipe = creased(edit rng, at, starts, rng.below(4))
    check_slope(recipe.field(seed_of_fields), at, finest)
  }
}

test "on a fold's or a min's crease, the slope is the greater side's" {
  x = noise.coordinate<1>(0)
  expect x.abs().field(0).sample([0.0]).slope == [1.0]
  expect x.zigzag().field(0).sample([1.0]).slope == [-1.0]
  expect x.min(x.scaled(2.0)).field(0).sample([0.0]).slope == [1.0]
}

test "where two clamps' creases meet, the slope is the greater side's" {
  (x, zero) = (noise.coordinate<1>(0), noise.constant<1>(0.0))

  // These two have no crease left.
  expect x.max(zero).plus(x.min(zero)).field(0).sample([0.0]).slope == [1.0]
  expect x.clamped(5.0, 5.0).field(0).sample([5.0]).slope == [0.0]

  // This rises by 1 as far as 10, and then by 2.
  hillside = x.clamped(0.0, 10.0).plus(x.clamped(10.0, 20.0).scaled(2.0))
  expect hillside.field(0).sample([10.0]).slope == [2.0]
}
