# noise
This Stet package makes noise, which is smooth random variation across space, for terrain, clouds,
wood grain and camera shake. It has gradient and cellular noise in one to four dimensions.

You build a **recipe**, which is an ordinary value that says how to layer, bend and combine noises.
Giving it a seed makes a **field**, which has a value and a slope at every position. A field can
also bound its values over a whole box, so that you can skip areas that are wholly above or below a
threshold. The same recipe, seed and position always give the same value.

Add the package to a program with `stet add FOLDER me/noise`, where FOLDER is this one. Then put
this in src/main.stet, and run it with `stet run`.

```stet
import me/noise

fn main() {
  // Hills that are about 200 wide and up to 80 high, with finer detail and bent ridges.
  hills = noise.gradient<2>()
  terrain = hills.octaves(5).warped(hills, 0.3).stretched(200.0).scaled(80.0).field(42)

  height = terrain.value([10.0, 25.5])
  slope = terrain.sample([10.0, 25.5]).slope
  Console.print("The ground is at {height}, and rises {slope[0]} for each step east.")

  match terrain.side([0.0, 0.0], [4.0, 4.0], threshold: -30.0) {
    :above => Console.print("This chunk is all dry.")
    :below => Console.print("This chunk is all under water.")
    :unsure => Console.print("This chunk may have a shore, so split it or sample it.")
  }

  // A texture that tiles every 256 pixels.
  stones = noise.cellular<2>(:border).stretched(32.0).repeating(256).field(42)
  Console.print("{stones.value([3.0, 7.0]) == stones.value([259.0, 7.0])}")
}
```

It prints:

```text
The ground is at 25.71829728864133, and rises 0.27763680554900816 for each step east.
This chunk is all dry.
true
```

demo/main.stet draws a map and skips the open sea. demo/gallery.stet draws clouds, mountains, smoke,
slanted wood, paving, a tile and a world. Build either with, for example,
`stet build demo/main.stet -o tmp/demo`.

## Fields
`recipe.field(seed)` makes a field, and these are what you can ask it. A position is an `[F64; n]`,
where `n` is the number of dimensions.

| Call | What it gives |
|-|-|
| `value(at)` | The value at a position |
| `sample(at)` | That same `value`, and its `slope` along each axis |
| `bounds(low, high)` | A `low` and a `high` that hold every value in the box with those corners |
| `side(low, high, threshold)` | `:above` or `:below` if the whole box is, and otherwise `:unsure` |
| `range` | Bounds for all of space |
| `period(axis)` | The whole number after which the field repeats, or none |

Coordinates run from -2^53 to 2^53. Passing NaN, a larger one or a box whose corners are out of
order panics, so test outside input with `is_position` or `is_box`.

Bounds are safe but not tight, so `:unsure` doesn't mean that a box crosses the threshold. For five
octaves in 2D they're four or five times as wide as the true range. A noise whose cells are much
smaller than the box counts for its whole range. So split an unsure box, as the demo does.

One layer of gradient noise takes roughly 25 ns in 2D and 50 ns in 3D, and cellular noise three to
five times that. A small box's bounds cost about five values. bench/main.stet measures these.

## Recipes
A recipe starts from a noise, a number or a coordinate, and each further call returns a new recipe.
The steps apply in the order that you write them. noise.stet describes each call in full.

| To | Call |
|-|-|
| Start with smooth noise, from -1 to 1 | `gradient<n>()` |
| Start with distances to scattered points, from 0 to 2 | `cellular<n>(:nearest)`, `:second` or `:border` |
| Start with a number, or with the position along an axis | `constant<n>(value)`, `coordinate<n>(axis)` |
| Combine two recipes | `plus`, `minus`, `times`, `min`, `max` |
| Change the values | `scaled(factor)`, `raised(amount)`, `clamped(low, high)` |
| Fold the values | `abs()`, `ridged()`, `zigzag()` |
| Reshape the values through points | `curved(points)`, `curved(points, :smooth)` |
| Choose among recipes by a mask | `mask.blended(bands)` |
| Resize or move the pattern, whose cells start 1 wide | `stretched(factor)`, `stretched_axes(factors)`, `shifted(to)` |
| Turn the pattern about the origin | `turned(degrees)`, `turned(degrees, first, second)` |
| Add finer layers | `octaves(count, gain: 0.5, lacunarity: 2.0)` |
| Bend the pattern | `warped(push, distance)`, `warped_axes(pushes)` |
| Repeat with no seam | `repeating(period)`, `repeating_axes([256, none])` |
| Get an unrelated pattern | `reseeded(number)` |

A recipe that's used twice has the same pattern both times, unless you reseed one of them. `octaves`
and `warped` reseed their own layers and pushes, but in the same way each time. So put a `reseeded`
between octaves of octaves, or some of their layers will be the same. Put one between two warps by
one push too, or opposite distances will all but cancel.

Gradient noise can be read at whole numbers, as by frame number. Unless you move, resize or repeat
it, its standard deviation there is at least 0.1 in 1D and 0.05 in more, whatever the seed.

## Repeats
`repeating(period)` makes a pattern tile with no seam, and `repeating_axes` gives each axis its own
period or none. A period is a whole number of units. It needn't suit the size of a noise's cells,
since each noise is resized to fit, by rounding its count of cells in a period to a whole number.

- **A tile of one cell is much flatter.** Gradient noise that's 200 wide reaches about 0.95, but in
  `repeating(256)` it's fitted to one cell, and never passes 0.30. To keep its full height, make the
  period at least 1.5 times the width of the widest noise, along each axis, so that it has two
  cells. For that noise, that's 300 or more.
- The finer octaves of a repeat are whole copies of it, resized to fit. So at a `lacunarity` of 1.4
  the second is no finer than the first, and at 2 its detail repeats within the tile. To avoid that,
  put `octaves` before `repeating`.
- You can stretch a repeating recipe, which stretches its period, or combine it with another, which
  gives their least common multiple. `field.period(axis)` tells you the result.

## Curves and blends
This world has sea, plains and mountains, and its `range` is -50 to 300.

```stet
import me/noise { Band }

fn main() {
  hills = noise.gradient<2>()
  continents = hills.octaves(4).stretched(2000.0)

  // The sea floor rises to a level shelf, and then a cliff. Each point is (input, output).
  sea = continents.curved([(-0.5, -50.0), (-0.2, -10.0), (-0.12, -10.0), (-0.1, 4.0)], :smooth)
  plains = hills.reseeded(2).stretched(300.0).scaled(4.0).raised(8.0)
  mountains = hills.reseeded(3).ridged().octaves(6).stretched(400.0).scaled(300.0)
  lands = [
    Band { low: -1.0, high: -0.1, recipe: sea },
    Band { low: 0.0, high: 0.1, recipe: plains },
    Band { low: 0.3, high: 1.0, recipe: mountains },
  ]

  world = continents.blended(lands).field(42)
  Console.print("The ground is at {world.value([1000.0, 500.0])}.")
}
```

A **curve** has two or more points, whose inputs strictly rise.
- A point's input gives exactly its output. Beyond either end, the curve stays at that end's output.
- Straight lines join the points. With `:smooth`, cubics do, which have no creases and never
  overshoot. If the lines on a point's two sides both rise or both fall, with steepness a and b, its
  steepness is 2ab / (a + b). Otherwise, and at both ends, it's 0.
- It keeps its recipe's period. Its bounds are its least and greatest over that recipe's bounds,
  apart from a margin for rounding.

A **blend** has two or more bands. A band's `low` and `high` may be equal, but it must start
strictly above where the one before ends.
- Where the mask is in a band, edges included, the blend is that band's recipe. The first band also
  covers everything below it, and the last everything above. Nothing is reseeded.
- At the fraction t of the way across a gap, the upper band weighs 3t² − 2t³, and the lower the
  rest.
- A value or a sample works out the mask once, and only the one or two bands that count there.
- Bounds take in only the bands that the mask's bounds reach, directly or through a gap.
- The period is that of the sum of the mask and all the bands. Every band counts for this, and for
  whether the blend can repeat, even one that's never reached.

A list that breaks these rules, or has a number that isn't finite, panics. So test one from outside
with `is_curve(points)` or `is_blend(bands)`. Points and bands are found by a binary search, so long
lists are cheap, though a box's bounds take time for each one that it reaches.

## Turns
`turned` turns a pattern about the origin, and makes no feature wider, narrower, higher or lower.

```stet
import me/noise

fn main() {
  // Fibers that are 40 long and 4 wide, and run 30 degrees from axis 0 toward axis 1.
  wood = noise.gradient<2>().stretched_axes([40.0, 4.0]).turned(30.0).field(42)

  // Level strata, tipped by 15 degrees from axis 0 toward axis 2.
  rock = noise.gradient<3>().stretched_axes([90.0, 90.0, 3.0]).turned(15.0, 0, 2).field(42)
  Console.print("{wood.value([10.0, 25.5])} {rock.value([10.0, 25.5, -4.0])}")
}
```

- A positive angle A carries what lay along the `first` axis toward the `second`. They're 0 and 1
  unless you name others. At u along the first and v along the second, the value is the original's
  at u cos A + v sin A and v cos A − u sin A. Other axes are left alone, and nothing is reseeded.
- The order matters. With the turn before the stretch, the fibers above would still run along
  axis 0.
- Any finite angle will do. Angles that are a multiple of 360 apart give identical values, and at a
  multiple of 90 the sine and cosine are exact.
- An angle that isn't finite, an axis that the recipe doesn't have, or the same axis twice panics.
  So there's no turn in one dimension.
- Slopes are along the field's own axes, and bounds close in as a box shrinks.

A multiple of 90 carries each period along with the pattern, and a repeat around it fits the pattern
just as one inside it would. Any other angle is a **slant**.
- A slanted pattern wouldn't meet itself at a seam. So `turned(30.0).repeating(256)` fails with
  `:cannot_repeat`, and `repeating(256).turned(30.0)` gives slanted tiles with no `period` along the
  two axes. The other axes can still repeat, as time does in a looping animation.
- Its bounds are those of the upright box around the turned one, which for a square is up to 1.42
  times as wide. That compounds, so use one turn by the whole angle in place of several.

## Clamps
A high limit above 1e50, or a low one below -1e50, leaves that side unclamped, as in
`clamped(0.0, F64.max_value())` or `clamped(0.0, F64.infinity())`. A low limit above 1e50, or a high
one below -1e50, is `:out_of_range`.

A position can be as large as 2^53, so a coordinate's fourth power can be `:out_of_range` too, even
if it's then clamped. The way out is to clamp the coordinate before multiplying, as this island
does.

```stet
import me/noise { Recipe }

// Rises from 0 at the middle to 1 at 1,000 either way, and stays there.
fn falloff(axis: Int) -> Recipe<2> {
  require 0 <= axis < 2

  x = noise.coordinate<2>(axis).stretched(1000.0).clamped(-1.0, 1.0)
  x.times(x).times(x).times(x)
}

fn main() {
  land = noise.gradient<2>().octaves(4).stretched(300.0).scaled(0.4).raised(0.5)
  island = land.minus(falloff(0)).minus(falloff(1)).scaled(100.0).field(42)
  Console.print("The middle is at {island.value([0.0, 0.0])}.")
  Console.print("The sea floor is at {island.value([5000.0, 0.0])}.")
}
```

## Recipes that are refused
`field(seed)` can fail in two ways.
- It fails with `:cannot_repeat` if a recipe repeats along an axis whose `coordinate` it uses, or
  along which it has been slanted.
- It fails with `:out_of_range` if the recipe's numbers are so extreme that one could pass 1e50, or
  if a repeat has over 2^53 cells in it, as 50 octaves in a period of 256 do. It also does if a
  curve or a blend has a number past 1e50, or neighboring inputs or bands that are less than 1e-50
  apart.

## Fine print on repeats
- Along each axis, a repeat that's longer than the one around it is ignored, so
  `repeating(4096).repeating(256)` is just `repeating(256)`. One that's shorter or equal is resized
  as a whole, to go into it a whole number of times. They're compared after any stretches between
  them.
- The period that `octaves` keeps counts as a repeat too, so a `lacunarity` under 1 gives coarser
  layers within that period.
- A stretch keeps a period exactly if its factor is **exact**. That means a power of two, or a
  fraction such as 1.1 or 1/3 whose denominator is at most 1,000. After any other factor, such as
  1.0001 or pi, the length counts as a nearby fraction only if that gives a period of at most
  100,000,000 at that step. Otherwise there's no period. The same limit holds where such a length is
  combined with any other. A period that's found in this way is right to one part in 1e14.
- A count of cells or of inner repeats that's a tie, such as 2.5, is rounded up. An exact factor or
  `lacunarity` counts as the fraction that it stands for, so `stretched(4.4)` has 7.5 cells in 33,
  and gets eight. After any other, or once a fraction's terms have grown past 2^53, the count may
  not be known exactly. It's then a tie if it's under 100,000,000, and within one part in 1e14 of
  one.

## Limits
- Noise in 3D and 4D repeats along a far diagonal, whatever the seed: in 4D, at positions that are
  (24136, 8769, -39384, 31167) cells apart, and in 3D at (117624, 1791110, -681542).
- Detail fades with distance from the origin, as a float's does, and past 2^52 cells a noise no
  longer varies smoothly.
- A far shift costs detail as a far position does, so after a shift by 1e15 cells, a noise moves in
  steps of an eighth of a cell even near the origin.
- `field` is slow for very deeply nested octaves of a tile, as its time grows with the square of the
  depth, and a thousand levels can take seconds.

## What's proved
These hold for every recipe that `field` accepts and every seed, in one to four dimensions, with
floating-point rounding included.
- Every value in a box is within the box's bounds. A box is `:above` or `:below` only if every value
  in it is, and `:unsure` only if its bounds don't settle it.
- Every value is finite, and within the field's `range`.
- `sample` gives the identical value to `value`.
- A curve gives exactly a point's output at its input, stays between the outputs on either side, and
  is level beyond its ends. In a gap, a blend is between the values of the two bands that it fades.
  That a field uses the recipes, points and levels that you gave to these steps is only tested.
- Once their arguments are accepted, `field`, `value`, `sample`, `bounds` and `side` never panic,
  unless a recipe is so large that they run out of stack or memory. Each step or octave takes more
  stack, and a thousand steps are tested.

These are proved about the period that a field reports.
- Whole-number positions that are a whole number of periods apart have the identical value and
  slope.
- `repeating` and `repeating_axes` give exactly the periods that you ask for.
- `scaled`, `raised`, `clamped`, the folds, `shifted`, `reseeded`, `octaves` and `curved` keep a
  period.
- `plus`, `minus`, `times`, `min` and `max` give the least common multiple of two periods, if that's
  at most 100,000,000. That goes up to 2^53 for periods that come from a repeat, with no stretch,
  turn, warp or blend since.
- `turned` keeps the periods of the axes that it doesn't name, and an odd multiple of 90 swaps those
  of its own two.

The rest about periods is only tested: what they are after a stretch, a warp, a blend or any other
turn, and that the pattern meets itself with no jump where it starts again. A field moves each
position into one tile, so positions a period apart would match even if there were a jump.

The order of asking can't matter, since a field never changes and the package uses no clock, random
source or other state.

## What's checked on every call
Each argument is checked, such as a position, a box, a period, a factor, an angle, an axis or a list
of points or bands. A bad one panics at your call, unless `stet check` has already refused it, as it
does a period of 0.

## What's only tested
Tests check each of these, but no proof does.
- That each step of a recipe does what it says, that resizing a repeat keeps its pattern, and that
  both noises, curves, blends and turns agree with plain versions.
- That a turn keeps the size of features, is exact at multiples of 90 and the same at angles 360
  apart, and that a repeat around a slant is refused.
- That a curve's bounds are its least and greatest, that a blend's are no wider than those of the
  bands it reaches and close in inside a gap, and that neither works out a part twice or needlessly.
- That a repeat that's longer than the one around it is ignored, and features keep about their size.
- That ties are rounded up, against whole-number arithmetic for periods and counts up to 2^53.
- That gradient noise varies enough over whole-number positions, for drawn seeds and layers.
- That `field` accepts ordinary recipes, and clamps with an open side.
- The periods of stretched and warped repeats, against exact arithmetic in all four dimensions.
- Which factors are exact, and that a field has no period past the limit for the others.
- That slopes match how the values change, even where creases meet, and that nothing jumps between
  cells, at a seam, at a curve's point or at a band's edge.
- That bounds are close enough to be useful, for each noise in each dimension, on boxes from a
  fiftieth to a half of a cell wide. tests/closeness.tests has the figures.
- That a seed's values stay the same from one version to the next. tests/pinned.tests holds them for
  every step in each dimension, with seven seeds and twelve positions.
- That a program which adds the package can be proved and released, with an empty cache.
  test/release.sh tries a small one. slow/releases.sh, which takes minutes and is run by hand, tries
  the examples above and a program that uses every step in each dimension.
- That the first example prints what's shown, which test/readme.sh checks.

## Messages that you may see
- `stet check` gives two `slow-guard` warnings for the world example, at its calls of `curved` and
  `blended`. They say that the list of points or bands is tested each time that the line runs. That
  happens once, as the recipe is built, and never when a field is asked for a value. So accept the
  cost, by putting `// allow(slow-guard): the list is only tested once` above each of the two lines.
- `stet add` counts about twenty unproved guards, as it only searches briefly. `stet prove` proves
  every guard but those on the stack's depth.
- `stet prove` lists a few proof steps as "not proved, since this program doesn't build their code".
  That's about a demo or the benchmark, each of which uses only part of the package. The same run
  proves those steps for proved.stet, and test/proved.sh fails if that file leaves any out.
