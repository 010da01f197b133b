# Notes

## Rules that must always hold
1. The same recipe, seed and position give me the identical value, whatever I asked before.
2. If I'm told that a box is above or below a threshold, every point in it is. No value in a box is
   outside the bounds that I'm given for it, even by a rounding error.
3. A repeating recipe matches exactly at whole-number positions one period apart.
4. I never see a jump: not between cells, not where a repeat starts again, and not at a curve's
   point or a band's edge.
5. A slope tells me how the value really changes there, and comes with that same value.
6. I never get a value that's infinite or not a number.
7. If my arguments are accepted, the call doesn't panic inside the package, short of running out of
   stack or memory.
8. A repeat that's longer than the one around it never changes the size of my features.
9. Neither a curve nor a blend overshoots, even by rounding. A curve stays between the outputs of
   the points on either side, and a blend between the two values that it fades. So a level shelf is
   exactly level.
10. A turn makes no feature wider, narrower, higher or lower.
11. A program that adds the package can be proved and released, with no extra steps.
12. A count of cells or of inner repeats that's a tie rounds up, whatever the period and however I
    wrote the lengths.
13. For every seed, reseeding and layer, gradient noise that I haven't moved or resized has a
    standard deviation over whole-number positions of at least 0.1 in 1D, and 0.05 in more.

## Other rules
- A box includes its faces. One that touches a threshold is neither above nor below it, and every
  box is unsure against a NaN.
- Bounds may be wider than the true range, so a box that lies on one side of a threshold may be
  reported as unsure.
- On a crease, the slope is that of the side with greater coordinates, taking the axes in order,
  however many creases meet there. Creases that rounding has set apart have a sliver between them,
  with a slope of its own. At a cellular noise's own point, that point's distance has a slope of 0.
- A slope can be infinite or NaN, unlike a value, but only if a recipe multiplies it past 1e308.
- Each noise's lattice is moved by a seeded part of a cell. If that leaves gradient noise with a
  corner less than an eighth of a cell from its origin, it's moved half a cell more along axis 0,
  however it's then stretched, shifted or repeated.
- Rule 13 is about many positions. A repeat of a few cells has only a few whole-number positions,
  whose values may happen to be close, and `repeating(1)` has just one. It also stops where detail
  fades (see below), which a 50th octave does a few units from the origin.
- More octaves keep the first layer's shapes. Octaves of a repeating recipe keep its period.
- Nested octaves, and two warps by one push, need a `reseeded` between them to be unrelated. Without
  one, two of the four layers of `octaves(2).octaves(2)` are the same, and
  `warped(push, 0.01).warped(push, -0.01)` all but cancels.
- The finer octaves of a repeat are whole copies, resized to fit, so at a `lacunarity` of 1.4 the
  second is no finer than the first.
- `repeating` never refuses a period for not being a whole number of a noise's cells. It resizes the
  noise to fit.
- Two nested repeats count as equal if their lengths are within one part in 1e14, as 50 times 1.1
  and 55 are, unless they're known to be different fractions, as 2^50 + 1 and 2^50 are.
- Octaves keep the period that their recipe has as written, even if an outer repeat then ignores it.
  Each layer's repeats are compared at that layer's size. So in
  `repeating(512).octaves(3).repeating(256)`, only the first layer's repeat is ignored.
- Stretching a repeating recipe stretches its period, and combining two gives their least common
  multiple. A period that isn't whole is reported as its least whole multiple, so 7.5 gives 15. If
  that takes over 1,000 repeats, or is over 2^53, the field has no period. Once it or its count of
  repeats passes 2^53, it may stay lost even if a later step brings it back, as after twenty
  stretches by 1.1 and twenty back.
- After a factor that isn't exact, a nearby fraction is one that's within one part in 1e14 of the
  length, and whose denominator is at most 1,000. A later step may find one where this step didn't.
- An exact stretch may take a period that was found in that way past 100,000,000. But the limit
  applies again whenever it's combined or warped with another repeat, until `repeating` gives it a
  new period.
- Such a period isn't refitted, so the pattern slips at its seam by up to 1e-14 of the period, which
  is a millionth of a unit at the limit. Each further round of combining and stretching by an
  inexact factor may add as much. That only shows if the cells are about as small.
- A count of cells or of inner repeats that isn't a tie is the quotient of two floats, rounded to
  the nearest whole number, so a very large one may be off by a few. No later step changes a count.
  A tie that rounds up to more than 2^53 becomes the nearest float.
- A straight curve's corners are creases, and so are its two ends. So the slope there comes from the
  line that the curve's recipe is heading onto, which is the lower one if that recipe is falling.
- A mask that's exactly on a band's edge isn't in the gap. So neither a value there, nor bounds whose
  mask only touches that edge, take in the band across the gap.
- The limit of 1e50 holds for the first band's low level and the last one's high level too, though
  they change no value. The least distance of 1e-50 is between bands, and not within one.
- A band that the mask's range never reaches is still refused for a number of its own, such as a
  constant of 1e60. It isn't refused for what its values could grow to, as they're never worked out.
- A turn by a multiple of 90 carries each period along with its pattern, so an odd multiple swaps
  those of its two axes. A repeat around it fits the pattern just as one inside it would.
- A turn by any other angle is a slant. It leaves no period along its two axes, even if a later step
  turns it back. A repeat around it along either one is refused, unless what it turns has no noise,
  coordinate or repeat along them, as a constant hasn't. Its other axes repeat as they did.
- `:cannot_repeat` numbers its axis as the repeat at fault does, whatever turns come before or after.
- Each slant widens the box that's bounded inside it, by up to 1.42 times. So a recipe with over 200
  slants, one inside another, may be refused as `:out_of_range`.
- Detail fades with distance from the origin, as a float's does. Past 2^52 cells, a noise no longer
  varies smoothly.
- A seed's values are part of the interface: changing them changes users' worlds. A fix leaves the
  recipes that it doesn't touch with their identical values. Nothing has been released, so users
  need no notice of the values that have moved.
