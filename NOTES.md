# Notes

## Open questions
- The spec doesn't say what happens when a period isn't a whole number of a noise's cells. Refusing
  would rule out most sizes, so `repeating` resizes each noise to the nearest size that fits.
- The spec doesn't say how close bounds have to be. They may be wider than the true range, so a box
  that lies on one side of a threshold may be reported as unsure.
- An exact repeat was put ahead of a seed's old values. A few recipes used to get no period or a
  wrong one: some that combine repeats of fractional lengths, such as 504.5 and 1013, and some with
  periods over 1e11. Their values moved when that was mended, mostly by rounding, but by more under
  `octaves`, whose layers are now fitted to the period. Do users need to be told?

## Rules that must always hold
1. The same recipe, seed and position give me the identical value, whatever I asked before.
2. If I'm told that a box is above or below a threshold, every point in it is. No value in a box is
   outside the bounds that I'm given for it, even by a rounding error.
3. A repeating recipe matches exactly at whole-number positions one period apart.
4. I never see a jump: not between cells, and not where a repeat starts again.
5. A slope tells me how the value really changes there, and comes with that same value.
6. I never get a value that's infinite or not a number.
7. If my arguments are accepted, the call doesn't panic inside the package, short of running out of
   stack or memory.

## Other rules
- A box includes its faces. One that touches a threshold is neither above nor below it, and every
  box is unsure against a NaN.
- On a crease, the slope is that of the side with greater coordinates, taking the axes in order,
  however many creases meet there. Creases that rounding has set apart have a sliver between them,
  with a slope of its own. At a cellular noise's own point, that point's distance has a slope of 0.
- A slope can overflow, unlike a value, but only if a recipe multiplies it past 1e308.
- Each noise's lattice is moved by a seeded part of a cell, so whole-number positions aren't all 0.
- More octaves keep the first layer's shapes. Octaves of a repeating recipe keep its period.
- Stretching a repeating recipe stretches its period, and combining two gives their least common
  multiple. A period that isn't whole is reported as its least whole multiple, so 7.5 gives 15. If
  that takes over 1,000 repeats, or is over 2^53 after any step, the field has no period.
- A factor such as 1.1 or 1/3 counts as the exact fraction, if its denominator is at most 1,000.
  After any other factor, a length that's within one part in 1e14 of such a fraction counts as it.
- A repeat inside another is resized, so that a whole number of its periods fit in the outer one.
- Detail fades with distance from the origin, as a float's does. Past 2^52 cells, a noise no longer
  varies smoothly.
- A seed's values are part of the interface: changing them changes users' worlds.
