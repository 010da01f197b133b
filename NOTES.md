# Notes

## Open question
Should two nested repeats that are within one part in 1e14 be compared by the exact fraction of the
stretches between them? Today they go by the float of those stretches (see "Repeats" below). The
fraction would be more consistent, but it would change the values of a few recipes with very long
periods, so it's left as it is.

## Rules that must always hold
1. The same recipe, seed and position give me the identical value, whatever I asked before.
2. If I'm told that a box is above or below a threshold, every point in it is. No value in a box is
   outside the bounds that I'm given for it, even by a rounding error.
3. A repeating recipe matches exactly at whole-number positions one period apart.
4. I never see a jump: not between cells, not where a repeat starts again, and not at a curve's
   point or a band's edge.
5. A slope tells me how the value really changes there, and comes with that same value.
6. I never get a value that's infinite or not a number. A slope can be, but only if a recipe
   multiplies it past 1e308.
7. If my arguments are accepted, the call doesn't panic inside the package, short of running out of
   stack or memory.
8. A repeat that's longer than the one around it never changes the size of my features.
9. Neither a curve nor a blend overshoots, even by rounding. A curve stays between the outputs of
   the points on either side, and a blend between the two values that it fades. So a level shelf is
   exactly level.
10. A turn makes no feature wider, narrower, higher or lower.
11. A program that adds the package can be proved and released, with no extra steps.
12. A count of cells or of inner repeats that's a tie rounds up, whatever the period and however I
    wrote the lengths. Past 2^53, it then becomes the nearest float.
13. For every seed, reseeding and layer, gradient noise that I haven't moved or resized has a
    standard deviation over many whole-number positions of at least 0.1 in 1D, and 0.05 in more.
    That leaves out a repeat of a few cells, which has only a few such positions, and places where
    detail has faded, as a 50th octave's has a few units from the origin.

## Other rules
### Seeds
- A seed's values are part of the interface, since changing them changes users' worlds. So a fix
  changes only the values of the recipes that it's about.
- Each noise's lattice is moved by a seeded part of a cell. If that leaves gradient noise with a
  corner less than an eighth of a cell from its origin, it's moved half a cell more along axis 0,
  however it's then stretched, shifted or repeated.
- More octaves keep the first layer's shapes.

### Boxes and slopes
- A box includes its faces. One that touches a threshold is neither above nor below it, and every
  box is unsure against a NaN.
- On a crease, the slope is that of the side with greater coordinates, taking the axes in order,
  however many creases meet there. A straight curve's corners and ends are creases too, so there it
  comes from the line that the curve's recipe is heading onto. Creases that rounding has set apart
  have a sliver between them, with a slope of its own.
- At a cellular noise's own point, that point's distance has a slope of 0.

### Repeats
- Two nested repeats count as equal if their lengths are within one part in 1e14, as 50 times 1.1
  and 55 are, unless they're known to be different fractions, as 2^50 + 1 and 2^50 are. For this,
  the stretches between them count as one factor, which is the product of their floats. So 1.21 is
  exact here, and 1.1 twice isn't.
- Octaves keep the period that their recipe has as written, even if an outer repeat then ignores it.
  Each layer's repeats are compared at that layer's size. So in
  `repeating(512).octaves(3).repeating(256)`, only the first layer's repeat is ignored.
- A count of cells or of inner repeats that isn't a tie is the quotient of two floats, rounded to
  the nearest whole number, so a very large one may be off by a few. No later step changes a count.
- A period that isn't whole is reported as its least whole multiple, so 7.5 gives 15. If that takes
  over 1,000 repeats, or is over 2^53, the field has no period. Once it or its count of repeats
  passes 2^53, it may stay lost even if a later step brings it back, as after twenty stretches by
  1.1 and twenty back.
- After a factor that isn't exact, a nearby fraction has a denominator of at most 1,000, and a later
  step may find one where this step didn't. An exact stretch may then take the period past
  100,000,000, but that limit applies again whenever it's combined or warped with another repeat,
  until `repeating` gives it a new period.
- A period from a nearby fraction isn't refitted, so the pattern slips at its seam by up to 1e-14 of
  the period, which is a millionth of a unit at the limit. Each further round of combining and
  stretching by an inexact factor may add as much. That only shows if the cells are about as small.

### Blends
- A mask that's exactly on a band's edge isn't in the gap. So neither a value there, nor bounds
  whose mask only touches that edge, take in the band across the gap.
- The limit of 1e50 holds for every number that's written in a blend, even the two outermost levels,
  or a constant in a band that the mask never reaches. But such a band isn't refused for what its
  values could grow to, as they're never worked out. A band itself may be under 1e-50 wide.

### Turns
- A slant loses the periods along its two axes even if a later step turns it back. But a repeat
  around it is accepted if what it turns has no noise, coordinate or repeat along those axes, as a
  constant hasn't.
- `:cannot_repeat` numbers its axis as the repeat at fault does, whatever turns come before or
  after.
- A recipe with over 200 slants, one inside another, may be refused as `:out_of_range`, since each
  widens the box that's bounded inside it.
