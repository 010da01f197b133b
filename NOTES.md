# Notes

## Open questions
- The spec doesn't say what happens when a period isn't a whole number of a noise's cells. Refusing
  would rule out most sizes, so `repeating` resizes each noise to the nearest size that fits.
- The spec doesn't say how close bounds have to be. They may be wider than the true range, so a box
  that lies on one side of a threshold may be reported as unsure.

## Rules that must always hold
1. The same recipe, seed and position give me the identical value, whatever I asked before.
2. If I'm told that a box is above or below a threshold, every point in it is. No value in a box is
   outside the bounds that I'm given for it, even by a rounding error.
3. A repeating recipe matches exactly at whole-number positions one period apart.
4. I never see a jump: not between cells, and not where a repeat starts again.
5. A slope tells me how the value really changes there, and comes with that same value.
6. I never get a value that's infinite or not a number.
