# Reviews

## 2027-01-07, at 4c96cb9
I added the package to a new program with `stet add`, and tried these.
- About 900,000 drawn recipes of every step, up to seven deep and in one to four dimensions, against
  a separate model with exact fractions for lengths. Values, periods and `:cannot_repeat` refusals
  agreed, slopes matched the values' changes, a point's bounds were close, and no seam had a jump.
  Values weren't compared there if a count was a tie. I tried ties apart, and found the bug below.
- About 40,000 recipes without a turn, against the version before turns. All answers were identical.
- The README's examples, the benchmark, very deep recipes, and the gaps that README.md and NOTES.md
  name.

I found nothing wrong with turns, curves, blends or bounds.

### Bug: some ties are rounded down, so a tile gets the wrong size of detail
NOTES.md says that "a count of cells or of inner repeats that's a tie, such as 2.5, is rounded up".
For some periods it's rounded down, with no warning. The field still repeats with no seam, so the
harm is small: features are 1.5 or 2 times as wide as they should be. The seed is 42, and `hills` is
`gradient<1>()`.

1. Take `tile = hills.repeating(96)`, and `tile.octaves(2, lacunarity: 2.5)`. Its second layer can
   be seen alone with `.scaled(1.5).minus(tile)`.
   - Right: 2.5 copies is a tie, so the layer has 3 copies, and repeats every 32. At 0.3 it gives
     0.053655, as it does with a period of 32, 100 or 256.
   - Seen: it has 2 copies. It gives -0.150632 at 0.3 and at 48.3, and -0.132610 at 32.3. Every
     number in this recipe is exact as a float. Of the periods from 1 to 1,024, 286 go wrong,
     among them 48, 192, 384 and 768.
2. Take `hills.repeating(100).stretched(1.1)`, whose period is reported as exactly 110, and add
   `.repeating(165)`.
   - Right: 1.5 copies is a tie, so there are 2, and the values at 0 and 82.5 are both 0.517077.
     That's what `hills.stretched(1.1).repeating(110).repeating(165)` gives, from the same tile.
   - Seen: there's 1 copy, and the value at 82.5 is -0.485997. With `.repeating(275)` there are 2
     copies, where there should be 3.

### For the owner to decide
These are gaps that the documents name, or that no rule covers. I don't count them as bugs.
- **A fourth power of a coordinate is refused.** With `x = coordinate<2>(0).stretched(1000.0)`,
  `x.times(x).times(x).times(x)` fails with `:out_of_range`, even if it's then clamped, since it
  could pass 1e50 at 2^53. That's a usual falloff for an island. The one-sided
  `clamped(0.0, F64.max_value())` is refused too.
- **A slanted pattern can't tile,** as the open question in NOTES.md says. That includes
  `turned(30.0).turned(60.0).repeating(256)`, which is a right angle in all.
- **A very long recipe panics instead of being refused.** Adding 50,000 noises in a loop works in
  2D. With 100,000, as for one crater each, `field` runs out of stack.
- **`field` can take time that grows with the square of the depth.** In 4D, a tile with 1,000 rounds
  of `stretched(1.0001).octaves(1)` takes 4 s, and with 4,000 it takes 65 s. I know of no real
  recipe like that.
- **Noise has a hidden diagonal repeat, whatever the seed.** In 4D, gradient noise, its octaves and
  cellular noise are the same, but for rounding, at positions that are (24136, 8769, -39384, 31167)
  cells apart. Octaves in 3D repeat at (117624, 1791110, -681542). Few users would see it, but a
  cure would change every seed's values, which is only free before a release.
- **A far shift makes steps near the origin.** `gradient<2>().repeating(256).shifted([1e15, 0.0])`
  moves in steps of an eighth of a cell, and jumps by 0.08 between 0.03 and 0.07 along axis 0, at
  0.3 along axis 1. NOTES.md only warns of positions that are far from the origin.
