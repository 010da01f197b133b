# Reviews

## 2027-01-07, at 4c96cb9
I added the package to a new program with `stet add`, and tried these.
- About 900,000 drawn recipes of every step, up to seven deep and in one to four dimensions, against
  a separate model with exact fractions for lengths. Values, periods and `:cannot_repeat` refusals
  agreed, slopes matched the values' changes, a point's bounds were close, and no seam had a jump.
  Values weren't compared there if a count was a tie. I tried ties apart, and found the bug below.
- About 40,000 recipes without a turn, against the version before turns. All answers were identical.
- The README's examples, the benchmark, very deep recipes, and the gaps that README.md and NOTES.md
  name.

I found nothing wrong with turns, curves, blends or bounds.

### Bug: some ties are rounded down, so a tile gets the wrong size of detail
NOTES.md says that "a count of cells or of inner repeats that's a tie, such as 2.5, is rounded up".
For some periods it's rounded down, with no warning. The field still repeats with no seam, so the
harm is small: features are 1.5 or 2 times as wide as they should be. The seed is 42, and `hills` is
`gradient<1>()`.

1. Take `tile = hills.repeating(96)`, and `tile.octaves(2, lacunarity: 2.5)`. Its second layer can
   be seen alone with `.scaled(1.5).minus(tile)`.
   - Right: 2.5 copies is a tie, so the layer has 3 copies, and repeats every 32. At 0.3 it gives
     0.053655, as it does with a period of 32, 100 or 256.
   - Seen: it has 2 copies. It gives -0.150632 at 0.3 and at 48.3, and -0.132610 at 32.3. Every
     number in this recipe is exact as a float. Of the periods from 1 to 1,024, 286 go wrong,
     among them 48, 192, 384 and 768.
2. Take `hills.repeating(100).stretched(1.1)`, whose period is reported as exactly 110, and add
   `.repeating(165)`.
   - Right: 1.5 copies is a tie, so there are 2, and the values at 0 and 82.5 are both 0.517077.
     That's what `hills.stretched(1.1).repeating(110).repeating(165)` gives, from the same tile.
   - Seen: there's 1 copy, and the value at 82.5 is -0.485997. With `.repeating(275)` there are 2
     copies, where there should be 3.

### For the owner to decide
These are gaps that the documents name, or that no rule covers. I don't count them as bugs.
- **A fourth power of a coordinate is refused.** With `x = coordinate<2>(0).stretched(1000.0)`,
  `x.times(x).times(x).times(x)` fails with `:out_of_range`, even if it's then clamped, since it
  could pass 1e50 at 2^53. That's a usual falloff for an island. The one-sided
  `clamped(0.0, F64.max_value())` is refused too.
- **A slanted pattern can't tile,** as the open question in NOTES.md says. That includes
  `turned(30.0).turned(60.0).repeating(256)`, which is a right angle in all.
- **A very long recipe panics instead of being refused.** Adding 50,000 noises in a loop works in
  2D. With 100,000, as for one crater each, `field` runs out of stack.
- **`field` can take time that grows with the square of the depth.** In 4D, a tile with 1,000 rounds
  of `stretched(1.0001).octaves(1)` takes 4 s, and with 4,000 it takes 65 s. I know of no real
  recipe like that.
- **Noise has a hidden diagonal repeat, whatever the seed.** In 4D, gradient noise, its octaves and
  cellular noise are the same, but for rounding, at positions that are (24136, 8769, -39384, 31167)
  cells apart. Octaves in 3D repeat at (117624, 1791110, -681542). Few users would see it, but a
  cure would change every seed's values, which is only free before a release.
- **A far shift makes steps near the origin.** `gradient<2>().repeating(256).shifted([1e15, 0.0])`
  moves in steps of an eighth of a cell, and jumps by 0.08 between 0.03 and 0.07 along axis 0, at
  0.3 along axis 1. NOTES.md only warns of positions that are far from the origin.

## 2027-01-07, second review, at 4460a1e
I looked where the first review didn't, mostly at the package inside a user's program. The code
hasn't changed since then, so that review's bug is still open.
- Releasing programs that import it, which found the bug below.
- 20,000 drawn recipes in optimized, development, JavaScript and Wasm builds. All gave identical
  values, slopes, bounds and periods. A field that's made in a `const`, or shared by 200 tasks, gave
  its usual answers too. A thousand steps fit on the stack in a task, and in Node.
- 100,000 recipes with nested boxes from 60 to 2e-9 wide. Bounds held the value, closed in, and
  never grew or passed the field's `range` by more than 1e-7.
- 150,000 recipes at whole-number positions, where creases meet, and 37,000 seams of tiles that were
  stretched by factors such as pi and 1.0001. The only oddities came from rounding.
- Each noise's mean, spread and evenness along its axes, and whether seeds, reseedings and layers
  are related. The highest correlation was 0.08, for cellular noise in 1D.
- Both demos, and the benchmark.

I found no new wrong value, slope, bound or period.

### Bug: a program that uses the package can't be released
Make a program with `stet new app tool`, and remove its sample rules and tests. Add the package with
`stet add FOLDER me/noise`, put this in src/main.stet, and run `stet release`.

```stet
import me/noise

fn main() {
  Console.print("{noise.gradient<2>().field(42).value([0.5, 0.5])}")
}
```

- Right: the release is built. SPEC.md asks for "a package that other programs import", and this is
  how README.md says to use it.
- Seen: no release is built. After about a minute, it ends with this line.
  `release: FAILED: the claim at deps/me.noise/core/proofs/ladder.stet:68 isn't proved.`
  The report says that it couldn't prove `reached.size <= 1 << 48`. The program's `stet prove` fails
  in the same way, with or without `--thorough`.
- It happened in all three programs that I tried: this one, the README's first example, and one that
  uses every step in each dimension. It also happens with an empty STET_CACHE. My Stet is
  20270105-b000e3838.
- This program is released with the package as it was at aebea45, and not at the next commit,
  2599659.
- It's easy to miss. `stet release` passes in the package's own folder, and for demo/main.stet. In
  the user's program, `stet add`, `stet run`, `stet build` and even `stet prove deps` pass. So I
  don't take the claim to be false, and the prover may share the blame. No test here releases a
  program that has added the package.

### For the owner to decide
No rule covers these, so I don't count them as bugs.
- **A tile that's one cell wide is much flatter.** Over 200 seeds, in a square 256 wide,
  `gradient<2>().stretched(200.0)` reaches 0.95. With `.repeating(256)`, it never passes 0.30 either
  way, and its usual height is halved. Two cells to a tile keep the full height. So tiling the
  README's terrain at 256 would flatten its largest hills, though the documents only mention width.
- **For some seeds, whole-number positions are all nearly 0.** NOTES.md only says that they aren't
  all 0. For `gradient<1>()` with no stretch, as for a camera shake that's read by frame number,
  their standard deviation is 0.29 for a typical seed. For one seed in twenty it's under 0.03, and
  for seed 651 it's 0.0003, so that camera stays still.
