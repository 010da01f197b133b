// Warps, by one push and by one for each axis.
import noise
import ./helpers { gives }

test "a warp moves the position by all of its pushes at once" (seed: Int) {
  (base, east, north) = (noise.cellular<2>(), noise.gradient<2>(), noise.coordinate<2>(0))
  at = [0.7, -2.9]
  to = [at[0] + east.field(seed).value(at), at[1] + at[0]]
  warped = base.warped_axes([east, north])
  expected = base.field(seed).value(to)
  expect warped.field(seed).value(at) == expected

  // Stretching a warped recipe stretches the warp too.
  stretched = warped.stretched_axes([10.0, 3.0]).field(seed)
  expect (stretched.value([10.0 * at[0], 3.0 * at[1]]) - expected).abs() < 1e-12
}

test "one push moves each axis differently, by no more than the distance" (seed: Int) {
  hills = noise.gradient<3>()
  moves =
    [0, 1, 2].map(axis => noise.coordinate<3>(axis).warped(hills, 5.0).field(seed).value([0.0; 3]))
  expect moves.all(move => 0.0 < move.abs() <= 5.0)
  expect moves[0] != moves[1] and moves[1] != moves[2]
  expect not moves.has(5.0 * hills.field(seed).value([0.0; 3]))
}

test "two warps by one push all but cancel" {
  hills = noise.gradient<2>()
  expect gives(hills.field(42), [0.3, 0.3], 0.684272)
  expect gives(hills.warped(hills, 0.01).warped(hills, -0.01).field(42), [0.3, 0.3], 0.684208)
}
