// Octaves, of plain noise and of repeats.
import noise { Recipe }
import random
import ./helpers { gives, hills, somewhere }

test "octaves are a weighted average of finer and finer layers" {
  line = noise.coordinate<1>(0)
  expect line.octaves(3).field(0).value([7.0]) == 7.0 * 3.0 / 1.75
  expect line.octaves(2, gain: 3.0, lacunarity: 4.0).field(0).value([1.0]) == 13.0 / 4.0
}

test "more octaves keep the large shapes, and add unrelated ones" (seed: Int) {
  hills = noise.gradient<2>()
  at = [0.3, 5.1]
  coarse = hills.field(seed).value(at)
  expect hills.octaves(1).field(seed).value(at) == coarse
  expect (hills.octaves(2, gain: 0.001).field(seed).value(at) - coarse).abs() < 0.002
  expect hills.octaves(2, gain: 1.0, lacunarity: 1.0).field(seed).value(at) != coarse
}

test "the finer octaves of a repeat are whole copies" {
  (lacunarity, expected) =
    each((1.4, -0.185112), (1.0, -0.185112), (1.5, -0.022114), (2.0, -0.022114))
  layered = hills<1>(32.0).repeating(256).octaves(2, 0.5, lacunarity)
  expect gives(layered.field(42), [10.0], expected)
}

test "the detail of octaves repeats within a tile, unless they come before the repeat" {
  tile = hills<1>(32.0).repeating(256)
  for (layered, repeats) in [
    (tile.octaves(2), true),
    (hills<1>(32.0).octaves(2).repeating(256), false),
  ] {
    detail = layered.scaled(1.5).minus(tile)
    expect gives(detail.field(1), [138.0], detail.field(1).value([10.0]), within: 1e-9) == repeats
  }
}

test "tiles whose common period is too long to report can still have octaves" {
  var tiles = noise.constant<1>(0.0)
  for period in [1009, 1013, 1019, 1021, 1031, 1033] {
    tiles = tiles.plus(noise.gradient<1>().repeating(period))
  }

  expect tiles.field(0).period(0) is none
  expect tiles.octaves(5).field(0) succeeds
}

// Tiles of any lengths, which are stretched and combined in up to `depth` nested steps.
fn any_layered_tiles(edit rng: random.Rng, depth: Int) -> Recipe<2> {
  if depth == 0 {
    return noise.gradient<2>().repeating(1 + rng.below(1 << rng.below(54)))
  }

  inner = any_layered_tiles(edit rng, depth - 1)
  other = any_layered_tiles(edit rng, rng.below(depth))
  match rng.below(5) {
    0 => inner.stretched(F64(1 + rng.below(30)) / 10.0)
    1 => inner.octaves(2)
    2 => inner.warped(other, 0.3)
    else => inner.plus(other)
  }
}

test "whatever their common period, tiles take octaves and keep their shapes" (seed: Int) {
  var rng = random.new(seed)
  for _ in 0..10 {
    tiles = any_layered_tiles(edit rng, 1 + rng.below(4))
    detailed = tiles.octaves(1 + rng.below(8), gain: 1e-9)
    expect detailed.field(seed) succeeds
    at = somewhere<2>(edit rng, 50.0)
    expect (detailed.field(seed).value(at) - tiles.field(seed).value(at)).abs() < 1e-6
  }
}
