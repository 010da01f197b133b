// Repeats inside other repeats.
import noise { Recipe }

fn hills<n>() -> Recipe<n> { noise.gradient<n>().stretched(32.0) }

fn gives<n>(recipe: Recipe<n>, at: [F64; n], expected: F64) -> Bool {
  (recipe.field(1).value(at) - expected).abs() < 1e-9
}

fn check_agrees(a: Recipe<1>, b: Recipe<1>) {
  (first, second) = (a.field(1), b.field(1))
  for quarter in -8000..=8000 {
    at = [F64(quarter) / 4.0]
    expect (first.value(at) - second.value(at)).abs() < 1e-9
  }
}

test "hills keep their size when a shorter tile is made of them" {
  longer = each(
    hills<1>().repeating(4096),
    hills<1>().repeating(300),
    noise.gradient<1>().repeating(16).stretched(32.0),
  )

  tile = longer.repeating(256)
  expect tile.field(1).period(0) == 256
  expect gives(tile, [10.0], 0.215206264)
  check_agrees(tile, hills<1>().repeating(256))
}

test "so do octaves of tiles that have a long common period" {
  tiles = hills<1>().repeating(256).plus(hills<1>().repeating(250))
  check_agrees(tiles.octaves(1).repeating(1024), tiles.repeating(1024))
  for (count, expected) in [(1, 0.430412527), (3, 0.294788423)] {
    tile = tiles.octaves(count).repeating(1024)
    expect tile.field(1).period(0) == 1024
    expect gives(tile, [10.0], expected)
  }
}

test "a repeat is only ignored along the axes where it's longer" {
  tile = hills<2>().repeating_axes([4096, 64]).repeating(256)
  expect gives(tile, [10.0, 25.5], 0.487322350)
  (field, expected) = (tile.field(1), hills<2>().repeating_axes([256, 64]).field(1))
  expect field.period(0) == 256 and field.period(1) == 256
  for x in -2000..=2000 by 25 {
    for y in -2000..=2000 by 125 {
      expect (field.value([F64(x), F64(y)]) - expected.value([F64(x), F64(y)])).abs() < 1e-9
    }
  }
}

test "a lacunarity under 1 gives coarser layers within the period" {
  tile = hills<1>().repeating(256).octaves(2, lacunarity: 0.5)
  expect gives(tile, [10.0], 0.144729054)
  check_agrees(tile, hills<1>().octaves(2, lacunarity: 0.5).repeating(256))
}

test "a repeat that's shorter, or equal but for rounding, is resized as a whole" {
  expect gives(hills<1>().repeating(100).repeating(256), [10.0], 0.135280066)
  tie = noise.gradient<1>().stretched(20.0).repeating(50)
  expect gives(tie.stretched(1.1).repeating(55), [10.0], -0.191092241)
}
