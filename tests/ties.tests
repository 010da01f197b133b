// A count of cells or of inner repeats that's halfway between two whole numbers is rounded up.
import noise
import ./helpers { gives, hills, tile }

test "a lacunarity of 2.5 gives three copies, and one just under it gives two" {
  (at, three, two) =
    each((0.3, 0.107385, -0.028806), (32.3, 0.209724, 0.085548), (48.3, -0.156406, -0.221325))
  inner = tile(96)
  expect gives(inner.octaves(2, lacunarity: 2.5).field(42), [at], three)
  expect gives(inner.octaves(2, lacunarity: 3.0).field(42), [at], three)
  expect gives(inner.octaves(2, lacunarity: 2.499999).field(42), [at], two)
}

test "it gives three copies for every period" {
  for period in 1..=1024 {
    inner = tile(period)
    expect inner.octaves(2, lacunarity: 2.5).field(42).sample([0.3])
      == inner.octaves(2, lacunarity: 3.0).field(42).sample([0.3])
  }
}

test "a tie of copies is rounded up after a stretch" {
  inner = tile(100).stretched(1.1)
  expect gives(inner.repeating(165).field(42), [0.0], 0.517077)
  expect gives(inner.repeating(165).field(42), [10.0], -0.380905)
  expect gives(inner.repeating(165).field(42), [82.5], 0.517077)
  expect gives(inner.repeating(275).field(42), [10.0], 0.657980)
}

test "so is a tie of cells" {
  expect gives(hills<1>(4.4).repeating(33).field(42), [10.0], 0.006142)
  expect gives(hills<1>(4.400001).repeating(33).field(42), [10.0], 0.123307)
}

test "so is a tie of one tile's copies in the period that it shares with another" {
  tiles = tile(5).plus(tile(14))
  expect gives(tiles.octaves(2, lacunarity: 1.7).field(42), [0.3], -0.153498)
}

test "each axis settles its own tie" {
  plane = noise.gradient<2>()
  uneven = plane.stretched_axes([4.4, 4.400001])
  expect gives(uneven.repeating(33).field(42), [10.0, 20.0], 0.021263)
  expect gives(plane.stretched(4.4).repeating(33).field(42), [10.0, 20.0], -0.133518)
  expect gives(uneven.turned(90.0).repeating(33).field(42), [-20.0, 10.0], 0.021263)
}

test "cellular noise rounds a tie up" {
  (width, expected) = each((4.4, 0.006802), (4.125, 0.006802), (4.400001, 0.296229))
  pits = noise.cellular<1>(:nearest).stretched(width)
  expect gives(pits.repeating(33).field(42), [10.0], expected)
}
