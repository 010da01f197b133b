// Users keep only a seed, so a change to any value here would change the worlds that they've made.
// If one of these tests fails, mend the code and not the numbers.
import noise { Band, Period, Recipe }

const seeds = [0, 1, -1, 2027, 1 << 32, Int.min_value(), Int.max_value()]

// These are on and off whole numbers and seams, on both sides of 0, and out to the limit.
const coordinates = [
  0.0,
  0.3,
  -0.7,
  1.0,
  6.0,
  -12.5,
  77.125,
  -1000.01,
  123_456.789,
  -5e9 - 0.25,
  1e-9,
  9e15,
]

// Stands for the bits of a recipe's values, for every seed above and at a dozen positions.
fn digest<n>(recipe: Recipe<n>) -> u32 {
  var sum = u64(0)
  for seed in seeds {
    field = recipe.field(seed)
    for first in 0..coordinates.size {
      var at = [0.0; n]
      for axis in 0..n {
        at[axis] = coordinates[(first + 5 * axis) % coordinates.size]
      }

      sum = (sum ^ (sum >> 29) ^ field.value(at).bits()) *% 0x2545_f491_4f6c_dd1d
    }
  }

  u32(sum >> 32)
}

fn first_of<n>(numbers: [F64; 4]) -> [F64; n] {
  var first = [0.0; n]
  for axis in 0..n { first[axis] = numbers[axis] }
  first
}

// One recipe for each step, so that a failure says which step changed.
fn recipes<n>() -> Map<Text, Recipe<n>> {
  (hills, pits) = (noise.gradient<n>(), noise.cellular<n>())
  var last_axis: [Period?; n] = [none; n], pushes = [hills; n]
  last_axis[n - 1] = 12
  pushes[0] = pits
  uneven = hills.repeating(3).stretched(1.1).plus(pits.repeating(7).stretched(0.3))
  points = [(-0.6, -40.0), (-0.1, 0.3), (0.1, 5.0), (0.2, 5.0), (0.4, 105.0), (0.7, 90.0)]
  bands = [
    Band { low: -1.0, high: -0.3, recipe: pits },
    Band { low: 0.0, high: 0.1, recipe: hills.reseeded(1) },
    Band { low: 0.5, high: 0.5, recipe: hills.scaled(7.0) },
  ]

  Map.of_pairs([
    ("gradient", hills),
    ("nearest", pits),
    ("second", noise.cellular<n>(:second)),
    ("border", noise.cellular<n>(:border)),
    ("coordinate", noise.coordinate<n>(n - 1).stretched(3.0).shifted([0.1; n])),
    ("arithmetic", hills.plus(pits).times(hills).minus(pits).scaled(0.3).raised(0.1)),
    ("min and max", hills.min(pits).max(pits.raised(-0.6)).clamped(-0.2, 0.3)),
    ("abs", hills.abs()),
    ("ridged", hills.ridged()),
    ("zigzag", hills.scaled(9.0).zigzag()),
    ("stretched", hills.stretched(7.3)),
    ("stretched_axes", hills.stretched_axes(first_of<n>([0.3, 7.0, 1.9, 200.0]))),
    ("shifted", hills.shifted(first_of<n>([0.1, -7.0, 2.6, 1e3])).stretched(3.0)),
    ("reseeded", hills.reseeded(0).plus(pits.reseeded(-5).reseeded(1 << 40))),
    ("octaves", hills.octaves(5)),
    ("uneven octaves", pits.octaves(3, gain: 0.7, lacunarity: 1.9)),
    ("warped", hills.warped(pits, 0.4).stretched(3.0)),
    ("warped_axes", hills.warped_axes(pushes)),
    ("repeating", hills.plus(pits).stretched(2.0).repeating(25)),
    ("repeating_axes", hills.plus(pits).stretched(0.7).repeating_axes(last_axis)),
    ("nested repeats", hills.shifted([0.4; n]).repeating(7).repeating(24)),
    ("octaves of a repeat", hills.repeating(50).stretched(1.1).octaves(3, lacunarity: 2.137)),
    ("uneven repeats", uneven),
    ("octaves of uneven repeats", uneven.octaves(2, lacunarity: 1.9)),
    ("straight curve", hills.curved(points)),
    ("smooth curve", hills.curved(points, :smooth)),
    ("blended", hills.blended(bands)),
  ])
}

fn digests(name: Str) -> [u32; 4] {
  [
    digest(recipes<1>()[name]),
    digest(recipes<2>()[name]),
    digest(recipes<3>()[name]),
    digest(recipes<4>()[name]),
  ]
}

test digests {
  "gradient"                  => [0x5a980359, 0xbb72cf5e, 0x6edd3eb8, 0xd6cf4a2d]
  "nearest"                   => [0xc455cf31, 0xe5cac7fb, 0xacb236d5, 0xc5d55c70]
  "second"                    => [0xe7bbb784, 0x88820e40, 0x410d194a, 0x3aee296a]
  "border"                    => [0xb0f9d9fb, 0xdcddbec2, 0xb8fba29e, 0xbed1f04f]
  "coordinate"                => [0xa55390d4, 0xcf68d580, 0xdd95f109, 0xf056197c]
  "arithmetic"                => [0x83331dab, 0x77203803, 0x76a4029c, 0xa3029de7]
  "min and max"               => [0x041eb5b9, 0x23dbb2e5, 0x5e92cc05, 0xe89fee41]
  "abs"                       => [0x8cb42091, 0x7a4f43bb, 0xcfa3f070, 0xb4d6080f]
  "ridged"                    => [0x00c8c06f, 0xbe224698, 0x3fe0905a, 0x66b0ae2e]
  "zigzag"                    => [0x54224b98, 0x69fbae53, 0x90379d5b, 0xf9135f2d]
  "stretched"                 => [0x74a5d35c, 0x790612e9, 0xccee3297, 0x6b2efecb]
  "stretched_axes"            => [0x777246f6, 0xd0a631e4, 0xe5fbcb47, 0x28033564]
  "shifted"                   => [0x10066666, 0xf7a2c48d, 0x1bff5669, 0xb7ded462]
  "reseeded"                  => [0x962cb243, 0xe06a6c24, 0x623158b5, 0x951376d4]
  "octaves"                   => [0x20373270, 0x34fdfa2d, 0x49db4b29, 0x00138419]
  "uneven octaves"            => [0x2b417941, 0x77e95006, 0xdfcfaa83, 0xfb1f3608]
  "warped"                    => [0xa66033bb, 0x64a74b69, 0x03249d59, 0x9155e76d]
  "warped_axes"               => [0x18f1a13c, 0xbe4682ba, 0x3b916bc4, 0x19e6a4de]
  "repeating"                 => [0x18b3ce77, 0xdb0714b1, 0xb66082a3, 0x93870ad7]
  "repeating_axes"            => [0x6d7d4cb4, 0x688b9c38, 0xe87a76f9, 0x2ae21837]
  "nested repeats"            => [0x7f41dc82, 0x74b6daad, 0x96a25aea, 0xf6c89376]
  "octaves of a repeat"       => [0xc1bda994, 0x99ef9799, 0x42672bce, 0x3cf87f7c]
  "uneven repeats"            => [0x97d3bac4, 0x5a1c5da3, 0x91499493, 0xd58376a0]
  "octaves of uneven repeats" => [0x56760a39, 0x5bd8b6e7, 0xa69255ce, 0xe04414ff]
  "straight curve"            => [0xcfd45f42, 0x5ec423c5, 0xc02df64d, 0xb9dd8fb5]
  "smooth curve"              => [0x2c2bc3dd, 0xa40bc881, 0xaaa56e09, 0x9067a18f]
  "blended"                   => [0x60d2a16e, 0x637cf5b1, 0x87a005a0, 0x51aac272]
}

fn turned_digest<n>(degrees: F64) -> u32 {
  fibers = noise.gradient<n>().stretched_axes(first_of<n>([0.3, 7.0, 1.9, 200.0])).repeating(25)
  turned = fibers.turned(degrees, n - 1, 0)
  digest(turned.shifted(first_of<n>([0.1, -7.0, 2.6, 1e3])).octaves(2, lacunarity: 1.9))
}

// These start at two dimensions, since there's no turn in one.
fn turned_digests(degrees: F64) -> [u32; 3] {
  [turned_digest<2>(degrees), turned_digest<3>(degrees), turned_digest<4>(degrees)]
}

test turned_digests {
  30.0   => [0xb3bce257, 0xed23e54a, 0x794f48de]
  45.0   => [0xb6bf00ff, 0x7c940358, 0x911a59ab]
  90.0   => [0x3063b27d, 0x3a83c820, 0xf2a05476]
  180.0  => [0xc6272a62, 0x010d4af7, 0x452465b2]
  -137.5 => [0x91ca443d, 0x12a46b41, 0x31533ed3]
  1e20   => [0xe3ae3293, 0x1dd4ea15, 0xdfd82bd9]
}
