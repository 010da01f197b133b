// Users keep only a seed, so a change to any value here would change the worlds that they've made.
// If one of these tests fails, mend the code and not the numbers.
import noise { Band, Period, Recipe }

const seeds = [0, 1, -1, 2027, 1 << 32, Int.min_value(), Int.max_value()]

// These are on and off whole numbers and seams, on both sides of 0, and out to the limit.
const coordinates = [
  0.0,
  0.3,
  -0.7,
  1.0,
  6.0,
  -12.5,
  77.125,
  -1000.01,
  123_456.789,
  -5e9 - 0.25,
  1e-9,
  9e15,
]

// Stands for the bits of a recipe's values, for every seed above and at a dozen positions.
fn digest<n>(recipe: Recipe<n>) -> u32 {
  var sum = u64(0)
  for seed in seeds {
    field = recipe.field(seed)
    for first in 0..coordinates.size {
      var at = [0.0; n]
      for axis in 0..n {
        at[axis] = coordinates[(first + 5 * axis) % coordinates.size]
      }

      sum = (sum ^ (sum >> 29) ^ field.value(at).bits()) *% 0x2545_f491_4f6c_dd1d
    }
  }

  u32(sum >> 32)
}

fn first_of<n>(numbers: [F64; 4]) -> [F64; n] {
  var first = [0.0; n]
  for axis in 0..n { first[axis] = numbers[axis] }
  first
}

// One recipe for each step, so that a failure says which step changed.
fn recipes<n>() -> Map<Text, Recipe<n>> {
  (hills, pits) = (noise.gradient<n>(), noise.cellular<n>())
  var last_axis: [Period?; n] = [none; n], pushes = [hills; n]
  last_axis[n - 1] = 12
  pushes[0] = pits
  uneven = hills.repeating(3).stretched(1.1).plus(pits.repeating(7).stretched(0.3))
  points = [(-0.6, -40.0), (-0.1, 0.3), (0.1, 5.0), (0.2, 5.0), (0.4, 105.0), (0.7, 90.0)]
  bands = [
    Band { low: -1.0, high: -0.3, recipe: pits },
    Band { low: 0.0, high: 0.1, recipe: hills.reseeded(1) },
    Band { low: 0.5, high: 0.5, recipe: hills.scaled(7.0) },
  ]

  Map.of_pairs([
    ("gradient", hills),
    ("nearest", pits),
    ("second", noise.cellular<n>(:second)),
    ("border", noise.cellular<n>(:border)),
    ("coordinate", noise.coordinate<n>(n - 1).stretched(3.0).shifted([0.1; n])),
    ("arithmetic", hills.plus(pits).times(hills).minus(pits).scaled(0.3).raised(0.1)),
    ("min and max", hills.min(pits).max(pits.raised(-0.6)).clamped(-0.2, 0.3)),
    ("abs", hills.abs()),
    ("ridged", hills.ridged()),
    ("zigzag", hills.scaled(9.0).zigzag()),
    ("stretched", hills.stretched(7.3)),
    ("stretched_axes", hills.stretched_axes(first_of<n>([0.3, 7.0, 1.9, 200.0]))),
    ("shifted", hills.shifted(first_of<n>([0.1, -7.0, 2.6, 1e3])).stretched(3.0)),
    ("reseeded", hills.reseeded(0).plus(pits.reseeded(-5).reseeded(1 << 40))),
    ("octaves", hills.octaves(5)),
    ("uneven octaves", pits.octaves(3, gain: 0.7, lacunarity: 1.9)),
    ("warped", hills.warped(pits, 0.4).stretched(3.0)),
    ("warped_axes", hills.warped_axes(pushes)),
    ("repeating", hills.plus(pits).stretched(2.0).repeating(25)),
    ("repeating_axes", hills.plus(pits).stretched(0.7).repeating_axes(last_axis)),
    ("nested repeats", hills.shifted([0.4; n]).repeating(7).repeating(24)),
    ("octaves of a repeat", hills.repeating(50).stretched(1.1).octaves(3, lacunarity: 2.137)),
    ("uneven repeats", uneven),
    ("octaves of uneven repeats", uneven.octaves(2, lacunarity: 1.9)),
    ("straight curve", hills.curved(points)),
    ("smooth curve", hills.curved(points, :smooth)),
    ("blended", hills.blended(bands)),
  ])
}

fn digests(name: Str) -> [u32; 4] {
  [
    digest(recipes<1>()[name]),
    digest(recipes<2>()[name]),
    digest(recipes<3>()[name]),
    digest(recipes<4>()[name]),
  ]
}

test digests {
  "gradient"                  => [0x0e94e060, 0xe855e411, 0x6edd3eb8, 0xd6cf4a2d]
  "nearest"                   => [0xc455cf31, 0xe5cac7fb, 0xacb236d5, 0xc5d55c70]
  "second"                    => [0xe7bbb784, 0x88820e40, 0x410d194a, 0x3aee296a]
  "border"                    => [0xb0f9d9fb, 0xdcddbec2, 0xb8fba29e, 0xbed1f04f]
  "coordinate"                => [0xa55390d4, 0xcf68d580, 0xdd95f109, 0xf056197c]
  "arithmetic"                => [0x8445b1c7, 0x2f2f8307, 0x76a4029c, 0xa3029de7]
  "min and max"               => [0xa5bcaba7, 0xbb148434, 0x5e92cc05, 0xe89fee41]
  "abs"                       => [0xdc304385, 0x62234899, 0xcfa3f070, 0xb4d6080f]
  "ridged"                    => [0x5c42bfb0, 0x050d266c, 0x3fe0905a, 0x66b0ae2e]
  "zigzag"                    => [0x13a14932, 0xf8174045, 0x90379d5b, 0xf9135f2d]
  "stretched"                 => [0xe0dd5163, 0x78abb00f, 0xccee3297, 0x6b2efecb]
  "stretched_axes"            => [0x750d65d8, 0x2c8c5616, 0xe5fbcb47, 0x28033564]
  "shifted"                   => [0xd4b62f1a, 0xd20a657e, 0x1bff5669, 0xb7ded462]
  "reseeded"                  => [0xbddf9858, 0x9555fce2, 0x623158b5, 0x951376d4]
  "octaves"                   => [0xde8bc355, 0x197d3998, 0x49db4b29, 0x00138419]
  "uneven octaves"            => [0x2b417941, 0x77e95006, 0xdfcfaa83, 0xfb1f3608]
  "warped"                    => [0xe8372c46, 0x86a642a2, 0x03249d59, 0x9155e76d]
  "warped_axes"               => [0x29e62964, 0xbbf5dc04, 0x3b916bc4, 0x19e6a4de]
  "repeating"                 => [0x3eef4f57, 0x4981d008, 0xb66082a3, 0x93870ad7]
  "repeating_axes"            => [0xbd98cd24, 0x95caeea8, 0xe87a76f9, 0x2ae21837]
  "nested repeats"            => [0x806502ae, 0xcd104374, 0x96a25aea, 0xf6c89376]
  "octaves of a repeat"       => [0xd50c4a93, 0x9ba4d522, 0x42672bce, 0x3cf87f7c]
  "uneven repeats"            => [0x46098425, 0x37cb083a, 0x91499493, 0xd58376a0]
  "octaves of uneven repeats" => [0xd78f71ee, 0xacec035b, 0xa69255ce, 0xe04414ff]
  "straight curve"            => [0xdc0cd4a3, 0xb2eb7040, 0xc02df64d, 0xb9dd8fb5]
  "smooth curve"              => [0xc61be080, 0x4c83bb04, 0xaaa56e09, 0x9067a18f]
  "blended"                   => [0x0597de4b, 0x7bef3655, 0x87a005a0, 0x51aac272]
}

fn turned_digest<n>(degrees: F64) -> u32 {
  fibers = noise.gradient<n>().stretched_axes(first_of<n>([0.3, 7.0, 1.9, 200.0])).repeating(25)
  turned = fibers.turned(degrees, n - 1, 0)
  digest(turned.shifted(first_of<n>([0.1, -7.0, 2.6, 1e3])).octaves(2, lacunarity: 1.9))
}

// These start at two dimensions, since there's no turn in one.
fn turned_digests(degrees: F64) -> [u32; 3] {
  [turned_digest<2>(degrees), turned_digest<3>(degrees), turned_digest<4>(degrees)]
}

test turned_digests {
  30.0   => [0xc5a3498f, 0xed23e54a, 0x794f48de]
  45.0   => [0x149998da, 0x7c940358, 0x911a59ab]
  90.0   => [0xafc6e1e0, 0x3a83c820, 0xf2a05476]
  180.0  => [0x9661f11b, 0x010d4af7, 0x452465b2]
  -137.5 => [0x913a7c61, 0x12a46b41, 0x31533ed3]
  1e20   => [0xdc786385, 0x1dd4ea15, 0xdfd82bd9]
}

fn everything<n>() -> F64 {
  hills = noise.gradient<n>()
  mixed = hills.octaves(3).plus(noise.cellular<n>(:border).reseeded(2)).warped(hills, 0.4)
  mixed.stretched(7.0).repeating(64).field(2027).value([-12.5; n])
}

test "values are the same in every run and every version" {
  expect [everything<1>(), everything<2>(), everything<3>(), everything<4>()]
    == [0.5164950000673313, 0.20668594636033, 0.7037416590477299, -0.06575737681221283]
}
