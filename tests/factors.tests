// Which periods survive a stretch by a factor that isn't a simple fraction.
import math { pi }
import noise { Recipe }
import random
import ./helpers { between, seam, tile }

fn period_of(recipe: Recipe<1>) -> Int? { recipe.field(1).period(0) }

test "a long tile that's stretched by pi has no period and no cliff" {
  field = tile(1 << 40).stretched(pi).field(1)
  x = 5_181_326_478_537.0
  expect (field.value([x]) - field.value([x.nextafter(0.0)])).abs() < 0.002
  expect field.period(0) is none
  expect period_of(tile(1 << 28).stretched(pi)) is none
}

test "a nearby fraction gives a period of at most 100,000,000" {
  expect period_of(tile(256).stretched(1.0001)) == 160_016
  expect period_of(tile(99_990_000).stretched(1.0001)) == 99_999_999
  expect period_of(tile(100_000_000).stretched(1.0001)) is none
}

test "simple fractions, powers of two and factors that cancel keep a period" {
  expect period_of(tile(1 << 40).stretched(1.0 / 1024.0)) == 1 << 30
  expect period_of(tile(1 << 40).stretched(1.5)) == 1_649_267_441_664
  expect period_of(tile(100).stretched(2.0.sqrt()).stretched(2.0.sqrt())) == 200
}

test "a short tile of nearly whole length makes no cliff beside a long one" {
  field = tile(1000).stretched(1.0 + 9e-15).plus(tile(1 << 40)).field(1)
  x = F64(125 << 39)
  expect (field.value([x]) - field.value([x.nextafter(0.0)])).abs() < 0.05
  expect field.period(0) is none
}

// A recipe whose slope is never over `steepness`. A period that's found from a nearby fraction may
// be off by a millionth, which later stretches have enlarged to at most `slack`.
data Tiles { recipe: Recipe<1>, steepness: F64, slack: F64 }

fn any_stretched_tiles(edit rng: random.Rng, depth: Int) -> Tiles {
  if depth == 0 {
    return Tiles { recipe: tile(1 + rng.below(1 << rng.below(44))), steepness: 3.0, slack: 1e-6 }
  }

  Tiles { recipe, steepness, slack } = any_stretched_tiles(edit rng, depth - 1)
  if rng.below(3) == 0 {
    other = any_stretched_tiles(edit rng, rng.below(depth))
    return Tiles {
      recipe: recipe.plus(other.recipe),
      steepness: steepness + other.steepness,
      slack: max(slack, other.slack),
    }
  }

  tenths = F64(1 + rng.below(30))
  (factor, numerator) = match rng.below(5) {
    0 => (tenths / 10.0, tenths)
    1 => (1.0.ldexp(-rng.below(20)), 1.0)
    2 => (2.0.sqrt(), 1.0)
    3 => (between(edit rng, 0.1, 10.0), 1.0)
    else => (1.0 + between(edit rng, -1e-14, 1e-14), 1.0)
  }

  Tiles {
    recipe: recipe.stretched(factor),
    steepness: steepness / factor,
    slack: slack * numerator,
  }
}

test "tiles that are stretched by any factors and added have no cliff at their seam" (seed: Int) {
  var rng = random.new(seed)
  for _ in 0..100 {
    Tiles { recipe, steepness, slack } = any_stretched_tiles(edit rng, 1 + rng.below(4))
    field = recipe.field(seed)
    period = field.period(0) else continue
    jump = field.value([seam(period)]) - field.value([seam(period).nextafter(0.0)])
    rounding = 4.0 * F64.epsilon() * F64(period)
    expect jump.abs() <= steepness * (rounding + slack)
  }
}

fn within_limit(period: Int) -> Int? {
  if period <= 100_000_000 { period } else { none }
}

// A tile of this length, but for rounding. No simple fraction is the factor that it's stretched by.
fn nearly(length: Int) -> Recipe<1> { tile(length).stretched(1.0 + 2e-15) }

test "the limit on an approximate period applies at the step that finds it" (seed: Int) {
  var rng = random.new(seed)
  for length in [1 + rng.below(1 << rng.below(40)), 100_000_000, 100_000_001] {
    expect period_of(nearly(length)) == within_limit(length)

    // It's on the period, and not on the length, which is shorter if it isn't whole.
    parts = 1 + rng.below(1000)
    shrunk = tile(length).stretched((1.0 + 2e-15) / F64(parts))
    expect period_of(shrunk) == within_limit(length / length.gcd(parts))

    // An exact stretch may then take it further, but doesn't bring back one that was too long.
    expect period_of(nearly(length).stretched(4096.0)) == within_limit(length).map(p => p * 4096)
  }
}

test "the limit on an approximate period applies wherever it's combined" (seed: Int) {
  var rng = random.new(seed)
  drawn = (1 + rng.below(1 << rng.below(27)), 1 + rng.below(1 << rng.below(27)))
  for (p, q) in [drawn, (256, 390_625), (17, 5_882_353)] {
    found = [
      nearly(p),
      nearly(p).stretched(1.5).abs().stretched(2.0 / 3.0),
      nearly(p).plus(tile(1)),
    ]
    for a in found {
      for b in [tile(q), nearly(q)] {
        for both in [a.plus(b), b.min(a), a.warped(b, 0.3), b.warped(a, 0.3)] {
          expect period_of(both) == within_limit(p / p.gcd(q) * q)
        }
      }
    }
  }
}

test "the limit on an approximate period applies to a part that had none of its own" {
  period = each(100_000_000, 100_000_001, 1 << 40)
  part = tile(period).stretched(1.0 / 1009.0)
  expect period_of(part) is none
  expect period_of(part.plus(tile(period))) == within_limit(period)
}

test "every power of two is an exact factor" {
  for odd in [1, 3, 1_000_000_007] {
    for twos in [0, 10, 23, 40, 53] {
      if F64(odd).ldexp(twos) > noise.max_coordinate { continue }
      for power in -70..=70 {
        // The length's least whole multiple, which mustn't take over 1,000 repeats.
        whole = F64(odd).ldexp(max(twos + power, 0)).to_int(1, 1 << 53)
        expected = if twos + power >= -9 { whole } else { none }
        expect period_of(tile(odd << twos).stretched(1.0.ldexp(power))) == expected
      }
    }
  }
}

test "a stretch by an extreme power of two can be undone" {
  (period, power) = (each(3, 1 << 40, (1 << 50) + 1), each(-1000, -100, -54, -53, -10, 54, 900))
  far = tile(period).stretched(1.0.ldexp(power))
  expect period_of(far.stretched(1.0.ldexp(-power))) == period
  expect period_of(far.stretched(3.0).stretched(1.0.ldexp(-power))) == 3 * period
}

test "a period that has passed 2^53 stays lost" {
  (stretches, expected) = each((10, 100), (20, none))
  var recipe = tile(100)
  for factor in [1.1, 1.0 / 1.1] {
    for _ in 0..stretches { recipe = recipe.stretched(factor) }
  }

  expect period_of(recipe) == expected
}
