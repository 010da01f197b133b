// Which periods survive a stretch by a factor that isn't a simple fraction.
import math { pi }
import noise { Recipe }

fn tile(period: Int) -> Recipe<1> { noise.gradient<1>().repeating(period) }

fn period_of(recipe: Recipe<1>) -> Int? { recipe.field(1).period(0) }

test "a long tile that's stretched by pi has no period and no cliff" {
  field = tile(1 << 40).stretched(pi).field(1)
  x = 5_181_326_478_537.0
  expect (field.value([x]) - field.value([x.nextafter(0.0)])).abs() < 0.002
  expect field.period(0) is none
  expect period_of(tile(1 << 28).stretched(pi)) is none
}

test "a nearby fraction gives a period of at most 100,000,000" {
  expect period_of(tile(256).stretched(1.0001)) == 160_016
  expect period_of(tile(99_990_000).stretched(1.0001)) == 99_999_999
  expect period_of(tile(100_000_000).stretched(1.0001)) is none
}

test "simple fractions, powers of two and factors that cancel keep a period" {
  expect period_of(tile(1 << 40).stretched(1.0 / 1024.0)) == 1 << 30
  expect period_of(tile(1 << 40).stretched(1.5)) == 1_649_267_441_664
  expect period_of(tile(100).stretched(2.0.sqrt()).stretched(2.0.sqrt())) == 200
}

test "a short tile of nearly whole length makes no cliff beside a long one" {
  field = tile(1000).stretched(1.0 + 9e-15).plus(tile(1 << 40)).field(1)
  x = F64(125 << 39)
  expect (field.value([x]) - field.value([x.nextafter(0.0)])).abs() < 0.05
  expect field.period(0) is none
}
