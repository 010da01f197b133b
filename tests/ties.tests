// A count of cells or of inner repeats that's halfway between two whole numbers is rounded up.
import noise { Period }
import random
import ../core/frame { Frame }
import ../core/lattice { Axis }
import ../core/plan { Plan }
import ../core/planning { plan_of }
import ../core/steps { Octaves, Step }
import ./helpers { gives, hills, tile }

test "a lacunarity of 2.5 gives three copies, and one just under it gives two" {
  (at, three, two) =
    each((0.3, 0.107385, -0.028806), (32.3, 0.209724, 0.085548), (48.3, -0.156406, -0.221325))
  inner = tile(96)
  expect gives(inner.octaves(2, lacunarity: 2.5).field(42), [at], three)
  expect gives(inner.octaves(2, lacunarity: 3.0).field(42), [at], three)
  expect gives(inner.octaves(2, lacunarity: 2.499999).field(42), [at], two)
}

test "a lacunarity of 2.5 gives three copies for every period" {
  for period in 1..=1024 {
    inner = tile(period)
    expect inner.octaves(2, lacunarity: 2.5).field(42).sample([0.3])
      == inner.octaves(2, lacunarity: 3.0).field(42).sample([0.3])
  }
}

test "a tie of copies is rounded up after a stretch" {
  inner = tile(100).stretched(1.1)
  expect gives(inner.repeating(165).field(42), [0.0], 0.517077)
  expect gives(inner.repeating(165).field(42), [10.0], -0.380905)
  expect gives(inner.repeating(165).field(42), [82.5], 0.517077)
  expect gives(inner.repeating(275).field(42), [10.0], 0.657980)
}

test "a tie of cells is rounded up after a stretch" {
  expect gives(hills<1>(4.4).repeating(33).field(42), [10.0], 0.006142)
  expect gives(hills<1>(4.400001).repeating(33).field(42), [10.0], 0.123307)
}

test "a tie of one tile's copies in the period that it shares with another is rounded up" {
  tiles = tile(5).plus(tile(14))
  expect gives(tiles.octaves(2, lacunarity: 1.7).field(42), [0.3], -0.153498)
}

test "each axis settles its own tie" {
  plane = noise.gradient<2>()
  uneven = plane.stretched_axes([4.4, 4.400001])
  expect gives(uneven.repeating(33).field(42), [10.0, 20.0], 0.021263)
  expect gives(plane.stretched(4.4).repeating(33).field(42), [10.0, 20.0], -0.133518)
  expect gives(uneven.turned(90.0).repeating(33).field(42), [-20.0, 10.0], 0.021263)
}

test "cellular noise rounds a tie up" {
  (width, expected) = each((4.4, 0.006802), (4.125, 0.006802), (4.400001, 0.296229))
  pits = noise.cellular<1>(:nearest).stretched(width)
  expect gives(pits.repeating(33).field(42), [10.0], expected)
}

// The rest compare the counts in a plan with whole-number arithmetic.

type Fraction = (Int, Int)

const gradient: Step<1> = :basic(:gradient)

fn repeat(period: Int, take inner: Step<1>) -> Step<1> { :repeat([period], inner) }

// The axis of a recipe's last noise, which is in the last layer of any octaves.
fn last_axis(step: Step<1>) -> Axis { last_axis_of(plan_of(step, Frame.new<1>(1))) }

fn last_axis_of(plan: Plan<1>) -> Axis {
  match plan {
    :basic(noise) => noise.lattice.axes[0]
    :join(:add, _, last) | :join(:multiply, last, _) => last_axis_of(last)
    else => panic("these recipes have no other steps")
  }
}

// Says whether the last noise is in a `tile` that goes this many times into a `period`.
fn has_copies(step: Step<1>, period: Int, tile: Int, copies: F64) -> Bool {
  axis = last_axis(step)
  axis.cells == tile and axis.frequency == 1.0 / (F64(period) / copies / F64(tile))
}

fn times(a: Fraction, b: Fraction) -> Fraction {
  (top, bottom) = (a.0 * b.0, a.1 * b.1)
  (top / top.gcd(bottom), bottom / top.gcd(bottom))
}

fn any_fraction(edit rng: random.Rng) -> Fraction {
  bottom = [1, 3, 10, 100, 1 + rng.below(1000)][rng.below(5)]
  (1 + bottom / 4 + rng.below(3 * bottom), bottom)
}

// A step whose last layer is `size` times as wide as the step that it was made from. `rounded` is
// what floats make of that.
data Resized { step: Step<1>, size: Fraction, rounded: F64 }

// Takes up to three stretches, or if `can_layer`, octaves too. Their last layer is the finest, so
// that no other has too many cells to be accepted.
fn resized(edit rng: random.Rng, take inner: Step<1>, can_layer: Bool) -> Resized {
  var step = inner, size = (1, 1), sizes = List<F64>()
  for _ in 0..rng.below(4) {
    (top, bottom) = any_fraction(edit rng)
    factor = F64(top) / F64(bottom)
    if can_layer and bottom <= top <= 100 and rng.below(2) == 0 {
      count = 2 + rng.below(2)
      step = :octaves(Octaves { count, gain: 0.5, lacunarity: factor }, step)
      for _ in 1..count { size = times(size, (bottom, top)) }
      sizes.push(if count == 2 { 1.0 / factor } else { 1.0 / factor / factor })
    } else {
      step = :stretch([factor], step)
      size = times(size, (top, bottom))
      sizes.push(factor)
    }
  }

  var rounded = 1.0
  for _, each_size in reverse sizes { rounded *= each_size }
  Resized { step, size, rounded }
}

// A period of any size that a `length` goes into a whole number of times and a half, and that count
// rounded up. It's none if there's no such period, or the count would be too large.
fn any_tie(edit rng: random.Rng, length: Fraction) -> (Period, Int)? {
  if length.0 % 2 == 1 { return none }
  most = min((1 << 53) / (length.0 / 2), (1 << 54) / length.1)
  odd = rng.below(1 + (most >> [0, rng.below(55)][rng.below(2)])) | 1
  if odd > most or odd * length.1 == 1 { return none }
  (try Period.of(length.0 / 2 * odd), (odd * length.1 + 1) / 2)
}

// A period near this one that isn't a tie for a `length`.
fn near_miss(edit rng: random.Rng, period: Period, length: Fraction) -> Period? {
  other = try Period.of(period + rng.below(5) - 2)
  if i128(2 * other) * length.1 % (2 * length.0) == length.0 { none } else { other }
}

test "a tie of cells is rounded up, and any other count is what floats give" (seed: Int) {
  var rng = random.new(seed), ties = 0
  for _ in 0..200 {
    Resized { step, size, rounded } = resized(edit rng, gradient, can_layer: true)
    (period, cells) = any_tie(edit rng, size) else continue
    expect last_axis(repeat(period, step)).cells == cells
    ties += 1

    other = near_miss(edit rng, period, size) else continue
    nearest = max(1.0, (F64(other) / rounded).round()).to_int(1, 1 << 53) else continue
    expect last_axis(repeat(other, step)).cells == nearest
  }

  expect ties > 10
}

test "a tie of an inner repeat's copies is rounded up, and no near miss is" (seed: Int) {
  var rng = random.new(seed), ties = 0
  for _ in 0..200 {
    tile = 1 + rng.below(1 << rng.below(26))
    Resized { step, size, rounded } = resized(edit rng, repeat(tile, gradient), can_layer: false)
    length = times(size, (tile, 1))
    (period, copies) = any_tie(edit rng, length) else continue
    expect has_copies(repeat(period, step), period, tile, F64(copies))
    ties += 1

    other = near_miss(edit rng, period, length) else continue
    nearest = F64(other) / (F64(tile) * rounded)
    if nearest > 1.1 {
      expect has_copies(repeat(other, step), other, tile, nearest.round())
    }
  }

  expect ties > 10
}

test "a tie of the copies in a finer layer is rounded up, whatever the period" (seed: Int) {
  var rng = random.new(seed)
  for _ in 0..200 {
    (top, bottom) = any_fraction(edit rng)
    octaves = Octaves { count: 2 + rng.below(2), gain: 0.5, lacunarity: F64(top) / F64(bottom) }
    size = if octaves.count == 2 { (bottom, top) } else { (bottom * bottom, top * top) }

    // The two tiles' common period is `multiple` of the shorter.
    (multiple, copies) = any_tie(edit rng, times(size, (1, 1))) else continue
    tile = 1 + rng.below(1 + (((1 << 53) / multiple - 1) >> rng.below(54)))
    tiles = Step<1>.join(:add, repeat(multiple * tile, gradient), repeat(tile, gradient))
    expect has_copies(:octaves(octaves, tiles), multiple * tile, tile, F64(copies))
  }
}

test "a very long tile that just misses a tie isn't rounded up" (seed: Int) {
  var rng = random.new(seed)
  half = 50 * ((1 << 44) + rng.below(1 << 44))
  tile = Step<1>.stretch([1.1], repeat(2 * half, gradient))
  period = half / 10 * 33
  expect has_copies(repeat(period, tile), period, 2 * half, 2.0)
  expect has_copies(repeat(period - 4, tile), period - 4, 2 * half, 1.0)
}

// Stretches by a factor that isn't exact, and then by what makes that up to `size`.
fn roughly(edit rng: random.Rng, size: F64, take inner: Step<1>) -> Step<1> {
  first = 0.5 + rng.float()
  :stretch([size / first], :stretch([first], inner))
}

test "after a factor that isn't exact, a count that's nearly a tie is one, up to a limit" (
  seed: Int,
) {
  var rng = random.new(seed)
  for below in [1 + rng.below(1 << rng.below(27)), 99_999_999, 100_000_000, 1 << 30] {
    half = 1 + rng.below(1000)
    (size, period) = (F64(2 * half), half * (2 * below + 1))
    expected = if below < 100_000_000 { below + 1 } else { below }
    just_over = roughly(edit rng, size * (1.0 + 5e-15), gradient)
    expect last_axis(repeat(period, just_over)).cells == expected
    well_over = roughly(edit rng, size * (1.0 + 2e-14), gradient)
    expect last_axis(repeat(period, well_over)).cells == below

    tile = roughly(edit rng, 1.0 + 5e-15, repeat(2 * half, gradient))
    expect has_copies(repeat(period, tile), period, 2 * half, F64(expected))
  }
}

test "a very large tie is still known after an extreme power of two is undone" {
  (power, odd) = (each(-900, -70, 70, 900), (1 << 40) + 1 + 2 * each(0..20) * 99_991_234_567)
  far = Step<1>.stretch([1.0.ldexp(power)], :stretch([4.4], gradient))
  back = Step<1>.stretch([1.0.ldexp(-power)], far)
  expect last_axis(repeat(11 * odd, back)).cells == (5 * odd + 1) / 2
}

// 11^18 is past 2^53, where a period would be lost, but under 2^63.
test "a very large tie is still known after stretches that would lose a period" {
  odd = (1 << 40) + 1 + 2 * each(0..20) * 99_991_234_567
  var step = Step<1>.stretch([4.4], gradient)
  for factor in [1.1, 10.0 / 11.0] {
    for _ in 0..18 { step = :stretch([factor], step) }
  }

  expect last_axis(repeat(11 * odd, step)).cells == (5 * odd + 1) / 2
}
