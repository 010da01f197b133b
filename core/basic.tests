import random
import ../tests/helpers { deviation }
import ./hash
import ./lattice { Axis }

const kinds: [Kind; 4] = [:gradient, :cellular(:nearest), :cellular(:second), :cellular(:border)]

// Tries a box at its corners, on its faces and inside. Returns the width of its bounds, and of the
// values that were seen.
fn try_box<n>(edit rng: random.Rng, kind: Kind, width: F64) -> (F64, F64) {
  basic = Basic.new(kind, Frame.new<n>(rng.below(1000)))
  var box = [Interval { low: 0.0, high: 0.0 }; n]
  for axis in 0..n {
    low = 20.0 * rng.float() - 10.0
    box[axis] = Interval { low, high: low + width }
  }

  bounds = basic.bounds(box)
  var lowest = F64.infinity(), highest = -F64.infinity()
  for _ in 0..40 {
    var at = [0.0; n]
    for axis in 0..n {
      at[axis] = box[axis].low + width * [0.0, 1.0, rng.float()][rng.below(3)]
    }

    value = basic.value(at)
    expect bounds.has(value)
    (lowest, highest) = (min(lowest, value), max(highest, value))
  }

  (bounds.high - bounds.low, highest - lowest)
}

test "bounds hold every value in a box" (seed: Int) {
  var rng = random.new(seed)
  kind = kinds[rng.below(4)]
  width = [0.0, 1e-15, 1e-3, 0.1, 0.5, 1.0, 1.9, 10.0][rng.below(8)]
  _ = try_box<1>(edit rng, kind, width)
  _ = try_box<2>(edit rng, kind, width)
  _ = try_box<3>(edit rng, kind, width)
  _ = try_box<4>(edit rng, kind, width)
}

test "on average, a small box's bounds are under three times as wide as its values" {
  kind = each(kinds)
  width = each(0.001, 0.1)
  var rng = random.new(1), bounded = 0.0, seen = 0.0
  for _ in 0..100 {
    (bounds_width, values_width) = try_box<3>(edit rng, kind, width)
    bounded += bounds_width
    seen += values_width
  }

  expect bounded < 3.0 * seen
}

// The values at a thousand whole-number positions.
fn whole_number_values<n>(basic: Basic<n>) -> List<F64> {
  var rng = random.new(1)
  List.filled_by(1000, _ => {
    var at = [0.0; n]
    for axis in 0..n { at[axis] = F64(rng.below(100_000)) }
    basic.value(at)
  })
}

fn check_offsets_are_kept<n>(kind: Kind, seed: Int) {
  planned = Basic.new(kind, Frame.new<n>(seed))
  var seeded = copy planned
  for axis in 0..n {
    offset = hash.to_fraction(hash.derive(planned.lattice.key, :offset, axis))
    seeded.lattice.axes[axis] = Axis { frequency: 1.0, offset }
  }

  if planned != seeded {
    expect kind is :gradient and deviation(whole_number_values(seeded)) < 0.2
  }
}

test "a lattice is where its seed puts it, unless that leaves gradient noise under 0.2" (
  seed: Int,
) {
  var rng = random.new(seed)
  for _ in 0..10 {
    kind = [:gradient, kinds[rng.below(4)]][rng.below(2)]
    check_offsets_are_kept<1>(kind, rng.below(1 << 40))
    check_offsets_are_kept<2>(kind, rng.below(1 << 40))
    check_offsets_are_kept<3>(kind, rng.below(1 << 40))
    check_offsets_are_kept<4>(kind, rng.below(1 << 40))
  }
}
