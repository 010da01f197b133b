import random

// Adds up each corner's ramp, weighted by how near the corner is.
fn plain_value<n>(lattice: Lattice<n>, spot: Spot<n>) -> F64 {
  var total = 0.0
  for corner in 0..1 << n {
    var sum = lattice.key, weight = 1.0, height = 0.0
    for axis in 0..n {
      sum = sum +% lattice.term(axis, spot.cell[axis] + ((corner >> axis) & 1))
    }

    for axis in 0..n {
      offset = spot.fraction[axis] - F64((corner >> axis) & 1)
      t = 1.0 - offset.abs()
      weight *= 6.0 * t.powi(5) - 15.0 * t.powi(4) + 10.0 * t.powi(3)
      height += direction<n>(sum)[axis] * offset
    }

    total += weight * height
  }

  total * 2.0 / F64(n).sqrt()
}

fn check_against_plain<n>(seed: Int) {
  var rng = random.new(seed), spot = Spot { cell: [0; n], fraction: [0.0; n] }
  for axis in 0..n {
    (spot.cell[axis], spot.fraction[axis]) = (rng.below(100) - 50, rng.float())
  }

  lattice = new_lattice(Frame.new<n>(seed))
  expect (value(lattice, spot) - plain_value(lattice, spot)).abs() < 1e-13
}

test "the nested blend equals a weighted sum of the corners, with nothing clamped away" (
  seed: Int,
) {
  check_against_plain<1>(seed)
  check_against_plain<2>(seed)
  check_against_plain<3>(seed)
  check_against_plain<4>(seed)
}

test "directions have length 1, and favor no axis" {
  dimensions = each(2..5)
  all = directions[dimensions - 1]
  expect all.all(toward => (toward.sum(x => x * x) - 1.0).abs() < 1e-15)
  for axis in 0..dimensions {
    share = all.sum(toward => toward[axis] * toward[axis]) / 256.0
    expect (share - 1.0 / F64(dimensions)).abs() < 0.06
  }
}
