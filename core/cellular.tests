import random

// Measures to the point of every cell within three of the spot's, and sorts the distances.
fn plain_distances<n>(lattice: Lattice<n>, spot: Spot<n>) -> List<F64> {
  var distances = List<F64>()
  for number in 0..7.pow(n) {
    var steps = [0; n], sum = lattice.key, square = 0.0
    for axis in 0..n {
      steps[axis] = number / 7.pow(axis) % 7 - 3
      sum = sum +% lattice.term(axis, spot.cell[axis] + steps[axis])
    }

    for axis in 0..n {
      place = F64((hash.mix(sum) >> (16 * axis)) % 65536) / 65536.0
      square += (F64(steps[axis]) + place - spot.fraction[axis]).powi(2)
    }

    distances.push(square.sqrt())
  }

  distances.sorted()
}

fn check_against_plain<n>(count: Int) {
  var rng = random.new(n)
  for seed in 0..count {
    lattice = new_lattice(Frame.new<n>(seed))
    var spot = Spot { cell: [0; n], fraction: [0.0; n] }
    for axis in 0..n {
      spot.cell[axis] = rng.below(100) - 50

      // A far cell is most likely to matter at an edge.
      spot.fraction[axis] = [0.0, 1.0, rng.float(), rng.float()][rng.below(4)]
    }

    distances = plain_distances(lattice, spot)
    expect value(lattice, :nearest, spot) == distances[0]
    expect value(lattice, :second, spot) == distances[1]
    expect value(lattice, :border, spot) == distances[1] - distances[0]
  }
}

test "the search finds the same two points as measuring to all of them" {
  check_against_plain<1>(2000)
  check_against_plain<2>(2000)
  check_against_plain<3>(400)
  check_against_plain<4>(60)
}

test "the slope at a point itself is 0, and not NaN" {
  lattice = new_lattice(Frame.new<1>(0))
  point = F64(hash.mix(lattice.key) % 65536) / 65536.0
  expect sample(lattice, :nearest, Spot { cell: [0], fraction: [point] }, [[1.0]])
    == Sample { value: 0.0, slope: [0.0] }
}
