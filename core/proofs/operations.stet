// Why the bounds of each operation hold.
part of operations

proof fn product_is_between(xs: Interval, x: F64, factor: F64) {
  require xs.encloses(x), -1e50 <= factor <= 1e50
  claim min(xs.low * factor, xs.high * factor)
    <= x * factor
    <= max(xs.low * factor, xs.high * factor)
  claim min(factor * xs.low, factor * xs.high)
    <= factor * x
    <= max(factor * xs.low, factor * xs.high)

  cases factor >= 0.0
}

pub proof fn join_bounds_hold(join: Join, xs: Interval, x: F64, ys: Interval, y: F64) {
  require xs.encloses(x), ys.encloses(y)
  claim if join.bounds(xs, ys) returns bounds { bounds.encloses(join.value(x, y)) }

  if join is :multiply {
    product_is_between(xs, x, y)
    product_is_between(ys, y, xs.low)
    product_is_between(ys, y, xs.high)
  }
}

proof fn zigzag_over_holds(fractions: Interval, fraction: F64) {
  require fractions.has(fraction), fractions.is_fractions()
  claim zigzag_over(fractions).encloses(zigzag_at(fraction))
  claim -1.0 <= zigzag_at(fraction) <= 1.0

  prove -2.0
    <= fractions.low * 4.0 - 2.0
    <= fraction * 4.0 - 2.0
    <= fractions.high * 4.0 - 2.0
    <= 2.0
}

pub proof fn fold_bounds_hold(fold: Fold, xs: Interval, x: F64) {
  require xs.encloses(x)
  claim if fold.bounds(xs) returns bounds { bounds.encloses(fold.value(x)) }

  if fold is :zigzag {
    turns = Interval { low: zigzag_turns(xs.low), high: zigzag_turns(xs.high) }
    fraction = fraction_of(zigzag_turns(x))
    lattice.fraction_is_in_range(zigzag_turns(x))
    lattice.split_covers(turns, zigzag_turns(x))
    if split(turns) is some(pieces) {
      if pieces.first.fractions.has(fraction) and pieces.first.fractions.is_fractions() {
        zigzag_over_holds(pieces.first.fractions, fraction)
      } else if pieces.second is some(second) {
        zigzag_over_holds(second.fractions, fraction)
      }
    }
  }
}
