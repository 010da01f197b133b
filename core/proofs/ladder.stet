// Why a ladder's bounds hold, given that those of its rungs do.
part of ladder

spec fn covers(outer: Interval, inner: Interval) -> Bool {
  outer.low <= inner.low and inner.high <= outer.high
}

// The search puts `x` on the right side of every gap.
proof fn rungs_are_right(ladder: Ladder, x: F64, i: Int) {
  require x == x

  spec found = ladder.rungs(x)
  claim if 0 <= i < ladder.gaps.size {
    (i < found.0) == (ladder.gaps[i].to <= x) and (i < found.1) == (ladder.gaps[i].from < x)
  }

  prove every each in ladder.gaps { each.from < each.to }
}

// Which rungs count in gap `i`, at its ends, and beyond them if there's no other gap on that side.
pub proof fn rungs_near_gap(ladder: Ladder, x: F64, i: Int) {
  require x == x, 0 <= i < ladder.gaps.size

  spec from = ladder.gaps[i].from
  spec to = ladder.gaps[i].to
  claim if from < x < to { ladder.rungs(x) == (i, i + 1) }
  claim if x == from or (x < from and i == 0) { ladder.rungs(x) == (i, i) }
  claim if x == to or (x > to and i == ladder.gaps.size - 1) { ladder.rungs(x) == (i + 1, i + 1) }

  rungs_are_right(ladder, x, i - 1)
}

proof fn rungs_rise(ladder: Ladder, x: F64, y: F64) {
  require x <= y
  claim ladder.rungs(x).0 <= ladder.rungs(y).0 and ladder.rungs(x).1 <= ladder.rungs(y).1

  (below, above) = ladder.rungs(y)
  rungs_are_right(ladder, x, below)
}

pub proof fn reach_holds(ladder: Ladder, xs: Interval, x: F64) {
  require xs.has(x)
  claim ladder.reach(xs).0 <= ladder.rungs(x).0 and ladder.rungs(x).1 <= ladder.reach(xs).1

  rungs_rise(ladder, xs.low, x)

  // The same goes for the upper end.
  rungs_rise(ladder, x, xs.high)
}

// `a` and `b` are the values of the rungs that count at `x`.
pub proof fn bounds_hold(
  ladder: Ladder,
  xs: Interval,
  x: F64,
  reached: [Interval],
  a: F64,
  b: F64,
) {
  spec first = ladder.reach(xs).0
  spec last = ladder.reach(xs).1
  spec below = ladder.rungs(x).0
  spec above = ladder.rungs(x).1

  require xs.encloses(x), first <= below, above <= last, reached.size == last - first + 1
  require reached[below - first].encloses(a), reached[above - first].encloses(b)

  // Every list that code can hold meets this. Stet infers it here, but not in a user's program.
  require reached.size <= Size.max_items()

  claim if ladder.bounds(xs, first, reached) returns bounds {
    bounds.encloses(if below == above { a } else { ladder.gaps[below].value(a, b, x) })
  }

  if first < last {
    rungs_are_right(ladder, x, first)
    rungs_are_right(ladder, x, last - 1)
    if below < above {
      gap.never_overshoots(ladder.gaps[below], a, b, x)
      gap.bounds_hold(
        ladder.gaps[below],
        reached[below - first],
        a,
        reached[above - first],
        b,
        xs,
        x,
      )
    }
  }
}
