#!/bin/sh
# A bad argument is the caller's error, which `stet check` reports at the caller's own line.
set -eu
mkdir -p tmp
trap 'rm -f tmp/misuse.stet' EXIT

dimensions=2

check() {
  printf 'import noise\n\nfn main() { _ = noise.gradient<%s>().%s }\n' "$dimensions" "$1" \
    >tmp/misuse.stet
  stet check tmp/misuse.stet 2>&1
}

# Takes a good call, and then the same call with a bad argument.
expect_refused() {
  report=$(check "$1") || { echo "$1 was refused: $report"; exit 1; }
  check "$2" | grep -q '^tmp/misuse.stet:3:[0-9]*: error' || { echo "$2 was accepted"; exit 1; }
}

expect_refused 'repeating(1)' 'repeating(0)'
expect_refused 'repeating_axes([1, none])' 'repeating_axes([0, none])'
expect_refused 'repeating_axes([none, 8])' 'repeating_axes([none, -8])'
expect_refused 'repeating_axes([8, 9007199254740992])' 'repeating_axes([8, 9007199254740993])'
expect_refused 'stretched(0.5)' 'stretched(0.0)'
expect_refused 'octaves(1)' 'octaves(0)'

# A list is tested as the program runs. A good one draws no warning, and a bad one panics at the
# caller's line.
expect_accepted() {
  report=$(check "$1") || { echo "$1 was refused: $report"; exit 1; }
  if echo "$report" | grep ': warning'; then exit 1; fi
  stet run tmp/misuse.stet
}

# Takes a call, and the kind of guard that it fails if that isn't a `require`.
expect_panic() {
  check "$1" >/dev/null
  stet run tmp/misuse.stet 2>&1 | grep -q "^stopped: ${2:-Requires} at tmp/misuse.stet:3 " ||
    { echo "$1 didn't panic at its caller"; exit 1; }
}

band() { echo "noise.Band { low: $1, high: $2, recipe: noise.gradient<2>() }"; }

expect_accepted 'curved([(0.0, 1.0), (1.0, 2.0)])'
expect_panic 'curved([(0.0, 1.0)])'
expect_panic 'curved([(0.0, 1.0), (0.0, 2.0)])'
expect_panic 'curved([(0.0, 1.0), (1.0, F64.nan())])'
expect_accepted "blended([$(band 0.0 1.0), $(band 2.0 3.0)])"
expect_panic "blended([$(band 0.0 1.0)])"
expect_panic "blended([$(band 0.0 1.0), $(band 1.0 2.0)])"
expect_panic "blended([$(band 1.0 0.0), $(band 2.0 3.0)])"

expect_accepted 'clamped(0.0, F64.infinity())'
expect_panic 'clamped(0.0, F64.nan())'
expect_panic 'clamped(F64.nan(), 0.0)'

expect_accepted 'turned(-1e300, 1, 0)'
expect_panic 'turned(F64.nan())' Where
expect_panic 'turned(F64.infinity())' Where
expect_refused 'turned(30.0, 0, 1)' 'turned(30.0, 1, 1)'
expect_refused 'turned(30.0, 1, 0)' 'turned(30.0, -1, 0)'
expect_refused 'turned(30.0)' 'turned(30.0, 0, 2)'

dimensions=1
expect_refused 'abs()' 'turned(30.0)'
expect_refused 'abs()' 'turned(0.0, 0, 0)'
