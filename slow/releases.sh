#!/bin/sh
# Releases programs that use little of the package and all of it, each as test/release.sh does. Run
# it from the project's top after a change to a claim or a proof. It takes about five minutes.
set -eu
programs=$(mktemp -d)
trap 'rm -rf "$programs"' EXIT

awk -v to="$programs" '/^```/ { file = /stet/ ? to "/readme" ++count ".stet" : ""; next }
  file { print >file }' README.md
test -s "$programs/readme1.stet"

cat >"$programs/no_field.stet" <<'END'
import me/noise

fn main() { Console.print("{noise.gradient<3>() == noise.cellular<3>()}") }
END

cat >"$programs/every_step.stet" <<'END'
import me/noise { Band, Recipe }

fn every_step<n>() -> Recipe<n> {
  require 1 <= n <= 4

  hills = noise.gradient<n>()
  sum = hills.plus(noise.cellular<n>(:second)).minus(noise.cellular<n>(:border)).times(hills)
  limited = sum.min(hills).max(noise.constant<n>(0.0)).scaled(2.0).raised(1.0).clamped(0.0, 9.0)
  folded = limited.abs().ridged().zigzag().reseeded(1).octaves(2)
  moved = folded.stretched(2.0).stretched_axes([2.0; n]).shifted([1.0; n])
  turned = if n > 1 { moved.turned(90.0) } else { moved }
  warped = turned.warped(hills, 1.0).warped_axes([hills; n])
  curved = warped.curved([(0.0, 0.0), (1.0, 1.0)], :smooth)
  bands = [Band { low: 0.0, high: 0.0, recipe: hills }, Band { low: 1.0, high: 1.0, recipe: sum }]
  curved.blended(bands).repeating(8).repeating_axes([none; n]).plus(noise.coordinate<n>(0))
}

fn ask<n>() {
  require 1 <= n <= 4

  field = every_step<n>().field(42)
  (low, high) = ([0.5; n], [0.6; n])
  Console.print("{field.value(low)} {field.sample(low).slope[0]} {field.period(0) is none}")
  Console.print("{field.range} {field.bounds(low, high)} {field.side(low, high, 0.0)}")
}

fn main() {
  ask<1>()
  ask<2>()
  ask<3>()
  ask<4>()
}
END

# A release proves the package's claims that the program's own rest on.
cat >"$programs/claims.stet" <<'END'
must only panic explicitly

import me/noise { Field }

fn is_dry(ground: Field<2>, low: [F64; 2], high: [F64; 2]) -> Bool {
  require noise.is_box(low, high)
  claim every at: [F64; 2] {
    if result and noise.is_inside(at, low, high) and ground.value(at) returns y { y > 0.0 }
  }

  ground.side(low, high, 0.0) == :above
}

fn tile(at: [F64; 2]) -> Field<2> {
  require noise.is_position(at)
  claim if succeeds { result.period(0) == 8 }

  hills = noise.gradient<2>()
  proof noise.repeating_is_exact(hills, 8, 42, at, at)
  proof noise.repeating_axes_is_exact(hills, [8, none], 42, at, at)
  hills.repeating(8).clamped(0.0, 0.5).abs().field(42)
}

// A user can meet this law's `require` by `period` alone.
fn edges(ground: Field<2>) -> (F64, F64) {
  require ground.period(0) == 8
  claim identical(result.0, result.1)

  proof noise.repeats_exactly(ground, [0.0, 0.5], [8.0, 0.5])
  (ground.value([0.0, 0.5]), ground.value([8.0, 0.5]))
}

fn main() {
  ground = tile([0.5, 0.5])
  Console.print("{is_dry(ground, [0.5, 0.5], [0.6, 0.6])} {edges(ground)}")
}
END

failed=0
for program in "$programs"/*.stet; do
  echo "${program##*/}:"
  test/release.sh "$program" || failed=1
done

exit $failed
