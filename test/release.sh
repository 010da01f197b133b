#!/bin/sh
# A user's program proves the package's claims afresh, and doesn't get the proofs in proofs/. So
# this adds the package to a new tool as README.md says, and releases that with an empty cache.
set -eu
package=$PWD
work=$(mktemp -d)
trap 'rm -rf "$work"' EXIT
export STET_CACHE="$work/cache"

quietly() { "$@" >"$work/log" 2>&1 || { cat "$work/log"; exit 1; }; }

quietly stet new "$work/app" tool empty
cd "$work/app"
quietly stet add "$package" me/noise
cat >src/main.stet <<'END'
import me/noise

fn main() {
  Console.print("{noise.gradient<2>().field(42).value([0.5, 0.5])}")
}
END

quietly stet release
printed=$(out/main)
test "$printed" = 0.3310711465244358 || { echo "the released program printed $printed"; exit 1; }
