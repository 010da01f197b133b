#!/bin/sh
# A user's program proves the package's claims afresh, and doesn't get the proofs in proofs/. So
# this adds the package to a new tool as README.md says, and proves and releases that with an empty
# cache. Given a file, it does so for that program, and prints what the release prints.
set -eu
package=$PWD
work=$(mktemp -d)
trap 'rm -rf "$work"' EXIT
export STET_CACHE="$work/cache"

quietly() { "$@" >"$work/log" 2>&1 || { cat "$work/log" >&2; exit 1; }; }

# Reads the program from standard input.
release_and_run() {
  quietly stet new "$work/app" tool empty </dev/null
  cd "$work/app"
  cat >src/main.stet
  quietly stet add "$package" me/noise
  quietly stet prove
  quietly stet release
  out/main
}

if [ $# -gt 0 ]; then
  release_and_run <"$1"
  exit
fi

release_and_run >"$work/printed" <<'END'
import me/noise

fn main() {
  Console.print("{noise.gradient<2>().field(42).value([0.5, 0.5])}")
}
END

echo 0.3310711465244358 | diff - "$work/printed"
