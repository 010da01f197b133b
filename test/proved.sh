#!/bin/sh
# Generic code is only proved at the sizes that a program builds it at, and `stet prove` passes even
# if that's none. This checks that proved.stet leaves out no claim, no step and no dimension.
set -eu
report=$(stet prove proved.stet -v 2>&1) || { echo "$report"; exit 1; }

if echo "$report" | grep "^Not proved, since"; then exit 1; fi

for file in noise.stet laws.stet; do
  # The claims on functions, which are all but the one on the type Field.
  lines=$(awk '/^(pub )?type / { on_type = 1 } /^[a-z ]*fn / { on_type = 0 }
    /^  claim / && !on_type { print NR }' "$file")
  test -n "$lines"

  # There's no turn in one dimension.
  turn_lines=$(awk '/^[a-z ]*fn / { in_turn = /Recipe\.turned</ }
    /^  claim / && in_turn { print NR }' "$file")

  for line in $lines; do
    sizes='<1>.*<2>.*<3>.*<4>'
    if echo "$turn_lines" | grep -qx "$line"; then sizes='<2>.*<3>.*<4>'; fi
    echo "$report" | grep -q "^$file:$line: proved (for these instances: .*$sizes" ||
      { echo "$file:$line isn't proved in all of its dimensions"; exit 1; }
  done
done
