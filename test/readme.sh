#!/bin/sh
# The first example in README.md prints what's shown below it.
set -eu
mkdir -p tmp
trap 'rm -f tmp/readme.stet tmp/readme.txt' EXIT

first_block() {
  awk -v fence='```'"$1" 'inside && /^```/ { exit } inside; $0 == fence { inside = 1 }' README.md
}

# Inside this project, the package goes by its own name.
first_block stet | sed 's|^import me/noise|import noise|' >tmp/readme.stet
stet run tmp/readme.stet >tmp/readme.txt
first_block text | diff - tmp/readme.txt
