#!/bin/sh
# Releases new programs that add the package, as a user would.
set -eu

package=$PWD
work=$(mktemp -d)
trap 'rm -rf "$work"' EXIT

# A user's machine has none of the proofs that were found for the package by itself.
export STET_CACHE="$work/cache"

# Releases the source on standard input as $work/NAME/out/program.
release() {
  source=$(cat)
  stet new "$work/$1" tool empty
  cd "$work/$1"
  stet add "$package" local/changeover
  printf '%s\n' "$source" > src/main.stet
  stet release -o out/program
}

# Prints README.md's example with this number, counting from 1.
example() { awk -v number="$1" '/^```/ { fences++; next } fences == number * 2 - 1' README.md; }

example 1 | release example
test "$("$work/example/out/program")" = \
  "wash before order 3: peanut is at 500, and order 3 tolerates 2 (main source: order 1)"

example 2 | release setups
test "$("$work/setups/out/program")" = "fit narrow before the narrow job, for 6
fit medium before the medium job, for 5"

sed 's|^import changeover|import local/changeover|' demo/main.stet | release demo
test "$("$work/demo/out/program" | tail -n 1)" = 'Total: $170'
