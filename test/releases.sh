#!/bin/sh
# Releases new programs that add the package, as a user would.
set -eu

package=$PWD
work=$(mktemp -d)
trap 'rm -rf "$work"' EXIT

# A user's machine has none of the proofs that were found for the package by itself.
export STET_CACHE="$work/cache"

# Releases the source on standard input as $work/NAME/out/program.
release() {
  source=$(cat)
  stet new "$work/$1" tool empty
  cd "$work/$1"
  stet add "$package" local/changeover
  printf '%s\n' "$source" > src/main.stet
  stet release -o out/program
}

awk '/^```/ { if (inside) exit; inside = 1; next } inside' README.md | release example
test "$("$work/example/out/program")" = \
  "wash before order 3: peanut is at 500, and order 3 tolerates 2 (main source: order 1)"

sed 's|^import changeover|import local/changeover|' demo/main.stet | release demo
test "$("$work/demo/out/program" | tail -n 1)" = 'Total: $170'
