#!/bin/sh
# Follows README.md as a new user would, and releases programs that add the package.
set -eu

package=$PWD
work=$(mktemp -d)
trap 'rm -rf "$work"' EXIT

# A user's machine has none of the proofs that were found for the package by itself.
export STET_CACHE="$work/cache"

# Prints README.md's code block in this language with this number, counting from 1.
block() {
  awk -v opening="\`\`\`$1" -v number="$2" '
    /^```/ { is_wanted = $0 == opening && ++seen == number; next }
    is_wanted
  ' "$package/README.md"
}

# Runs README.md's commands in the empty folder $work/NAME, and releases the source on standard
# input there as out/program.
release() {
  source=$(cat)
  mkdir "$work/$1"
  cd "$work/$1"
  eval "$(block sh 1 | sed 's/PACKAGE/"$package"/')"
  printf '%s\n' "$source" > src/main.stet
  stet release -o out/program
}

block stet 1 | release example
wash="wash before order 3: peanut is at 500, and order 3 tolerates 2 (main source: order 1)"
test "$(cd "$work/example" && stet run)" = "$wash"
test "$("$work/example/out/program")" = "$wash"

block stet 2 | release setups
test "$("$work/setups/out/program")" = "fit narrow before the narrow job, for 6
fit medium before the medium job, for 5"

test "$(stet run demo/main.stet | tail -n 1)" = 'Total: $170'
sed 's|^import changeover|import local/changeover|' demo/main.stet | release demo
test "$("$work/demo/out/program" | tail -n 1)" = 'Total: $170'
