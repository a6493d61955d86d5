#!/bin/sh
# Runs the README's examples in a new program that has added the package. The first has to print
# just what the README says. The one that loads JSON also runs on other spellings of its notes.
set -e

package=$(cd "$(dirname "$0")/.." && pwd)
user=$(mktemp -d)
trap 'rm -rf "$user"' EXIT
cd "$user"
stet new . tool empty > /dev/null
stet add "$package" music/crabcanon > /dev/null

# Prints the README's block in this language, from the section with this title.
block() {
  awk -v title="## $1" -v fence='```'"$2" '
    /^## / { is_in_section = ($0 == title) }
    /^```/ { is_in_block = ($0 == fence); next }
    is_in_section && is_in_block { print; is_found = 1 }
    END { if (!is_found) { print "the README has no " fence " in " title > "/dev/stderr"; exit 1 } }
  ' "$package/README.md"
}

block 'Playing a tune' stet > src/main.stet
block 'Playing a tune' text > expected.txt
stet run src/main.stet > printed.txt
diff expected.txt printed.txt

example=$(block 'Loading JSON' stet)

# Edits the example with a sed command, and checks its exit code and all that it prints.
expect_run() {
  printf '%s\n' "$example" | sed "$1" > src/main.stet
  stet build src/main.stet -o example > build.log 2>&1 || { cat build.log; exit 1; }
  code=0
  printed=$(./example 2>&1) || code=$?
  [ "$code: $printed" = "$2" ] || { echo "'$1' should give $2, not $code: $printed"; exit 1; }
}

loaded='0: 0 is C4:2
1 is rest:1'

expect_run '' "$loaded"
expect_run 's/{"ticks":1}/{"pitch":null,"ticks":1}/' "$loaded"

refused='1: error: "[0][0]": line 1:'
expect_run 's/"pitch":60/"Pitch":60/' "$refused Pitch isn't allowed here. Did you mean pitch?"
expect_run 's/"pitch":60/"note":60/' "$refused the name at column 4 isn't allowed here"
