#!/bin/sh
# Runs the README's example of loading JSON in a new program that has added the package, first as
# it's shown, and then on other spellings of its notes.
set -e

package=$(cd "$(dirname "$0")/.." && pwd)
user=$(mktemp -d)
trap 'rm -rf "$user"' EXIT
cd "$user"
stet new . tool empty > /dev/null
stet add "$package" music/crabcanon > /dev/null

example=$(awk '
  /^## / { is_in_section = ($0 == "## Loading JSON") }
  /^```/ { is_in_code = !is_in_code; next }
  is_in_section && is_in_code
' "$package/README.md")
[ -n "$example" ] || { echo "the README has no example of loading JSON"; exit 1; }

# Edits the example with a sed command, and checks its exit code and all that it prints.
expect_run() {
  printf '%s\n' "$example" | sed "$1" > src/main.stet
  stet build src/main.stet -o example > build.log 2>&1 || { cat build.log; exit 1; }
  code=0
  printed=$(./example 2>&1) || code=$?
  [ "$code: $printed" = "$2" ] || { echo "'$1' should give $2, not $code: $printed"; exit 1; }
}

loaded='0: 0 is C4:2
1 is rest:1'

expect_run '' "$loaded"
expect_run 's/{"ticks":1}/{"pitch":null,"ticks":1}/' "$loaded"

refused='1: error: "[0][0]": line 1:'
expect_run 's/"pitch":60/"Pitch":60/' "$refused Pitch isn't allowed here. Did you mean pitch?"
expect_run 's/"pitch":60/"note":60/' "$refused the name at column 4 isn't allowed here"
