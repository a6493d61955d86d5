#!/bin/sh
# Adds the package to a new program that says `must not panic`, and proves that program.
#
# A user's proof can fail where the package's own passes, so the gate can't see this. It takes about
# two minutes. Run it with `sh slow/strict_user.sh`.
set -e

package=$(cd "$(dirname "$0")/.." && pwd)
user=$(mktemp -d)
trap 'rm -rf "$user"' EXIT
cd "$user"
stet new . tool empty > /dev/null
stet add "$package" music/crabcanon

cat > src/main.stet <<'END'
must not panic

import music/crabcanon { BackwardHead, Code, ForwardHead, Note }

fn main() {
  tune = [Note.tone(60, 2), Note.tone(64, 1), Note.rest(1), Note.tone(60, 2)]
  code = Code.for_tune(tune)
  strip = code.pack(tune)

  var lead = ForwardHead(code, strip), crab = BackwardHead(code, strip)
  while lead.next() is some(first) and crab.next() is some(second) {
    Console.print("{first} with {second}")
  }
}
END

stet prove
