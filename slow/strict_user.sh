#!/bin/sh
# Adds the package to a new program that says `must not panic` and makes every public call, and
# proves that program.
#
# A user's proof can fail where the package's own passes, so the gate can't see this. It takes about
# two minutes. Run it with `sh slow/strict_user.sh`.
set -e

package=$(cd "$(dirname "$0")/.." && pwd)
user=$(mktemp -d)
trap 'rm -rf "$user"' EXIT
cd "$user"
stet new . tool empty > /dev/null
stet add "$package" music/crabcanon

cat > src/main.stet <<'END'
must not panic

import bytes as binary
import json
import music/crabcanon { BackwardHead, Code, Codeword, ForwardHead, Note, Pitch, Strip, Ticks }
import music/crabcanon { Bookmark, MusicBox, Time }

fn play_box(code: Code, strip: Strip, ticks: Time, saved: [u8]) {
  var box = MusicBox(code, strip)
  box.play(ticks, strike => Console.print("{strike}"))
  Console.print(json.encode(box.bookmark()))
  Console.print("{binary.encode(box.bookmark()).size} bytes")

  bookmark = binary.try_decode<Bookmark>(saved) else json.decode<Bookmark>(saved)
  box = MusicBox.at(code, strip, bookmark)
  box.wind(ticks)
  box.play(Int.max_value(), strike => Console.print("{strike}"))
  if box.sounding() is some(now) { Console.print("{now} at {box.time}") }
  Console.print("{box.is_finished()}")
}

fn play(code: Code, strip: Strip, position: Size) {
  play_box(code, strip, position, strip.bytes)

  var lead = ForwardHead(code, strip), crab = BackwardHead(code, strip)
  while lead.next() is some(first) and crab.next() is some(second) {
    Console.print("{first} with {second}")
  }

  if position > strip.bit_count { return }
  for note in ForwardHead.at(code, strip, position) { Console.print("{note}") }
  for note in BackwardHead.at(code, strip, position) { Console.print("{note}") }
}

// Makes every public call, on values that the prover knows nothing about. Failures are passed up,
// so their texts are covered too.
fn main() {
  var tune = List<Note>(), counts = Map<Note, Size>(), words = Map<Note, Codeword>()
  var bytes = List<u8>(), number: Size = 0
  for arg in Env.args() {
    number = Size.of(arg.to_int() else continue) else continue
    ticks = Ticks.of(arg.size) else continue
    note = if Pitch.of(number) is some(pitch) { Note.tone(pitch, ticks) } else { Note.rest(ticks) }
    tune.push(note)
    counts[note] = number
    words[note] = Codeword.parse("{number}") else continue
    bytes.push(ticks)
  }

  if tune.size >= 1 << 47 { return }

  saved = Strip.from_bytes(bytes, number)
  for code in [Code.for_tune(tune), Code.from_counts(counts), Code.from_words(words)] {
    for note, word in code.words { Console.print("{note} is {word}") }
    Console.print(json.encode(code.words))
    Console.print("{json.decode_strict<Map<Note, Codeword>>(saved.bytes).size} words")
    play(code, code.pack(tune), number)
    play(code, saved, number)
    for note in tune { play(code.with_note(note), saved, number) }
  }
}
END

stet prove
