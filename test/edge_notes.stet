// Counts, packs and plays a long tune of the notes at the edges of the tables, on real threads.

import crabcanon { BackwardHead, Code, ForwardHead, Note, UnknownNote }

const bar = [Note.tone(127, 1), Note.rest(1), Note.tone(0, 2), Note.rest(255)]

type Failed = wrong_code(Text) | wrong_strip | wrong_notes | not_refused | wrong_refusal(Text)

fn expect_refusal(code: Code, tune: [Note], expected: UnknownNote) {
  _ = code.pack(tune) catch error {
    if error == expected { return }
    fail Failed.wrong_refusal("{error}")
  }

  fail Failed.not_refused
}

fn main() {
  var tune = bar.repeat(150_000)
  code = Code.for_tune(tune)
  listed = code.words.map((note, word) => "{word} {note}").join(", ")
  if listed != "00 C-1:2, 01 G9:1, 10 rest:1, 11 rest:255" { fail Failed.wrong_code(listed) }

  strip = code.pack(tune)
  if strip.bit_count != 1_200_000 or strip.bytes.any(byte => byte != 0x63) {
    fail Failed.wrong_strip
  }

  if ForwardHead(code, strip).list() != tune
      or BackwardHead(code, strip).list() != tune.reversed() {
    fail Failed.wrong_notes
  }

  // The code has no note of this length.
  tune[500_000] = Note.tone(0, 3)
  expect_refusal(code, tune, UnknownNote { note: Note.tone(0, 3), index: 500_000 })

  // It has this pitch and this length, but not together.
  tune[300_001] = Note.tone(127, 2)
  expect_refusal(code, tune, UnknownNote { note: Note.tone(127, 2), index: 300_001 })
}
