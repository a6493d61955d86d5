// A music box on tunes that were worked by hand.

import crabcanon { Code, Damage, MusicBox, Note, Time }
import ./helpers {
  all_strikes, c4, damaged_bits, e4, g4, listed, long_word_code, played, short_tune, small_code,
  sounds, strip_of,
}

test "playing a whole tune strikes both voices' notes in time" {
  code = Code.for_tune(short_tune)
  strip = code.pack(short_tune)
  var box = MusicBox(code, strip)
  expect box.time == 0 and box.sounding() == sounds((c4, 0), (g4, 0))
  expect played(edit box, 100) == all_strikes
  expect box.is_finished() and box.time == 7 and box.sounding() is none
  expect played(edit box, 100).is_empty() and box.time == 7
}

test "a tune gets its code, packs into one byte, and plays four ticks at a time" {
  notes = [c4, e4, Note.rest(1), c4]
  code = Code.for_tune(notes)
  expect code.words.keys() == notes[..3]
  expect listed(code) == ["0", "11", "101"]

  strip = code.pack(notes)
  expect strip.bytes == [0x74] and strip.bit_count == 7

  var box = MusicBox(code, strip)
  expect played(edit box, 4) == [
    "0 lead C4:2", "0 crab C4:2", "2 lead E4:1", "2 crab rest:1", "3 lead rest:1", "3 crab E4:1",
  ]
  expect played(edit box, 4) == ["4 lead C4:2", "4 crab C4:2"] and box.is_finished()
}

test "playing can be cut up, into no ticks or the most there are" {
  code = Code.for_tune(short_tune)
  strip = code.pack(short_tune)
  var box = MusicBox(code, strip)
  expect played(edit box, 3) == all_strikes[..3]
  expect played(edit box, 0).is_empty()
  expect played(edit box, 1) == all_strikes[3..5]
  expect played(edit box, each(Int.max_value(), 1 << 56)) == all_strikes[5..]
  expect box.time == 7
}

test "winding moves either way, and doesn't strike a note that it lands inside" {
  code = Code.for_tune(short_tune)
  strip = code.pack(short_tune)
  var box = MusicBox(code, strip)
  box.wind(6)
  expect box.sounding() == sounds((g4, 2), (c4, 1))
  box.wind(1)
  expect box.sounding() == sounds((c4, 1), (g4, 1))
  expect played(edit box, 2) == ["2 lead E4:1"]
  box.wind(1000)
  expect box.is_finished() and box.time == 7
  box.wind(0)
  expect played(edit box, 7) == all_strikes
}

test "the crab sounds what the lead does at the mirrored time" (
  notes: List<Note>,
  picks: List<Time>,
) {
  length = notes.sum(note => Int(note.ticks))
  if length == 0 { return }

  code = Code.for_tune(notes)
  strip = code.pack(notes)
  var box = MusicBox(code, strip)
  for pick in picks {
    box.wind(pick % length)
    here = try box.sounding()
    box.wind(length - 1 - box.time)
    there = try box.sounding()
    expect here.crab.note == there.lead.note
  }
}

test "a box on an empty tune is finished at time 0" {
  code = Code.for_tune([])
  strip = code.pack([])
  box = MusicBox(code, strip)
  expect box.is_finished() and box.time == 0 and box.sounding() is none
}

test "a repeated note is struck again" {
  twice = [Note.tone(60, 1), Note.tone(60, 1)]
  code = Code.for_tune(twice)
  strip = code.pack(twice)
  var box = MusicBox(code, strip)
  expect played(edit box, 2) == ["0 lead C4:1", "0 crab C4:1", "1 lead C4:1", "1 crab C4:1"]
}

test "a box winds back into a note that has the longest word, and plays on" {
  code = long_word_code()
  strip = code.pack([c4, g4, e4, c4])
  expect strip.bytes == [0x40, 0x00, 0x0e] and strip.bit_count == 24

  var box = MusicBox(code, strip)
  box.wind(8)
  box.wind(3)
  expect box.sounding() == sounds((g4, 1), (g4, 0))
  expect played(edit box, 100) == ["3 crab G4:3", "5 lead E4:1", "6 lead C4:2", "6 crab C4:2"]
  expect box.is_finished() and box.time == 8
}

const damage = Damage { voice: :lead, time: 3, position: 3 }
const before_damage: List<Text> = ["0 lead C4:2", "0 crab C4:2", "2 lead E4:1", "2 crab G4:3"]

test "playing past damage gives every strike before it, and stops there" {
  code = small_code()
  strip = strip_of(damaged_bits)
  var box = MusicBox(code, strip), strikes = List<Text>()
  expect box.play(100, strike => strikes.push("{strike}")) fails Damage {
    voice: :lead,
    time: 3,
    position: 3,
  }

  expect strikes == before_damage
  expect box.time == 3 and not box.is_finished()
  expect box.sounding() fails Damage { voice: :lead, time: 3, position: 3 }
  expect "{damage}" == "at time 3, the lead found no codeword at bit 3"

  box.wind(1)
  expect box.sounding() == sounds((c4, 1), (c4, 1))
}

test "playing exactly as far as damage succeeds" {
  code = small_code()
  strip = strip_of(damaged_bits)
  var box = MusicBox(code, strip)
  expect played(edit box, 3) == before_damage
}

test "winding reaches damage, but doesn't pass it" {
  code = small_code()
  strip = strip_of(damaged_bits)
  var box = MusicBox(code, strip)
  box.wind(3)
  box.wind(each(0, 3))
  expect box.wind(4) fails Damage { voice: :lead, time: 3, position: 3 }
  expect box.time == 3
}

test "damage to one voice silences both, and the lead is named if both have it" {
  (bits, expected) = each(
    ("101001", Damage { voice: :crab, time: 0, position: 6 }),
    ("1", Damage { voice: :lead, time: 0, position: 0 }),
  )
  code = small_code()
  strip = strip_of(bits)
  var box = MusicBox(code, strip), count = 0, found: Damage? = none
  expect played(edit box, 0).is_empty()
  box.play(1, _ => { count += 1 }) catch error { found = error }
  expect count == 0 and found == expected
}
