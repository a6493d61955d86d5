// A music box on tunes that were worked by hand.

import crabcanon { Code, Codeword, Damage, MusicBox, Note, Sound, Sounding, Time }
import ./plain { strip_of }

pub const c4 = Note.tone(60, 2)
pub const e4 = Note.tone(64, 1)
pub const g4 = Note.tone(67, 3)

// Its length is 7.
pub const tune: List<Note> = [c4, e4, Note.rest(1), g4]

pub const all_strikes: List<Text> = [
  "0 lead C4:2",
  "0 crab G4:3",
  "2 lead E4:1",
  "3 lead rest:1",
  "3 crab rest:1",
  "4 lead G4:3",
  "4 crab E4:1",
  "5 crab C4:2",
]

pub fn played(edit box: MusicBox, ticks: Time) -> List<Text> {
  var strikes = List<Text>()
  box.play(ticks, strike => strikes.push("{strike}"))
  strikes
}

// Each voice's note, and how many of its ticks have passed.
pub fn sounds(lead: (Note, u8), crab: (Note, u8)) -> Sounding {
  Sounding {
    lead: Sound { note: lead.0, ticks_passed: lead.1 },
    crab: Sound { note: crab.0, ticks_passed: crab.1 },
  }
}

test "playing a whole tune strikes both voices' notes in time" {
  code = Code.for_tune(tune)
  strip = code.pack(tune)
  var box = MusicBox(code, strip)
  expect box.time == 0 and box.sounding() == sounds((c4, 0), (g4, 0))
  expect played(edit box, 100) == all_strikes
  expect box.is_finished() and box.time == 7 and box.sounding() is none
  expect played(edit box, 100).is_empty() and box.time == 7
}

test "a tune gets its code, packs into one byte, and plays four ticks at a time" {
  notes = [c4, e4, Note.rest(1), c4]
  code = Code.for_tune(notes)
  expect code.words.keys() == notes[..3]
  expect code.words.map((_, word) => "{word}") == ["0", "11", "101"]

  strip = code.pack(notes)
  expect strip.bytes == [0x74] and strip.bit_count == 7

  var box = MusicBox(code, strip)
  expect played(edit box, 4) == [
    "0 lead C4:2", "0 crab C4:2", "2 lead E4:1", "2 crab rest:1", "3 lead rest:1", "3 crab E4:1",
  ]
  expect played(edit box, 4) == ["4 lead C4:2", "4 crab C4:2"] and box.is_finished()
}

test "playing can be cut up, into no ticks or the most there are" {
  code = Code.for_tune(tune)
  strip = code.pack(tune)
  var box = MusicBox(code, strip)
  expect played(edit box, 3) == all_strikes[..3]
  expect played(edit box, 0).is_empty()
  expect played(edit box, 1) == all_strikes[3..5]
  expect played(edit box, each(Int.max_value(), 1 << 56)) == all_strikes[5..]
  expect box.time == 7
}

test "winding moves either way, and doesn't strike a note that it lands inside" {
  code = Code.for_tune(tune)
  strip = code.pack(tune)
  var box = MusicBox(code, strip)
  box.wind(6)
  expect box.sounding() == sounds((g4, 2), (c4, 1))
  box.wind(1)
  expect box.sounding() == sounds((c4, 1), (g4, 1))
  expect played(edit box, 2) == ["2 lead E4:1"]
  box.wind(1000)
  expect box.is_finished() and box.time == 7
  box.wind(0)
  expect played(edit box, 7) == all_strikes
}

test "the crab sounds what the lead does at the mirrored time" (
  notes: List<Note>,
  picks: List<Time>,
) {
  length = notes.sum(note => Int(note.ticks))
  if length == 0 { return }

  code = Code.for_tune(notes)
  strip = code.pack(notes)
  var box = MusicBox(code, strip)
  for pick in picks {
    box.wind(pick % length)
    here = try box.sounding()
    box.wind(length - 1 - box.time)
    there = try box.sounding()
    expect here.crab.note == there.lead.note
  }
}

test "a box on an empty tune is finished at time 0" {
  code = Code.for_tune([])
  strip = code.pack([])
  box = MusicBox(code, strip)
  expect box.is_finished() and box.time == 0 and box.sounding() is none
}

test "a repeated note is struck again" {
  twice = [Note.tone(60, 1), Note.tone(60, 1)]
  code = Code.for_tune(twice)
  strip = code.pack(twice)
  var box = MusicBox(code, strip)
  expect played(edit box, 2) == ["0 lead C4:1", "0 crab C4:1", "1 lead C4:1", "1 crab C4:1"]
}

// The words are 0, 11 and 101.
pub fn small_code() -> Code {
  Code.from_words(Map.of_pairs([
    (c4, Codeword { bits: 0b0, size: 1 }),
    (e4, Codeword { bits: 0b11, size: 2 }),
    (g4, Codeword { bits: 0b101, size: 3 }),
  ]))
}

// The words are 0, 11 and 10000000000000000001, which is too long for the lookup tables.
pub fn long_word_code() -> Code {
  Code.from_words(Map.of_pairs([
    (c4, Codeword { bits: 0b0, size: 1 }),
    (e4, Codeword { bits: 0b11, size: 2 }),
    (g4, Codeword { bits: 0b1000_0000_0000_0000_0001, size: 20 }),
  ]))
}

test "a box winds back into a note that has the longest word, and plays on" {
  code = long_word_code()
  strip = code.pack([c4, g4, e4, c4])
  expect strip.bytes == [0x40, 0x00, 0x0e] and strip.bit_count == 24

  var box = MusicBox(code, strip)
  box.wind(8)
  box.wind(3)
  expect box.sounding() == sounds((g4, 1), (g4, 0))
  expect played(edit box, 100) == ["3 crab G4:3", "5 lead E4:1", "6 lead C4:2", "6 crab C4:2"]
  expect box.is_finished() and box.time == 8
}

pub const damaged_bits = "0111001010"
pub const damage = Damage { voice: :lead, time: 3, position: 3 }
const before_damage: List<Text> = ["0 lead C4:2", "0 crab C4:2", "2 lead E4:1", "2 crab G4:3"]

test "playing past damage gives every strike before it, and stops there" {
  code = small_code()
  strip = strip_of(damaged_bits)
  var box = MusicBox(code, strip), strikes = List<Text>()
  expect box.play(100, strike => strikes.push("{strike}")) fails Damage {
    voice: :lead,
    time: 3,
    position: 3,
  }

  expect strikes == before_damage
  expect box.time == 3 and not box.is_finished()
  expect box.sounding() fails Damage { voice: :lead, time: 3, position: 3 }
  expect "{damage}" == "at time 3, the lead found no codeword at bit 3"

  box.wind(1)
  expect box.sounding() == sounds((c4, 1), (c4, 1))
}

test "playing exactly as far as damage succeeds" {
  code = small_code()
  strip = strip_of(damaged_bits)
  var box = MusicBox(code, strip)
  expect played(edit box, 3) == before_damage
}

test "winding reaches damage, but doesn't pass it" {
  code = small_code()
  strip = strip_of(damaged_bits)
  var box = MusicBox(code, strip)
  box.wind(3)
  box.wind(each(0, 3))
  expect box.wind(4) fails Damage { voice: :lead, time: 3, position: 3 }
  expect box.time == 3
}

test "damage to one voice silences both, and the lead is named if both have it" {
  (bits, expected) = each(
    ("101001", Damage { voice: :crab, time: 0, position: 6 }),
    ("1", Damage { voice: :lead, time: 0, position: 0 }),
  )
  code = small_code()
  strip = strip_of(bits)
  var box = MusicBox(code, strip), count = 0, found: Damage? = none
  expect played(edit box, 0).is_empty()
  box.play(1, _ => { count += 1 }) catch error { found = error }
  expect count == 0 and found == expected
}
