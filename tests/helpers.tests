// The notes, codes and checks that several test files share. The model that they compare the
// package with is in plain.tests.

import crabcanon {
  BackwardHead, Code, Codeword, ForwardHead, MusicBox, Note, Sound, Sounding, Strip, Time,
}
import ./plain { Playing, is_two_way, note }

// ## Tunes and codes that were worked by hand

pub const c4 = Note.tone(60, 2)
pub const e4 = Note.tone(64, 1)
pub const g4 = Note.tone(67, 3)

// Its length is 7.
pub const short_tune: List<Note> = [c4, e4, Note.rest(1), g4]

// What a box strikes when it plays `short_tune`.
pub const all_strikes: List<Text> = [
  "0 lead C4:2",
  "0 crab G4:3",
  "2 lead E4:1",
  "3 lead rest:1",
  "3 crab rest:1",
  "4 lead G4:3",
  "4 crab E4:1",
  "5 crab C4:2",
]

// The words are 0, 11 and 101.
pub fn small_code() -> Code {
  Code.from_words(Map.of_pairs([
    (c4, Codeword { bits: 0b0, size: 1 }),
    (e4, Codeword { bits: 0b11, size: 2 }),
    (g4, Codeword { bits: 0b101, size: 3 }),
  ]))
}

// In the small code, the lead is stuck at bit 3 of these, at time 3.
pub const damaged_bits = "0111001010"

// The words are 0, 11 and 10000000000000000001, which is too long for the lookup tables.
pub fn long_word_code() -> Code {
  Code.from_words(Map.of_pairs([
    (c4, Codeword { bits: 0b0, size: 1 }),
    (e4, Codeword { bits: 0b11, size: 2 }),
    (g4, Codeword { bits: 0b1000_0000_0000_0000_0001, size: 20 }),
  ]))
}

// 0, 11, 101, 1001 and so on, which makes one word of each size.
pub fn ladder() -> List<Text> {
  List.filled_by(20, i => if i == 0 { "0" } else { "1{"0".repeat(i - 1)}1" })
}

// ## Words and strips as text

// Gives the first word to note 0, the second to note 1, and so on.
pub fn words_of(words: [Text]) -> Map<Note, Codeword> {
  var map = Map<Note, Codeword>()
  for number, word in words {
    bits = word.parse_digits(2) else panic("a word is written in binary")
    map[note(number)] = Codeword { bits: u32(bits), size: u8(word.size) }
  }

  map
}

// The code's words, in its own order.
pub fn listed(code: Code) -> List<Text> { code.words.map((_, word) => "{word}") }

// The rest of the last byte is taken from `padding`.
pub fn strip_of(bits: Str, padding: u8 = 0) -> Strip {
  var bytes = List.filled((bits.size + 7) / 8, padding)
  for at, bit in bits.bytes {
    mask = u8(0x80) >> (at % 8)
    if bit == '1' { bytes[at / 8] |= mask } else { bytes[at / 8] &= ~mask }
  }

  Strip.from_bytes(bytes, bits.size)
}

// ## Generated words

// Generated words are made from these. Short ones clash often, and long ones seldom.
pub type SampleWord = List<Bool> where 1 <= it.size <= 20

pub fn text_of(bits: [Bool]) -> Text {
  bits.map(bit => Text(if bit { "1" } else { "0" })).join("")
}

// Keeps each sample that doesn't clash with one that was kept before it.
pub fn two_way_words(samples: [SampleWord]) -> List<Text> {
  var words = List<Text>()
  for sample in samples {
    words.push(text_of(sample))
    if not is_two_way(words) { _ = words.pop() }
  }

  words
}

// The words for a generated code. It always has one, since the first sample can't clash.
pub data SampleCode { samples: List<SampleWord> } where samples.size >= 1

pub fn SampleCode.words(self) -> List<Text> { two_way_words(@samples) }

pub fn SampleCode.code(self) -> Code { Code.from_words(words_of(@words())) }

// A tune with one of the code's notes for each pick.
pub fn SampleCode.tune(self, picks: [u8]) -> List<Note> {
  note_count = @words().size
  picks.map(pick => note(Int(pick) % note_count))
}

// The words of that tune, one after another.
pub fn SampleCode.bits(self, picks: [u8]) -> Text {
  words = @words()
  picks.map(pick => words[Int(pick) % words.size]).join("")
}

// ## Heads and boxes

pub fn heard_forward(code: Code, strip: Strip) -> Playing {
  var notes = List<Note>()
  {
    for played in ForwardHead(code, strip) { notes.push(played) }
  } catch error {
    return Playing { notes, stuck_at: error.position }
  }

  Playing { notes }
}

pub fn heard_backward(code: Code, strip: Strip) -> Playing {
  var notes = List<Note>()
  {
    for played in BackwardHead(code, strip) { notes.push(played) }
  } catch error {
    return Playing { notes, stuck_at: error.position }
  }

  Playing { notes }
}

// Both heads have to play these bits as the plain ones do. `words` are the code's, as text.
pub fn expect_plain_heads(code: Code, words: [Text], bits: Str, padding: u8 = 0x55) {
  strip = strip_of(bits, padding)
  expect heard_forward(code, strip) == plain.read_forward(words, bits)
  expect heard_backward(code, strip) == plain.read_backward(words, bits)
}

// Plays the box, and returns its strikes as text.
pub fn played(edit box: MusicBox, ticks: Time) -> List<Text> {
  var strikes = List<Text>()
  box.play(ticks, strike => strikes.push("{strike}"))
  strikes
}

// Each voice's note, and how many of its ticks have passed.
pub fn sounds(lead: (Note, u8), crab: (Note, u8)) -> Sounding {
  Sounding {
    lead: Sound { note: lead.0, ticks_passed: lead.1 },
    crab: Sound { note: crab.0, ticks_passed: crab.1 },
  }
}
