// A slow and obvious version of the package for the tests to compare with. Bits are written out as
// text, such as "1001".

import crabcanon { Codeword, Note }

// The tests' notes are numbered from 0.
pub fn note(number: Int) -> Note {
  ticks = u8(number / 129 + 1)
  if number % 129 == 128 { Note.rest(ticks) } else { Note.tone(u8(number % 129), ticks) }
}

// Gives the first word to note 0, the second to note 1, and so on.
pub fn words_of(words: [Text]) -> Map<Note, Codeword> {
  var map = Map<Note, Codeword>()
  for number, word in words {
    bits = word.parse_digits(2) else panic("a word is written in binary")
    map[note(number)] = Codeword { bits: u32(bits), size: u8(word.size) }
  }

  map
}

pub fn is_two_way(words: [Text]) -> Bool {
  for i, whole in words {
    for j, part in words {
      if i != j and (whole.starts_with(part) or whole.ends_with(part)) { return false }
    }
  }

  true
}

// Generated words are made from these. Short ones clash often, and long ones seldom.
pub type SampleWord = List<Bool> where 1 <= it.size <= 20

pub fn text_of(bits: [Bool]) -> Text {
  bits.map(bit => Text(if bit { "1" } else { "0" })).join("")
}
