// Codewords, and the rule that lets them be read from either end.

import ./note { Note }

// There are under 2^16 different notes, so this leaves rare ones room to make way for common ones.
pub const max_word_size = 20

pub type WordSize = u8 where 1 <= it <= max_word_size

// A word of `size` bits. The highest of them comes first on a strip.
pub data Codeword { bits: u32, size: WordSize } where bits < u32(1) << size

// A word is saved as it's shown, in any format.
pub Codeword is Shown, FromText {
  misfit = "must be 1 to 20 binary digits"

  fn text(self) -> Text { u64(@bits).to_radix(2, @size) }

  fn read(text: Str) -> Codeword? { Codeword.parse(text) }
}

// Reads a word as it's shown, such as "0110". Returns none unless it's 1 to 20 binary digits.
pub fn Codeword.parse(text: Str) -> Codeword? {
  claim (result is not none)
    == (1 <= text.size <= max_word_size and every digit in text.bytes { digit is '0' | '1' })
  claim if result is some(word) {
    word.size == text.size and word.bits == value_of_digits(text.bytes, 2)
  }

  claim never panics

  size = try WordSize.of(text.size)
  Codeword { bits: u32(try text.parse_digits(2)), size }
}

// The word's bit at this distance from its start.
internal spec fn Codeword.bit(self, at: Int) -> Int {
  if 0 <= at < @size { Int((@bits >> (@size - 1 - at)) & 1) } else { 0 }
}

internal spec fn Codeword.bit_list(self) -> [Int] {
  claim result.size == @size and every at in 0..result.size { result[at] == @bit(at) }

  range_list(0, @size).map(at => @bit(at))
}

// Whether `part` is the beginning or the end of `whole`, or all of it.
pub spec fn begins_or_ends(part: Codeword, whole: Codeword) -> Bool {
  part.size <= whole.size
    and (part.bits == whole.bits >> (whole.size - part.size)
      or part.bits == whole.bits % (u32(1) << part.size))
}

// No note's codeword begins or ends another note's.
pub spec fn is_two_way(words: Map<Note, Codeword>) -> Bool {
  every note, word in words {
    every other, other_word in words { other == note or not begins_or_ends(other_word, word) }
  }
}

internal fn Codeword.first(self, size: WordSize) -> Codeword {
  require size <= @size

  Codeword { bits: @bits >> (@size - size), size }
}

internal fn Codeword.last(self, size: WordSize) -> Codeword {
  require size <= @size

  Codeword { bits: @bits % (u32(1) << size), size }
}
