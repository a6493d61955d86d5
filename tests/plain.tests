// A slow and obvious version of the package for the tests to compare with. Bits are written out as
// text, such as "1001".

import crabcanon { Codeword, Note, Strip }

// The tests' notes are numbered from 0.
pub fn note(number: Int) -> Note {
  ticks = u8(number / 129 + 1)
  if number % 129 == 128 { Note.rest(ticks) } else { Note.tone(u8(number % 129), ticks) }
}

// Gives the first word to note 0, the second to note 1, and so on.
pub fn words_of(words: [Text]) -> Map<Note, Codeword> {
  var map = Map<Note, Codeword>()
  for number, word in words {
    bits = word.parse_digits(2) else panic("a word is written in binary")
    map[note(number)] = Codeword { bits: u32(bits), size: u8(word.size) }
  }

  map
}

pub fn is_two_way(words: [Text]) -> Bool {
  for i, whole in words {
    for j, part in words {
      if i != j and (whole.starts_with(part) or whole.ends_with(part)) { return false }
    }
  }

  true
}

// Generated words are made from these. Short ones clash often, and long ones seldom.
pub type SampleWord = List<Bool> where 1 <= it.size <= 20

pub fn text_of(bits: [Bool]) -> Text {
  bits.map(bit => Text(if bit { "1" } else { "0" })).join("")
}

// Keeps each sample that doesn't clash with one that was kept before it.
pub fn two_way_words(samples: [SampleWord]) -> List<Text> {
  var words = List<Text>()
  for sample in samples {
    words.push(text_of(sample))
    if not is_two_way(words) { _ = words.pop() }
  }

  words
}

// The rest of the last byte is taken from `padding`.
pub fn strip_of(bits: Str, padding: u8 = 0) -> Strip {
  var bytes = List.filled((bits.size + 7) / 8, padding)
  for at, bit in bits.bytes {
    mask = u8(0x80) >> (at % 8)
    if bit == '1' { bytes[at / 8] |= mask } else { bytes[at / 8] &= ~mask }
  }

  Strip.from_bytes(bytes, bits.size)
}

// The notes that a head plays, and the position at which it then reports an error, if it does.
pub data Playing { notes: List<Note>, stuck_at: Int? = none }

pub fn play_forward(words: [Text], bits: Str) -> Playing {
  var notes = List<Note>(), at = 0
  while at < bits.size {
    number = words.find_where(word => bits[at..].starts_with(word))
      else return Playing { notes, stuck_at: at }
    notes.push(note(number))
    at += words[number].size
  }

  Playing { notes }
}

pub fn play_backward(words: [Text], bits: Str) -> Playing {
  var notes = List<Note>(), at = bits.size
  while at > 0 {
    number = words.find_where(word => bits[..at].ends_with(word))
      else return Playing { notes, stuck_at: at }
    notes.push(note(number))
    at -= words[number].size
  }

  Playing { notes }
}

// The bits that Huffman's code takes, which is the least that any code can, even a one-way one.
pub fn huffman_size(counts: [Size]) -> i128 {
  var trees = Heap.of(counts.map(count => i128(count)), (a, b) => a < b), bits = i128(0)
  while trees.pop((a, b) => a < b) is some(first) and trees.pop((a, b) => a < b) is some(second) {
    bits += first + second
    trees.push(first + second, (a, b) => a < b)
  }

  bits
}

// The word for an added note, if there's one of up to `most_bits`: the shortest and then the lowest
// that's free, and that leaves no old note with a longer word than this rarest one has.
pub fn added_word(words: [Text], most_bits: Int) -> Text? {
  for size in 1..=most_bits {
    for bits in 0..1 << size {
      word = bits.to_radix(2, size)
      if words.all(other => other.size <= size) and is_two_way([word] + words) { return word }
    }
  }

  none
}
