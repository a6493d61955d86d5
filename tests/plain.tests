// A slow and obvious version of the package for the tests to compare with. Bits are written out as
// text, such as "1001".

import crabcanon { Note }

// The tests' notes are numbered from 0.
pub fn note(number: Int) -> Note {
  ticks = u8(number / 129 + 1)
  if number % 129 == 128 { Note.rest(ticks) } else { Note.tone(u8(number % 129), ticks) }
}

pub fn is_two_way(words: [Text]) -> Bool {
  for i, whole in words {
    for j, part in words {
      if i != j and (whole.starts_with(part) or whole.ends_with(part)) { return false }
    }
  }

  true
}

// The notes that a head plays, and the position at which it then reports an error, if it does.
pub data Playing { notes: List<Note>, stuck_at: Int? = none }

pub fn read_forward(words: [Text], bits: Str) -> Playing {
  var notes = List<Note>(), at = 0
  while at < bits.size {
    number = words.find_where(word => bits[at..].starts_with(word))
      else return Playing { notes, stuck_at: at }
    notes.push(note(number))
    at += words[number].size
  }

  Playing { notes }
}

pub fn read_backward(words: [Text], bits: Str) -> Playing {
  var notes = List<Note>(), at = bits.size
  while at > 0 {
    number = words.find_where(word => bits[..at].ends_with(word))
      else return Playing { notes, stuck_at: at }
    notes.push(note(number))
    at -= words[number].size
  }

  Playing { notes }
}

// The bits that Huffman's code takes, which is the least that any code can, even a one-way one.
pub fn huffman_size(counts: [Size]) -> i128 {
  var trees = Heap.of(counts.map(count => i128(count)), (a, b) => a < b), bits = i128(0)
  while trees.pop((a, b) => a < b) is some(first) and trees.pop((a, b) => a < b) is some(second) {
    bits += first + second
    trees.push(first + second, (a, b) => a < b)
  }

  bits
}

// The word for an added note, if there's one of up to `most_bits`: the shortest and then the lowest
// that's free, and that leaves no old note with a longer word than this rarest one has.
pub fn added_word(words: [Text], most_bits: Int) -> Text? {
  for size in 1..=most_bits {
    for bits in 0..1 << size {
      word = bits.to_radix(2, size)
      if words.all(other => other.size <= size) and is_two_way([word] + words) { return word }
    }
  }

  none
}
