// Finds the codeword that's under a head, in at most two steps.
//
// The 12 bits that are nearest to the head pick a slot in the first table. For a longer word, that
// slot leads to a second table, in which the other 8 bits of the window pick one.

import ./codeword { Codeword, Window, WordSize, max_word_size }
import ./note { Note }

const near_size = 12
const far_size = max_word_size - near_size

pub type Direction = forward | backward

pub data Found { note: Note, size: WordSize }

type Slot = empty | word(Found) | longer(u16)

pub type Lookup { near: List<Slot>, far: List<[Found?; 1 << far_size]> }
  where near.size == 1 << near_size

// No word may begin or end another, or one would take the other's slots.
pub fn Lookup.new(words: Map<Note, Codeword>, direction: Direction) -> Lookup {
  var near = List.filled(1 << near_size, Slot.empty), far = List<[Found?; 1 << far_size]>()
  for note, word in words {
    found = Found { note, size: word.size }
    if word.size <= near_size {
      fill(edit near, near_size, direction, word, Slot.word(found))
      continue
    }

    (near_bits, far_part) = match direction {
      :forward => (word.first(near_size).bits, word.last(word.size - near_size))
      :backward => (word.last(near_size).bits, word.first(word.size - near_size))
    }

    if near[near_bits] is not :longer(_) {
      near[near_bits] = :longer(u16(far.size))
      far.push([none; 1 << far_size])
    }

    :longer(table) = near[near_bits] else panic("the slot was just set")
    fill(edit far[table], far_size, direction, far_part, some(found))
  }

  Lookup { near, far }
}

// Sets the slot for every index of `width` bits that a head would read `part` from.
fn fill<T: Plain>(
  edit slots: [T],
  width: WordSize,
  direction: Direction,
  part: Codeword,
  value: T,
) {
  require part.size <= width, slots.size == 1 << width

  spare = width - part.size
  for other_bits in 0..1 << spare {
    index = match direction {
      :forward => (Int(part.bits) << spare) + other_bits
      :backward => (other_bits << part.size) + part.bits
    }

    slots[index] = value
  }
}

// Returns the note whose codeword begins the window, or going backward, ends it. The direction has
// to be the one that the tables were made for. It's passed in so that it costs nothing at run time.
pub inline fn Lookup.find(self, window: Window, direction: Direction) -> Found? {
  (near_bits, far_bits) = match direction {
    :forward => (window >> far_size, window % (1 << far_size))
    :backward => (window % (1 << near_size), window >> near_size)
  }

  match @near[near_bits] {
    :word(found) => found
    :longer(table) => @far[table][far_bits]
    :empty => none
  }
}
