// Finds the codeword that's under a head, in at most two steps.
//
// The 12 bits that are nearest to the head pick a slot in the near table. For a longer word, that
// slot leads to a far table, in which the next few bits pick one. Each far table is only as wide as
// its longest word needs, so that even a large code mostly stays in the processor's cache.

import ./codeword { Codeword, Window, WordSize, max_word_size }
import ./note { Note }

const near_size = 12
const max_far_size = max_word_size - near_size

type FarSize = u8 where 1 <= it <= max_far_size

pub type Direction = forward | backward

pub data Found { note: Note, size: WordSize }

type Slot = empty | word(Found) | longer(start: u32, width: FarSize)

// The far tables lie end to end in one list.
pub type Lookup { near: List<Slot>, far: List<Found?> } where near.size == 1 << near_size
  claim every slot in @near { slot.fits(@far.size) }

spec fn Slot.fits(self, far_size: Int) -> Bool {
  if self is :longer(start, width) { start + (1 << width) <= far_size } else { true }
}

// No word may begin or end another, or one would take the other's slots.
pub fn Lookup.new(words: Map<Note, Codeword>, direction: Direction) -> Lookup {
  var near = List.filled(1 << near_size, Slot.empty), far = List<Found?>()

  // The longest words go first, so the word that starts a far table makes it wide enough.
  for entry in words.entry_list().sorted_by(entry => -Int(entry.value.size)) {
    word = entry.value
    found = Found { note: entry.key, size: word.size }
    if word.size <= near_size {
      fill(edit near, near_size, direction, word, Slot.word(found))
      continue
    }

    (near_bits, far_part) = match direction {
      :forward => (word.first(near_size).bits, word.last(word.size - near_size))
      :backward => (word.last(near_size).bits, word.first(word.size - near_size))
    }

    if near[near_bits] is not :longer(_, _) {
      near[near_bits] = :longer(u32(far.size), far_part.size)
      far.grow_by(1 << far_part.size, none)
    }

    :longer(start, width) = near[near_bits] else panic("the slot was just set")
    fill(edit far[start..Int(start) + (1 << width)], width, direction, far_part, some(found))
  }

  Lookup { near, far }
}

// Sets the slot for every index of `width` bits that a head would read `part` from.
fn fill<T: Plain>(
  edit slots: [T],
  width: WordSize,
  direction: Direction,
  part: Codeword,
  value: T,
) {
  require part.size <= width, slots.size == 1 << width
  claim every i in 0..slots.size {
    identical(slots[i], value) or identical(slots[i], (old slots)[i])
  }

  spare = width - part.size
  for other_bits in 0..1 << spare {
    index = match direction {
      :forward => (Int(part.bits) << spare) + other_bits
      :backward => (other_bits << part.size) + part.bits
    }

    slots[index] = value
  }
}

// Returns the note whose codeword begins the window, or going backward, ends it. The direction has
// to be the one that the tables were made for. It's passed in so that it costs nothing at run time.
pub inline fn Lookup.find(self, window: Window, direction: Direction) -> Found? {
  (near_bits, other_bits) = match direction {
    :forward => (window >> max_far_size, window % (1 << max_far_size))
    :backward => (window % (1 << near_size), window >> near_size)
  }

  match @near[near_bits] {
    :word(found) => found
    :longer(start, width) => {
      far_bits = match direction {
        :forward => other_bits >> (max_far_size - width)
        :backward => other_bits & ((u32(1) << width) - 1)
      }

      @far[Int(start) + far_bits]
    }
    :empty => none
  }
}
