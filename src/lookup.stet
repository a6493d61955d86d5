// Finds the codeword that's under a head.
//
// A head can't look for its next word until it knows the size of this one, so sizes have a table of
// their own, which is small enough for the processor's nearest cache. The note is then found by the
// word's bits, read as a number. No two words have the same number, since one would be the other
// with zeros in front, and so would end with it.
//
// The tables are only as wide as is worth it. The few words that are longer are kept in a Map.

part proofs/lookup

import ./codeword { Codeword, WordSize, begins_or_ends, is_two_way, max_word_size }
import ./note { Note }
import ./strip { window_size }

pub type Direction = forward | backward

// A word that was read: its note, and how many bits it has.
pub data Found { note: Note, size: WordSize }

// Stands for the size of a word that's too long for the tables, or of no word at all.
const unknown = 255

pub type SizeInTable = u8 where it >= 1

// The sizes of the words that begin and end a slot's index.
data Slot { first: SizeInTable, last: SizeInTable }

pub const most_words_per_window = 6

pub type Lookup {
  // The words that the tables were made from. Only the claims read them, so they take no memory.
  pub readonly words: ProofOnly<Map<Note, Codeword>>,
  pub readonly width: WordSize,
  // This many words can be taken from a window, and it still has `width` bits left.
  pub readonly words_per_window: u8,
  slots: List<Slot>,
  // With its size, a note takes four bytes, which are quicker to index than three.
  found: List<Found>,
  long_words: Map<Codeword, Note>,
  shortest_long_size: SizeInTable,
}
  where slots.size == 1 << width
    and found.size == 1 << width
    and 1 <= words_per_window <= most_words_per_window
    and every slot in slots { fits(slot.first, width) and fits(slot.last, width) }
  claim (@words_per_window + 1) * @width <= window_size
  claim every index in 0..@slots.size { is_first_size(@slots[index].first, @words, index, @width) }
  claim every index in 0..@slots.size { is_last_size(@slots[index].last, @words, index, @width) }
  claim every note, word in @words {
    if word.size <= @width {
      @found.get(word.bits) == Found { note, size: word.size }
    } else {
      @long_words.get(word) == note and word.size >= @shortest_long_size
    }
  }
  claim every word, note in @long_words { @words.get(note) == word }

// Whether a word begins, or ends, a slot's index of `width` bits.
spec fn begins(word: Codeword, index: Int, width: WordSize) -> Bool {
  word.size <= width and index >> (width - word.size) == word.bits
}

spec fn ends(word: Codeword, index: Int, width: WordSize) -> Bool {
  word.size <= width and index % (1 << word.size) == word.bits
}

// Whether this is the size of a word that begins the index, or is `unknown` because none does.
spec fn is_first_size(size: u8, words: Map<Note, Codeword>, index: Int, width: WordSize) -> Bool {
  if size == unknown {
    every _, word in words { not begins(word, index, width) }
  } else {
    any _, word in words { word.size == size and begins(word, index, width) }
  }
}

spec fn is_last_size(size: u8, words: Map<Note, Codeword>, index: Int, width: WordSize) -> Bool {
  if size == unknown {
    every _, word in words { not ends(word, index, width) }
  } else {
    any _, word in words { word.size == size and ends(word, index, width) }
  }
}

// Whether the word is at the head's end of the window.
pub spec fn is_nearest(word: Codeword, window: u64, direction: Direction) -> Bool {
  if direction is :forward {
    window >> (64 - word.size) == word.bits
  } else {
    window & ((u64(1) << word.size) - 1) == word.bits
  }
}

inline fn fits(size: SizeInTable, width: WordSize) -> Bool { size <= width or size == unknown }

// If one word began or ended another, it would take the other's slots.
internal fn Lookup.new(words: Map<Note, Codeword>, width: WordSize) -> Lookup {
  proved require is_two_way(words)
  claim identical(result.words, words) and result.width == width

  var slots = List.filled(1 << width, Slot { first: unknown, last: unknown })
  var found = List.filled(1 << width, Found { note: Note.rest(1), size: 1 })
  var long_words = Map<Codeword, Note>(), shortest_long_size: SizeInTable = unknown
  for note, word in words {
    invariant slots.size == 1 << width and found.size == 1 << width
    invariant every done, its_word in words {
      _rest.has(done)
        or if its_word.size <= width {
          found.get(its_word.bits) == Found { note: done, size: its_word.size }
        } else {
          long_words.get(its_word) == done and its_word.size >= shortest_long_size
        }
    }

    invariant every its_word, done in long_words { words.get(done) == its_word }
    invariant every index in 0..slots.size {
      if slots[index].first == unknown {
        every done, its_word in words { _rest.has(done) or not begins(its_word, index, width) }
      } else {
        is_first_size(slots[index].first, words, index, width)
      }
    }

    invariant every index in 0..slots.size {
      if slots[index].last == unknown {
        every done, its_word in words { _rest.has(done) or not ends(its_word, index, width) }
      } else {
        is_last_size(slots[index].last, words, index, width)
      }
    }

    if word.size > width {
      long_words[word] = note
      shortest_long_size = min(shortest_long_size, word.size)
      continue
    }

    prove every other, other_word in words { other == note or other_word.bits != word.bits } by {
      same_bits_clash(word, other_word)
    }

    found[word.bits] = Found { note, size: word.size }
    fill_slots(edit slots, word, width)
  }

  words_per_window = min(window_size / width - 1, most_words_per_window)
  Lookup {
    words: proof_only(words),
    width,
    words_per_window,
    slots,
    found,
    long_words,
    shortest_long_size,
  }
}

// Puts the word's size in each slot whose index it begins or ends.
inline fn fill_slots(edit slots: [Slot], word: Codeword, width: WordSize) {
  require word.size <= width, slots.size == 1 << width
  claim every index in 0..slots.size {
    slots[index].first
      == if begins(word, index, width) { word.size } else { (old slots)[index].first }
  }

  claim every index in 0..slots.size {
    slots[index].last == if ends(word, index, width) { word.size } else { (old slots)[index].last }
  }

  spare = width - word.size
  for other_bits in 0..1 << spare {
    // A slot is done once the bits of its index that aren't the word's have been counted past.
    invariant every index in 0..slots.size {
      slots[index].first
        == if begins(word, index, width) and index % (1 << spare) < other_bits {
          word.size
        } else {
          (old slots)[index].first
        }
    }

    invariant every index in 0..slots.size {
      slots[index].last
        == if ends(word, index, width) and index >> word.size < other_bits {
          word.size
        } else {
          (old slots)[index].last
        }
    }

    slots[(Int(word.bits) << spare) + other_bits].first = word.size
    slots[(other_bits << word.size) + word.bits].last = word.size
  }
}

// Whether no word begins or ends the word of `width` bits that has this value.
internal inline fn Lookup.is_empty_at(self, bits: Int) -> Bool {
  require 0 <= bits < 1 << @width
  spec whole = Codeword { bits: u32(bits), size: @width }
  claim result == every _, part in @words { not begins_or_ends(part, whole) }

  @slots[bits].first == unknown and @slots[bits].last == unknown
}

// How many notes are expected to be played, by the size of their words.
pub type Plays = [F64; max_word_size + 1]

// Rough times in nanoseconds. They decide how fast and how large a code is, but none of its
// answers.
const slot_cost = 4.0  // To set up one slot.
const long_word_cost = 50.0  // For both heads to find a word in the Map.
const cache_cost = 1.0  // For both to find any word, for each bit of width over `cached_width`.
const cached_width = 13

// Returns the width at which making the tables and playing the notes should take the least time.
pub fn best_width(plays: Plays) -> WordSize {
  var all_plays = 0.0
  for count in plays { all_plays += count }

  var best: WordSize = 1, least_cost = F64.infinity(), long_plays = 0.0
  for width in reverse 1..=max_word_size {
    cost = slot_cost * F64(1 << width)
      + long_word_cost * long_plays
      + cache_cost * all_plays * F64(max(width - cached_width, 0))
    if cost < least_cost { (best, least_cost) = (WordSize(width), cost) }
    long_plays += plays[width]
  }

  best
}

// Returns the size of the word at the head's end of the window, or if the tables don't have it, a
// number that's larger than any word or window.
pub inline fn Lookup.size_at(self, window: u64, direction: Direction) -> SizeInTable {
  claim if result <= @width {
    any _, word in @words { word.size == result and is_nearest(word, window, direction) }
  } else {
    result == unknown and every _, word in @words {
      word.size > @width or not is_nearest(word, window, direction)
    }
  }

  spec index = Int(nearest_bits(window, @width, direction))
  prove every _, word in @words {
    word.size > @width
      or is_nearest(word, window, direction)
        == if direction is :forward {
          begins(word, index, @width)
        } else {
          ends(word, index, @width)
        }
  } by {
    index_has_nearest_word(word, window, @width)
  }

  slot = @slots[nearest_bits(window, @width, direction)]
  if direction is :forward { slot.first } else { slot.last }
}

// Returns the note for the word that `size_at` found.
pub inline fn Lookup.note_at(self, window: u64, size: WordSize, direction: Direction) -> Note {
  require size <= @width
  claim every note, word in @words {
    if word.size == size and is_nearest(word, window, direction) { result == note }
  }

  @found[nearest_bits(window, size, direction)].note
}

// Finds the word at the head's end of the window, however long it is.
pub inline fn Lookup.find(self, window: u64, direction: Direction) -> Found? {
  claim if result is some(found) {
    @words.get(found.note) is some(word)
      and word.size == found.size
      and is_nearest(word, window, direction)
  } else {
    every _, word in @words { not is_nearest(word, window, direction) }
  }

  size = @size_at(window, direction)
  if size != unknown {
    return Found { note: @note_at(window, size, direction), size }
  }

  for long_size in @shortest_long_size..=max_word_size {
    invariant every _, word in @words {
      word.size >= long_size or not is_nearest(word, window, direction)
    }

    word = Codeword { bits: u32(nearest_bits(window, long_size, direction)), size: long_size }
    if @long_words.get(word) is some(note) { return Found { note, size: long_size } }
  }

  none
}

inline fn nearest_bits(window: u64, count: WordSize, direction: Direction) -> u64 {
  if direction is :forward { window >> (64 - count) } else { window & ((u64(1) << count) - 1) }
}
