// Finds the codeword that's under a head.
//
// A head can't look for its next word until it knows the size of this one, so sizes have a table of
// their own, which is small enough for the processor's nearest cache. The note is then found by the
// word's bits, read as a number. No two words have the same number, since one would be the other
// with zeros in front, and so would end with it.
//
// The tables are only as wide as is worth it. The few words that are longer are kept in a Map.

import ./codeword { Codeword, WordSize, max_word_size }
import ./note { Note }
import ./strip { window_size }

pub type Direction = forward | backward

pub data Found { note: Note, size: WordSize }

// Stands for the size of a word that's too long for the tables, or of no word at all.
const unknown = 255

pub type SizeInTable = u8 where it >= 1

// The sizes of the words that begin and end a slot's index.
data Slot { first: SizeInTable, last: SizeInTable }

pub const most_words_per_window = 6

pub type Lookup {
  pub readonly width: WordSize,
  // This many words can be taken from a window, and it still has `width` bits left.
  pub readonly words_per_window: u8,
  slots: List<Slot>,
  // With its size, a note takes four bytes, which are quicker to index than three.
  found: List<Found>,
  long_words: Map<Codeword, Note>,
  shortest_long_size: SizeInTable,
}
  where slots.size == 1 << width
    and found.size == 1 << width
    and 1 <= words_per_window <= most_words_per_window
    and every slot in slots { fits(slot.first, width) and fits(slot.last, width) }

inline fn fits(size: SizeInTable, width: WordSize) -> Bool { size <= width or size == unknown }

// No word may begin or end another, or one would take the other's slots.
pub fn Lookup.new(words: Map<Note, Codeword>, width: WordSize) -> Lookup {
  var slots = List.filled(1 << width, Slot { first: unknown, last: unknown })
  var found = List.filled(1 << width, Found { note: Note.rest(1), size: 1 })
  var long_words = Map<Codeword, Note>(), shortest_long_size: SizeInTable = unknown
  for note, word in words {
    if word.size > width {
      long_words[word] = note
      shortest_long_size = min(shortest_long_size, word.size)
      continue
    }

    found[word.bits] = Found { note, size: word.size }
    spare = width - word.size
    for other_bits in 0..1 << spare {
      slots[(Int(word.bits) << spare) + other_bits].first = word.size
      slots[(other_bits << word.size) + word.bits].last = word.size
    }
  }

  words_per_window = min(window_size / width - 1, most_words_per_window)
  Lookup { width, words_per_window, slots, found, long_words, shortest_long_size }
}

// How many notes are expected to be played, by the size of their words.
pub type Plays = [F64; max_word_size + 1]

// Rough times in nanoseconds. They decide how fast and how large a code is, but none of its
// answers.
const slot_cost = 4.0  // To set up one slot.
const long_word_cost = 50.0  // For both heads to find a word in the Map.
const cache_cost = 1.0  // For both to find any word, for each bit of width over `cached_width`.
const cached_width = 13

// Returns the width at which making the tables and playing the notes should take the least time.
pub fn best_width(plays: Plays) -> WordSize {
  var all_plays = 0.0
  for count in plays { all_plays += count }

  var best: WordSize = 1, least_cost = F64.infinity(), long_plays = 0.0
  for width in reverse 1..=max_word_size {
    cost = slot_cost * F64(1 << width)
      + long_word_cost * long_plays
      + cache_cost * all_plays * F64(max(width - cached_width, 0))
    if cost < least_cost { (best, least_cost) = (WordSize(width), cost) }
    long_plays += plays[width]
  }

  best
}

// Returns the size of the word at the head's end of the window, or if the tables don't have it, a
// number that's larger than any word or window.
pub inline fn Lookup.size_at(self, window: u64, direction: Direction) -> SizeInTable {
  slot = @slots[nearest_bits(window, @width, direction)]
  if direction is :forward { slot.first } else { slot.last }
}

// Returns the note for the word that `size_at` found.
pub inline fn Lookup.note_at(self, window: u64, size: WordSize, direction: Direction) -> Note {
  require size <= @width

  @found[nearest_bits(window, size, direction)].note
}

// Finds the word at the head's end of the window, however long it is.
pub inline fn Lookup.find(self, window: u64, direction: Direction) -> Found? {
  size = @size_at(window, direction)
  if size != unknown {
    return Found { note: @note_at(window, size, direction), size }
  }

  for long_size in @shortest_long_size..=max_word_size {
    word = Codeword { bits: u32(nearest_bits(window, long_size, direction)), size: long_size }
    if @long_words.get(word) is some(note) { return Found { note, size: long_size } }
  }

  none
}

inline fn nearest_bits(window: u64, count: WordSize, direction: Direction) -> u64 {
  if direction is :forward { window >> (64 - count) } else { window & ((u64(1) << count) - 1) }
}
