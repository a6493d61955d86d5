// Finds the word for a note that's added to a code.
//
// This can't use the builder's FreeWords, which only ever takes the lowest free word of a size. A
// code from `Code.from_words` may have any words, and a Lookup can be made from those.

import ./codeword { Codeword, WordSize, begins_or_ends, is_two_way, max_word_size }
import ./lookup { Lookup }
import ./note { Note }

// Whether none of the words begins or ends this one.
spec fn is_clear_of(word: Codeword, words: Map<Note, Codeword>) -> Bool {
  every _, part in words { not begins_or_ends(part, word) }
}

// Whether a note that's rarer than all the others could have this word.
internal spec fn suits_rarest(word: Codeword, words: Map<Note, Codeword>) -> Bool {
  is_clear_of(word, words) and every _, other in words { other.size <= word.size }
}

// Whether it's the shortest such word, and of those the lowest.
internal spec fn is_best_for_rarest(word: Codeword, words: Map<Note, Codeword>) -> Bool {
  suits_rarest(word, words) and every other: Codeword {
    if suits_rarest(other, words) {
      word.size < other.size or (word.size == other.size and word.bits <= other.bits)
    }
  }
}

// Returns the shortest free word, and of those the lowest. It passes over any that are shorter than
// an old word, since no note may have a longer word than a rarer note has.
internal fn word_for_rarest(words: Map<Note, Codeword>) -> Codeword? {
  proved require is_two_way(words)
  claim if result is some(word) {
    is_best_for_rarest(word, words)
  } else {
    every word: Codeword { not suits_rarest(word, words) }
  }

  var longest: WordSize = 1
  for _, word in words {
    invariant every done, its_word in words { _rest.has(done) or its_word.size <= longest }
    invariant longest == 1 or any _, its_word in words { its_word.size == longest }

    longest = max(longest, word.size)
  }

  for size in longest..=max_word_size {
    invariant every word: Codeword { word.size >= size or not suits_rarest(word, words) }

    if lowest_free_word(words, size) is some(word) { return word }
  }

  none
}

// Returns the lowest word of this size that none of the words begins or ends.
fn lowest_free_word(words: Map<Note, Codeword>, size: WordSize) -> Codeword? {
  proved require is_two_way(words)
  claim if result is some(word) { word.size == size and is_clear_of(word, words) }
  claim every other: Codeword {
    if other.size == size and is_clear_of(other, words) {
      result is some(word) and word.bits <= other.bits
    }
  }

  // Tables of this width have a slot for each word of this size. The code's own may be narrower.
  lookup = Lookup(words, size)
  for bits in 0..1 << size {
    if lookup.is_empty_at(bits) { return Codeword { bits: u32(bits), size } }
  }

  none
}
