// Lemmas for the lookup tables.

part of lookup

proof fn same_bits_clash(a: Codeword, b: Codeword) {
  claim if a.bits == b.bits {
    codeword.begins_or_ends(a, b) or codeword.begins_or_ends(b, a)
  }
}

// A word that fits in the tables is nearest in a window just if it's nearest in the slot's index.
proof fn index_has_nearest_word(word: Codeword, window: u64, width: WordSize) {
  claim if word.size <= width {
    is_nearest(word, window, :forward) == begins(word, Int(window >> (64 - width)), width)
  }

  claim if word.size <= width {
    is_nearest(word, window, :backward) == ends(word, Int(window & ((u64(1) << width) - 1)), width)
  }
}
