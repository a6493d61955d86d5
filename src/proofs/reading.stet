// Lemmas that tie the words in a window to those on the strip.

part of reading

// Comparing a word with a window's end as a number is the same as comparing them bit by bit.
proof fn highest_bits(word: Codeword, window: u64) {
  claim is_nearest(word, window, :forward) == every i in 0..20 {
    i >= word.size or Int((window >> (63 - i)) & 1) == word.bit(i)
  } by bits
}

proof fn lowest_bits(word: Codeword, window: u64) {
  claim is_nearest(word, window, :backward) == every i in 0..20 {
    i >= word.size or Int((window >> (word.size - 1 - i)) & 1) == word.bit(i)
  } by bits
}

proof fn word_after(word: Codeword, strip: Strip, position: Size, window: u64, count: Int) {
  require strip.is_after(position, window, count)
  claim if word.size <= count {
    strip.spells(word, position)
      == (is_nearest(word, window, :forward) and position + word.size <= strip.bit_count)
  }

  highest_bits(word, window)
}

proof fn word_before(word: Codeword, strip: Strip, position: Size, window: u64, count: Int) {
  require strip.is_before(position, window, count), position <= strip.bit_count
  claim if word.size <= count {
    strip.spells(word, position - word.size)
      == (is_nearest(word, window, :backward) and word.size <= position)
  }

  lowest_bits(word, window)
}

// For the words that fit in a window, looking in the window is as good as looking at the strip.
internal proof fn words_after(code: Code, strip: Strip, position: Size, window: u64, count: Int) {
  require strip.is_after(position, window, count)
  claim every _, word in code.words {
    if word.size <= count {
      strip.spells(word, position)
        == (is_nearest(word, window, :forward) and position + word.size <= strip.bit_count)
    }
  } by {
    word_after(word, strip, position, window, count)
  }
}

internal proof fn words_before(code: Code, strip: Strip, position: Size, window: u64, count: Int) {
  require strip.is_before(position, window, count), position <= strip.bit_count
  claim every _, word in code.words {
    if word.size <= count {
      strip.spells(word, position - word.size)
        == (is_nearest(word, window, :backward) and word.size <= position)
    }
  } by {
    word_before(word, strip, position, window, count)
  }
}

proof fn nearest_words_clash(a: Codeword, b: Codeword, window: u64, direction: Direction) {
  claim if is_nearest(a, window, direction) and is_nearest(b, window, direction) {
    begins_or_ends(a, b) or begins_or_ends(b, a)
  }
}

// This is where it matters that no word begins or ends another.
internal proof fn one_word_nearest(code: Code, window: u64, direction: Direction) {
  claim every note, word in code.words {
    every other, other_word in code.words {
      if is_nearest(word, window, direction) and is_nearest(other_word, window, direction) {
        other == note
      }
    }
  } by {
    nearest_words_clash(word, other_word, window, direction)
  }
}

// So only one note's word can be next on a strip.
internal proof fn one_word_next(code: Code, strip: Strip, position: Int, direction: Direction) {
  claim every note, word in code.words {
    every other, other_word in code.words {
      if is_next(word, strip, position, direction)
          and is_next(other_word, strip, position, direction) {
        other == note
      }
    }
  }

  if 0 <= position <= strip.bit_count {
    if direction is :forward {
      words_after(code, strip, position, strip.window_after(position), window_size)
      one_word_nearest(code, strip.window_after(position), direction)
    } else {
      words_before(code, strip, position, strip.window_before(position), window_size)
      one_word_nearest(code, strip.window_before(position), direction)  // No word ends another.
    }
  }
}
