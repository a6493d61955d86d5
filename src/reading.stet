// Reads one word from a strip, whatever its size and however near it is to an end.
//
// A music box reads every note this way. A head has a faster way for most words, and comes here for
// the others.

part proofs/reading

import ./code { Code }
import ./codeword { Codeword, begins_or_ends }
import ./lookup { Direction, Found, is_nearest }
import ./strip { Strip, window_size }

// Whether the word is what a head at this position comes to next.
internal spec fn is_next(
  word: Codeword,
  strip: Strip,
  position: Int,
  direction: Direction,
) -> Bool {
  strip.spells(word, if direction is :forward { position } else { position - word.size })
}

// Whether this is the note whose word is next, or is none because no word is.
spec fn is_reading(
  answer: Found?,
  code: Code,
  strip: Strip,
  position: Int,
  direction: Direction,
) -> Bool {
  if answer is some(found) {
    code.words.get(found.note) is some(word)
      and word.size == found.size
      and is_next(word, strip, position, direction)
  } else {
    every _, word in code.words { not is_next(word, strip, position, direction) }
  }
}

// Returns none if the bits form no word, or the strip runs out first. It's inlined so that a
// caller's loop has `load_near_edge` in it, whose comment says why.
internal inline fn read_word(
  code: Code,
  strip: Strip,
  position: Size,
  direction: Direction,
) -> Found? {
  require position <= strip.bit_count
  claim is_reading(result, code, strip, position, direction)

  window = if direction is :forward {
    strip.window_after(position)
  } else {
    strip.window_before(position)
  }

  read_word_in(window, code, strip, position, direction)
}

// The same, for a caller that has loaded the window at this position, and keeps what's left of it.
internal inline fn read_word_in(
  window: u64,
  code: Code,
  strip: Strip,
  position: Size,
  direction: Direction,
) -> Found? {
  require position <= strip.bit_count
  proved require if direction is :forward {
    strip.is_after(position, window, window_size)
  } else {
    strip.is_before(position, window, window_size)
  }

  claim is_reading(result, code, strip, position, direction)

  proof {
    if direction is :forward {
      words_after(code, strip, position, window, window_size)
    } else {
      words_before(code, strip, position, window, window_size)
    }

    one_word_nearest(code, window, direction)
  }

  found = try code.lookup.find(window, direction)
  room = if direction is :forward { strip.bit_count - position } else { position }
  if found.size > room { return none }
  found
}
