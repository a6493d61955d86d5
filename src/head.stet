// The read heads. Each borrows a code and a strip. Of its own it has a position, which is the
// number of bits between it and the start of the strip, and a window on the next few bits.
//
// A head reloads its window after a fixed number of notes, and not when the bits really run out,
// because the processor can predict that. It counts them down as a credit, from which each note
// takes the size of the longest word there could be. So a single test, of a word's size against the
// credit, says that the word is in the tables, in the window and on the strip. When the credit is
// spent, the window still has the bits for one lookup, which needn't wait for the reload.

part proofs/head

import ./code { Code }
import ./codeword { WordSize, max_word_size }
import ./lookup { most_words_per_window }
import ./note { Note }
import ./reading { one_word_nearest, read_word_in, words_after, words_before }
import ./strip { Strip, window_size }

const max_credit = most_words_per_window * max_word_size

// How many of the strip's bits a window still has: enough for each note that the credit covers,
// and for one more lookup.
spec fn bits_left(credit: Int, width: WordSize) -> Int { (credit / max_word_size + 1) * width }

// The bits in front of a head at this position form no codeword, or the strip runs out inside one.
pub data NoCodeword { position: Size }

pub NoCodeword is Shown {
  fn text(self) -> Text { "the head found no codeword at bit {@position}" }
}

// Plays a strip from its first note to its last.
pub type ForwardHead {
  internal readonly code: read Code,
  internal readonly strip: read Strip,
  pub readonly position: Size,
  window: u64,
  credit: Int = 0,
}
  where position <= strip.bit_count
    and credit <= strip.bit_count - position
    and credit <= max_credit
  claim @credit >= 0 and @credit % max_word_size == 0
  claim @strip.is_after(@position, @window, bits_left(@credit, @code.lookup.width))

pub fn ForwardHead.new(code: Code, strip: Strip) -> ForwardHead {
  claim result.position == 0 and identical(result.code, code) and identical(result.strip, strip)
  claim never panics
  claim never allocates

  ForwardHead.at(code, strip, 0)
}

// Carries on from a position that either kind of head had on this strip. From any other position,
// the head may start inside a word, and play notes that weren't written.
pub fn ForwardHead.at(code: Code, strip: Strip, position: Size) -> ForwardHead {
  require position <= strip.bit_count
  claim result.position == position
    and identical(result.code, code)
    and identical(result.strip, strip)
  claim never panics
  claim never allocates

  ForwardHead { code, strip, position, window: strip.window_after(position) }
}

pub ForwardHead is Iterator {
  // Returns none at the end of the strip. If it fails, the head stays where it was.
  inline fn next(edit self) -> Note? fails NoCodeword {
    claim never panics
    claim never allocates
    claim terminates
    claim (succeeds and result is none) == (old @position == @strip.bit_count)
    claim if succeeds and result is not none {
      @position > old @position
    } else {
      @position == old @position
    }

    // It plays a note only if it has just passed over that note's word.
    claim if succeeds and result is some(note) {
      @code.words.get(note) is some(word)
        and @strip.spells(word, old @position)
        and @position == old @position + word.size
    }

    // If a note's word is next on the strip, it plays that note.
    claim every note, word in @code.words {
      if @strip.spells(word, old @position) { succeeds and result == note }
    }

    claim if fails error { error.position == @position }
    claim identical(@code, old @code) and identical(@strip, old @strip)

    // The kept window shows the strip's words as far as it reaches, and a fresh one shows them all.
    proof {
      words_after(@code, @strip, @position, @window, bits_left(@credit, @code.lookup.width))
      words_after(@code, @strip, @position, @strip.window_after(@position), window_size)
      one_word_nearest(@code, @strip.window_after(@position), :forward)
    }

    lookup = @code.lookup
    size = lookup.size_at(@window, :forward)
    var window = @window, credit = @credit
    if size > credit {
      if size > lookup.width or @position > @strip.bit_count - max_credit {
        if @position == @strip.bit_count { return none }

        window = @strip.window_after(@position)
        found = read_word_in(window, @code, @strip, @position, :forward)
          else fail NoCodeword { position: @position }
        proof shift_after(@strip, @position, window, window_size, found.size)
        (@position, @window, @credit) = (@position + found.size, window <<% found.size, 0)
        return found.note
      }

      window = @strip.window_after(@position)
      credit = Int(lookup.words_per_window) * max_word_size
    }

    proof shift_after(@strip, @position, window, bits_left(credit, lookup.width), size)
    (@position, @window, @credit) = (@position + size, window <<% size, credit - max_word_size)
    lookup.note_at(window, size, :forward)
  }
}

// Plays a strip from its last note to its first.
pub type BackwardHead {
  internal readonly code: read Code,
  internal readonly strip: read Strip,
  pub readonly position: Size,
  window: u64,
  credit: Int = 0,
} where position <= strip.bit_count and credit <= position and credit <= max_credit
  claim @credit >= 0 and @credit % max_word_size == 0
  claim @strip.is_before(@position, @window, bits_left(@credit, @code.lookup.width))

pub fn BackwardHead.new(code: Code, strip: Strip) -> BackwardHead {
  claim result.position == strip.bit_count
    and identical(result.code, code)
    and identical(result.strip, strip)
  claim never panics
  claim never allocates

  BackwardHead.at(code, strip, strip.bit_count)
}

// Carries on from a position, as ForwardHead.at does.
pub fn BackwardHead.at(code: Code, strip: Strip, position: Size) -> BackwardHead {
  require position <= strip.bit_count
  claim result.position == position
    and identical(result.code, code)
    and identical(result.strip, strip)
  claim never panics
  claim never allocates

  BackwardHead { code, strip, position, window: strip.window_before(position) }
}

pub BackwardHead is Iterator {
  // Returns none at the start of the strip. If it fails, the head stays where it was.
  inline fn next(edit self) -> Note? fails NoCodeword {
    claim never panics
    claim never allocates
    claim terminates
    claim (succeeds and result is none) == (old @position == 0)
    claim if succeeds and result is not none {
      @position < old @position
    } else {
      @position == old @position
    }

    // It plays a note only if it has just passed over that note's word.
    claim if succeeds and result is some(note) {
      @code.words.get(note) is some(word)
        and @strip.spells(word, @position)
        and @position == old @position - word.size
    }

    // If a note's word is next on the strip, it plays that note.
    claim every note, word in @code.words {
      if @strip.spells(word, old @position - word.size) { succeeds and result == note }
    }

    claim if fails error { error.position == @position }
    claim identical(@code, old @code) and identical(@strip, old @strip)

    // The kept window shows the strip's words as far as it reaches, and a fresh one shows them all.
    proof {
      words_before(@code, @strip, @position, @window, bits_left(@credit, @code.lookup.width))
      words_before(@code, @strip, @position, @strip.window_before(@position), window_size)
      one_word_nearest(@code, @strip.window_before(@position), :backward)
    }

    lookup = @code.lookup
    size = lookup.size_at(@window, :backward)
    var window = @window, credit = @credit
    if size > credit {
      if size > lookup.width or @position < max_credit {
        if @position == 0 { return none }

        window = @strip.window_before(@position)
        found = read_word_in(window, @code, @strip, @position, :backward)
          else fail NoCodeword { position: @position }
        proof shift_before(@strip, @position, window, window_size, found.size)
        (@position, @window, @credit) = (@position - found.size, window >> found.size, 0)
        return found.note
      }

      window = @strip.window_before(@position)
      credit = Int(lookup.words_per_window) * max_word_size
    }

    proof shift_before(@strip, @position, window, bits_left(credit, lookup.width), size)
    (@position, @window, @credit) = (@position - size, window >> size, credit - max_word_size)
    lookup.note_at(window, size, :backward)
  }
}
