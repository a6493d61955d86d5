// The read heads. Each borrows a code and a strip, and has only a position of its own, which is the
// number of bits between it and the start of the strip.

import ./code { Code }
import ./note { Note }
import ./strip { Strip }

// The bits in front of a head at this position form no codeword, or the strip runs out inside one.
pub data NoCodeword { position: Size }

pub NoCodeword is Shown {
  fn text(self) -> Text { "the head found no codeword at bit {@position}" }
}

// Plays a strip from its first note to its last.
pub type ForwardHead { code: read Code, strip: read Strip, pub readonly position: Size }
  where position <= strip.bit_count

pub fn ForwardHead.new(code: Code, strip: Strip) -> ForwardHead {
  ForwardHead { code, strip, position: 0 }
}

// Carries on from a position that either kind of head had on this strip. From any other position,
// the head may start inside a word, and play notes that weren't written.
pub fn ForwardHead.at(code: Code, strip: Strip, position: Size) -> ForwardHead {
  require position <= strip.bit_count

  ForwardHead { code, strip, position }
}

pub ForwardHead is Iterator {
  // Returns none at the end of the strip. If it fails, the head stays where it was.
  inline fn next(edit self) -> Note? fails NoCodeword {
    claim never panics
    claim never allocates
    claim terminates
    claim (succeeds and result is none) == (old @position == @strip.bit_count)
    claim if succeeds and result is not none {
      @position > old @position
    } else {
      @position == old @position
    }

    bits_left = @strip.bit_count - @position
    if bits_left == 0 { return none }

    window = @strip.window_after(@position)
    if @code.forward.find(window, :forward) is some(found) and found.size <= bits_left {
      @position += found.size
      return found.note
    }

    fail NoCodeword { position: @position }
  }
}

// Plays a strip from its last note to its first.
pub type BackwardHead { code: read Code, strip: read Strip, pub readonly position: Size }
  where position <= strip.bit_count

pub fn BackwardHead.new(code: Code, strip: Strip) -> BackwardHead {
  BackwardHead { code, strip, position: strip.bit_count }
}

// Carries on from a position, as ForwardHead.at does.
pub fn BackwardHead.at(code: Code, strip: Strip, position: Size) -> BackwardHead {
  require position <= strip.bit_count

  BackwardHead { code, strip, position }
}

pub BackwardHead is Iterator {
  // Returns none at the start of the strip. If it fails, the head stays where it was.
  inline fn next(edit self) -> Note? fails NoCodeword {
    claim never panics
    claim never allocates
    claim terminates
    claim (succeeds and result is none) == (old @position == 0)
    claim if succeeds and result is not none {
      @position < old @position
    } else {
      @position == old @position
    }

    if @position == 0 { return none }

    window = @strip.window_before(@position)
    if @code.backward.find(window, :backward) is some(found) and found.size <= @position {
      @position -= found.size
      return found.note
    }

    fail NoCodeword { position: @position }
  }
}
