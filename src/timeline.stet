// What each voice should be doing at each time, worked out a tick at a time from the strip's bits.
// Only claims use this. It shares no code with the box, so that a slip there can't change it.

import ./code { Code }
import ./head { is_next, one_word_next }
import ./lookup { Direction, Found }
import ./strip { Strip }

// The note whose word a head at this position comes to next.
internal spec fn found_at(code: Code, strip: Strip, direction: Direction, position: Int) -> Found? {
  opaque

  claim if result is some(found) {
    code.words.get(found.note) is some(word)
      and word.size == found.size
      and is_next(word, strip, position, direction)
  }

  claim every note, word in code.words {
    if is_next(word, strip, position, direction) { result == Found { note, size: word.size } }
  }

  proof one_word_next(code, strip, position, direction)

  note =
    try code.words.keys().first_where(note => is_next(code.words[note], strip, position, direction))
  Found { note, size: code.words[note].size }
}
