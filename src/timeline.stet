// What each voice should be doing at each time, worked out a tick at a time from the strip's bits.
// Only claims use this. It shares no code with the box, so that a slip there can't change it.

part proofs/timeline

import ./code { Code }
import ./lookup { Direction, Found }
import ./note { Note }
import ./reading { is_next, one_word_next }
import ./strip { Strip }

// The note whose word a head at this position comes to next.
internal spec fn found_at(code: Code, strip: Strip, direction: Direction, position: Int) -> Found? {
  opaque

  claim if result is some(found) {
    code.words.get(found.note) is some(word)
      and word.size == found.size
      and is_next(word, strip, position, direction)
  }

  claim every note, word in code.words {
    if is_next(word, strip, position, direction) { result == Found { note, size: word.size } }
  }

  proof one_word_next(code, strip, position, direction)

  note =
    try code.words.keys().first_where(note => is_next(code.words[note], strip, position, direction))
  Found { note, size: code.words[note].size }
}

// The position of a voice's head before its present note, and how many of the note's ticks have
// passed.
internal spec data Spot { position: Int, ticks_passed: Int }

// A voice that comes to the far end, or to bits that form no word, stays there.
internal spec fn spot_at(code: Code, strip: Strip, direction: Direction, time: Int) -> Spot {
  claim 0 <= result.ticks_passed <= max(time, 0)
  claim result.ticks_passed < (found_at(code, strip, direction, result.position)?.note.ticks else 1)

  is_forward = direction is :forward
  if time <= 0 {
    return Spot { position: if is_forward { 0 } else { strip.bit_count }, ticks_passed: 0 }
  }

  last = spot_at(code, strip, direction, time - 1)
  found = found_at(code, strip, direction, last.position) else return last
  if last.ticks_passed + 1 < found.note.ticks {
    Spot { position: last.position, ticks_passed: last.ticks_passed + 1 }
  } else {
    Spot {
      position: if is_forward { last.position + found.size } else { last.position - found.size },
      ticks_passed: 0,
    }
  }
}

internal spec fn note_at(code: Code, strip: Strip, direction: Direction, time: Int) -> Note? {
  found_at(code, strip, direction, spot_at(code, strip, direction, time).position)?.note
}

// Whether the voice has a note at every earlier time.
internal spec fn reaches(code: Code, strip: Strip, direction: Direction, time: Int) -> Bool {
  time >= 0 and every earlier in 0..time { note_at(code, strip, direction, earlier) is not none }
}

internal spec fn both_sound(code: Code, strip: Strip, time: Int) -> Bool {
  note_at(code, strip, :forward, time) is not none
    and note_at(code, strip, :backward, time) is not none
}

// A Strike, in a proof's own numbers.
internal spec data Onset { time: Int, direction: Direction, note: Note }

// The note that the voice starts at this time, if there is one.
internal spec fn onset_at(code: Code, strip: Strip, direction: Direction, time: Int) -> [Onset] {
  note = note_at(code, strip, direction, time) else return []
  if spot_at(code, strip, direction, time).ticks_passed == 0 {
    [Onset { time, direction, note }]
  } else {
    []
  }
}

// All the notes that start before this time, earliest first, and the lead's first in a tie.
internal spec fn onsets_before(code: Code, strip: Strip, time: Int) -> [Onset] {
  if time <= 0 { return [] }
  onsets_before(code, strip, time - 1)
    + onset_at(code, strip, :forward, time - 1)
    + onset_at(code, strip, :backward, time - 1)
}
