// Follows one voice of a music box along a strip, in ticks.
//
// A cursor keeps a position and not a head, since it has to be able to turn back.

import ./code { Code }
import ./head { step_carefully }
import ./lookup { Direction, Found }
import ./strip { Strip }

// A voice has played this many ticks of the note that a head at this position would read next.
internal data Place { position: Size, ticks_passed: u8 }

// A place, and the note that's there. There's none at the far end, or if the bits form no word.
internal data Cursor { place: Place, found: Found? }
  where place.ticks_passed < (found?.note.ticks else 1)

// Whether the cursor, and all of its note's word, are on the strip.
internal inline fn Cursor.is_on(self, strip: Strip, direction: Direction) -> Bool {
  position = @place.position
  room = if direction is :forward { strip.bit_count - position } else { position }
  position <= strip.bit_count and (@found?.size else 0) <= room
}

// A cursor that's about to strike the note at this position.
internal inline fn Cursor.at(
  code: Code,
  strip: Strip,
  direction: Direction,
  position: Size,
) -> Cursor {
  require position <= strip.bit_count
  claim result.is_on(strip, direction)

  step = step_carefully(code, strip, position, direction)
  Cursor {
    place: Place { position, ticks_passed: 0 },
    found: step.map(it => Found { note: it.note, size: it.size }),
  }
}

// Moves on by some of its note's remaining ticks, or by all of them to the next note. A cursor that
// has no note stays where it is.
internal inline fn Cursor.advanced(
  self,
  code: Code,
  strip: Strip,
  direction: Direction,
  ticks: u8,
) -> Cursor {
  require @is_on(strip, direction)
  claim result.is_on(strip, direction)

  found = @found else return self
  if ticks < found.note.ticks - @place.ticks_passed {
    return Cursor { ..self, place: Place { ..@place, ticks_passed: @place.ticks_passed + ticks } }
  }

  Cursor.at(code, strip, direction, moved(@place.position, direction, found.size))
}

inline fn moved(position: Size, direction: Direction, bits: u8) -> Int {
  if direction is :forward { position + bits } else { position - bits }
}
