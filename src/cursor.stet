// Follows one voice of a music box along a strip, in ticks.
//
// A cursor keeps a position and not a head, since it has to be able to turn back.

import ./code { Code }
import ./head { Step, step_carefully }
import ./lookup { Direction, Found }
import ./strip { Strip }
import ./timeline { found_at }

// A voice has played this many ticks of the note that a head at this position would read next.
internal data Place { position: Size, ticks_passed: u8 }

// A place, and the note that's there. There's none at the far end, or if the bits form no word.
internal data Cursor { place: Place, found: Found? } where is_inside(place, found)

// Where there's no note, no ticks can have passed.
inline fn is_inside(place: Place, found: Found?) -> Bool {
  place.ticks_passed < (found?.note.ticks else 1)
}

// Whether the cursor, and all of its note's word, are on the strip.
internal inline fn Cursor.is_on(self, strip: Strip, direction: Direction) -> Bool {
  position = @place.position
  room = if direction is :forward { strip.bit_count - position } else { position }
  position <= strip.bit_count and (@found?.size else 0) <= room
}

// Whether its note is the one that's on the strip at its place.
internal spec fn Cursor.has_read(self, code: Code, strip: Strip, direction: Direction) -> Bool {
  @found == found_at(code, strip, direction, @place.position)
}

// A cursor that's about to strike the note at this position.
internal inline fn Cursor.at(
  code: Code,
  strip: Strip,
  direction: Direction,
  position: Size,
) -> Cursor {
  require position <= strip.bit_count
  claim result.is_on(strip, direction)
  claim result.place == Place { position, ticks_passed: 0 }
    and result.has_read(code, strip, direction)

  step = step_carefully(code, strip, position, direction)
  Cursor {
    place: Place { position, ticks_passed: 0 },
    found: step.map(it => Found { note: it.note, size: it.size }),
  }
}

// Returns none unless the place is on the strip, and inside the note that's there.
internal fn Cursor.resumed(
  code: Code,
  strip: Strip,
  direction: Direction,
  place: Place,
) -> Cursor? {
  claim if result is some(cursor) { cursor.is_on(strip, direction) and cursor.place == place }
  claim if result is some(cursor) { cursor.has_read(code, strip, direction) }
  claim (result is not none)
    == (place.position <= strip.bit_count
      and is_inside(place, found_at(code, strip, direction, place.position)))

  if place.position > strip.bit_count { return none }

  found = Cursor.at(code, strip, direction, place.position).found
  if not is_inside(place, found) { return none }
  Cursor { place, found }
}

// Moves on by some of its note's remaining ticks, or by all of them to the next note. A cursor that
// has no note stays where it is.
internal inline fn Cursor.advanced(
  self,
  code: Code,
  strip: Strip,
  direction: Direction,
  ticks: u8,
) -> Cursor {
  require @is_on(strip, direction)
  claim result.is_on(strip, direction)
  claim if @has_read(code, strip, direction) { result.has_read(code, strip, direction) }

  found = @found else return self
  if ticks < found.note.ticks - @place.ticks_passed {
    return Cursor { ..self, place: Place { ..@place, ticks_passed: @place.ticks_passed + ticks } }
  }

  Cursor.at(code, strip, direction, moved(@place.position, direction, found.size))
}

// Moves back by this many ticks, reading each earlier word from its other end. Returns none if it
// runs out of words first.
internal inline fn Cursor.rewound(
  self,
  code: Code,
  strip: Strip,
  direction: Direction,
  ticks: Int,
) -> Cursor? {
  require @is_on(strip, direction), ticks >= 0
  claim if result is some(cursor) { cursor.is_on(strip, direction) }
  claim if @has_read(code, strip, direction) and result is some(cursor) {
    cursor.has_read(code, strip, direction)
  }

  back = opposite(direction)
  var cursor = self, left = ticks
  while left > cursor.place.ticks_passed {
    invariant cursor.is_on(strip, direction) and left >= 0
    invariant if @has_read(code, strip, direction) { cursor.has_read(code, strip, direction) }

    // Go to the last tick of the note before.
    Step { note, size, .. } = try step_carefully(code, strip, cursor.place.position, back)
    left -= Int(cursor.place.ticks_passed) + 1
    place = Place {
      position: moved(cursor.place.position, back, size),
      ticks_passed: note.ticks - 1,
    }

    cursor = Cursor { place, found: Found { note, size } }
  }

  Cursor {
    ..cursor,
    place: Place { ..cursor.place, ticks_passed: cursor.place.ticks_passed - u8(left) },
  }
}

inline fn opposite(direction: Direction) -> Direction {
  if direction is :forward { :backward } else { :forward }
}

inline fn moved(position: Size, direction: Direction, bits: u8) -> Int {
  if direction is :forward { position + bits } else { position - bits }
}
