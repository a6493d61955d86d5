// Follows one voice of a music box along a strip, in ticks.
//
// A cursor keeps a position and not a head, since it has to be able to turn back.

import ./code { Code }
import ./lookup { Direction, Found }
import ./reading { read_word }
import ./strip { Strip }
import ./timeline { found_at, reaches, spot_at, stays_ahead, stays_behind, turns_back }

// A voice has played this many ticks of the note that a head at this position would read next.
internal data Place { position: Size, ticks_passed: u8 }

// A place, and the note that's there. There's none at the far end, or if the bits form no word.
internal data Cursor { place: Place, found: Found? } where is_inside(place, found)

// Where there's no note, no ticks can have passed.
inline fn is_inside(place: Place, found: Found?) -> Bool {
  place.ticks_passed < (found?.note.ticks else 1)
}

// Whether the cursor, and all of its note's word, are on the strip.
internal inline fn Cursor.is_on(self, strip: Strip, direction: Direction) -> Bool {
  position = @place.position
  room = if direction is :forward { strip.bit_count - position } else { position }
  position <= strip.bit_count and (@found?.size else 0) <= room
}

// Whether its note is the one that's on the strip at its place.
internal spec fn Cursor.has_read(self, code: Code, strip: Strip, direction: Direction) -> Bool {
  @found == found_at(code, strip, direction, @place.position)
}

// Whether it's where its voice should be at this time.
internal spec fn Cursor.is_at(
  self,
  code: Code,
  strip: Strip,
  direction: Direction,
  time: Int,
) -> Bool {
  spot = spot_at(code, strip, direction, time)
  @place.position == spot.position
    and @place.ticks_passed == spot.ticks_passed
    and reaches(code, strip, direction, time)
}

// A cursor that's about to strike the note at this position.
internal inline fn Cursor.at(
  code: Code,
  strip: Strip,
  direction: Direction,
  position: Size,
) -> Cursor {
  require position <= strip.bit_count
  claim result.is_on(strip, direction)
  claim result.place == Place { position, ticks_passed: 0 }
    and result.has_read(code, strip, direction)

  found = read_word(code, strip, position, direction)
  Cursor { place: Place { position, ticks_passed: 0 }, found }
}

// Returns none unless the place is on the strip, and inside the note that's there.
internal fn Cursor.resumed(
  code: Code,
  strip: Strip,
  direction: Direction,
  place: Place,
) -> Cursor? {
  claim if result is some(cursor) { cursor.is_on(strip, direction) and cursor.place == place }
  claim if result is some(cursor) { cursor.has_read(code, strip, direction) }
  claim (result is not none)
    == (place.position <= strip.bit_count
      and is_inside(place, found_at(code, strip, direction, place.position)))

  if place.position > strip.bit_count { return none }

  found = Cursor.at(code, strip, direction, place.position).found
  if not is_inside(place, found) { return none }
  Cursor { place, found }
}

// Moves on by some of its note's remaining ticks, or by all of them to the next note. A cursor that
// has no note stays where it is.
internal inline fn Cursor.advanced(
  self,
  code: Code,
  strip: Strip,
  direction: Direction,
  ticks: u8,
  time: ProofOnly<Int>,
) -> Cursor {
  require @is_on(strip, direction)
  claim result.is_on(strip, direction)
  claim if @has_read(code, strip, direction) { result.has_read(code, strip, direction) }
  claim if @has_read(code, strip, direction)
      and @is_at(code, strip, direction, time)
      and @found is some(found)
      and 0 < ticks <= found.note.ticks - @place.ticks_passed {
    result.is_at(code, strip, direction, time + ticks)
  }

  proof stays_ahead(code, strip, direction, time, ticks - 1)
  found = @found else return self
  if ticks < found.note.ticks - @place.ticks_passed {
    return Cursor { ..self, place: Place { ..@place, ticks_passed: @place.ticks_passed + ticks } }
  }

  Cursor.at(code, strip, direction, moved(@place.position, direction, found.size))
}

// Moves back by this many ticks, reading each earlier word from its other end. Returns none if it
// runs out of words first.
internal inline fn Cursor.rewound(
  self,
  code: Code,
  strip: Strip,
  direction: Direction,
  ticks: Int,
  time: ProofOnly<Int>,
) -> Cursor? {
  require @is_on(strip, direction), ticks >= 0
  claim if result is some(cursor) { cursor.is_on(strip, direction) }
  claim if @has_read(code, strip, direction) and result is some(cursor) {
    cursor.has_read(code, strip, direction)
  }

  spec is_in_time =
    @has_read(code, strip, direction) and @is_at(code, strip, direction, time) and ticks <= time
  claim if is_in_time {
    result is some(cursor) and cursor.is_at(code, strip, direction, time - ticks)
  }

  back = opposite(direction)
  var cursor = self, left = ticks
  while left > cursor.place.ticks_passed {
    invariant if @has_read(code, strip, direction) { cursor.has_read(code, strip, direction) }
    invariant if is_in_time { cursor.is_at(code, strip, direction, time - ticks + left) }

    spec now = time - ticks + left
    proof stays_behind(code, strip, direction, now, cursor.place.ticks_passed)
    proof turns_back(code, strip, direction, now - cursor.place.ticks_passed)

    // Go to the last tick of the note before.
    found = try read_word(code, strip, cursor.place.position, back)
    left -= Int(cursor.place.ticks_passed) + 1
    place = Place {
      position: moved(cursor.place.position, back, found.size),
      ticks_passed: found.note.ticks - 1,
    }

    cursor = Cursor { place, found }
  }

  proof stays_behind(code, strip, direction, time - ticks + left, left)
  Cursor {
    ..cursor,
    place: Place { ..cursor.place, ticks_passed: cursor.place.ticks_passed - u8(left) },
  }
}

inline fn opposite(direction: Direction) -> Direction {
  if direction is :forward { :backward } else { :forward }
}

inline fn moved(position: Size, direction: Direction, bits: u8) -> Int {
  if direction is :forward { position + bits } else { position - bits }
}
