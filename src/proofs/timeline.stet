// Lemmas that let a box move by whole notes, where the timeline moves by ticks.

part of timeline

// A voice stays with its note for all of that note's ticks.
internal proof fn stays_ahead(
  code: Code,
  strip: Strip,
  direction: Direction,
  time: Int,
  ticks: Int,
) {
  spec spot = spot_at(code, strip, direction, time)
  claim if time >= 0
      and found_at(code, strip, direction, spot.position) is some(found)
      and spot.ticks_passed + ticks < found.note.ticks {
    every later in time..=time + ticks {
      spot_at(code, strip, direction, later)
        == Spot { position: spot.position, ticks_passed: spot.ticks_passed + later - time }
    }
  }

  if ticks > 0 { stays_ahead(code, strip, direction, time, ticks - 1) }
}

internal proof fn stays_behind(
  code: Code,
  strip: Strip,
  direction: Direction,
  time: Int,
  ticks: Int,
) {
  spec spot = spot_at(code, strip, direction, time)
  claim if 0 <= ticks <= spot.ticks_passed {
    spot_at(code, strip, direction, time - ticks)
      == Spot { position: spot.position, ticks_passed: spot.ticks_passed - ticks }
  }

  if ticks > 0 { stays_behind(code, strip, direction, time, ticks - 1) }
}

// The word that a voice has just left is the one that a head finds when it turns back.
internal proof fn turns_back(code: Code, strip: Strip, direction: Direction, time: Int) {
  spec spot = spot_at(code, strip, direction, time)
  spec last = spot_at(code, strip, direction, time - 1)
  spec back = if direction is :forward { Direction.backward } else { Direction.forward }
  claim if time > 0
      and spot.ticks_passed == 0
      and found_at(code, strip, direction, last.position) is some(found) {
    found_at(code, strip, back, spot.position) == found
      and last.ticks_passed == found.note.ticks - 1
      and last.position
        == if direction is :forward {
          spot.position - found.size
        } else {
          spot.position + found.size
        }
  }
}

// A word has at least one bit, and a note at most 255 ticks.
internal proof fn lead_keeps_up(code: Code, strip: Strip, time: Int) {
  spec spot = spot_at(code, strip, :forward, time)
  claim if reaches(code, strip, :forward, time) { time - spot.ticks_passed <= 255 * spot.position }

  if time > 0 { lead_keeps_up(code, strip, time - 1) }
}
