// Lemmas that let a box move by whole notes, where the timeline moves by ticks.

part of timeline

// A voice stays with its note for all of that note's ticks.
internal proof fn stays_ahead(
  code: Code,
  strip: Strip,
  direction: Direction,
  time: Int,
  ticks: Int,
) {
  spec spot = spot_at(code, strip, direction, time)
  claim if time >= 0
      and found_at(code, strip, direction, spot.position) is some(found)
      and spot.ticks_passed + ticks < found.note.ticks {
    every later in time..=time + ticks {
      spot_at(code, strip, direction, later)
        == Spot { position: spot.position, ticks_passed: spot.ticks_passed + later - time }
    }
  }

  if ticks > 0 { stays_ahead(code, strip, direction, time, ticks - 1) }
}

internal proof fn stays_behind(
  code: Code,
  strip: Strip,
  direction: Direction,
  time: Int,
  ticks: Int,
) {
  spec spot = spot_at(code, strip, direction, time)
  claim if 0 <= ticks <= spot.ticks_passed {
    spot_at(code, strip, direction, time - ticks)
      == Spot { position: spot.position, ticks_passed: spot.ticks_passed - ticks }
  }

  if ticks > 0 { stays_behind(code, strip, direction, time, ticks - 1) }
}

// The word that a voice has just left is the one that a head finds when it turns back.
internal proof fn turns_back(code: Code, strip: Strip, direction: Direction, time: Int) {
  spec spot = spot_at(code, strip, direction, time)
  spec last = spot_at(code, strip, direction, time - 1)
  spec back = if direction is :forward { Direction.backward } else { Direction.forward }
  claim if time > 0
      and spot.ticks_passed == 0
      and found_at(code, strip, direction, last.position) is some(found) {
    found_at(code, strip, back, spot.position) == found
      and last.ticks_passed == found.note.ticks - 1
      and last.position
        == if direction is :forward {
          spot.position - found.size
        } else {
          spot.position + found.size
        }
  }
}

// A word has at least one bit, and a note at most 255 ticks.
internal proof fn lead_keeps_up(code: Code, strip: Strip, time: Int) {
  spec spot = spot_at(code, strip, :forward, time)
  claim if reaches(code, strip, :forward, time) { time - spot.ticks_passed <= 255 * spot.position }

  if time > 0 { lead_keeps_up(code, strip, time - 1) }
}

spec fn lasts(code: Code, strip: Strip, direction: Direction, time: Int, ticks: Int) -> Bool {
  note_at(code, strip, direction, time) is some(note)
    and spot_at(code, strip, direction, time).ticks_passed + ticks <= note.ticks
}

// While both voices hold their notes, nothing else starts.
internal proof fn nothing_starts(code: Code, strip: Strip, time: Int, ticks: Int) {
  claim if time >= 0
      and ticks > 0
      and lasts(code, strip, :forward, time, ticks)
      and lasts(code, strip, :backward, time, ticks) {
    onsets_before(code, strip, time + ticks)
      == onsets_before(code, strip, time)
        + onset_at(code, strip, :forward, time)
        + onset_at(code, strip, :backward, time)
  }

  stays_ahead(code, strip, :forward, time, ticks - 1)
  stays_ahead(code, strip, :backward, time, ticks - 1)
  if ticks > 1 { nothing_starts(code, strip, time, ticks - 1) }
}

internal proof fn onsets_only_grow(code: Code, strip: Strip, time: Int, later: Int) {
  decreases max(later - time, 0)
  claim if time <= later {
    onsets_before(code, strip, time).is_prefix_of(onsets_before(code, strip, later))
  }

  if time < later { onsets_only_grow(code, strip, time, later - 1) }
}
