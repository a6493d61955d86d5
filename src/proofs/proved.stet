// Lemmas that tie an undamaged strip, and its timeline, to its tune.

part of proved

proof fn word_is_in_place(code: Code, strip: Strip, tune: [Note], index: Int) {
  require 0 <= index < tune.size
  claim if is_packed(code.words, tune, strip) {
    code.words.get(tune[index]) is some(word)
      and strip.spells(word, position_after(code, tune, index))
      and position_after(code, tune, index + 1) == position_after(code, tune, index) + word.size
  }
}

// Where a voice's head is after this many notes.
spec fn head_after(code: Code, tune: [Note], direction: Direction, count: Int) -> Int {
  require 0 <= count <= tune.size

  position_after(code, tune, if direction is :forward { count } else { tune.size - count })
}

proof fn one_more_note(tune: [Note], direction: Direction, count: Int) {
  require 0 <= count < tune.size

  spec onset = nth_onset(tune, direction, count)
  claim time_after(tune, direction, count + 1) == onset.time + onset.note.ticks
  claim 0 <= onset.time and time_after(tune, direction, count + 1) <= length(tune)

  if direction is :backward {
    prove tune[tune.size - count - 1..] == [onset.note] + tune[tune.size - count..]
  }
}

proof fn note_is_next(code: Code, strip: Strip, tune: [Note], direction: Direction, count: Int) {
  require 0 <= count < tune.size

  spec position = head_after(code, tune, direction, count)
  claim if is_packed(code.words, tune, strip) {
    found_at(code, strip, direction, position) is some(found)
      and found.note == nth_onset(tune, direction, count).note
      and head_after(code, tune, direction, count + 1)
        == if direction is :forward { position + found.size } else { position - found.size }
  }

  word_is_in_place(
    code,
    strip,
    tune,
    if direction is :forward { count } else { tune.size - 1 - count },
  )
}

proof fn starts_in_time(code: Code, strip: Strip, tune: [Note], direction: Direction, count: Int) {
  require 0 <= count <= tune.size

  spec time = time_after(tune, direction, count)
  claim if is_packed(code.words, tune, strip) {
    spot_at(code, strip, direction, time)
        == Spot { position: head_after(code, tune, direction, count), ticks_passed: 0 }
      and reaches(code, strip, direction, time)
  }

  if count > 0 {
    spec onset = nth_onset(tune, direction, count - 1)
    starts_in_time(code, strip, tune, direction, count - 1)
    one_more_note(tune, direction, count - 1)
    note_is_next(code, strip, tune, direction, count - 1)
    stays_ahead(code, strip, direction, onset.time, onset.note.ticks - 1)
  }
}

proof fn note_is_in_time(code: Code, strip: Strip, tune: [Note], direction: Direction, count: Int) {
  require 0 <= count < tune.size

  spec onset = nth_onset(tune, direction, count)
  claim 0 <= onset.time and onset.time + onset.note.ticks <= length(tune)
  claim if is_packed(code.words, tune, strip) {
    every time in onset.time..onset.time + onset.note.ticks {
      note_at(code, strip, direction, time) == onset.note
        and spot_at(code, strip, direction, time).ticks_passed == time - onset.time
    }
  }

  starts_in_time(code, strip, tune, direction, count)
  one_more_note(tune, direction, count)
  note_is_next(code, strip, tune, direction, count)

  // What's true at the note's first tick stays true until its last.
  stays_ahead(code, strip, direction, onset.time, onset.note.ticks - 1)
}

proof fn ends_at_length(code: Code, strip: Strip, tune: [Note], direction: Direction) {
  claim if is_packed(code.words, tune, strip) {
    reaches(code, strip, direction, length(tune))
      and note_at(code, strip, direction, length(tune)) is none
      and spot_at(code, strip, direction, length(tune)).position
        == if direction is :forward { strip.bit_count } else { 0 }
  }

  starts_in_time(code, strip, tune, direction, tune.size)
}

// How many of the tune's first `count` notes the lead has finished by this time.
spec fn notes_finished(tune: [Note], count: Int, time: Int) -> Int {
  require 0 <= count <= tune.size
  claim 0 <= result <= count
  claim if 0 <= time < length(tune[..count]) {
    result < count and length(tune[..result]) <= time < length(tune[..result + 1])
  }

  if count == 0 { return 0 }
  if time >= length(tune[..count - 1]) { count - 1 } else { notes_finished(tune, count - 1, time) }
}

proof fn mirrored(
  code: Code,
  strip: Strip,
  other_code: Code,
  other_strip: Strip,
  tune: [Note],
  time: Int,
) {
  spec mirror = length(tune) - 1 - time
  claim if is_packed(code.words, tune, strip)
      and is_packed(other_code.words, tune, other_strip)
      and 0 <= time < length(tune) {
    note_at(code, strip, :backward, time) == note_at(other_code, other_strip, :forward, mirror)
  }

  if 0 <= time < length(tune) {
    spec count = notes_finished(tune, tune.size, mirror)

    // The crab starts a note as long after time 0 as the lead ends it before the tune's end.
    prove time_after(tune, :backward, tune.size - 1 - count)
      == length(tune) - length(tune[..count + 1])
    note_is_in_time(other_code, other_strip, tune, :forward, count)
    note_is_in_time(code, strip, tune, :backward, tune.size - 1 - count)
  }
}

proof fn nothing_after_end(code: Code, strip: Strip, tune: [Note], time: Int) {
  claim if is_packed(code.words, tune, strip) and time >= length(tune) {
    onsets_before(code, strip, time) == onsets_before(code, strip, length(tune))
      and note_at(code, strip, :forward, time) is none
      and note_at(code, strip, :backward, time) is none
  }

  ends_at_length(code, strip, tune, :forward)
  ends_at_length(code, strip, tune, :backward)
  if time > 0 { nothing_after_end(code, strip, tune, time - 1) }
}

proof fn one_more_tick(code: Code, strip: Strip, direction: Direction, time: Int) {
  require time >= 0
  claim onsets_of(onsets_before(code, strip, time + 1), direction)
    == onsets_of(onsets_before(code, strip, time), direction)
      + onset_at(code, strip, direction, time)
}

// A note is struck at its first tick, and not at the others.
proof fn struck_once(
  code: Code,
  strip: Strip,
  tune: [Note],
  direction: Direction,
  count: Int,
  ticks: Int,
) {
  require 0 <= count < tune.size, ticks > 0

  spec onset = nth_onset(tune, direction, count)
  claim if is_packed(code.words, tune, strip) and ticks <= onset.note.ticks {
    onsets_of(onsets_before(code, strip, onset.time + ticks), direction)
      == onsets_of(onsets_before(code, strip, onset.time), direction) + [onset]
  }

  note_is_in_time(code, strip, tune, direction, count)
  one_more_tick(code, strip, direction, onset.time + ticks - 1)
  if ticks > 1 { struck_once(code, strip, tune, direction, count, ticks - 1) }
}

proof fn strikes_in_time(code: Code, strip: Strip, tune: [Note], direction: Direction, count: Int) {
  require 0 <= count <= tune.size
  claim if is_packed(code.words, tune, strip) {
    onsets_of(onsets_before(code, strip, time_after(tune, direction, count)), direction)
      == first_onsets(tune, direction, count)
  }

  if count > 0 {
    strikes_in_time(code, strip, tune, direction, count - 1)
    one_more_note(tune, direction, count - 1)
    struck_once(
      code,
      strip,
      tune,
      direction,
      count - 1,
      nth_onset(tune, direction, count - 1).note.ticks,
    )
  }
}

proof fn same_spelling(code: Code, larger: Code, tune: [Note]) {
  claim if keeps_words(larger, code) and has_words_for(code.words, tune) {
    spelled(larger.words, tune) == spelled(code.words, tune)
  }

  if tune.size > 0 { same_spelling(code, larger, tune[..tune.size - 1]) }
}

proof fn still_holds(code: Code, larger: Code, strip: Strip, tune: [Note]) {
  claim if keeps_words(larger, code) and is_packed(code.words, tune, strip) {
    is_packed(larger.words, tune, strip)
  }

  same_spelling(code, larger, tune)
}

// As far as a voice could get with the old words, the new ones make no difference to where it is.
proof fn same_spots(code: Code, larger: Code, strip: Strip, direction: Direction, time: Int) {
  claim if keeps_words(larger, code) and reaches(code, strip, direction, time) {
    spot_at(larger, strip, direction, time) == spot_at(code, strip, direction, time)
      and reaches(larger, strip, direction, time)
  }

  if time > 0 { same_spots(code, larger, strip, direction, time - 1) }
}
