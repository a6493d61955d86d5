// A music box, which plays a strip's two voices in time.

import bytes { Bytes }
import json { Json }
import ./code { Code }
import ./cursor { Cursor, Place }
import ./lookup { Direction }
import ./note { Note }
import ./strip { Strip }
import ./timeline {
  Onset, both_sound, lead_keeps_up, note_at, nothing_starts, onsets_before, onsets_only_grow,
  spot_at,
}

// A number of ticks. As a time, they're counted from the start of the tune.
pub type Time = Int where it >= 0

// The lead plays the notes in order, and the crab plays them in reverse.
pub type Voice = lead | crab

// A voice starts a note.
pub data Strike { time: Time, voice: Voice, note: Note }

// Shows as "2 lead E4:1".
pub Strike is Shown {
  fn text(self) -> Text { "{@time} {@voice.name} {@note}" }
}

// A voice's present note. If none of its ticks have passed, it's about to be struck.
pub data Sound { note: Note, ticks_passed: u8 } where ticks_passed < note.ticks

pub data Sounding { lead: Sound, crab: Sound }

// At this time, the voice's next note forms no codeword. Its head would fail at this position.
pub data Damage { voice: Voice, time: Time, position: Size }

pub Damage is Shown {
  fn text(self) -> Text {
    "at time {@time}, the {@voice.name} found no codeword at bit {@position}"
  }
}

// Where a box was. It says nothing about the code, and of the strip only how many bits it has.
pub type Bookmark { bit_count: Size, time: Time, lead: Place, crab: Place }

pub Bookmark is Equal
pub Bookmark is Bytes
pub Bookmark is Json { is_saved = true }

pub type WrongBookmark = other_bit_count | no_such_place

pub WrongBookmark is Shown {
  fn text(self) -> Text {
    match self {
      :other_bit_count => "the bookmark is from a strip with another number of bits"
      :no_such_place => "the bookmark's place isn't on this strip"
    }
  }
}

// It borrows its code and its strip.
pub type MusicBox {
  internal readonly code: read Code,
  internal readonly strip: read Strip,
  pub readonly time: Time,
  lead: Cursor,
  crab: Cursor,
}
  where lead.is_on(strip, :forward)
    and crab.is_on(strip, :backward)
    and is_reachable(time, lead.place)
  claim @lead.has_read(@code, @strip, :forward) and @crab.has_read(@code, @strip, :backward)

// Whether the lead could have taken this long to get here, at 255 ticks for each bit. Holding a
// bookmark to this means that no box can run out of numbers for its time.
inline fn is_reachable(time: Time, lead: Place) -> Bool {
  (time - lead.ticks_passed).ceil_div(255) <= lead.position
}

// Whether both voices are where they should be at the box's time. That's so of every box, unless it
// came from a wrong bookmark.
internal spec fn MusicBox.is_in_time(self) -> Bool {
  @lead.is_at(@code, @strip, :forward, @time) and @crab.is_at(@code, @strip, :backward, @time)
}

// Whether the box has stopped at this time, or else as near to it as it can get.
internal spec fn MusicBox.has_gone_to(self, time: Int) -> Bool {
  @is_in_time() and (@time == time or (@time < time and not both_sound(@code, @strip, @time)))
}

// Whether this is what's wrong at the box's time.
internal spec fn MusicBox.is_stopped_by(self, damage: Damage) -> Bool {
  is_lead = note_at(@code, @strip, :forward, @time) is none
  direction = if is_lead { Direction.forward } else { Direction.backward }
  note_at(@code, @strip, direction, @time) is none
    and (damage.voice is :lead) == is_lead
    and damage.time == @time
    and damage.position == spot_at(@code, @strip, direction, @time).position
}

pub fn MusicBox.new(code: Code, strip: Strip) -> MusicBox {
  claim result.time == 0 and result.is_in_time()
  claim identical(result.code, code) and identical(result.strip, strip)
  claim never panics
  claim never allocates
  claim terminates

  lead = Cursor.at(code, strip, :forward, 0)
  crab = Cursor.at(code, strip, :backward, strip.bit_count)
  MusicBox { code, strip, time: 0, lead, crab }
}

// Carries on from a bookmark that a box gave, with the same code and strip. Checking any other
// bookmark in full would mean reading the strip, so it may be accepted, and play wrong notes.
pub fn MusicBox.at(code: Code, strip: Strip, bookmark: Bookmark) -> MusicBox fails WrongBookmark {
  claim (fails :other_bit_count) == (bookmark.bit_count != strip.bit_count)
  claim never panics
  claim never allocates
  claim terminates

  if bookmark.bit_count != strip.bit_count { fail :other_bit_count }

  lead = Cursor.resumed(code, strip, :forward, bookmark.lead) else fail :no_such_place
  crab = Cursor.resumed(code, strip, :backward, bookmark.crab) else fail :no_such_place
  if not is_reachable(bookmark.time, lead.place) { fail :no_such_place }
  MusicBox { code, strip, time: bookmark.time, lead, crab }
}

pub fn MusicBox.bookmark(self) -> Bookmark {
  claim result.bit_count == @strip.bit_count
  claim never panics
  claim never allocates
  claim terminates

  Bookmark { bit_count: @strip.bit_count, time: @time, lead: @lead.place, crab: @crab.place }
}

pub inline fn MusicBox.is_finished(self) -> Bool {
  @lead.place.position == @strip.bit_count and @crab.place.position == 0
}

// Returns each voice's present note, or none if the box is finished.
pub inline fn MusicBox.sounding(self) -> Sounding? fails Damage {
  claim (succeeds and result is none) == @is_finished()
  claim if @is_in_time() and succeeds and result is some(now) {
    now.lead.note == note_at(@code, @strip, :forward, @time)
      and now.lead.ticks_passed == spot_at(@code, @strip, :forward, @time).ticks_passed
      and now.crab.note == note_at(@code, @strip, :backward, @time)
      and now.crab.ticks_passed == spot_at(@code, @strip, :backward, @time).ticks_passed
  }

  claim if @is_in_time() and fails damage { @is_stopped_by(damage) }
  claim never panics
  claim never allocates
  claim terminates

  if @is_finished() { return none }

  Sounding { lead: sound_of(@lead, :lead, @time), crab: sound_of(@crab, :crab, @time) }
}

inline fn sound_of(cursor: Cursor, voice: Voice, time: Time) -> Sound fails Damage {
  found = cursor.found else fail Damage { voice, time, position: cursor.place.position }
  Sound { note: found.note, ticks_passed: cursor.place.ticks_passed }
}

inline fn Sound.ticks_left(self) -> u8 { @note.ticks - @ticks_passed }

// A claim can't name a callback's calls, so every strike has to go through here.
internal inline fn give(strike: Strike, on_strike: fn(Strike)) { on_strike(strike) }

internal spec fn Strike.onset(self) -> Onset {
  Onset { time: @time, direction: if @voice is :lead { :forward } else { :backward }, note: @note }
}

// Moves on by this many ticks, or to the end if that's sooner. Calls `on_strike` for each note that
// starts on the way, earliest first, and the lead's first in a tie. A note that starts just as the
// ticks run out is left for the next call. If it fails, the box is at the time of the damage.
//
// `on_strike` can't fail, since a box that stopped between two strikes of the same time would have
// to repeat one or lose one.
pub fn MusicBox.play(edit self, ticks: Time, on_strike: fn(Strike)) fails Damage {
  spec was_in_time = (old self).is_in_time()
  claim if was_in_time { @has_gone_to(old @time + ticks) }

  // It gives just the onsets from the old time up to the new one, each once and in order.
  spec earlier = onsets_before(old @code, old @strip, old @time).size
  spec onsets = onsets_before(old @code, old @strip, old @time + ticks)
  claim before give(strike, _) {
    if was_in_time { onsets.get(earlier + give.calls.size) == strike.onset() }
  }

  claim if was_in_time {
    earlier + give.calls.size == onsets_before(@code, @strip, @time).size
  }

  claim fails == (@time < old @time + ticks and not @is_finished())
  claim if was_in_time and fails damage { @is_stopped_by(damage) }
  claim identical(@code, old @code) and identical(@strip, old @strip)

  var left = ticks
  while left > 0 and @sounding() is some(now) {
    invariant @time + left == old @time + ticks
    invariant if was_in_time { @is_in_time() }
    invariant if was_in_time {
      earlier + give.calls.size == onsets_before(@code, @strip, @time).size
    }

    proof onsets_only_grow(@code, @strip, @time + 1, old @time + ticks)

    if now.lead.ticks_passed == 0 {
      give(Strike { time: @time, voice: :lead, note: now.lead.note }, on_strike)
    }

    if now.crab.ticks_passed == 0 {
      give(Strike { time: @time, voice: :crab, note: now.crab.note }, on_strike)
    }

    // Nothing more happens until one of the notes ends.
    step = u8(min(left, min(now.lead.ticks_left(), now.crab.ticks_left())))
    proof nothing_starts(@code, @strip, @time, step)
    lead = @lead.advanced(@code, @strip, :forward, step, proof_only(@time))
    crab = @crab.advanced(@code, @strip, :backward, step, proof_only(@time))
    (@time, @lead, @crab) = (@time + step, lead, crab)
    left -= step
  }
}

// Moves silently to an earlier or a later time, or to the end if that's sooner. If it fails, the
// box is at the time of the damage. Winding to 0 gives a new box, even after a wrong bookmark.
pub fn MusicBox.wind(edit self, time: Time) fails Damage {
  spec was_in_time = (old self).is_in_time()
  claim if was_in_time or time == 0 { @has_gone_to(time) }
  claim fails == (@time < time and not @is_finished())
  claim if was_in_time and fails damage { @is_stopped_by(damage) }
  claim identical(@code, old @code) and identical(@strip, old @strip)
  claim never panics
  claim never allocates
  claim terminates

  if time == 0 {
    self = MusicBox(@code, @strip)
  } else if time < @time {
    self = @rewound(time) else MusicBox(@code, @strip)
  }

  @play(time - @time, _ => {})
}

// A box can always read back over what it has played. So this returns none only if the box came
// from a wrong bookmark, and then the start of the strip is the one place that's sure to be right.
fn MusicBox.rewound(self, time: Time) -> MusicBox? {
  require time <= @time
  claim if result is some(box) { box.time == time }
  claim if @is_in_time() { result is some(box) and box.is_in_time() }

  lead = try @lead.rewound(@code, @strip, :forward, @time - time, proof_only(@time))
  crab = try @crab.rewound(@code, @strip, :backward, @time - time, proof_only(@time))
  proof lead_keeps_up(@code, @strip, time)
  if not is_reachable(time, lead.place) { return none }
  MusicBox { ..self, time, lead, crab }
}
