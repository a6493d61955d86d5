// The rules that take several calls to state. Each function here uses the package as a music box
// would, and its claim is proved for every input. Nothing calls them, and users can't import them.
//
// Read each `pub` function's comment and claims, since the rest is there to prove them. They cover
// heads, saved strips, boxes and adding notes, in that order. Many use `is_packed`, from pack.stet,
// which says that a strip's bits are a tune's words and nothing else.

part proofs/proved

import bytes
import json
import ./code { Code }
import ./count { max_tune_size }
import ./head { BackwardHead, ForwardHead, NoCodeword }
import ./lookup { Direction }
import ./music_box { Bookmark, MusicBox, Sounding, Time, give }
import ./note { Note }
import ./pack { has_words_for, is_packed, spelled }
import ./strip { Strip, byte_from_bits }
import ./timeline {
  Onset, Spot, found_at, note_at, onset_at, onsets_before, onsets_only_grow, reaches, spot_at,
  stays_ahead,
}

// ## Heads

// Both heads play exactly the notes that were packed, one of them in reverse, and then stop.
pub fn plays_what_was_packed(code: Code, tune: [Note]) -> Bool {
  claim if has_words_for(code.words, tune) { succeeds and result }

  strip = code.pack(tune)
  plays_the_rest(ForwardHead(code, strip), tune, 0)
    and plays_the_start_in_reverse(BackwardHead(code, strip), tune, tune.size)
}

// Any tune gets a code, packs, and plays both ways, without a failure or a panic.
pub fn plays_any_tune(tune: [Note]) -> Bool {
  require tune.size <= max_tune_size
  claim succeeds and result
  claim never panics
  claim terminates

  plays_what_was_packed(Code.for_tune(tune), tune)
}

// The heads play any strip that has a tune's bits, such as one that was saved. And wherever either
// head has got to, new heads can carry on from there in both directions.
pub fn carries_on(code: Code, strip: Strip, tune: [Note], played: Size, position: Size) -> Bool {
  require played <= tune.size, position <= strip.bit_count
  claim if is_packed(code.words, tune, strip) and position == position_after(code, tune, played) {
    succeeds and result
  }

  plays_the_rest(ForwardHead.at(code, strip, position), tune, played)
    and plays_the_start_in_reverse(BackwardHead.at(code, strip, position), tune, played)
}

// Where a head is when it has this many of the tune's notes on its left.
spec fn position_after(code: Code, tune: [Note], count: Int) -> Int {
  require 0 <= count <= tune.size

  spelled(code.words, tune[..count]).size
}

// Whether the head plays the notes after the first `played`, and then stops.
fn plays_the_rest(start: ForwardHead, tune: [Note], played: Size) -> Bool {
  require played <= tune.size
  spec is_ready = is_packed(start.code.words, tune, start.strip)
    and start.position == position_after(start.code, tune, played)
  claim if is_ready { succeeds and result }

  var head = start
  for index in played..tune.size {
    invariant if is_ready { head.position == position_after(start.code, tune, index) }

    proof word_is_in_place(start.code, start.strip, tune, index)
    if head.next() != tune[index] { return false }
  }

  head.next() is none
}

// Whether the head plays the first `played` notes, last one first, and then stops.
fn plays_the_start_in_reverse(start: BackwardHead, tune: [Note], played: Size) -> Bool {
  require played <= tune.size
  spec is_ready = is_packed(start.code.words, tune, start.strip)
    and start.position == position_after(start.code, tune, played)
  claim if is_ready { succeeds and result }

  var head = start
  for index in reverse 0..played {
    invariant if is_ready { head.position == position_after(start.code, tune, index) }

    proof word_is_in_place(start.code, start.strip, tune, index)
    if head.next() != tune[index] { return false }
  }

  head.next() is none
}

// ## Heads on a damaged strip

// Damage never goes unreported, unless it happens to spell another tune: if a head gets to the far
// end of any strip at all, the strip's bits are the words of the notes that it played.
pub fn play_forward(code: Code, strip: Strip) -> List<Note> fails NoCodeword {
  claim if succeeds { is_packed(code.words, result, strip) }

  var head = ForwardHead(code, strip), notes = List<Note>()
  while head.next() is some(note) {
    invariant identical(head.code, code) and identical(head.strip, strip)
    invariant has_words_for(code.words, notes)
      and strip.bit_list()[..head.position] == spelled(code.words, notes)

    notes.push(note)
  }

  notes
}

// The same for the backward head. This returns the notes in the order that they were written.
pub fn play_backward(code: Code, strip: Strip) -> List<Note> fails NoCodeword {
  claim if succeeds { is_packed(code.words, result, strip) }

  var head = BackwardHead(code, strip), notes = List<Note>()
  while head.next() is some(note) {
    invariant identical(head.code, code) and identical(head.strip, strip)
    invariant has_words_for(code.words, notes)
      and strip.bit_list()[head.position..] == spelled(code.words, notes)

    notes.insert(0, note)
  }

  notes
}

// ## Saved strips

// Strips with the same bits are equal, and give back the same bytes, however they were made.
pub proof fn bits_decide_everything(a: Strip, b: Strip) {
  claim if a.bit_list() == b.bit_list() { a == b and a.bytes == b.bytes }

  if a.bit_list() == b.bit_list() {
    prove every at in 0..a.bytes.size { a.bytes[at] == b.bytes[at] } by {
      byte_from_bits(a, at)
      byte_from_bits(b, at)
    }
  }
}

// What a strip gives to be saved loads as the very same strip.
pub fn strip_from_saved(strip: Strip) -> Strip {
  claim succeeds and result == strip

  Strip.from_bytes(strip.bytes, strip.bit_count)
}

// ## Boxes on any strip
// A box `is_in_time` unless it came from a wrong bookmark.

// Any box's bookmark is accepted, and gives the very same box.
pub fn box_from_bookmark(box: MusicBox) -> MusicBox {
  claim succeeds and identical(result, box)

  MusicBox.at(box.code, box.strip, box.bookmark())
}

// A bookmark that's saved as bytes or as JSON reads back the same.
pub proof fn bookmark_reads_back(bookmark: Bookmark) {
  claim bytes.try_decode<Bookmark>(bytes.encode(bookmark)) == bookmark
  claim json.try_decode<Bookmark>(json.encode(bookmark)) == bookmark
}

// Any box that's wound to 0 is the very same as a new one, whatever bookmark it came from.
pub fn wind_to_start(edit box: MusicBox) {
  claim succeeds and identical(box, MusicBox(old box.code, old box.strip))

  box.wind(0)
}

// Playing adds no panic, hang or allocation to those of `on_strike`, whatever box it's given.
pub fn play_unheard(edit box: MusicBox, ticks: Time) {
  claim never panics
  claim never allocates
  claim terminates

  box.play(ticks, _ => {})
}

// What a box sounds and strikes depends only on its tune and its time, however it got there.
pub proof fn time_decides_everything(a: MusicBox, b: MusicBox) {
  require identical(a.code, b.code), identical(a.strip, b.strip), a.is_in_time(), b.is_in_time()
  claim if a.time == b.time { identical(a, b) }
}

// ## Boxes on an undamaged strip
// timeline.stet says what each voice should sound at each time, and calls a strike an onset.

spec fn length(notes: [Note]) -> Int { notes.sum(note => Int(note.ticks)) }

// The note that a voice plays after this many others, and when it starts.
spec fn nth_onset(tune: [Note], direction: Direction, count: Int) -> Onset {
  require 0 <= count < tune.size

  note = tune[if direction is :forward { count } else { tune.size - 1 - count }]
  Onset { time: time_after(tune, direction, count), direction, note }
}

// How long a voice takes to play this many notes.
spec fn time_after(tune: [Note], direction: Direction, count: Int) -> Int {
  require 0 <= count <= tune.size

  length(if direction is :forward { tune[..count] } else { tune[tune.size - count..] })
}

// Whether the box is on an undamaged strip of this tune, and didn't come from a wrong bookmark.
spec fn plays(box: MusicBox, tune: [Note]) -> Bool {
  is_packed(box.code.words, tune, box.strip) and box.is_in_time()
}

// Winding never fails on an undamaged strip, and the box is finished just at the tune's length.
pub fn wind_in_tune(edit box: MusicBox, tune: [Note], time: Time) {
  claim if plays(old box, tune) {
    succeeds
      and plays(box, tune)
      and box.time == min(time, length(tune))
      and box.is_finished() == (time >= length(tune))
  }

  proof ends_at_length(box.code, box.strip, tune, :forward)
  proof ends_at_length(box.code, box.strip, tune, :backward)
  box.wind(time)
}

// Each voice sounds each of its notes for all of that note's ticks.
pub fn sounding_in_tune(
  box: MusicBox,
  tune: [Note],
  direction: Direction,
  count: Size,
) -> Sounding? {
  require count < tune.size
  spec onset = nth_onset(tune, direction, count)
  claim if plays(box, tune) and onset.time <= box.time < onset.time + onset.note.ticks {
    succeeds and result is some(now) and {
      sound = if direction is :forward { now.lead } else { now.crab }
      sound.note == onset.note and sound.ticks_passed == box.time - onset.time
    }
  }

  proof ends_at_length(box.code, box.strip, tune, :forward)
  proof ends_at_length(box.code, box.strip, tune, :backward)
  proof note_is_in_time(box.code, box.strip, tune, direction, count)
  box.sounding()
}

// In a tune of length L, the crab sounds at time t the note that the lead sounds at L - 1 - t.
pub fn crab_mirrors_lead(a: MusicBox, b: MusicBox, tune: [Note]) -> Bool {
  claim if plays(a, tune) and plays(b, tune) and a.time + b.time == length(tune) - 1 {
    succeeds and result
  }

  proof ends_at_length(a.code, a.strip, tune, :forward)
  proof ends_at_length(a.code, a.strip, tune, :backward)
  proof ends_at_length(b.code, b.strip, tune, :backward)
  proof mirrored(a.code, a.strip, b.code, b.strip, tune, a.time)
  a.sounding() is some(here) and b.sounding() is some(there) and here.crab.note == there.lead.note
}

// However the playing of a whole tune is cut up, it gives the same list of strikes.
pub fn play_in_pieces(code: Code, strip: Strip, tune: [Note], pieces: [Time]) {
  spec is_tune = is_packed(code.words, tune, strip)
  spec onsets = onsets_before(code, strip, length(tune))
  claim before give(strike, _) {
    if is_tune { onsets.get(give.calls.size) == strike.onset() }
  }

  claim if is_tune { succeeds }
  claim if is_tune and pieces.sum() >= length(tune) { give.calls.size == onsets.size }

  proof ends_at_length(code, strip, tune, :forward)
  proof ends_at_length(code, strip, tune, :backward)
  var box = MusicBox(code, strip)
  for index, ticks in pieces {
    invariant identical(box.code, code) and identical(box.strip, strip) and box.is_in_time()
    invariant if is_tune { box.time == min(pieces[..index].sum(), length(tune)) }
    invariant give.calls.size == onsets_before(code, strip, box.time).size

    proof onsets_only_grow(code, strip, box.time + ticks, length(tune))
    proof nothing_after_end(code, strip, tune, box.time + ticks)
    box.play(ticks, _ => {})
  }
}

// In that list, each voice has every note exactly once, at its time.
pub proof fn each_note_is_struck_once(
  code: Code,
  strip: Strip,
  tune: [Note],
  direction: Direction,
) {
  require is_packed(code.words, tune, strip)
  claim onsets_of(onsets_before(code, strip, length(tune)), direction)
    == first_onsets(tune, direction, tune.size)

  strikes_in_time(code, strip, tune, direction, tune.size)
}

spec fn onsets_of(onsets: [Onset], direction: Direction) -> [Onset] {
  onsets.filter(onset => onset.direction == direction)
}

// The onsets of the first `count` notes that a voice plays.
spec fn first_onsets(tune: [Note], direction: Direction, count: Int) -> [Onset] {
  require 0 <= count <= tune.size

  if count == 0 { return [] }
  first_onsets(tune, direction, count - 1) + [nth_onset(tune, direction, count - 1)]
}

// ## Adding notes

// Whether the larger code has all of the code's words, for the same notes.
spec fn keeps_words(larger: Code, code: Code) -> Bool {
  every note, word in code.words { larger.words.get(note) == word }
}

// However many notes are added, no old note's word changes.
pub fn with_notes(code: Code, notes: [Note]) -> Code {
  claim if succeeds { keeps_words(result, code) }

  var larger = code
  for note in notes { larger = larger.with_note(note) }

  larger
}

// Both heads of such a code play the same tune from an old strip.
pub fn plays_old_strip(code: Code, strip: Strip, tune: [Note], larger: Code) -> Bool {
  claim if is_packed(code.words, tune, strip) and keeps_words(larger, code) { succeeds and result }

  proof still_holds(code, larger, strip, tune)
  plays_the_rest(ForwardHead(larger, strip), tune, 0)
    and plays_the_start_in_reverse(BackwardHead(larger, strip), tune, tune.size)
}

// An old box's bookmark gives a box of the larger code at the same time in the same tune, so the
// rules above say what that one sounds and strikes.
pub fn box_from_old_bookmark(box: MusicBox, tune: [Note], larger: Code) -> MusicBox {
  claim if plays(box, tune) and keeps_words(larger, box.code) {
    succeeds and plays(result, tune) and result.time == box.time
  }

  proof still_holds(box.code, larger, box.strip, tune)
  proof same_spots(box.code, larger, box.strip, :forward, box.time)
  proof same_spots(box.code, larger, box.strip, :backward, box.time)
  MusicBox.at(larger, box.strip, box.bookmark())
}
