// What a tune is made of.

import bytes { Bytes }
import json { Json }

// A MIDI note number. Middle C is 60, and each step is a semitone.
pub type Pitch = u8 where it <= 127

// How long a note lasts. The music box decides how long a tick is.
pub type Ticks = u8 where it >= 1

// A rest is a note with no pitch. The same pitch at two lengths is two different notes.
pub data Note { pitch: Pitch?, ticks: Ticks }

// A note is saved as its fields, and not as it's shown.
pub Note is Bytes, Json

pub fn Note.tone(pitch: Pitch, ticks: Ticks) -> Note { Note { pitch, ticks } }

pub fn Note.rest(ticks: Ticks) -> Note { Note { pitch: none, ticks } }

// Every note has its own slot in a table of this size. Notes of one length are side by side, since
// a tune has few lengths.
pub const note_slots = 129 * 256

internal inline fn Note.slot(self) -> Int { Int(@ticks) * 129 + (@pitch else 128) }

internal fn Note.of_slot(slot: Int) -> Note {
  require 129 <= slot < note_slots
  claim result.slot() == slot

  Note { pitch: Pitch.of(slot % 129), ticks: u8(slot / 129) }
}

// Every note's `order` is less than this.
pub const note_orders = 1 << 16

// Orders notes by pitch and then by length, with rests last.
internal inline fn Note.order(self) -> Int { Int(@pitch else 128) * 256 + @ticks }

internal inline fn is_order(number: Int) -> Bool { 0 <= number < 129 * 256 and number % 256 != 0 }

internal fn Note.of_order(order: Int) -> Note {
  require is_order(order)
  claim result.order() == order

  Note { pitch: Pitch.of(order / 256), ticks: u8(order % 256) }
}

const pitch_names: List<Text> = ["C", "C#", "D", "Eb", "E", "F", "F#", "G", "Ab", "A", "Bb", "B"]

// Shows middle C for two ticks as "C4:2", and a rest as "rest:2".
pub Note is Shown {
  fn text(self) -> Text {
    pitch = @pitch else return "rest:{@ticks}"
    "{pitch_names[pitch % 12]}{Int(pitch) / 12 - 1}:{@ticks}"
  }
}
