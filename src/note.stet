// What a tune is made of.

import bytes { Bytes }
import json { Json }

// A MIDI note number. Middle C is 60, and each step is a semitone.
pub type Pitch = u8 where it <= 127

// How long a note lasts. The music box decides how long a tick is.
pub type Ticks = u8 where it >= 1

// A rest is a note with no pitch. The same pitch at two lengths is two different notes.
pub data Note { pitch: Pitch?, ticks: Ticks }

// A note is saved as its fields, and not as it's shown.
pub Note is Bytes, Json

pub fn Note.tone(pitch: Pitch, ticks: Ticks) -> Note { Note { pitch, ticks } }

pub fn Note.rest(ticks: Ticks) -> Note { Note { pitch: none, ticks } }

const pitch_names: List<Text> = ["C", "C#", "D", "Eb", "E", "F", "F#", "G", "Ab", "A", "Bb", "B"]

// Shows middle C for two ticks as "C4:2", and a rest as "rest:2".
pub Note is Shown {
  fn text(self) -> Text {
    pitch = @pitch else return "rest:{@ticks}"
    "{pitch_names[pitch % 12]}{Int(pitch) / 12 - 1}:{@ticks}"
  }
}

// ## Notes as numbers
// The notes make a grid, with a row for each length and a column for each pitch. Rests have the
// last column, and row 0 is empty. A note's `cell` counts along the rows, and its `order` down the
// columns. The table in pack.stet has the same columns, but only the rows that its code uses.

const rest_column = 128
pub const note_columns = rest_column + 1
const note_rows = 256

internal inline fn Note.column(self) -> Int { @pitch else rest_column }

pub const note_cells = note_rows * note_columns

// Where a note is counted. Notes of one length are side by side, since a tune has few lengths.
internal inline fn Note.cell(self) -> Int { Int(@ticks) * note_columns + @column() }

internal fn Note.of_cell(cell: Int) -> Note {
  require note_columns <= cell < note_cells
  claim result.cell() == cell

  Note { pitch: Pitch.of(cell % note_columns), ticks: u8(cell / note_columns) }
}

// Every note's `order` is less than this.
pub const note_orders = 1 << 16

// Orders notes by pitch and then by length, with rests last.
internal inline fn Note.order(self) -> Int { @column() * note_rows + @ticks }

internal inline fn is_order(number: Int) -> Bool {
  0 <= number < note_cells and number % note_rows != 0
}

internal fn Note.of_order(order: Int) -> Note {
  require is_order(order)
  claim result.order() == order

  Note { pitch: Pitch.of(order / note_rows), ticks: u8(order % note_rows) }
}
