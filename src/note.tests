test "a note is shown by its name, its octave and its length" {
  expect "{Note.tone(60, 2)} {Note.rest(4)}" == "C4:2 rest:4"
  expect "{Note.tone(0, 1)} {Note.tone(70, 3)} {Note.tone(127, 255)}" == "C-1:1 Bb4:3 G9:255"
}

test "no two notes share a cell" (a: Note, b: Note) {
  expect 0 <= a.cell() < note_cells
  expect (a.cell() == b.cell()) == (a == b)
}

test "a note is found again from its cell, and from its order" (note: Note) {
  expect Note.of_cell(note.cell()) == note
  expect 0 <= note.order() < note_orders and Note.of_order(note.order()) == note
}
