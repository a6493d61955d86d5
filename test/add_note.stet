// Adds a new note to the codes that take the longest, and a tune's known notes to the largest code,
// and prints the times.

import crabcanon { Code, Codeword, Note, WordSize }

const time_limit = 1s

const last_note = Note.rest(255)
const other_notes = 32_894

type Failed = wrong_word(Text) | changed_words | too_slow(Duration)

fn nth_note(number: Size) -> Note {
  ticks = u8(number / 129 + 1)
  if number % 129 == 128 { Note.rest(ticks) } else { Note.tone(u8(number % 129), ticks) }
}

// The words are the numbers from 0 up, each in `size` bits.
fn counting_code(word_count: Size, size: WordSize) -> Code {
  var words = Map<Note, Codeword>()
  for number in 0..word_count {
    words[nth_note(number)] = Codeword { bits: u32(number), size }
  }

  Code.from_words(words)
}

fn added_word(code: Code) -> Text {
  larger = code.with_note(last_note) catch _ { return "no room" }
  "{larger.words[last_note]}"
}

fn add_to(name: Str, code: Code, expected: Str) {
  started = Clock.monotonic()
  word = added_word(code)
  taken = Clock.monotonic() - started

  Console.print("{name}: {word}, in {taken.ms()} ms")
  if word != expected { fail Failed.wrong_word(word) }
  if taken >= time_limit { fail Failed.too_slow(taken) }
}

fn add_known_notes() {
  note_count = other_notes + 1
  tune = List.filled_by(1_000_000, index => nth_note(index * 7919 % note_count))
  var code = counting_code(note_count, 16)
  old_words = code.words.entry_list()

  started = Clock.monotonic()
  for note in tune { code = code.with_note(note) }
  taken = Clock.monotonic() - started

  Console.print("a million known notes, in {taken.ms()} ms")
  if code.words.entry_list() != old_words { fail Failed.changed_words }
  if taken >= time_limit { fail Failed.too_slow(taken) }
}

fn main() {
  add_to("all but one note in 16 bits", counting_code(other_notes, 16), "1000000001111110")
  add_to("all but one note in 20 bits", counting_code(other_notes, 20), "00001000000001111110")

  // A full code is searched at every size, from that of its longest word up.
  add_to("a full code of 1 bit", counting_code(2, 1), "no room")
  add_to("a full code of 15 bits", counting_code(1 << 15, 15), "no room")

  add_known_notes()
}
