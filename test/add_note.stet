// Adds a note to the codes that take the longest, and prints the times.

import crabcanon { Code, Codeword, Note, WordSize }

const time_limit = 1s

const last_note = Note.rest(255)
const other_notes = 32_894

type Failed = wrong_word(Text) | too_slow(Duration)

// The words are the numbers from 0 up, each in `size` bits.
fn counting_code(word_count: Size, size: WordSize) -> Code {
  var words = Map<Note, Codeword>()
  for number in 0..word_count {
    ticks = u8(number / 129 + 1)
    note = if number % 129 == 128 { Note.rest(ticks) } else { Note.tone(u8(number % 129), ticks) }
    words[note] = Codeword { bits: u32(number), size }
  }

  Code.from_words(words)
}

fn added_word(code: Code) -> Text {
  larger = code.with_note(last_note) catch _ { return "no room" }
  "{larger.words[last_note]}"
}

fn add_to(name: Str, code: Code, expected: Str) {
  started = Clock.monotonic()
  word = added_word(code)
  taken = Clock.monotonic() - started

  Console.print("{name}: {word}, in {taken.ms()} ms")
  if word != expected { fail Failed.wrong_word(word) }
  if taken >= time_limit { fail Failed.too_slow(taken) }
}

fn main() {
  add_to("all but one note in 16 bits", counting_code(other_notes, 16), "1000000001111110")
  add_to("all but one note in 20 bits", counting_code(other_notes, 20), "00001000000001111110")

  // A full code is searched at every size, from that of its longest word up.
  add_to("a full code of 1 bit", counting_code(2, 1), "no room")
  add_to("a full code of 15 bits", counting_code(1 << 15, 15), "no room")
}
