// Adds a new note to the codes that take the longest, and a tune's known notes to codes of several
// sizes, and prints the times.

import crabcanon { Code, Codeword, Note, WordSize }

const time_limit = 1s

const last_note = Note.rest(255)
const other_notes = 32_894

type Failed = wrong_word(Text) | changed_words | too_slow(Duration) | slower_than_asking(Duration)

fn nth_note(number: Size) -> Note {
  ticks = u8(number / 129 + 1)
  if number % 129 == 128 { Note.rest(ticks) } else { Note.tone(u8(number % 129), ticks) }
}

// The words are the numbers from 0 up, each in `size` bits.
fn counting_code(word_count: Size, size: WordSize) -> Code {
  var words = Map<Note, Codeword>()
  for number in 0..word_count {
    words[nth_note(number)] = Codeword { bits: u32(number), size }
  }

  Code.from_words(words)
}

fn added_word(code: Code) -> Text {
  larger = code.with_note(last_note) catch _ { return "no room" }
  "{larger.words[last_note]}"
}

fn add_to(name: Str, code: Code, expected: Str) {
  started = Clock.monotonic()
  word = added_word(code)
  taken = Clock.monotonic() - started

  Console.print("{name}: {word}, in {taken.ms()} ms")
  if word != expected { fail Failed.wrong_word(word) }
  if taken >= time_limit { fail Failed.too_slow(taken) }
}

// Compares the best of several rounds, since other work on the machine can slow any one of them.
fn add_known_notes(note_count: Size) {
  tune = List.filled_by(1_000_000, index => nth_note(index * 7919 % note_count))
  var code = counting_code(note_count, 16), adding = time_limit, asking = time_limit
  old_words = code.words.entry_list()
  for _ in 0..9 {
    started = Clock.monotonic()
    for note in tune { code = code.with_note(note) }
    added = Clock.monotonic()
    has_all = tune.all(note => code.words.has(note))
    asked = Clock.monotonic()

    if not has_all or code.words.entry_list() != old_words { fail Failed.changed_words }
    if added - started >= time_limit { fail Failed.too_slow(added - started) }
    (adding, asking) = (min(adding, added - started), min(asking, asked - added))
  }

  Console.print(
    "a million known notes, of {note_count}: add {adding.ms()} ms, ask {asking.ms()} ms"
  )
  if adding >= asking * 5 { fail Failed.slower_than_asking(adding) }
}

fn main() {
  add_to("all but one note in 16 bits", counting_code(other_notes, 16), "1000000001111110")
  add_to("all but one note in 20 bits", counting_code(other_notes, 20), "00001000000001111110")

  // A full code is searched at every size, from that of its longest word up.
  add_to("a full code of 1 bit", counting_code(2, 1), "no room")
  add_to("a full code of 15 bits", counting_code(1 << 15, 15), "no room")

  for note_count in [2, 170, 4000, other_notes + 1] { add_known_notes(note_count) }
}
