// Packs made-up tunes of ten million notes, plays each both ways at once, and prints the times.

import crabcanon { BackwardHead, Code, ForwardHead, Note, UnknownNote }
import random

const tune_size = 10_000_000

// The spec asks for seconds. This is loose enough for a busy machine.
const time_limit = 10s

type Failed = wrong_note(Int) | extra_note | wrong_code | wrong_refusal | too_slow(Duration)

// Wanders by small steps, mostly near middle C and in short notes.
fn melody() -> List<Note> {
  var rng = random.new(1), pitch = 60
  List.filled_by(tune_size, _ => {
    pitch += rng.between(-2, 2) + (60 - pitch) / 8
    ticks = u8(1) << (rng.next() | 16).trailing_zeros()
    if rng.below(12) == 0 { Note.rest(ticks) } else { Note.tone(u8(pitch), ticks) }
  })
}

// Uses every note there is about equally, which takes the largest tables.
fn noise() -> List<Note> {
  var rng = random.new(2)
  List.filled_by(tune_size, _ => {
    ticks = u8(rng.between(1, 255))
    if rng.below(129) == 0 { Note.rest(ticks) } else { Note.tone(u8(rng.below(128)), ticks) }
  })
}

// Each note is half as common as the one before, which takes the longest words.
fn drone() -> List<Note> {
  var rng = random.new(3)
  List.filled_by(tune_size, _ => Note.tone(u8(rng.next().trailing_zeros()), 1))
}

fn pack_and_play(name: Str, tune: [Note]) {
  started = Clock.monotonic()
  code = Code.for_tune(tune)
  built = Clock.monotonic()
  strip = code.pack(tune)
  packed = Clock.monotonic()

  var lead = ForwardHead(code, strip), crab = BackwardHead(code, strip)
  for i, note in tune {
    if lead.next() != note or crab.next() != tune[tune.size - 1 - i] { fail Failed.wrong_note(i) }
  }

  if lead.next() is not none or crab.next() is not none { fail Failed.extra_note }
  played = Clock.monotonic()

  bits_each = (F64(strip.bit_count) / F64(tune.size)).to_fixed(2)
  Console.print("{name}: {code.words.size} different notes, {bits_each} bits a note")
  Console.print(
    "  build {(built - started).ms()} ms, pack {(packed - built).ms()} ms, "
      + "play both ways {(played - packed).ms()} ms"
  )
  if played - started > time_limit { fail Failed.too_slow(played - started) }
}

// A long tune is counted and packed on all cores, which only a built program does.
fn check_cores(take tune: List<Note>) {
  var counts = Map<Note, Size>()
  for note in tune { counts.get_or_insert(note, 0) += 1 }
  code = Code.for_tune(tune)
  if code.words.entry_list() != Code.from_counts(counts).words.entry_list() {
    fail Failed.wrong_code
  }

  first = UnknownNote { note: Note.rest(255), index: 5_000_001 }
  for index in first.index..tune.size by 1000 { tune[index] = first.note }
  _ = code.pack(tune) catch error {
    if error == first { return }
    fail Failed.wrong_refusal
  }

  fail Failed.wrong_refusal
}

fn main() {
  check_cores(melody())
  pack_and_play("melody", melody())
  pack_and_play("noise", noise())
  pack_and_play("drone", drone())
}
