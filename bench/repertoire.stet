// Times a music box's repertoire, in which each tune gets a code of its own, is packed, and is
// played by both heads at once. Making up the tunes isn't timed.
//
//   stet build bench/repertoire.stet -o tmp/repertoire && tmp/repertoire [long | short]

import crabcanon { BackwardHead, Code, ForwardHead, Note, Strip, Ticks }
import random

const long_tunes = 30
const long_size = 10_000_000
const short_tunes = 5000
const short_size = 200

// A length is picked from these, so the short ones are commonest.
const lengths: [Ticks; 32] = [
  1, 1, 1, 1, 1, 1, 1, 1, 1, 1, 1, 1, 2, 2, 2, 2, 2, 2, 2, 2, 2, 4, 4, 4, 4, 4, 3, 3, 3, 8, 8, 6,
]

// So is the step to the next pitch.
const steps: [Int; 16] = [-7, -4, -3, -2, -2, -1, -1, 0, 0, 1, 1, 2, 2, 3, 4, 7]

const lowest = 48
const highest = 83

// Wanders over three octaves, and turns back at either end. One note in twelve is a rest.
fn melody(seed: Int, size: Size) -> List<Note> {
  var rng = random.new(seed), pitch = 66
  List.filled_by(size, _ => {
    dice = rng.next()
    step = steps[dice % 16]
    pitch += if lowest <= pitch + step <= highest { step } else { -step }
    ticks = lengths[(dice >> 4) % 32]
    if (dice >> 32) % 12 == 0 { Note.rest(ticks) } else { Note.tone(u8(pitch), ticks) }
  })
}

fn sound(note: Note) -> Int { Int(note.pitch else 128) * 256 + note.ticks }

// Plays both voices to the end. The sum stands in for a loudspeaker.
fn play(code: Code, strip: Strip) -> Int {
  var lead = ForwardHead(code, strip), crab = BackwardHead(code, strip), heard = 0
  while lead.next() is some(first) and crab.next() is some(second) {
    heard += sound(first) ^ sound(second)
  }

  heard
}

data Times { build: Duration = 0s, pack: Duration = 0s, play: Duration = 0s }

fn timed<R: Owned, E>(edit total: Duration, work: fn() -> R fails E) -> R fails E {
  started = Clock.monotonic()
  result = work()
  total += Clock.monotonic() - started
  result
}

// The times go to standard error, so that two builds' outputs can be compared.
fn report(name: Str, notes: Int, bits: Int, heard: Int, times: Times) {
  Console.print("{name}: {notes} different notes a tune, {bits} bits in all, sum {heard}")
  Times { build, pack, play } = times
  Log.line("build {build}, pack {pack}, play {play}, in all {build + pack + play}")
}

fn one_after_another() {
  var times = Times {}, notes = 0, bits = 0, heard = 0
  for seed in 0..long_tunes {
    tune = melody(seed, long_size)
    code = timed(edit times.build, () => Code.for_tune(tune))
    strip = timed(edit times.pack, () => code.pack(tune))
    heard += timed(edit times.play, () => play(code, strip))
    notes += code.words.size
    bits += strip.bit_count
  }

  report("long", notes / long_tunes, bits, heard, times)
}

data Loaded { code: Code, strip: Strip }

fn all_loaded_together() {
  var times = Times {}, loaded = List<Loaded>()
  for seed in 0..short_tunes {
    tune = melody(seed, short_size)
    code = timed(edit times.build, () => Code.for_tune(tune))
    strip = timed(edit times.pack, () => code.pack(tune))
    loaded.push(Loaded { code, strip })
  }

  heard = timed(edit times.play, () => loaded.sum(piece => play(piece.code, piece.strip)))
  notes = loaded.sum(piece => piece.code.words.size)
  report("short", notes / short_tunes, loaded.sum(piece => piece.strip.bit_count), heard, times)
}

fn main() {
  args = Env.args()
  if not args.any(arg => arg == "short") { one_after_another() }
  if not args.any(arg => arg == "long") { all_loaded_together() }
}
