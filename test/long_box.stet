// Plays, winds and bookmarks a music box on a tune of ten million notes, and prints the times.

import crabcanon { Code, MusicBox, Note, Sound, Sounding }

const tune_size = 10_000_000
const length = 2_550_000_000
const middle = 1_275_000_100
const rounds = 100_000

// A call that read from an end of the strip would make the rounds alone take many minutes.
const time_limit = 10s

const c4 = Note.tone(60, 255)
const d4 = Note.tone(62, 255)

type Failed = wrong_strike(Int) | wrong_end | wrong_middle | wrong_round(Int) | too_slow(Duration)

fn play_through(edit box: MusicBox) {
  var count = 0, first_wrong: Int? = none
  box.play(Int.max_value(), strike => {
    (index, is_lead) = (count / 2, count % 2 == 0)
    is_right = strike.time == 255 * index
      and (strike.voice is :lead) == is_lead
      and strike.note == if (index % 2 == 0) == is_lead { c4 } else { d4 }
    if not is_right and first_wrong is none { first_wrong = count }
    count += 1
  })

  if first_wrong is some(number) { fail Failed.wrong_strike(number) }
  if count != 2 * tune_size or box.time != length or not box.is_finished() { fail Failed.wrong_end }
}

fn main() {
  started = Clock.monotonic()
  tune = List.filled_by(tune_size, index => if index % 2 == 0 { c4 } else { d4 })
  code = Code.for_tune(tune)
  strip = code.pack(tune)
  packed = Clock.monotonic()

  var box = MusicBox(code, strip)
  play_through(edit box)
  played = Clock.monotonic()

  box.wind(middle)
  expected = Sounding {
    lead: Sound { note: c4, ticks_passed: 100 },
    crab: Sound { note: d4, ticks_passed: 100 },
  }

  if box.sounding() != expected { fail Failed.wrong_middle }
  wound = Clock.monotonic()

  for round in 0..rounds {
    var count = 0
    box.wind(box.time - 300)
    box.play(300, _ => { count += 1 })
    box = MusicBox.at(code, strip, box.bookmark())
    if count != 2 or box.time != middle { fail Failed.wrong_round(round) }
  }

  ended = Clock.monotonic()
  Console.print(
    "play through {(played - packed).ms()} ms, wind half way back {(wound - played).ms()} ms, "
      + "{rounds} rounds {(ended - wound).ms()} ms"
  )
  if ended - started > time_limit { fail Failed.too_slow(ended - started) }
}
