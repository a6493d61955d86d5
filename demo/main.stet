// A small music box. It packs a made-up melody once, and prints what the two voices sound at each
// tick as a piano roll.

import crabcanon { Code, MusicBox, Note, Pitch, Sound, Ticks }

// Each line is a bar. Each pair is a pitch, or none for a rest, and a length in eighth notes. The
// second half is written so that, played backwards, it harmonizes with the first.
const bars: List<List<(Pitch?, Ticks)>> = [
  [(60, 2), (64, 2), (67, 2), (69, 2)],
  [(67, 2), (65, 2), (64, 2), (none, 1), (62, 1)],
  [(60, 2), (62, 2), (64, 2), (67, 2)],
  [(71, 1), (74, 1), (72, 1), (67, 1), (71, 1), (65, 1), (64, 1), (67, 1)],
  [(71, 1), (none, 1), (72, 1), (67, 1), (69, 1), (74, 1), (76, 1), (72, 1)],
  [(77, 1), (72, 1), (71, 1), (74, 1), (72, 1), (67, 1), (72, 2)],
]

const lowest = 60
const highest = 77

// Marks the voice's pitch with `strike` as the note begins, and with a bar while it rings. A star
// means that both voices have the same pitch.
fn draw(edit row: [u8], voice: Sound, strike: u8) {
  pitch = voice.note.pitch else return
  edit cell = row[2 * (pitch - lowest)]
  cell = if cell != ' ' { '*' } else if voice.ticks_passed == 0 { strike } else { '|' }
}

fn label(voice: Sound) -> Text {
  (if voice.ticks_passed == 0 { "{voice.note}" } else { "" }).pad_end(8)
}

fn main() {
  tune = bars.flatten().map(((pitch, ticks)) => Note { pitch, ticks })
  code = Code.for_tune(tune)
  strip = code.pack(tune)

  Console.print("{tune.size} notes on a strip of {strip.bit_count} bits, in this code:")
  for note, word in code.words {
    Console.print("  {"{note}".pad_end(7)} x{tune.count(other => other == note)}  {word}")
  }

  Console.print("\nforward crab    {"low".pad_end(2 * (highest - lowest) - 1)}high")
  var box = MusicBox(code, strip)
  while box.sounding() is some(now) {
    var row = List.filled(2 * (highest - lowest) + 1, u8(' '))
    draw(edit row, now.lead, '>')
    draw(edit row, now.crab, '<')
    Console.print("{label(now.lead)}{label(now.crab)}[{row.utf8_lossy()}]")
    box.wind(box.time + 1)
  }
}
