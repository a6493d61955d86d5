// Compares a music box with a slow and obvious one, which writes out every tick of each voice.

import crabcanon { Code, Codeword, Damage, MusicBox, Note, Sound, Sounding, Strike, Time, Voice }
import ./helpers { SampleCode, SampleWord, strip_of, text_of, words_of }
import ./plain { Playing }

// What a voice sounds at each time, and the bit at which its head then fails, if it does.
data Part { sounds: List<Sound>, stuck_at: Int? }

data PlainBox { lead: Part, crab: Part, time: Int = 0 }

// The plain heads play the tests' numbered notes, which stand for those in `notes`.
fn part_of(playing: Playing, notes: Map<Note, Note>) -> Part {
  var sounds = List<Sound>()
  for numbered in playing.notes {
    note = notes[numbered]
    for ticks_passed in 0..note.ticks { sounds.push(Sound { note, ticks_passed }) }
  }

  Part { sounds, stuck_at: playing.stuck_at }
}

fn PlainBox.damage(self) -> Damage? {
  for (voice, part) in [(Voice.lead, @lead), (Voice.crab, @crab)] {
    if @time == part.sounds.size and part.stuck_at is some(position) {
      return Damage { voice, time: @time, position }
    }
  }

  none
}

fn PlainBox.sounding(self) -> Sounding? {
  Sounding { lead: try @lead.sounds.get(@time), crab: try @crab.sounds.get(@time) }
}

// What a call gave, and what it then failed with.
data Outcome { strikes: List<Strike> = [], damage: Damage? = none }

fn PlainBox.play(edit self, ticks: Time) -> Outcome {
  var strikes = List<Strike>()
  for _ in 0..ticks {
    now = @sounding() else return Outcome { strikes, damage: @damage() }
    for (voice, sound) in [(Voice.lead, now.lead), (Voice.crab, now.crab)] {
      if sound.ticks_passed == 0 {
        strikes.push(Strike { time: @time, voice, note: sound.note })
      }
    }

    @time += 1
  }

  Outcome { strikes }
}

fn PlainBox.wind(edit self, time: Time) -> Damage? {
  @time = 0
  @play(time).damage
}

fn wind(edit box: MusicBox, time: Time) -> Damage? {
  box.wind(time) catch damage { return damage }
  none
}

fn play(edit box: MusicBox, ticks: Time) -> Outcome {
  var outcome = Outcome {}
  box.play(ticks, strike => outcome.strikes.push(strike)) catch damage { outcome.damage = damage }
  outcome
}

fn expect_same(box: MusicBox, model: PlainBox) {
  var damage: Damage? = none
  sounding = box.sounding() catch error {
    damage = error
    none
  }

  expect box.time == model.time and sounding == model.sounding() and damage == model.damage()
  expect box.is_finished() == (sounding is none and damage is none)
}

// Small counts land on the edges of short notes, and others pass long notes or the whole tune.
type Count = few(u8) | some_more(u8) | any_number(Time)

fn Count.ticks(self) -> Time {
  match self {
    :few(ticks) => ticks % 4
    :some_more(ticks) => ticks
    :any_number(ticks) => ticks
  }
}

type Step = play(Count) | wind_to(Count) | wind_back(Count) | start_from_bookmark

fn expect_plain_box(words: [Text], lengths: [u8], bits: Str, steps: [Step]) {
  var notes = Map<Note, Note>(), real_words = Map<Note, Codeword>()
  for numbered, word in words_of(words) {
    ticks = max(lengths.get(notes.size) else u8(notes.size % 3 + 1), 1)
    notes[numbered] = Note { ..numbered, ticks }
    real_words[notes[numbered]] = word
  }

  code = Code.from_words(real_words)
  strip = strip_of(bits, 0x55)
  var box = MusicBox(code, strip)
  var model = PlainBox {
    lead: part_of(plain.read_forward(words, bits), notes),
    crab: part_of(plain.read_backward(words, bits), notes),
  }

  expect_same(box, model)
  for step in steps {
    match step {
      :play(count) => expect play(edit box, count.ticks()) == model.play(count.ticks())
      :wind_to(count) => expect wind(edit box, count.ticks()) == model.wind(count.ticks())
      :wind_back(count) => {
        time = max(model.time - count.ticks(), 0)
        expect wind(edit box, time) == model.wind(time)
      }
      :start_from_bookmark => box = MusicBox.at(code, strip, box.bookmark())
    }

    expect_same(box, model)
  }

  expect play(edit box, Int.max_value()) == model.play(Int.max_value())
  expect_same(box, model)
}

// Each word needs a pitch of its own. The limit is on a list, because a SampleCode with a `where`
// added is generated with far fewer words.
type Samples = List<SampleWord> where 1 <= it.size <= 128

test "a box gives the plain answers, with or without noise in its strip" (
  samples: Samples,
  lengths: List<u8>,
  picks: List<u8>,
  noise: (u8, List<Bool>)?,
  steps: List<Step>,
) {
  sample = SampleCode { samples }
  var bits = sample.bits(picks)
  if noise is some((at, extra)) { bits.insert(Int(at) % (bits.size + 1), text_of(extra)) }
  expect_plain_box(sample.words(), lengths, bits, steps)
}

test "every strip of up to nine bits gives the plain answers, a tick at a time each way" {
  steps = List.filled(20, Step.play(:few(1))) + List.filled(20, Step.wind_back(:few(1)))
  for number in 1..1024 {
    bits = u64(number).to_radix(2, 1)
    expect_plain_box(["0", "11", "101"], [2, 1, 3], bits[1..], steps)
  }
}
