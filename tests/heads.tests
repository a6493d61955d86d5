import crabcanon { BackwardHead, Code, ForwardHead, NoCodeword }
import ./helpers {
  SampleCode, expect_plain_heads, heard_backward, heard_forward, ladder, strip_of, text_of,
  words_of,
}
import ./plain { Playing, note }

test "both heads play the notes that were packed" (sample: SampleCode, picks: List<u8>) {
  code = sample.code()
  tune = sample.tune(picks)
  strip = code.pack(tune)
  expect ForwardHead(code, strip).list() == tune
  expect BackwardHead(code, strip).list() == tune.reversed()
}

test "a word of every size, at every distance from each end" {
  code = Code.from_words(words_of(ladder()))
  for number in 0..20 {
    for before in 0..42 {
      for after in 0..42 {
        tune = List.filled(before, note(0)) + [note(number)] + List.filled(after, note(0))
        strip = code.pack(tune)
        expect ForwardHead(code, strip).list() == tune
        expect BackwardHead(code, strip).list() == tune.reversed()
      }
    }
  }
}

test "the rest of the last byte is never played" {
  // Zeros there would be more notes, and ones would finish the last word.
  code = Code.from_words(words_of(["0", "11"]))
  padding = u8(each(0x00, 0xff))
  expect heard_forward(code, strip_of("110", padding)) == Playing { notes: [note(1), note(0)] }
  expect heard_forward(code, strip_of("01", padding)) == Playing { notes: [note(0)], stuck_at: 1 }
  expect heard_backward(code, strip_of("110", padding)) == Playing { notes: [note(0), note(1)] }
  expect heard_backward(code, strip_of("01", padding)) == Playing { notes: [], stuck_at: 2 }
}

test "the backward head doesn't make up bits before the start" {
  code = Code.from_words(words_of(["00", "11"]))
  strip = strip_of(each("011", "111"))
  expect heard_backward(code, strip) == Playing { notes: [note(1)], stuck_at: 1 }
}

test "two heads share a strip, and pass each other" {
  code = Code.from_words(words_of(["0", "11", "101"]))
  strip = code.pack([note(0), note(1), note(2)])
  var lead = ForwardHead(code, strip), crab = BackwardHead(code, strip)
  expect lead.next() == note(0) and crab.next() == note(2)
  expect lead.position == 1 and crab.position == 3
  expect lead.next() == note(1) and crab.next() == note(1)
  expect lead.position == 3 and crab.position == 1
  expect lead.next() == note(2) and crab.next() == note(0)
  expect lead.next() is none and crab.next() is none
}

test "a head can carry on from another's position, or turn back" {
  code = Code.from_words(words_of(ladder()))
  tune = List.filled_by(20, number => note(number))
  strip = code.pack(tune)
  var lead = ForwardHead(code, strip)
  for played in 0..=tune.size {
    expect ForwardHead.at(code, strip, lead.position).list() == tune[played..]
    expect BackwardHead.at(code, strip, lead.position).list() == tune[..played].reversed()
    _ = lead.next()
  }
}

test "a head stays where it is after an error, and at the end" {
  code = Code.from_words(words_of(["0", "11"]))
  damaged = strip_of("1110")
  var stuck = ForwardHead(code, damaged)
  expect stuck.next() == note(1)
  for _ in 0..2 { expect stuck.next() fails NoCodeword { position: 2 } }
  var crab = BackwardHead(code, damaged)
  expect crab.next() == note(0) and crab.next() == note(1)
  for _ in 0..2 { expect crab.next() fails NoCodeword { position: 1 } }
  expect "{NoCodeword { position: 2 }}" == "the head found no codeword at bit 2"

  empty = strip_of("")
  var finished = ForwardHead(code, empty)
  for _ in 0..2 { expect finished.next() is none and finished.position == 0 }
}

// A cut word ends early, and a headless one starts late.
type Piece = word(u8) | cut(u8, u8) | headless(u8, u8) | noise(List<Bool>)

test "damage gives the plain answers" (sample: SampleCode, pieces: List<Piece>, padding: u8) {
  words = sample.words()
  var bits = ""
  for piece in pieces {
    match piece {
      :word(pick) => bits.add(words[Int(pick) % words.size])
      :cut(pick, size) => bits.add(words[Int(pick) % words.size].first_bytes(size % 20))
      :headless(pick, size) => bits.add(words[Int(pick) % words.size].last_bytes(size % 20))
      :noise(noise) => bits.add(text_of(noise))
    }
  }

  expect_plain_heads(sample.code(), words, bits, padding)
}

test "any one flipped bit, and any cut, gives the plain answers" {
  words = ladder()
  code = Code.from_words(words_of(words))
  bits = words.join("")
  for at in 0..bits.size {
    flipped = if bits[at] == '0' { "1" } else { "0" }
    expect_plain_heads(code, words, "{bits[..at]}{flipped}{bits[at + 1..]}", 0x55)
    expect_plain_heads(code, words, bits[..at], 0xff)
    expect_plain_heads(code, words, bits[at..], 0x00)
  }
}

test "a code with no words can't play any bits" {
  expect_plain_heads(Code.from_words(words_of([])), [], each("", "0", "1"), 0)
}
