// Gives a code a word for one more note.

import bytes
import crabcanon {
  BackwardHead, Code, Codeword, ForwardHead, MusicBox, NoCodeword, NoRoom, Note, UnknownNote,
}
import json
import ./helpers {
  SampleCode, SampleWord, c4, e4, g4, listed, long_word_code, played, small_code, strip_of,
  two_way_words, words_of,
}
import ./plain { note }

const a4 = Note.tone(69, 1)

test "each added note gets the shortest free word, and the old code stays as it was" {
  small = small_code()
  code = small.with_note(a4).with_note(Note.rest(2))
  expect code.words.keys() == [c4, e4, g4, a4, Note.rest(2)]
  expect listed(code) == ["0", "11", "101", "1001", "10001"]

  expect listed(small) == ["0", "11", "101"]
  expect small.pack([a4]) fails UnknownNote { note: a4, index: 0 }
}

test "an added note packs, and plays both ways" {
  code = small_code().with_note(a4)
  strip = code.pack([c4, a4, e4])
  expect strip.bit_count == 7 and strip.bytes == [0b0100_1110]
  expect ForwardHead(code, strip).list() == [c4, a4, e4]
  expect BackwardHead(code, strip).list() == [e4, a4, c4]
}

test "a code that was added to can be saved, loaded and added to again" {
  words = small_code().with_note(a4).words
  loaded = each(
    bytes.try_decode<Map<Note, Codeword>>(bytes.encode(words)),
    json.try_decode<Map<Note, Codeword>>(json.encode(words)),
  ) else panic("what was saved reads back")
  code = Code.from_words(loaded).with_note(Note.rest(2))
  expect code.words.keys() == [c4, e4, g4, a4, Note.rest(2)]
  expect listed(code) == ["0", "11", "101", "1001", "10001"]
}

test "two copies of a code give one word to different notes, and the latest code doesn't" {
  rest = Note.rest(2)
  latest = small_code().with_note(a4)
  strip = latest.pack([c4, a4, e4])
  expect "{latest.words[a4]}" == "1001" and strip == strip_of("0100111")

  other_copy = small_code().with_note(rest)
  expect "{other_copy.words[rest]}" == "1001"
  expect ForwardHead(other_copy, strip).list() == [c4, rest, e4]

  larger = latest.with_note(rest)
  expect "{larger.words[rest]}" == "10001"
  expect ForwardHead(larger, strip).list() == [c4, a4, e4]
}

test "a bookmark still works after a note is added" {
  small = small_code()
  strip = small.pack([c4, e4, g4])
  var old_box = MusicBox(small, strip)
  old_box.wind(3)

  code = small.with_note(a4)
  var box = MusicBox.at(code, strip, old_box.bookmark())
  expect played(edit box, 100) == ["3 lead G4:3", "3 crab E4:1", "4 crab C4:2"]
  expect box.is_finished() and box.time == 6
}

test "the empty code has room for two notes, and a full code accepts one that it has" {
  (c, d, e) = (Note.tone(60, 1), Note.tone(62, 1), Note.tone(64, 1))
  code = Code.for_tune([]).with_note(c).with_note(d)
  expect code.words.keys() == [c, d] and listed(code) == ["0", "1"]
  expect code.with_note(e) fails NoRoom { note: e }
  expect code.with_note(c).words.entry_list() == code.words.entry_list()
}

test "a code that's still in use stays as it was, whether adding succeeds or fails" {
  (c, d, e) = (Note.tone(60, 1), Note.tone(62, 1), Note.tone(64, 1))
  var code = Code.for_tune([c, d])
  same = code.with_note(c)
  expect same.words.keys() == [c, d] and listed(same) == ["0", "1"]
  expect code.with_note(e) fails NoRoom { note: e }
  for note in [c, e, d] {
    code = code.with_note(note) catch _ { continue }
  }

  expect code.words.keys() == [c, d] and listed(code) == ["0", "1"]
  expect code.pack([c, d]) == strip_of("01")
}

test "a refusal names the note" {
  expect "{NoRoom { note: e4 }}" == "the code has no room for E4:1"
}

test "the lowest of the free words comes first" {
  (c, d, f, g) = (Note.tone(60, 1), Note.tone(62, 1), Note.tone(65, 1), Note.tone(67, 1))
  words = Map.of_pairs([(c, Codeword { bits: 0, size: 2 }), (d, Codeword { bits: 1, size: 2 })])
  code = Code.from_words(words).with_note(e4).with_note(f)
  expect code.words.keys() == [c, d, e4, f] and listed(code) == ["00", "01", "10", "11"]
  expect code.with_note(g) fails NoRoom { note: g }
}

test "the small code has room for seventeen more notes" {
  var code = small_code()
  for number in 0..17 { code = code.with_note(note(number)) }
  expect "{code.words[note(16)]}" == "1{"0".repeat(18)}1"
  expect code.with_note(a4) fails NoRoom { note: a4 }
}

test "an added note passes over a free word that's shorter than a commoner note's" {
  code = Code.from_counts(Map.of_pairs([(c4, 54), (e4, 22), (g4, 3), (Note.rest(1), 2)]))
  expect listed(code) == ["0", "11", "1001", "10001"]
  expect plain.is_two_way(listed(code) + ["101"])
  expect "{code.with_note(a4).words[a4]}" == "10101"
}

test "once a code has a word of the longest size, so does each added note" {
  code = long_word_code().with_note(a4).with_note(Note.rest(2))
  expect "{code.words[a4]}" == "10000000000000000101"
  expect "{code.words[Note.rest(2)]}" == "10000000000000001001"
}

test "damaged bits that spell the new word play as the new note" {
  small = small_code()
  strip = strip_of("0111001")
  expect ForwardHead(small, strip).list() fails NoCodeword { position: 3 }
  expect ForwardHead(small.with_note(a4), strip).list() == [c4, e4, a4]
}

// The code has every word of 11 bits but two: the free one, and the zeros, of which it has 12. A
// longer word would have to begin and end with those two, and they don't overlap enough for that.
test "a code whose only free word is shorter than an old one has no room" {
  free = "11000000001"
  words = List.filled_by(1 << 11, bits => bits.to_radix(2, if bits == 0 { 12 } else { 11 }))
  expect Code.from_words(words_of(words)).words.size == 1 << 11

  code = Code.from_words(words_of(words.filter(word => word != free)))
  expect code.with_note(Note.rest(255)) fails NoRoom { .. }
}

// Words this short often fill a code, and the plain search can go well past them.
type TinyWord = List<Bool> where 1 <= it.size <= 5

const searched_bits = 11

test "added words are those that a plain search finds" (samples: List<TinyWord>) {
  var code = Code.from_words(words_of(two_way_words(samples.map(sample => SampleWord(sample)))))
  for ticks in 1..=3 {
    words = listed(code)
    expected = plain.added_word(words, searched_bits)
    code = code.with_note(Note.rest(u8(ticks))) catch _ {
      expect expected is none
      return
    }

    added = "{code.words[Note.rest(u8(ticks))]}"
    expect listed(code) == words + [added] and plain.is_two_way(listed(code))
    expect if added.size <= searched_bits { expected == added } else { expected is none }
  }
}

test "an old strip and its bookmarks play the same in the new code" (
  sample: SampleCode,
  picks: List<u8>,
  time: u8,
) {
  tune = sample.tune(picks)
  old_code = sample.code()
  strip = old_code.pack(tune)
  code = old_code.with_note(Note.rest(255)) catch _ { return }
  expect ForwardHead(code, strip).list() == tune
  expect BackwardHead(code, strip).list() == tune.reversed()

  var old_box = MusicBox(old_code, strip)
  old_box.wind(Int(time) % (tune.size + 1))
  var box = MusicBox.at(code, strip, old_box.bookmark())
  expect played(edit box, tune.size) == played(edit old_box, tune.size) and box.is_finished()

  box.wind(0)
  old_box.wind(0)
  expect played(edit box, tune.size) == played(edit old_box, tune.size)
}
