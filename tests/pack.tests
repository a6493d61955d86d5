import crabcanon { Code, UnknownNote }
import ./helpers { SampleCode, strip_of, words_of }
import ./plain { note }

test "the format, worked by hand" {
  code = Code.from_words(words_of(["0", "11", "101"]))
  strip = code.pack([note(2), note(0), note(1), note(2), note(1)])
  expect strip.bytes == [0b101_0_11_10, 0b1_11_00000] and strip.bit_count == 11
}

test "an empty tune takes no bytes" {
  strip = Code.from_words(words_of([])).pack([])
  expect strip.bytes.is_empty() and strip.bit_count == 0
}

test "a strip is its notes' words, one after another" (sample: SampleCode, picks: List<u8>) {
  expect sample.code().pack(sample.tune(picks)) == strip_of(sample.bits(picks))
}

test "the first note that has no word is reported" {
  code = Code.from_words(words_of(["0", "11"]))
  expect code.pack([note(1), note(128), note(2)]) fails UnknownNote { index: 1, .. }
  expect "{UnknownNote { note: note(128), index: 1 }}"
    == "the code has no word for rest:1, at index 1 of the tune"
}
