import ../tests/helpers { SampleCode, expect_plain_heads, ladder, text_of, words_of }
import ../tests/plain

// The strips are long enough for the heads to reload their windows, far from either end.
test "tables of any width give the plain answers" (
  sample: SampleCode,
  picks: [u8; 40],
  noise: List<Bool>,
  width: WordSize,
) {
  words = sample.words()
  code = Code.with_width(words_of(words), width)
  tune = sample.bits(picks)
  expect_plain_heads(code, words, tune.repeat(3))
  expect_plain_heads(code, words, "{tune}{text_of(noise)}{tune}")
}

test "a window lasts through a run of the longest words that the tables have" {
  width = each(1..=max_word_size)
  words = ladder()
  code = Code.with_width(words_of(words), u8(width))
  for offset in 0..8 {
    run = words[width - 1].repeat(130 / width + 3)
    expect_plain_heads(code, words, "{"0".repeat(offset)}{run}{words[19]}{run}{run}")
  }
}

// The width decides how fast old strips play.
test "adding a note keeps the tables' width, even if its word is too long for them" {
  width = u8(each(1, 3, 4, 16))
  code = Code.with_width(words_of(["0", "11", "101"]), width).with_note(plain.note(3))
  expect code.lookup.width == width
  expect_plain_heads(code, ["0", "11", "101", "1001"], "0111001101".repeat(30))
}
