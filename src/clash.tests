import ../tests/helpers { SampleWord, text_of, two_way_words, words_of }
import ../tests/plain

// Words this short clash often, and are always worth a table.
type ShortWord = List<Bool> where 1 <= it.size <= 7

test "the quick check agrees with a plain comparison" (samples: List<ShortWord>, extra: ShortWord) {
  words = two_way_words(samples.map(sample => SampleWord(sample)))
  for some_words in [words + [text_of(extra)], [text_of(extra)] + words] {
    expect is_clearly_two_way(words_of(some_words)) == plain.is_two_way(some_words)
  }
}
