import crabcanon { Clash, Code, Codeword, Note }
import ./helpers { SampleWord, listed, text_of, words_of }
import ./plain { is_two_way, note }

test "a code keeps the words that it's given" {
  code = Code.from_words(words_of(["0", "11", "101", "10000000000000000001"]))
  expect listed(code) == ["0", "11", "101", "10000000000000000001"]
}

test "a word may not begin another, end it or repeat it" {
  (part, whole) = each(("01", "011"), ("01", "101"), ("01", "01"), ("1", "00000000000000000001"))
  expect Code.from_words(words_of([part, whole])) fails Clash { .. }
  expect Code.from_words(words_of([whole, part])) fails Clash { .. }
}

test "a clash names both notes" {
  _ = Code.from_words(words_of(["101", "00", "01"])) catch clash {
    expect clash == Clash { part: note(2), whole: note(0) }
    expect "{clash}" == "the codeword for D-1:1 begins or ends the one for C-1:1"
    return
  }

  expect false
}

test "of several clashes, a repeated word is named first, and a beginning before an end" {
  notes = [Note.tone(60, 1), Note.tone(62, 1), Note.tone(64, 1)]
  (words, expected) = each(
    (["1", "0", "10"], "the codeword for C4:1 begins or ends the one for E4:1"),
    (["0", "01", "01"], "the codeword for D4:1 begins or ends the one for E4:1"),
  )
  var given = Map<Note, Codeword>(), refusal = ""
  for i, word in words { given[notes[i]] = try Codeword.parse(word) }
  _ = Code.from_words(given) catch clash { refusal = "{clash}" }
  expect refusal == expected
}

test "words are refused exactly when a plain comparison finds a clash" (samples: List<SampleWord>) {
  words = samples.map(sample => text_of(sample))
  if is_two_way(words) {
    expect Code.from_words(words_of(words)).words == words_of(words)
  } else {
    expect Code.from_words(words_of(words)) fails Clash { .. }
  }
}

test "a word that was saved as text reads back" (word: Codeword) {
  expect Codeword.parse("{word}") == word
}

test "only 1 to 20 binary digits make a word" {
  expect Codeword.parse("0110") == Codeword { bits: 6, size: 4 }
  expect Codeword.parse(each("", "012", "+1", "-1", " 1", "1_0", "000000000000000000000")) is none
}
