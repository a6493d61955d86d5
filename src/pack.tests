import ../tests/helpers { SampleCode, ladder, strip_of, words_of }
import ../tests/plain { note }

// Pieces of a few notes make many joins, and more than one batch.
type PieceSize = Int where 1 <= it <= 12

test "every way of packing writes the words one after another" (
  sample: SampleCode,
  picks: List<u8>,
  piece_size: PieceSize,
) {
  words = words_of(sample.words())
  tune = sample.tune(picks.repeat(5))
  expected = strip_of(sample.bits(picks.repeat(5)))
  table = Table(words)
  expect pack_by_map(words, tune) == expected
  expect table.pack(tune, 0) == expected
  expect table.pack_in_pieces(tune, piece_size) == expected
}

test "four words are packed whether or not they fit in one run, at every alignment" {
  words = ladder()
  table = Table(words_of(words))
  for offset in 0..8 {
    for last in 0..20 {
      numbers = [offset, 0, 0, 3, 19, 19, 4, last, last, last, last, last, 1]
      expected = strip_of(numbers.map(number => words[number]).join(""))
      expect table.pack(numbers.map(number => note(number)), 0) == expected
    }
  }
}

test "the first note that has no word is reported, in whichever piece it is" {
  table = Table(words_of(["0", "11"]))
  for at in 0..400 {
    var tune = List.filled(400, note(0))
    tune[min(at + 7, 399)] = note(3)
    tune[399] = note(3)
    tune[at] = note(2)
    _ = table.pack_in_pieces(tune, 5) catch error {
      expect error == UnknownNote { note: note(2), index: at }
      continue
    }

    expect false
  }
}

test "a run of notes that have no words isn't taken for a short run" {
  expect Table(words_of(["0"])).pack(List.filled(each(1..9), note(1)), 0) fails UnknownNote {
    index: 0,
    ..,
  }
}
