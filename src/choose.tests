// The plain version hands out every word for every generosity, and then compares the results.
fn plain_words(counts: [Size]) -> List<Codeword> {
  // With no generosity, every word has the same size, which is the least that has enough of them.
  var best = plain_hand_out(counts, 0) else panic("words of one size never clash")
  for generosity in [4, 6, 8, 9, 10, 11, 12, 13, 14, 16, 20] {
    words = plain_hand_out(counts, u8(generosity)) else continue
    if packed_size(counts, words) < packed_size(counts, best) { best = words }
  }

  best
}

// Returns none if the words run out.
fn plain_hand_out(counts: [Size], generosity: u8) -> List<Codeword>? {
  total = counts.sum(count => i128(count))
  var words = List<Codeword>(), free = FreeWords(), clear_starts = 1 << max_word_size
  for size in 1..=max_word_size {
    free_count = free.lengthen()

    // Nothing is gained by saving words once there are enough for everyone.
    is_last_size = free_count >= counts.size - words.size
    while words.size < counts.size {
      used_up = 1 << (max_word_size - size)
      is_earned = i128(counts[words.size]) * generosity * (1 << size) > 8 * total
      is_affordable = plain_has_room(clear_starts - used_up, counts.size - words.size - 1)
      if not (is_last_size or (is_earned and is_affordable)) { break }

      words.push(free.take_lowest() else break)
      clear_starts -= used_up
    }

    if words.size == counts.size { return words }
  }

  none
}

// Estimates whether enough words of the longest size are free, from how many of them begin with no
// codeword. The same number end with none, and the two are roughly independent.
fn plain_has_room(clear_starts: Int, waiting_notes: Int) -> Bool {
  (clear_starts * clear_starts) >> max_word_size >= waiting_notes
}

fn packed_size(counts: [Size], words: [Codeword]) -> i128 {
  var bits = i128(0)
  for i, count in counts { bits += i128(count) * words[i].size }
  bits
}

fn expect_plain_words(take counts: List<Size>) {
  counts.sort_by(count => -count)
  expect choose_words(counts) == plain_words(counts)
}

test "any counts get the plain version's words" (counts: List<Size>) { expect_plain_words(counts) }

// Small counts tie often, and land exactly on the line for earning a word.
test "small counts get the plain version's words" (counts: List<u8>, shift: u8) {
  expect_plain_words(counts.map(count => Size(count >> (shift % 8))))
}

test "counts of very different sizes get the plain version's words" (shifts: List<u8>) {
  expect_plain_words(shifts.map(shift => Size((1 << 56) >> (shift % 60))))
}

test "counts like a melody's get the plain version's words" {
  (notes, most) = each((60, 12), (100, 9), (200, 200_000), (230, 90_000), (1500, 1_000_000))
  fall = each(1, 2, 5, 20)
  expect_plain_words(
    List.filled_by(notes, rank => 1 + most * fall * fall / ((rank + fall) * (rank + fall)))
  )
}
