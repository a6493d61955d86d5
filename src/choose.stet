// Chooses codewords from how often each note occurs.
//
// A note that makes up 1/2^n of a tune would ideally have a word of n bits. But a word rules out
// all the longer ones that begin or end with it, so handing out short words freely can leave the
// rarer notes with very long ones, or with none. How generous to be depends on the tune, so this
// tries several degrees, and keeps the words that pack the tune into the fewest bits.

import ./codeword { Codeword, WordSize, max_word_size }
import ./free_words { FreeWords }

// A note earns a word of n bits if its share of the tune, times this many eighths, is over 1/2^n.
const generosities: List<u8> = [4, 6, 8, 9, 10, 11, 12, 13, 14, 16, 20]

// Returns a word for each count, shortest first. The counts have to be in order, largest first.
pub fn choose_words(counts: [Size]) -> List<Codeword> {
  require counts.size <= 1 << max_word_size
  claim result.size == counts.size and is_shortest_first(result)

  // With no generosity, every word has the same size, which is the least that has enough of them.
  var best = hand_out(counts, 0) else panic("words of one size never clash")
  for generosity in generosities {
    words = hand_out(counts, generosity) else continue
    if packed_size(counts, words) < packed_size(counts, best) { best = words }
  }

  best
}

pub spec fn is_shortest_first(words: [Codeword]) -> Bool {
  every i in 0..words.size {
    every j in 0..i { words[j].size <= words[i].size }
  }
}

// Returns none if the words run out.
fn hand_out(counts: [Size], generosity: u8) -> List<Codeword>? {
  claim if result is some(all) { all.size == counts.size and is_shortest_first(all) }

  total = counts.sum(count => i128(count))
  var words = List<Codeword>(), free = FreeWords(), clear_starts = 1 << max_word_size
  for size in 1..=max_word_size {
    free.lengthen()

    // Nothing is gained by saving words once there are enough for everyone.
    is_last_size = free.count() >= counts.size - words.size
    while words.size < counts.size {
      used_up = 1 << (max_word_size - size)
      is_earned = i128(counts[words.size]) * generosity * (1 << size) > 8 * total
      is_affordable = has_room(clear_starts - used_up, counts.size - words.size - 1)
      if not (is_last_size or (is_earned and is_affordable)) { break }

      words.push(free.take_lowest() else break)
      clear_starts -= used_up
    }

    if words.size == counts.size { return words }
  }

  none
}

// Estimates whether enough words of the longest size are free, from how many of them begin with no
// codeword. The same number end with none, and the two are roughly independent.
fn has_room(clear_starts: Int, waiting_notes: Int) -> Bool {
  (clear_starts * clear_starts) >> max_word_size >= waiting_notes
}

fn packed_size(counts: [Size], words: [Codeword]) -> i128 {
  var bits = i128(0)
  for i, count in counts { bits += i128(count) * words[i].size }
  bits
}
