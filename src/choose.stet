// Chooses codewords from how often each note occurs.
//
// A note that makes up 1/2^n of a tune would ideally have a word of n bits. But a word rules out
// all the longer ones that begin or end with it, so handing out short words freely can leave the
// rarer notes with very long ones, or with none. How generous to be depends on the tune, so this
// tries several degrees, and keeps the words that pack the tune into the fewest bits.

part proofs/choose

import ./codeword { Codeword, WordSize, begins_or_ends, max_word_size }
import ./free_words { FreeWords, all_are_free, free_after }

// A note earns a word of n bits if its share of the tune, times this many eighths, is over 1/2^n.
const generosities: List<u8> = [4, 6, 8, 9, 10, 11, 12, 13, 14, 16, 20]

// Returns a word for each count, shortest first. The counts have to be in order, largest first.
pub fn choose_words(counts: [Size]) -> List<Codeword> {
  require counts.size <= 1 << max_word_size
  claim result.size == counts.size and is_shortest_first(result) and have_no_clash(result)

  // With no generosity, every word has the same size, which is the least that has enough of them.
  total = counts.sum(count => i128(count))
  equal_size = max(u64(max(counts.size, 1) - 1).bit_width(), 1)
  var words_by_size: [Size; max_word_size + 1] = [0; max_word_size + 1]
  words_by_size[equal_size] = counts.size
  proof equal_sizes_serve(words_by_size, equal_size, counts.size)

  var best = Plan { words_by_size, note_count: counts.size, packed_size: total * equal_size }
  var free = FreeWords()
  for generosity in generosities {
    if make_plan(edit free, counts, total, generosity, best.packed_size) is some(better) {
      best = better
    }
  }

  hand_out(edit free, best)
}

fn hand_out(edit free: FreeWords, plan: Plan) -> List<Codeword> {
  claim never panics
  claim result.size == plan.note_count and is_shortest_first(result) and have_no_clash(result)

  var words = List<Codeword>()
  words.reserve_exact(plan.note_count)
  free.reset()
  spec wanted = plan.words_by_size[1..]
  spec longest = longest_of(plan.words_by_size, plan.note_count)
  for size in 1..=max_word_size {
    invariant size <= longest
      and free.taken == wanted[..size - 1]
      and words.size == wanted[..size - 1].sum()
    invariant free.size == size - 1 and is_shortest_first(words) and have_no_clash(words)
    invariant every word in words { word.size < size and free.rules_out(word) }

    free.lengthen()
    prove wanted[size - 1] <= free_after(wanted[..size - 1])
    for _done in 0..plan.words_by_size[size] {
      invariant free.taken == wanted[..size - 1] + [_done]
        and words.size == wanted[..size - 1].sum() + _done
      invariant free.size == size and is_shortest_first(words) and have_no_clash(words)
      invariant every word in words { word.size <= size and free.rules_out(word) }

      words.push(free.take_lowest() else panic("the plan found this word free"))
    }

    if words.size == plan.note_count { return words }
  }

  panic("a plan has a word for every note")
}

// How many words of each size to hand out, and how many bits the tune then takes.
type Plan { words_by_size: [Size; max_word_size + 1], note_count: Size, packed_size: i128 }
  claim serves(@words_by_size, @note_count)

// Whether the plan has a word for each of `count` notes, and asks only for words that are free.
spec fn serves(words_by_size: [Size], count: Int) -> Bool {
  words_by_size.size == max_word_size + 1
    and any longest in 1..=max_word_size { serves_by(words_by_size, count, longest) }
}

spec fn serves_by(words_by_size: [Size], count: Int, longest: Int) -> Bool {
  1 <= longest < words_by_size.size
    and are_free(words_by_size[1..][..longest])
    and words_by_size[1..][..longest].sum() == count
}

spec fn are_free(wanted: [Int]) -> Bool {
  every i in 0..wanted.size { wanted[i] <= free_after(wanted[..i]) }
}

pub spec fn is_shortest_first(words: [Codeword]) -> Bool {
  every i in 0..words.size {
    every j in 0..i { words[j].size <= words[i].size }
  }
}

pub spec fn have_no_clash(words: [Codeword]) -> Bool {
  every i in 0..words.size {
    every j in 0..i {
      not begins_or_ends(words[j], words[i]) and not begins_or_ends(words[i], words[j])
    }
  }
}

// Returns none if the words run out, or as soon as it's clear that the plan can't beat `to_beat`.
fn make_plan(
  edit free: FreeWords,
  counts: [Size],
  total: i128,
  generosity: u8,
  to_beat: i128,
) -> Plan? {
  proved require generosity > 0 and counts.size <= 1 << max_word_size and 0 <= total <= 1 << 76
  claim never panics
  claim if result is some(plan) { plan.note_count == counts.size }

  var words_by_size: [Size; max_word_size + 1] = [0; max_word_size + 1]
  var served = 0, clear_starts = 1 << max_word_size, packed_size = i128(0), waiting_total = total
  earning_count = 8 * total / generosity
  free.reset()
  for size in 1..=max_word_size {
    invariant free.size == size - 1 and free.taken == words_by_size[1..][..size - 1]
    invariant are_free(free.taken) and served == free.taken.sum() and 0 <= served <= counts.size

    // These loose bounds are enough to show that nothing overflows.
    invariant -size * (1 << 26) <= clear_starts <= 1 << max_word_size
    invariant -size * (1 << 76) <= packed_size <= size * (1 << 76)

    // Every note that's still waiting takes one more bit.
    packed_size += waiting_total
    if packed_size >= to_beat { return none }

    // Nothing is gained by saving words once there are enough for everyone.
    spec shorter = free.taken
    free_count = free.lengthen()
    if free_count >= counts.size - served {
      words_by_size[size] = counts.size - served
      proof one_more_size(shorter, words_by_size, size)
      prove serves_by(words_by_size, counts.size, size)
      return Plan { words_by_size, note_count: counts.size, packed_size }
    }

    used_up = 1 << (max_word_size - size)
    to_earn = Int(min(earning_count >> size, 1 << 56))
    first = served
    spec clear_before = clear_starts
    prove free_count * used_up <= 1 << 26
    for _done, count in counts[first..first + free_count] {
      invariant served == first + _done and clear_starts == clear_before - _done * used_up
      invariant total - served * (1 << 56) <= waiting_total <= total

      if count <= to_earn or not has_room(clear_starts - used_up, counts.size - served - 1) {
        break
      }

      served += 1
      clear_starts -= used_up
      waiting_total -= count
    }

    words_by_size[size] = served - first
    free.discard_lowest(served - first)
  }

  none
}

// Estimates whether enough words of the longest size are free, from how many of them begin with no
// codeword. The same number end with none, and the two are roughly independent.
fn has_room(clear_starts: Int, waiting_notes: Int) -> Bool {
  proved require -(1 << 31) <= clear_starts <= 1 << max_word_size
  claim never panics

  (clear_starts * clear_starts) >> max_word_size >= waiting_notes
}
