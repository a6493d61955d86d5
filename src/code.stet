// A code gives each of its notes a codeword.

import ./added_word { is_best_for_rarest, suits_rarest, word_for_rarest }
import ./choose { choose_words }
import ./clash { Clash, find_clash }
import ./codeword { Codeword, WordSize, is_two_way, max_word_size }
import ./count { Tally, max_tune_size, rank_counts, rank_notes }
import ./lookup { Lookup, Plays, best_width }
import ./note { Note, note_orders }
import ./pack { UnknownNote, has_words_for, is_first_unknown, is_packed }
import ./strip { Strip }

pub type Code { pub readonly words: Map<Note, Codeword>, internal readonly lookup: Lookup }
  claim is_two_way(@words)
  claim identical(@lookup.words, @words)

// Builds a code for the notes that are in a tune.
pub fn Code.for_tune(tune: [Note]) -> Code {
  require tune.size <= max_tune_size
  claim every note: Note { result.words.has(note) == tune.has(note) }
  claim every note, word in result.words {
    every other, other_word in result.words {
      tune.count_of(note) <= tune.count_of(other) or word.size <= other_word.size
    }
  }

  claim never panics
  claim terminates

  Code.from_ranked(rank_notes(tune))
}

// Builds a code from how often each note occurs. A note whose count is 0 gets a word too. The order
// of the counts makes no difference, and the code's `words` list the commonest note first.
pub fn Code.from_counts(counts: Map<Note, Size>) -> Code {
  claim every note: Note { result.words.has(note) == counts.has(note) }
  claim every note, count in counts {
    every other, other_count in counts {
      count <= other_count or result.words[note].size <= result.words[other].size
    }
  }

  claim never panics
  claim terminates

  Code.from_ranked(rank_counts(counts))
}

// The commonest note has to be first.
fn Code.from_ranked(ranked: [Tally]) -> Code {
  proved require are_different(ranked)
  claim every tally in ranked { result.words.has(tally.note) }
  claim every note, _ in result.words {
    any tally in ranked { tally.note == note }
  }

  claim every i in 0..ranked.size {
    every j in 0..i {
      result.words[ranked[j].note].size <= result.words[ranked[i].note].size
    }
  }

  claim never panics
  claim terminates

  proof pigeonhole_in_range(ranked, tally => tally.note.order(), 0, note_orders)
  chosen = choose_words(ranked.map(tally => tally.count))

  var words = Map<Note, Codeword>(), plays: Plays = [0.0; max_word_size + 1]
  words.reserve(ranked.size)
  for rank, tally in ranked {
    invariant every i in 0..rank { words.has(ranked[i].note) }
    invariant every note, _ in words {
      any earlier in ranked { earlier.note == note }
    }

    invariant every i in 0..rank { words.get(ranked[i].note) == chosen[i] }

    words[tally.note] = chosen[rank]
    plays[chosen[rank].size] += F64(max(tally.count, 1))
  }

  prove is_two_way(words)
  Code.with_width(words, best_width(plays))
}

spec fn are_different(tallies: [Tally]) -> Bool {
  every i in 0..tallies.size {
    every j in 0..i { tallies[j].note != tallies[i].note }
  }
}

// Makes a code from codewords that you chose, or that you saved from another code's `words`.
pub fn Code.from_words(take words: Map<Note, Codeword>) -> Code fails Clash {
  claim succeeds == is_two_way(old words)
  claim if succeeds { identical(result.words, old words) }
  claim if fails clash { clash.is_in(old words) }
  claim never panics
  claim terminates

  if find_clash(words) is some(clash) { fail clash }

  // With no counts to go by, each word is expected as often as its size suggests, in a long tune.
  var plays: Plays = [0.0; max_word_size + 1]
  for _, word in words { plays[word.size] += F64(1 << (24 - word.size)) }
  Code.with_width(words, best_width(plays))
}

// The code has no word left to give this note.
pub data NoRoom { note: Note }

pub NoRoom is Shown {
  fn text(self) -> Text { "the code has no room for {@note}" }
}

// Returns a code with the same words in the same order, and then one for this note, unless it has
// one already. Strips that were packed in this code play the same in that one.
//
// It takes the code, so that only a caller who goes on using the old one pays for a copy. Sharing
// the tables in a Frozen would save that copy too, but then a code couldn't be a `const`. It's
// inline so that a known note doesn't even move the code.
pub inline fn Code.with_note(take self, note: Note) -> Code fails NoRoom {
  claim if @words.has(note) { succeeds and identical(result.words, @words) }
  claim if succeeds and not @words.has(note) {
    result.words.keys() == @words.keys() + [note]
      and result.words.get(note) is some(word)
      and is_best_for_rarest(word, @words)
  }

  claim if succeeds {
    every other, word in @words { result.words.get(other) == word }
  }

  claim if fails error {
    error.note == note and every word: Codeword { not suits_rarest(word, @words) }
  }

  claim never panics
  claim terminates

  if @words.has(note) { return self }

  word = word_for_rarest(@words) else fail NoRoom { note }
  var words = take @words
  words[note] = word

  // The width was chosen from counts that the code doesn't keep, and still suits the old strips.
  Code.with_width(words, @lookup.width)
}

// Makes the heads' lookup tables, this many bits wide, for words that are known not to clash.
fn Code.with_width(take words: Map<Note, Codeword>, width: WordSize) -> Code {
  proved require is_two_way(words)
  claim identical(result.words, old words)

  lookup = Lookup(words, width)
  Code { words, lookup }
}

// Writes the tune's codewords one after another, with nothing between them or around them.
pub fn Code.pack(self, tune: [Note]) -> Strip fails UnknownNote {
  claim succeeds == has_words_for(@words, tune)
  claim if succeeds { is_packed(@words, tune, result) }
  claim if fails error { is_first_unknown(@words, tune, error.note, error.index) }
  claim never panics
  claim terminates

  pack.pack(@words, tune)
}
