// Checks words that came from outside for one that begins or ends another.

import ./codeword { Codeword, WordSize, begins_or_ends, is_two_way, max_word_size }
import ./note { Note }

// The codeword of `part` begins or ends the codeword of `whole`, or is the same.
pub data Clash { part: Note, whole: Note }

pub Clash is Shown {
  fn text(self) -> Text {
    "the codeword for {@part} begins or ends the one for {@whole}"
  }
}

// Whether these are two different notes, whose words really do clash.
internal spec fn Clash.is_in(self, words: Map<Note, Codeword>) -> Bool {
  @part != @whole
    and words.get(@part) is some(part)
    and words.get(@whole) is some(whole)
    and begins_or_ends(part, whole)
}

internal fn find_clash(words: Map<Note, Codeword>) -> Clash? {
  claim (result is none) == is_two_way(words)
  claim if result is some(clash) { clash.is_in(words) }

  if is_clearly_two_way(words) { none } else { search_for_clash(words) }
}

// A quick check, which uses a table with an entry for the bits of every word there could be. It
// returns false if the table would be too large to be worth it.
fn is_clearly_two_way(words: Map<Note, Codeword>) -> Bool {
  claim if result { is_two_way(words) }

  var shortest: WordSize = max_word_size, longest: WordSize = 1
  for _, word in words {
    invariant every done, its_word in words {
      _rest.has(done) or shortest <= its_word.size <= longest
    }

    (shortest, longest) = (min(shortest, word.size), max(longest, word.size))
  }

  if 1 << longest > 256 * words.size { return false }

  // If two words have the same bits, one ends the other, so an entry needs only one size.
  var sizes = List.filled(1 << longest, u8(0))
  for _, word in words {
    invariant every done, its_word in words {
      _rest.has(done) or sizes.get(its_word.bits) == its_word.size
    }

    invariant every done, its_word in words {
      every other, other_word in words {
        _rest.has(done) or _rest.has(other) or other == done or other_word.bits != its_word.bits
      }
    }

    if sizes[word.bits] != 0 { return false }
    sizes[word.bits] = word.size
  }

  for _, whole in words {
    invariant every done, its_word in words {
      _rest.has(done)
        or every _, part in words { part == its_word or not begins_or_ends(part, its_word) }
    }

    for size in shortest..whole.size {
      invariant every _, part in words { part.size >= size or not begins_or_ends(part, whole) }

      if sizes[whole.first(size).bits] == size or sizes[whole.last(size).bits] == size {
        return false
      }
    }
  }

  true
}

// The slower check, which works for any words, and says which two clash.
fn search_for_clash(words: Map<Note, Codeword>) -> Clash? {
  claim (result is none) == is_two_way(words)
  claim if result is some(clash) { clash.is_in(words) }

  var owners = Map<Codeword, Note>()
  for note, word in words {
    invariant every done, its_word in words { _rest.has(done) or owners.get(its_word) == done }
    invariant every its_word, owner in owners {
      not _rest.has(owner) and words.get(owner) == its_word
    }

    if owners.get(word) is some(part) { return Clash { part, whole: note } }
    owners[word] = note
  }

  for whole, word in words {
    invariant every done, its_word in words {
      _rest.has(done)
        or every part, _ in owners { part == its_word or not begins_or_ends(part, its_word) }
    }

    if owner_of_part(owners, word) is some(part) { return Clash { part, whole } }
  }

  none
}

// Returns a note whose codeword is shorter than `whole`, and begins or ends it.
fn owner_of_part(owners: Map<Codeword, Note>, whole: Codeword) -> Note? {
  claim if result is none {
    every part, _ in owners { part.size == whole.size or not begins_or_ends(part, whole) }
  }

  claim if result is some(note) {
    any part, owner in owners {
      owner == note and part != whole and begins_or_ends(part, whole)
    }
  }

  for size in 1..whole.size {
    invariant every part, _ in owners { part.size >= size or not begins_or_ends(part, whole) }

    if owners.get(whole.first(size)) is some(note) { return note }
    if owners.get(whole.last(size)) is some(note) { return note }
  }

  none
}
