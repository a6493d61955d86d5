// Packs a tune onto a strip.
//
// A code keeps no table for this, since most codes are used for one short tune, and then only
// played. A short tune's words are found in the code's Map. A long one is worth a table of its own,
// and is packed in pieces on all cores.

import parallel
import ./codeword { Codeword, max_word_size }
import ./note { Note, note_slots }
import ./strip { Strip, Writer, max_run_size }

// The code has no word for the note at this index of the tune.
pub data UnknownNote { note: Note, index: Size }

pub UnknownNote is Shown {
  fn text(self) -> Text {
    "the code has no word for {@note}, at index {@index} of the tune"
  }
}

// Clearing a table takes about as long as finding this many notes in a Map.
const notes_worth_a_table = 768

// Waking the other cores takes about as long as packing this many notes on one.
const notes_worth_cores = 1 << 17

const notes_per_piece = 1 << 13

// Pieces are made this many at a time, so that they stay in the cache until they join the strip.
const pieces_per_batch = 32

pub fn pack(words: Map<Note, Codeword>, tune: [Note]) -> Strip fails UnknownNote {
  if tune.size >= notes_worth_cores { return Table(words).pack_in_pieces(tune, notes_per_piece) }

  is_short = tune.size < notes_worth_a_table + words.size / 2
  var strip = if is_short { pack_by_map(words, tune) } else { Table(words).pack(tune, 0) }
  strip.shrink_to_fit()
  strip
}

fn pack_by_map(words: Map<Note, Codeword>, tune: [Note]) -> Strip fails UnknownNote {
  var writer = Writer(tune.size * max_word_size)
  for index, note in tune {
    word = words.get(note) else fail UnknownNote { note, index }
    writer.add(leading(word), word.size)
  }

  writer.finish()
}

// The word's bits, followed by zeros.
inline fn leading(word: Codeword) -> u64 { u64(word.bits) <<% (64 - word.size) }

// An entry has a note's word in its highest bits, and the word's size in its lowest byte. So an
// entry can be used as it is both to shift by and to merge, and the sum of a few has their total
// size.
type Table { entries: List<u64>, longest: u8 } where entries.size == note_slots

// The entry for a note that has no word. As a size, it's more than a writer can take.
const missing: u64 = 63

fn Table.new(words: Map<Note, Codeword>) -> Table {
  var entries = List.filled(note_slots, missing), longest = u8(0)
  for note, word in words {
    entries[note.slot()] = leading(word) | word.size
    longest = max(longest, word.size)
  }

  Table { entries, longest }
}

// While one batch of pieces is being packed, the batch before it is joined to the strip.
fn Table.pack_in_pieces(self, tune: [Note], piece_size: Size) -> Strip fails UnknownNote {
  require piece_size > 0

  batch_size = pieces_per_batch * piece_size
  var strip = Strip.empty(), batches = List.filled(2, List<Strip>())
  _ = batches.pipeline(
    tune.size.ceil_div(batch_size),
    (number, edit pieces) => {
      batch = tune.chunk_up_to(number, batch_size)
      pieces.clear()
      pieces = parallel.filled_by(batch.size.ceil_div(piece_size), i => {
        @pack(batch.chunk_up_to(i, piece_size), number * batch_size + i * piece_size)
      })

      true
    },
    (number, edit pieces) => {
      // The rest of the tune is likely to take about as many bits a note as its start.
      if number == 0 {
        usual_size = pieces.sum(piece => piece.bytes.size) / pieces.size
        strip.reserve(tune.size.ceil_div(piece_size) * (usual_size + usual_size / 16 + 1))
      }

      for piece in pieces { strip.append(piece) }
    },
  )

  strip
}

// `start` is the index of the first of these notes in the whole tune.
simd fn Table.pack(self, notes: [Note], start: Size) -> Strip fails UnknownNote {
  var writer = Writer(notes.size * @longest), at: Size = 0
  while at < notes.size {
    // Four words nearly always fit in one run, which also shows that all four notes have words.
    while at < notes.size - 3 {
      notes.prefetch(at + 512)
      var run = u64(0), sum = u64(0)
      for k in reverse 0..4 {
        entry = @entries[notes[at + k].slot()]
        run = (run >> (entry % 64)) | entry
        sum = sum +% entry
      }

      if sum % 256 > max_run_size { break }
      writer.add(run & ~255, sum % 256)
      at += 4
    }

    for note in notes[at..].first_items(4) {
      entry = @entries[note.slot()]
      if entry == missing { fail UnknownNote { note, index: start + at } }
      writer.add(entry & ~255, entry % 256)
      at += 1
    }
  }

  writer.finish()
}
