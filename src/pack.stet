// Packs a tune onto a strip.
//
// A code keeps no table for this, since most codes are used for one short tune, and then only
// played. The words for a few notes are found in the code's Map, and more notes are worth making a
// table for. A long tune is packed in pieces, on all cores.

import parallel
import ./codeword { Codeword, max_word_size }
import ./note { Note }
import ./strip { Strip, Writer, max_run_size }

// The code has no word for the note at this index of the tune.
pub data UnknownNote { note: Note, index: Size }

pub UnknownNote is Shown {
  fn text(self) -> Text {
    "the code has no word for {@note}, at index {@index} of the tune"
  }
}

// Making a table takes about as long as finding this many notes in a Map, and a quarter of its
// words.
const notes_worth_a_table = 24

// Waking the other cores takes about as long as packing this many notes on one.
const notes_worth_cores = 1 << 17

const notes_per_piece = 1 << 13

// Pieces are made this many at a time, so that they stay in the cache until they join the strip.
const pieces_per_batch = 32

pub fn pack(words: Map<Note, Codeword>, tune: [Note]) -> Strip fails UnknownNote {
  if tune.size >= notes_worth_cores { return Table(words).pack_in_pieces(tune, notes_per_piece) }

  is_short = tune.size < notes_worth_a_table + words.size / 4
  var strip = if is_short { pack_by_map(words, tune) } else { Table(words).pack(tune, 0) }
  strip.shrink_to_fit()
  strip
}

fn pack_by_map(words: Map<Note, Codeword>, tune: [Note]) -> Strip fails UnknownNote {
  var writer = Writer(tune.size * max_word_size)
  for index, note in tune {
    word = words.get(note) else fail UnknownNote { note, index }
    writer.add(leading(word), word.size)
  }

  writer.finish()
}

// The word's bits, followed by zeros.
inline fn leading(word: Codeword) -> u64 { u64(word.bits) <<% (64 - word.size) }

// An entry has a note's word in its highest bits, and the word's size in its lowest byte. So an
// entry can be used as it is both to shift by and to merge, and the sum of a few has their total
// size.
//
// There's a row of entries for each length of note in the code. All other lengths share row 0.
type Table { entries: List<u64>, row_starts: [u16; 256], longest: u8 }
  where every start in row_starts { start + row_size <= entries.size }

// Each pitch has a column, and so do rests.
const row_size = 129

// The entry for a note that has no word. As a size, it's more than a writer can take.
const missing: u64 = 63

fn Table.new(words: Map<Note, Codeword>) -> Table {
  var row_starts = [u16(0); 256], size = row_size, longest = u8(0)
  for note, word in words {
    longest = max(longest, word.size)
    if row_starts[note.ticks] == 0 {
      row_starts[note.ticks] = u16(size)
      size += row_size
    }
  }

  var entries = List.filled(size, missing)
  for note, word in words {
    entries[Int(row_starts[note.ticks]) + (note.pitch else 128)] = leading(word) | word.size
  }

  Table { entries, row_starts, longest }
}

inline fn Table.entry(self, note: Note) -> u64 {
  @entries[Int(@row_starts[note.ticks]) + (note.pitch else 128)]
}

// While one batch of pieces is being packed, the batch before it is joined to the strip.
fn Table.pack_in_pieces(self, tune: [Note], piece_size: Size) -> Strip fails UnknownNote {
  require piece_size > 0

  batch_size = pieces_per_batch * piece_size
  var strip = Strip.empty(), batches = List.filled(2, List<Strip>())
  _ = batches.pipeline(
    tune.size.ceil_div(batch_size),
    (number, edit pieces) => {
      batch = tune.chunk_up_to(number, batch_size)
      pieces.clear()
      pieces = parallel.filled_by(batch.size.ceil_div(piece_size), i => {
        @pack(batch.chunk_up_to(i, piece_size), number * batch_size + i * piece_size)
      })

      true
    },
    (number, edit pieces) => {
      // The rest of the tune is likely to take about as many bits a note as its start.
      if number == 0 {
        usual_size = pieces.sum(piece => piece.bytes.size) / pieces.size
        strip.reserve(tune.size.ceil_div(piece_size) * (usual_size + usual_size / 16 + 1))
      }

      for piece in pieces { strip.append(piece) }
    },
  )

  strip
}

// `start` is the index of the first of these notes in the whole tune.
simd fn Table.pack(self, notes: [Note], start: Size) -> Strip fails UnknownNote {
  var writer = Writer(notes.size * @longest), at: Size = 0
  while at < notes.size {
    // Four words nearly always fit in one run, which also shows that all four notes have words.
    while at < notes.size - 3 {
      notes.prefetch(at + 512)
      var run = u64(0), sum = u64(0)
      for k in reverse 0..4 {
        entry = @entry(notes[at + k])
        run = (run >> (entry % 64)) | entry
        sum = sum +% entry
      }

      if sum % 256 > max_run_size { break }
      writer.add(run & ~255, sum % 256)
      at += 4
    }

    for note in notes[at..].first_items(4) {
      entry = @entry(note)
      if entry == missing { fail UnknownNote { note, index: start + at } }
      writer.add(entry & ~255, entry % 256)
      at += 1
    }
  }

  writer.finish()
}
