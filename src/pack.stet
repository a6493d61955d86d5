// Packs a tune onto a strip.
//
// A code keeps no table for this, since most codes are used for one short tune, and then only
// played. The words for a few notes are found in the code's Map, and more notes are worth making a
// table for. A long tune is packed in pieces, on all cores.

part proofs/pack

import parallel
import ./codeword { Codeword, max_word_size }
import ./note { Note, note_columns }
import ./strip { Strip }
import ./writer { Writer, highest_bits, max_run_size }

// The code has no word for the note at this index of the tune.
pub data UnknownNote { note: Note, index: Size }

pub UnknownNote is Shown {
  fn text(self) -> Text {
    "the code has no word for {@note}, at index {@index} of the tune"
  }
}

// The bits of the notes' words, one word after another.
pub spec fn spelled(words: Map<Note, Codeword>, notes: [Note]) -> [Int] {
  notes.flat_map(note => if words.get(note) is some(word) { word.bit_list() } else { [] })
}

// Whether the strip has the notes' words and nothing else.
pub spec fn is_packed(words: Map<Note, Codeword>, notes: [Note], strip: Strip) -> Bool {
  has_words_for(words, notes) and strip.bit_list() == spelled(words, notes)
}

pub spec fn has_words_for(words: Map<Note, Codeword>, notes: [Note]) -> Bool {
  every note in notes { words.has(note) }
}

// Whether the note is at this index, and is the first that has no word.
pub spec fn is_first_unknown(
  words: Map<Note, Codeword>,
  notes: [Note],
  note: Note,
  index: Int,
) -> Bool {
  0 <= index < notes.size
    and notes[index] == note
    and not words.has(note)
    and has_words_for(words, notes[..index])
}

// Making a table takes about as long as finding this many notes in a Map, and a quarter of its
// words.
const notes_worth_a_table = 24

// Waking the other cores takes about as long as packing this many notes on one.
const notes_worth_cores = 1 << 17

const notes_per_piece = 1 << 13

// Pieces are made this many at a time, so that they stay in the cache until they join the strip.
const pieces_per_batch = 32

pub fn pack(words: Map<Note, Codeword>, tune: [Note]) -> Strip fails UnknownNote {
  claim if succeeds { is_packed(words, tune, result) }
  claim if fails error { is_first_unknown(words, tune, error.note, error.index) }

  if tune.size >= notes_worth_cores { return Table(words).pack_in_pieces(tune, notes_per_piece) }

  is_short = tune.size < notes_worth_a_table + words.size / 4
  var strip = if is_short { pack_by_map(words, tune) } else { Table(words).pack(tune, 0) }
  strip.shrink_to_fit()
  strip
}

fn pack_by_map(words: Map<Note, Codeword>, tune: [Note]) -> Strip fails UnknownNote {
  claim if succeeds { is_packed(words, tune, result) }
  claim if fails error { is_first_unknown(words, tune, error.note, error.index) }
  claim never panics

  var writer = Writer(tune.size * max_word_size)
  for index, note in tune {
    invariant has_words_for(words, tune[..index])
      and writer.bit_list() == spelled(words, tune[..index])
    invariant writer.bit_count() <= index * max_word_size
      and writer.room() >= tune.size * max_word_size

    word = words.get(note) else fail UnknownNote { note, index }
    writer.add(leading(word), word.size)
  }

  writer.finish()
}

// The word's bits, followed by zeros.
inline fn leading(word: Codeword) -> u64 {
  claim highest_bits(result, word.size) == word.bit_list() and result <<% word.size == 0

  u64(word.bits) <<% (64 - word.size)
}

// An entry has a note's word in its highest bits, and the word's size in its lowest byte. So an
// entry can be used as it is both to shift by and to merge, and the sum of a few has their total
// size.
//
// There's a row of entries for each length of note in the code. All other lengths share row 0.
type Table {
  words: ProofOnly<Map<Note, Codeword>>,
  entries: List<u64>,
  row_starts: [u16; 256],
  longest: u8,
} where every start in row_starts { start + note_columns <= entries.size }
  claim every note: Note {
    @entries.get(place_of(@row_starts, note)) == entry_for(@words.get(note))
  }
  claim every _, word in @words { word.size <= @longest }
  claim @longest <= max_word_size

// Where the claims expect a note's entry. It's written out apart from `entry_index`, to check it.
spec fn place_of(row_starts: [u16; 256], note: Note) -> Int {
  Int(row_starts[note.ticks]) + (note.pitch else 128)
}

spec fn entry_for(known: Codeword?) -> u64 {
  if known is some(word) { leading(word) | word.size } else { missing }
}

inline fn entry_index(row_starts: [u16; 256], note: Note) -> Int {
  Int(row_starts[note.ticks]) + note.column()
}

// The entry for a note that has no word. As a size, it's more than a writer can take.
const missing: u64 = 63

fn Table.new(words: Map<Note, Codeword>) -> Table {
  claim identical(result.words, words)

  var row_starts = [u16(0); 256], size = note_columns, longest = u8(0)
  for note, word in words {
    invariant longest <= max_word_size and are_rows(row_starts, size)
    invariant size == note_columns * (1 + row_starts.count(start => start != 0))
      and row_starts[0] == 0
    invariant every done, its_word in words {
      _rest.has(done) or (its_word.size <= longest and row_starts[done.ticks] != 0)
    }

    longest = max(longest, word.size)
    if row_starts[note.ticks] == 0 {
      row_starts[note.ticks] = u16(size)
      size += note_columns
    }
  }

  var entries = List.filled(size, missing)
  for note, word in words {
    invariant every other: Note {
      entries.get(place_of(row_starts, other))
        == if _rest.has(other) { missing } else { entry_for(words.get(other)) }
    }

    prove every other: Note {
      other == note or place_of(row_starts, other) != place_of(row_starts, note)
    }

    entries[entry_index(row_starts, note)] = leading(word) | word.size
  }

  Table { words: proof_only(words), entries, row_starts, longest }
}

inline fn Table.entry(self, note: Note) -> u64 {
  claim result == entry_for(@words.get(note))

  @entries[entry_index(@row_starts, note)]
}

// While one batch of pieces is being packed, the batch before it is joined to the strip.
fn Table.pack_in_pieces(self, tune: [Note], piece_size: Size) -> Strip fails UnknownNote {
  require 0 < piece_size <= notes_per_piece
  claim if succeeds { is_packed(@words, tune, result) }
  claim if fails error { is_first_unknown(@words, tune, error.note, error.index) }

  batch_size = pieces_per_batch * piece_size
  var strip = Strip.empty(), batches = List.filled(2, List<Strip>())
  _batch_count = batches.pipeline(
    tune.size.ceil_div(batch_size),
    (number, edit pieces) => {
      pieces.clear()
      pieces = @pack_batch(tune, number * batch_size, piece_size)
      true
    },
    (number, edit pieces) => {
      invariant is_packed(@words, tune[..chunk_start(tune, number, batch_size)], strip)
      invariant has_words_for(@words, tune[..min(number * batch_size, tune.size)])

      proof chunk_bounds(@words, tune, number, batch_size)
      if number == 0 { strip.reserve(likely_size(pieces, piece_size, tune.size)) }
      prove joined(pieces) == spelled(
        @words,
        tune[chunk_start(tune, number, batch_size)..chunk_start(tune, number + 1, batch_size)],
      )
      append_all(edit strip, pieces)
    },
  )

  prove is_packed(@words, tune[..chunk_start(tune, _batch_count, batch_size)], strip)
  prove _batch_count == tune.size.ceil_div(batch_size)
  prove chunk_start(tune, _batch_count, batch_size) == tune.size
  strip
}

// The rest of a tune is likely to take about as many bytes a piece as its start.
fn likely_size(pieces: [Strip], piece_size: Size, note_count: Size) -> Size {
  proved require 0 < piece_size <= notes_per_piece and note_count <= 1 << 48
  proved require are_small(pieces, piece_size)
  claim never panics

  usual_size = pieces.sum(piece => piece.bytes.size) / pieces.size
  prove 0 <= usual_size <= 3 * piece_size
  note_count.ceil_div(piece_size) * (usual_size + usual_size / 16 + 1)
}

spec fn are_small(pieces: [Strip], piece_size: Size) -> Bool {
  1 <= pieces.size <= pieces_per_batch
    and every piece in pieces { piece.bytes.size <= 3 * piece_size }
}

// Packs the batch that starts at this index of the tune.
fn Table.pack_batch(self, tune: [Note], start: Size, piece_size: Size) -> List<Strip>
    fails UnknownNote {
  require 0 < piece_size <= notes_per_piece, start < tune.size
  spec batch = tune[start..min(start + pieces_per_batch * piece_size, tune.size)]
  claim if succeeds {
    has_words_for(@words, batch) and joined(result) == spelled(@words, batch)
  }

  claim if succeeds { are_small(result, piece_size) }
  claim if fails error {
    if has_words_for(@words, tune[..start]) {
      is_first_unknown(@words, tune, error.note, error.index)
    }
  }

  notes = tune[start..].first_items(pieces_per_batch * piece_size)
  prove notes == batch
  pieces = parallel.filled_by(notes.size.ceil_div(piece_size), i => {
    @pack(notes.chunk_up_to(i, piece_size), start + i * piece_size)
  }) catch error {
    spec failed = (error.index - start) / piece_size
    prove 0 <= failed < notes.size.ceil_div(piece_size)
    prove is_first_unknown(
      @words,
      notes.chunk_up_to(failed, piece_size),
      error.note,
      error.index - start - failed * piece_size,
    )

    // This step and the one on the pieces' sizes spare the prover its longer search.
    prove every i in 0..failed { (i + 1) * piece_size <= error.index - start }
    prove every i in 0..failed { has_words_for(@words, notes.chunk_up_to(i, piece_size)) }
    proof chunks_have_words(@words, notes, failed, piece_size)
    proof chunk_bounds(@words, notes, failed, piece_size)
    prove is_first_unknown(@words, notes, error.note, error.index - start)
    fail error
  }

  prove every i, piece in pieces {
    piece.bytes.size <= 3 * notes.chunk_up_to(i, piece_size).size
  }

  proof pieces_make_whole(@words, notes, pieces, piece_size, pieces.size)
  pieces
}

// The bits of the pieces, one piece after another.
spec fn joined(pieces: [Strip]) -> [Int] { pieces.flat_map(piece => piece.bit_list()) }

fn append_all(edit strip: Strip, pieces: [Strip]) {
  claim strip.bit_list() == (old strip).bit_list() + joined(pieces)

  for piece in pieces { strip.append(piece) }
}

// `start` is the index of the first of these notes in the whole tune.
simd fn Table.pack(self, notes: [Note], start: Size) -> Strip fails UnknownNote {
  require start + notes.size <= 1 << 48
  claim if succeeds { is_packed(@words, notes, result) }
  claim if succeeds { result.bytes.size <= 3 * notes.size }
  claim never panics
  claim if fails error {
    is_first_unknown(@words, notes, error.note, error.index - start)
  }

  claim terminates

  var writer = Writer(notes.size * @longest), at: Size = 0
  while at < notes.size {
    invariant has_written(writer, self, notes, at)

    // Four words nearly always fit in one run, which also shows that all four notes have words.
    while at < notes.size - 3 {
      invariant has_written(writer, self, notes, at)

      notes.prefetch(at + 512)
      var run = u64(0), sum = u64(0)
      for k in reverse 0..4 {
        invariant sum % 256 <= missing * u64(4 - k)
        invariant if sum % 256 <= max_run_size {
          is_run(@words, notes[at + k..at + 4], run, sum % 256)
        }

        entry = @entry(notes[at + k])
        proof run_grows(@words, notes[at + k..at + 4], run, sum)
        run = (run >> (entry % 64)) | entry
        sum = sum +% entry
      }

      if sum % 256 > max_run_size { break }
      proof run_fits(writer, self, notes, at, at + 4)
      writer.add(run & ~255, sum % 256)
      at += 4
    }

    spec first = at
    for _done, note in notes[at..].first_items(4) {
      invariant at == first + _done and has_written(writer, self, notes, at)

      entry = @entry(note)
      if entry == missing { fail UnknownNote { note, index: start + at } }
      proof {
        entry_is_run(@words, note)
        run_fits(writer, self, notes, at, at + 1)
      }

      writer.add(entry & ~255, entry % 256)
      at += 1
    }
  }

  writer.finish()
}
