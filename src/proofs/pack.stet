// Lemmas for the packer, and the terms that only its invariants use.

part of pack

proof fn spelled_in_parts(words: Map<Note, Codeword>, notes: [Note], middle: Int, end: Int) {
  require 0 <= middle <= end <= notes.size
  claim spelled(words, notes[..end])
    == spelled(words, notes[..middle]) + spelled(words, notes[middle..end])
}

proof fn spelled_size(words: Map<Note, Codeword>, notes: [Note], longest: u8) {
  require every _, word in words { word.size <= longest }
  claim spelled(words, notes).size <= notes.size * longest
}

// The rows that have been given out lie apart from each other, in a table of this size.
spec fn are_rows(row_starts: [u16; 256], size: Int) -> Bool {
  size >= note_columns and every ticks in 0..256 {
    row_starts[ticks] + note_columns <= size and every other in 0..256 {
      other == ticks
        or row_starts[ticks] == 0
        or row_starts[ticks] + note_columns <= row_starts[other]
        or row_starts[other] + note_columns <= row_starts[ticks]
    }
  }
}

// The writer has the words of the first `count` notes, and room for the others'.
spec fn has_written(writer: Writer, table: Table, notes: [Note], count: Int) -> Bool {
  0 <= count <= notes.size
    and has_words_for(table.words, notes[..count])
    and writer.bit_list() == spelled(table.words, notes[..count])
    and writer.room() >= notes.size * table.longest
}

proof fn run_fits(writer: Writer, table: Table, notes: [Note], start: Int, end: Int) {
  require has_written(writer, table, notes, start), start <= end <= notes.size
  claim spelled(table.words, notes[..end])
    == writer.bit_list() + spelled(table.words, notes[start..end])
  claim spelled(table.words, notes[..end]).size <= writer.room()

  spelled_size(table.words, notes[..end], table.longest)
}

// Apart from its lowest byte, the run is the notes' words followed by zeros.
spec fn is_run(words: Map<Note, Codeword>, notes: [Note], run: u64, size: u64) -> Bool {
  size <= max_run_size
    and has_words_for(words, notes)
    and highest_bits(run & ~255, Int(size)) == spelled(words, notes)
    and (run & ~255) <<% size == 0
}

proof fn entry_parts(word: Codeword) {
  claim entry_for(word) & ~255 == leading(word)
  claim entry_for(word) % 256 == word.size and entry_for(word) % 64 == word.size
}

proof fn entry_is_run(words: Map<Note, Codeword>, note: Note) {
  spec entry = entry_for(words.get(note))
  claim words.has(note) == (entry != missing)
  claim if words.has(note) { is_run(words, [note], entry, entry % 256) }

  if words.get(note) is some(word) { entry_parts(word) }
}

proof fn joined_runs(first: u64, first_size: u64, second: u64, second_size: u64) {
  require first_size + second_size <= max_run_size
  require (first & ~255) <<% first_size == 0, (second & ~255) <<% second_size == 0

  spec both = ((second >> first_size) | first) & ~255
  claim both <<% (first_size + second_size) == 0
  claim highest_bits(both, Int(first_size + second_size))
    == highest_bits(first & ~255, Int(first_size)) + highest_bits(second & ~255, Int(second_size))

  prove every i in 0..56 {
    i >= first_size or (both >> (63 - i)) & 1 == ((first & ~255) >> (63 - i)) & 1
  }

  prove every i in 0..56 {
    i < first_size
      or (both >> (63 - i)) & 1 == ((second & ~255) >> (63 - (i - Int(first_size)))) & 1
  }
}

// Puts the first note's entry in front of a run of the others.
proof fn run_grows(words: Map<Note, Codeword>, notes: [Note], run: u64, sum: u64) {
  require notes.size > 0, sum % 256 <= 3 * missing
  require if sum % 256 <= max_run_size { is_run(words, notes[1..], run, sum % 256) }

  spec entry = entry_for(words.get(notes[0]))
  spec size = (sum +% entry) % 256
  claim size <= sum % 256 + missing
  claim if size <= max_run_size { is_run(words, notes, (run >> (entry % 64)) | entry, size) }

  if words.get(notes[0]) is some(word) {
    entry_parts(word)
    prove size == sum % 256 + word.size
    if size <= max_run_size {
      joined_runs(entry, word.size, run, sum % 256)
      prove spelled(words, notes) == word.bit_list() + spelled(words, notes[1..])
    }
  }
}

proof fn pieces_make_whole(
  words: Map<Note, Codeword>,
  notes: [Note],
  pieces: [Strip],
  piece_size: Size,
  count: Int,
) {
  require piece_size > 0, 0 <= count <= pieces.size, pieces.size == notes.size.ceil_div(piece_size)
  require every i in 0..count {
    is_packed(words, notes[i * piece_size..min((i + 1) * piece_size, notes.size)], pieces[i])
  }

  spec end = min(count * piece_size, notes.size)
  claim has_words_for(words, notes[..end])
    and joined(pieces[..count]) == spelled(words, notes[..end])

  if count > 0 {
    pieces_make_whole(words, notes, pieces, piece_size, count - 1)
    spelled_in_parts(words, notes, (count - 1) * piece_size, end)
  }
}

spec fn chunk_start(notes: [Note], number: Int, size: Size) -> Int {
  opaque

  claim 0 <= result <= notes.size
  claim if number == 0 { result == 0 }

  min(max(number, 0) * size, notes.size)
}

// What's known of one chunk extends what's known of those before it.
proof fn chunk_bounds(words: Map<Note, Codeword>, notes: [Note], number: Int, size: Size) {
  require size > 0, 0 <= number < notes.size.ceil_div(size)

  spec start = chunk_start(notes, number, size)
  spec end = chunk_start(notes, number + 1, size)
  claim start == number * size and end == min(start + size, notes.size) and start < end
  claim spelled(words, notes[..end])
    == spelled(words, notes[..start]) + spelled(words, notes[start..end])
  claim has_words_for(words, notes[..end])
    == (has_words_for(words, notes[..start]) and has_words_for(words, notes[start..end]))
  claim every index in 0..end - start {
    if has_words_for(words, notes[..start]) and has_words_for(words, notes[start..end][..index]) {
      has_words_for(words, notes[..start + index])
    }
  }
}

proof fn chunks_have_words(words: Map<Note, Codeword>, notes: [Note], count: Int, size: Size) {
  require size > 0, 0 <= count < notes.size.ceil_div(size)
  require every i in 0..count { has_words_for(words, notes.chunk_up_to(i, size)) }
  claim has_words_for(words, notes[..chunk_start(notes, count, size)])

  if count > 0 { chunks_have_words(words, notes, count - 1, size) }
}
