fn plain_ranking(tune: [Note]) -> List<Tally> {
  var counts = Map<Note, Int>()
  for note in tune { counts.increment(note) }
  counts
    .map((note, count) => Tally { note, count })
    .sorted_by(tally => (-tally.count, tally.note.pitch else 128, tally.note.ticks))
}

fn tallies(keys: [Int]) -> List<Tally> { keys.sorted().map(key => tally_of(key)) }

type Parts = Int where 1 <= it <= 5

test "every way of counting gives the plain ranking" (
  notes: List<Note>,
  picks: List<u8>,
  parts: Parts,
) {
  repeats = if notes.is_empty() { [] } else { picks.map(pick => notes[Int(pick) % notes.size]) }
  tune = notes + repeats
  expected = plain_ranking(tune)
  expect rank_notes(tune) == expected
  expect rank_counts(Map.of(expected.reversed(), tally => (tally.note, tally.count))) == expected
  expect tallies(count_by_sorting(tune)) == expected
  expect tallies(count_in_parts(tune, parts)) == expected
}

test "tunes on each side of the change to a table give the plain ranking" {
  ends = [Note.tone(0, 1), Note.tone(127, 255), Note.rest(1), Note.rest(255), Note.tone(0, 255)]
  tune = List.filled_by(notes_worth_a_table + each(-1, 0, 1), i => ends[i * i % 7 % 5])
  expect rank_notes(tune) == plain_ranking(tune)
}
