import crabcanon { BackwardHead, Code, ForwardHead, Note }
import random
import ./helpers { listed }
import ./plain { huffman_size, is_two_way, note }

fn code_for(counts: [Size]) -> Code {
  var map = Map<Note, Size>()
  for number, count in counts { map[note(number)] = count }
  code = Code.from_counts(map)
  expect Code.from_words(code.words) succeeds
  code
}

// Returns the word for each count.
fn words_for(counts: [Size]) -> List<Text> {
  code = code_for(counts)
  expect code.words.size == counts.size
  List.filled_by(counts.size, number => "{code.words[note(number)]}")
}

fn packed_size(counts: [Size], words: [Text]) -> i128 {
  var bits = i128(0)
  for i, count in counts { bits += i128(count) * words[i].size }
  bits
}

test "small codes, worked by hand" {
  expect words_for([]).is_empty()
  expect words_for([7]) == ["0"]
  expect words_for([1, 9]) == ["1", "0"]
  expect words_for([8, 4, 2, 1]) == ["0", "11", "101", "1001"]
  expect words_for([5, 5, 5, 5]) == ["00", "01", "10", "11"]
  expect words_for([0, 0, 0]) == ["00", "01", "10"]
}

test "equal counts go by pitch and then by length, with rests last" {
  in_line = [
    Note.tone(0, 255),
    Note.tone(60, 1),
    Note.tone(60, 2),
    Note.tone(127, 1),
    Note.rest(1),
    Note.rest(255),
  ]
  var notes = in_line.reversed()
  notes.rotate_left(each(0..6))
  expected: List<Text> = ["000", "001", "010", "011", "100", "101"]
  for code in [Code.for_tune(notes), Code.from_counts(Map.of(notes, tied => (tied, Size(1))))] {
    expect code.words.keys() == in_line
    expect listed(code) == expected
  }
}

// Counts this small tie often, and only ties could let their order show.
type FewTimes = Size where it <= 3

test "the order of the counts makes no difference" (counts: List<(Note, FewTimes)>, seed: u32) {
  given = Map.of(counts, ((counted, count)) => (counted, Size(count)))
  var entries = given.entry_list(), rng = random.new(seed)
  rng.shuffle(edit entries)
  shuffled = Map.of(entries, entry => (entry.key, entry.value))
  expect Code.from_counts(shuffled).words.entry_list() == Code.from_counts(given).words.entry_list()
}

test "a tune of one note takes a bit a note, and an empty one takes nothing" {
  drone = List.filled(9, Note.rest(3))
  code = Code.for_tune(drone)
  expect listed(code) == ["0"]
  expect code.pack(drone).bytes == [0, 0] and code.pack(drone).bit_count == 9

  silence = Code.for_tune([])
  expect silence.words.is_empty() and silence.pack([]).bytes.is_empty()
}

test "any tune plays both ways in its own code" (tune: List<Note>, picks: List<u8>) {
  repeats = if tune.is_empty() { [] } else { picks.map(pick => tune[Int(pick) % tune.size]) }
  longer = tune + repeats
  code = Code.for_tune(longer)
  strip = code.pack(longer)
  expect ForwardHead(code, strip).list() == longer
  expect BackwardHead(code, strip).list() == longer.reversed()

  var counts = Map<Note, Size>()
  for played in longer.reversed() { counts[played] = longer.count(other => other == played) }
  expect code.words == Code.from_counts(counts).words
}

test "any counts give two-way words, with the shorter ones for common notes" (counts: List<Size>) {
  words = words_for(counts)
  expect is_two_way(words)
  for i, count in counts {
    for j, other in counts { expect count <= other or words[i].size <= words[j].size }
  }

  // It's never worse than giving every note the same number of bits.
  equal_size = max(u64(max(counts.size, 1) - 1).bit_width(), 1)
  expect packed_size(counts, words) <= counts.sum(count => i128(count) * equal_size)
}

type Shape = even | falling | steep | halving | two_common | largest

fn count_at(shape: Shape, rank: Int) -> Size {
  match shape {
    :even => 1000
    :falling => 1_000_000 / (rank + 1)
    :steep => 1_000_000_000 / ((rank + 1) * (rank + 1))
    :halving => (1 << 40) >> min(rank, 40)
    :two_common => if rank < 2 { 1_000_000_000 } else { 1 }
    :largest => 1 << 56
  }
}

test "a note takes less than one bit more than in Huffman's code" {
  shape = each(Shape.all)
  counts = List.filled_by(each(3, 5, 40, 300, 3000), rank => count_at(shape, rank))
  total = counts.sum(count => i128(count))
  expect packed_size(counts, words_for(counts)) < huffman_size(counts) + total
}

test "a long tail of rare notes doesn't cost the commonest ones their short words" {
  words = words_for(List.filled_by(300, rank => count_at(:halving, rank)))
  expect words[..4] == ["0", "11", "101", "1001"]
}

test "the letters of English pack to within 2% of Huffman's code" {
  counts: List<Size> = [
    14878, 9351, 8833, 7245, 6872, 6498, 5831, 5644, 5537, 4376, 4124, 2762, 2575, 2455, 2361, 2081,
    1868, 1521, 1521, 1267, 1160, 867, 146, 80, 80, 53,
  ]

  expect 100 * packed_size(counts, words_for(counts)) < 102 * huffman_size(counts)
}

test "one code can hold every note there is" {
  set_time_limit(120s)
  shape = each(Shape.even, Shape.falling, Shape.halving)
  tune = List.filled_by(129 * 255, number => note(number))
  code = code_for(List.filled_by(tune.size, rank => count_at(shape, rank)))
  strip = code.pack(tune)
  expect ForwardHead(code, strip).list() == tune
  expect BackwardHead(code, strip).list() == tune.reversed()
}
