// How many words to ask for at each size, which reaches sizes that take several blocks.
type Requests = [u8; 9]

test "the free words are those that a plain search finds, lowest first" (requests: Requests) {
  var free = FreeWords(), taken = List<Text>()
  for index, request in requests {
    size = index + 1
    free.lengthen()
    expected = List
      .filled_by(1 << size, bits => bits.to_radix(2, size))
      .filter(word => not taken.any(part => word.starts_with(part) or word.ends_with(part)))
    expect free.count() == expected.size

    for i in 0..Int(request) % (size + 1) {
      word = free.take_lowest().map(word => "{word}")
      expect word == expected.get(i)
      if word is some(text) { taken.push(text) }
    }
  }
}

test "every word of a size can be taken, and then there are no longer ones" {
  var free = FreeWords()
  for _ in 0..8 { free.lengthen() }
  for bits in 0..256 {
    expect free.take_lowest() == Codeword { bits: u32(bits), size: 8 }
  }

  expect free.take_lowest() is none

  free.lengthen()
  expect free.count() == 0
}
