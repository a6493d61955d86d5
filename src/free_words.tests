// How many words to ask for at each size, which reaches sizes that take several blocks.
type Requests = [u8; 9]

test "the free words are those that a plain search finds, lowest first" (requests: Requests) {
  var free = FreeWords(), taken = List<Text>()
  for index, request in requests {
    size = index + 1
    free_count = free.lengthen()
    expected = List
      .filled_by(1 << size, bits => bits.to_radix(2, size))
      .filter(word => not taken.any(part => word.starts_with(part) or word.ends_with(part)))
    expect free_count == expected.size

    for i in 0..Int(request) % (size + 1) {
      word = free.take_lowest().map(word => "{word}")
      expect word == expected.get(i)
      if word is some(text) { taken.push(text) }
    }
  }
}

test "every word of a size can be taken, and then there are no longer ones" {
  var free = FreeWords()
  for _ in 0..8 { free.lengthen() }
  for bits in 0..256 {
    expect free.take_lowest() == Codeword { bits: u32(bits), size: 8 }
  }

  expect free.take_lowest() is none

  expect free.lengthen() == 0
}

test "discarding words leaves the same ones free as taking them" (requests: Requests) {
  var taking = FreeWords(), discarding = FreeWords()

  // A reset has to forget all of this.
  for _ in 0..8 { discarding.lengthen() }
  discarding.discard_lowest(100)
  discarding.reset()

  for index, request in requests {
    expect discarding.lengthen() == taking.lengthen()

    count = Int(request) % (1 << index)
    discarding.discard_lowest(count)
    for _ in 0..count { _ = taking.take_lowest() }
    expect discarding.blocks == taking.blocks
  }
}
