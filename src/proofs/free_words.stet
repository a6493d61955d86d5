// What the blocks mean, and lemmas about them.

part of free_words

// The blocks have a bit for each word of this size, and no others are set.
spec fn cover_size(blocks: [Block], size: u8) -> Bool {
  if size < 6 {
    blocks.size == 1 and (blocks[0].clear_start | blocks[0].clear_end) >> (1 << size) == 0
  } else {
    size <= max_word_size and blocks.size == 1 << (size - 6)
  }
}

spec fn has_clear_start(blocks: [Block], bits: Int) -> Bool {
  0 <= bits < 64 * blocks.size and has_bit(blocks[bits / 64].clear_start, bits % 64)
}

spec fn has_clear_end(blocks: [Block], bits: Int) -> Bool {
  0 <= bits < 64 * blocks.size and has_bit(blocks[bits / 64].clear_end, bits % 64)
}

spec fn is_ruled_out(word: Codeword, blocks: [Block], size: u8) -> Bool {
  opaque

  word.size <= size <= max_word_size
    and (every bits in 0..1 << size {
      bits >> (size - word.size) != word.bits or not has_clear_start(blocks, bits)
    })
    and every bits in 0..1 << size {
      bits % (1 << word.size) != word.bits or not has_clear_end(blocks, bits)
    }
}

// The blocks for words that are one bit longer.
spec fn lengthened(blocks: [Block], size: Int) -> [Block] {
  opaque

  require size >= 0
  claim result.size == if size < 6 { blocks.size } else { 2 * blocks.size }
  claim every i in 0..result.size { result[i] == longer_block(blocks, size, i) }

  range_list(0, if size < 6 { blocks.size } else { 2 * blocks.size })
    .map(i => longer_block(blocks, size, i))
}

spec fn longer_block(blocks: [Block], size: Int, i: Int) -> Block {
  if size < 0 or not (0 <= i < 2 * blocks.size) { return Block {} }

  starts = blocks[i / 2].clear_start
  ends = blocks[if i < blocks.size { i } else { i - blocks.size }].clear_end
  Block {
    clear_start: double_each_bit(u32.wrap(if i % 2 == 0 { starts } else { starts >> 32 })),
    clear_end: if size < 6 { ends | (ends <<% (1 << size)) } else { ends },
  }
}

proof fn longer_start(blocks: [Block], size: u8, bits: Int) {
  require cover_size(blocks, size), size < max_word_size, 0 <= bits < 2 << size
  claim has_clear_start(lengthened(blocks, size), bits) == has_clear_start(blocks, bits / 2)

  spec starts = blocks[bits / 128].clear_start
  prove every i in 0..64 {
    has_bit(double_each_bit(u32.wrap(starts)), i) == has_bit(starts, i / 2)
  }
}

proof fn longer_end(blocks: [Block], size: u8, bits: Int) {
  require cover_size(blocks, size), size < max_word_size, 0 <= bits < 2 << size
  claim has_clear_end(lengthened(blocks, size), bits) == has_clear_end(blocks, bits % (1 << size))

  cases size
}

proof fn parts_of_longer_word(bits: u32, size: u8, part_size: u8) {
  require part_size <= size < max_word_size, bits < 2 << size
  claim Int(bits) >> (size + 1 - part_size) == (Int(bits) / 2) >> (size - part_size)
  claim Int(bits) % (1 << part_size) == (Int(bits) % (1 << size)) % (1 << part_size)
}

proof fn stays_ruled_out(word: Codeword, blocks: [Block], size: u8) {
  require cover_size(blocks, size), size < max_word_size, is_ruled_out(word, blocks, size)

  spec longer = lengthened(blocks, size)
  claim is_ruled_out(word, longer, size + 1)

  prove every bits in 0..2 << size {
    bits >> (size + 1 - word.size) != word.bits or not has_clear_start(longer, bits)
  } by {
    longer_start(blocks, size, bits)
    parts_of_longer_word(u32(bits), size, word.size)
  }

  prove every bits in 0..2 << size {
    bits % (1 << word.size) != word.bits or not has_clear_end(longer, bits)
  } by {
    longer_end(blocks, size, bits)
    parts_of_longer_word(u32(bits), size, word.size)
  }
}

proof fn lengthening_keeps_ruled_out(blocks: [Block], size: u8) {
  require cover_size(blocks, size), size < max_word_size

  spec longer = lengthened(blocks, size)
  claim cover_size(longer, size + 1)
  claim every word: Codeword {
    if is_ruled_out(word, blocks, size) { is_ruled_out(word, longer, size + 1) }
  } by {
    stays_ruled_out(word, blocks, size)
  }
}

proof fn taking_rules_out(before: [Block], after: [Block], size: u8, index: Int, bit: Int) {
  require cover_size(before, size), size >= 1, 0 <= index < before.size, 0 <= bit < 64
  require has_bit(before[index].free(), bit)
  require after == before.with_item_at(index, Block {
    clear_start: before[index].clear_start ^ (u64(1) << bit),
    clear_end: before[index].clear_end ^ (u64(1) << bit),
  })

  spec taken = 64 * index + bit
  claim cover_size(after, size) and taken < 1 << size
  claim every word: Codeword {
    if word.size == size and word.bits == taken { is_ruled_out(word, after, size) }
  }

  claim every earlier: Codeword {
    if is_ruled_out(earlier, before, size) { is_ruled_out(earlier, after, size) }
  }

  claim every earlier: Codeword {
    if is_ruled_out(earlier, before, size) {
      earlier.size <= size
        and taken >> (size - earlier.size) != earlier.bits
        and taken % (1 << earlier.size) != earlier.bits
    }
  }

  prove taken < 1 << size
  prove has_clear_start(before, taken) and has_clear_end(before, taken)
  prove every bits in 0..1 << size {
    has_clear_start(after, bits) == (bits != taken and has_clear_start(before, bits))
  }
}
