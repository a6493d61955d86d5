// The blocks that are left once some words of each size are taken, and how many words they have
// free. That's what shows that a plan can be carried out.

part of free_words

spec fn blocks_after(taken: [Int]) -> [Block] {
  count = taken.last() else return [Block {}]
  shorter = taken[..taken.size - 1]
  without_lowest(lengthened(blocks_after(shorter), shorter.size), count)
}

spec fn free_count(blocks: [Block]) -> Int {
  claim 0 <= result <= 64 * blocks.size

  blocks.sum(block => block.free().count_ones())
}

// Takes the lowest `count` free words, or all of them if there are fewer.
spec fn without_lowest(blocks: [Block], count: Int) -> [Block] {
  claim result.size == blocks.size

  first = blocks.first() else return []
  [first.without_lowest(count)] + without_lowest(blocks[1..], count - first.free().count_ones())
}

spec fn Block.without_lowest(self, count: Int) -> Block {
  opaque

  claim result.free() == drop_lowest(@free(), count)
  claim result.clear_start & ~@clear_start == 0 and result.clear_end & ~@clear_end == 0
  claim if count <= 0 { result == self }

  gone = @free() ^ drop_lowest(@free(), count)
  Block { clear_start: @clear_start ^ gone, clear_end: @clear_end ^ gone }
}

// Clears the lowest `count` of the bits that are set.
spec fn drop_lowest(bits: u64, count: Int) -> u64 {
  decreases max(count, 0)
  claim result & ~bits == 0
  claim result.count_ones() == max(bits.count_ones() - max(count, 0), 0)
  claim if count >= bits.count_ones() { result == 0 }

  if count <= 0 { return bits }
  rest = drop_lowest(bits, count - 1)
  proof lowest_bit_is_dropped(rest)
  rest & (rest -% 1)
}

proof fn lowest_bit_is_dropped(bits: u64) {
  claim (bits.count_ones() == 0) == (bits == 0)
  claim if bits != 0 { (bits & (bits -% 1)).count_ones() == bits.count_ones() - 1 }
  claim if bits != 0 {
    bits.trailing_zeros() < 64 and bits ^ (bits & (bits -% 1)) == u64(1) << bits.trailing_zeros()
  }
}

proof fn two_more_blocks(blocks: [Block], at: Int) {
  require 0 <= at <= blocks.size - 2
  claim free_count(blocks[at..])
    == blocks[at].free().count_ones()
      + blocks[at + 1].free().count_ones()
      + free_count(blocks[at + 2..])
}

proof fn nothing_taken(blocks: [Block], count: Int) {
  require count <= 0
  claim without_lowest(blocks, count) == blocks
}

proof fn taking_keeps_cover(blocks: [Block], size: u8, count: Int) {
  require cover_size(blocks, size)
  claim cover_size(without_lowest(blocks, count), size)
}

proof fn all_taken(blocks: [Block], count: Int) {
  require count >= 0, every block in without_lowest(blocks, count) { block.free() == 0 }
  claim free_count(blocks) <= count

  if blocks.size > 0 {
    prove without_lowest(blocks, count)[0].free() == 0
    all_taken(blocks[1..], count - blocks[0].free().count_ones())
  }
}

proof fn one_more_in_block(block: Block, count: Int) {
  require count >= 0

  spec before = block.without_lowest(count)
  spec gone = before.free() ^ (before.free() & (before.free() -% 1))
  claim block.without_lowest(count + 1)
    == Block { clear_start: before.clear_start ^ gone, clear_end: before.clear_end ^ gone }

  prove drop_lowest(block.free(), count + 1) == before.free() & (before.free() -% 1)
  unfold block.without_lowest(count)
  unfold block.without_lowest(count + 1)
}

// The next word to go is the lowest in the first block that has any.
proof fn one_more_taken(blocks: [Block], count: Int, index: Int) {
  spec before = without_lowest(blocks, count)

  require count >= 0, 0 <= index < blocks.size, before[index].free() != 0
  require every block in before[..index] { block.free() == 0 }

  spec block = before[index]
  spec gone = block.free() ^ (block.free() & (block.free() -% 1))
  claim count < free_count(blocks)
  claim without_lowest(blocks, count + 1) == before.with_item_at(index, Block {
    clear_start: block.clear_start ^ gone,
    clear_end: block.clear_end ^ gone,
  })

  spec left = count - blocks[0].free().count_ones()
  prove before[0] == blocks[0].without_lowest(count)
    and before[1..] == without_lowest(blocks[1..], left)
  one_more_in_block(blocks[0], count)
  if index == 0 {
    nothing_taken(blocks[1..], left + 1)
  } else {
    prove before[0].free() == 0
    one_more_taken(blocks[1..], left, index - 1)
  }
}

// With no shorter words taken, every word of the next size is free.
pub proof fn all_are_free(taken: [Int]) {
  require taken.size < max_word_size, every count in taken { count == 0 }
  claim free_after(taken) == 2 << taken.size

  spec longer = lengthened(blocks_after(taken), taken.size)
  untouched_blocks(taken + [0])
  full_count(longer, u8(taken.size + 1))
}

spec fn are_full(blocks: [Block], size: u8) -> Bool {
  all = if size < 6 { (u64(1) << (1 << size)) - 1 } else { u64.max_value() }
  cover_size(blocks, size)
    and every block in blocks { block.clear_start == all and block.clear_end == all }
}

proof fn stay_full(blocks: [Block], size: u8) {
  require are_full(blocks, size), size < max_word_size
  claim are_full(lengthened(blocks, size), size + 1)

  lengthening_keeps_ruled_out(blocks, size)
  if size < 6 {
    prove lengthened(blocks, size)[0] == longer_block(blocks, size, 0)
  } else {
    prove double_each_bit(u32.max_value()) == u64.max_value()
  }
}

proof fn full_count(blocks: [Block], size: u8) {
  require are_full(blocks, size)
  claim free_count(blocks) == 1 << size

  if size >= 6 {
    sum_bounds(blocks, block => block.free().count_ones(), 64, 64)
  }
}

proof fn untouched_blocks(taken: [Int]) {
  require taken.size <= max_word_size, every count in taken { count == 0 }
  claim are_full(blocks_after(taken), u8(taken.size))

  if taken.size > 0 {
    shorter = taken[..taken.size - 1]
    untouched_blocks(shorter)
    stay_full(blocks_after(shorter), u8(shorter.size))
    nothing_taken(lengthened(blocks_after(shorter), shorter.size), 0)
  }
}
