// Keeps track of the words that could still join a code, one size at a time, from short to long.

part proofs/free_words, proofs/free_counts

import ./codeword { Codeword, begins_or_ends, max_word_size }

// Has a bit in each field for each of 64 words. It starts with one word, which has no bits.
data Block {
  clear_start: u64 = 1,  // The words that begin with no word that's been taken.
  clear_end: u64 = 1,    // The words that end with none.
}

inline fn Block.free(self) -> u64 { @clear_start & @clear_end }

inline fn Block.remove(edit self, words: u64) {
  @clear_start ^= words
  @clear_end ^= words
}

// The blocks cover every word of this size.
pub type FreeWords {
  pub readonly size: u8 = 0,
  blocks: List<Block> = [Block {}],
  first_block: Size = 0,  // No block before this one has a free word.
  // How many words have been asked for at each size, from 1 on. Only the claims read this.
  pub readonly taken: ProofOnly<List<Int>> = proof_only([]),
} where size <= max_word_size and blocks.size >= 1
  claim cover_size(@blocks, @size)
  claim @taken.size == @size
    and @blocks == blocks_after(@taken)
    and every count in @taken { count >= 0 }
  claim @first_block <= @blocks.size
    and every block in @blocks[..@first_block] { block.free() == 0 }

// How many words of the next size are free, once this many of each shorter size have been taken.
// It doesn't matter whether those were taken one by one or discarded together.
pub spec fn free_after(taken: [Int]) -> Int {
  opaque

  claim result >= 0

  free_count(lengthened(blocks_after(taken), taken.size))
}

// Whether no word that this one begins or ends can be taken any more.
pub spec fn FreeWords.rules_out(self, word: Codeword) -> Bool { is_ruled_out(word, @blocks, @size) }

pub fn FreeWords.new() -> FreeWords { FreeWords {} }

// Starts again with no words taken, and keeps the memory.
pub fn FreeWords.reset(edit self) {
  claim @size == 0

  @blocks.truncate(1)
  @blocks[0] = Block {}
  (@size, @first_block) = (0, 0)
  @taken = proof_only([])
}

// Moves on to words that are one bit longer, and returns how many are free. Such a word's start is
// clear if it was without its last bit, and its end is clear if it was without its first.
pub fn FreeWords.lengthen(edit self) -> ignorable Int {
  require @size < max_word_size
  claim @size == old @size + 1
  claim @taken == old @taken + [0] and result == free_after(old @taken)
  claim result <= max(64, 1 << @size)
  claim every word: Codeword {
    if (old self).rules_out(word) { @rules_out(word) }
  }

  spec shorter = @blocks
  spec longer = lengthened(@blocks, @size)
  var count = 0
  if @size < 6 {
    edit block = @blocks[0]
    block.clear_start = double_each_bit(u32.wrap(block.clear_start))
    block.clear_end |= block.clear_end <<% (1 << @size)
    count = block.free().count_ones()
  } else {
    half = @blocks.size
    @blocks.grow_by(half, Block {})
    for i in 0..half { @blocks[half + i].clear_end = @blocks[i].clear_end }

    // Going down, no block is overwritten until it has been read.
    for i in reverse 0..half {
      invariant every k in 0..2 * half { @blocks[k].clear_end == longer[k].clear_end }
      invariant every k in 0..i { @blocks[k].clear_start == shorter[k].clear_start }
      invariant every k in 2 * i..2 * half { @blocks[k].clear_start == longer[k].clear_start }

      invariant count == free_count(longer[2 * i..]) and 0 <= count <= 128 * (half - i)

      proof two_more_blocks(longer, 2 * i)
      starts = @blocks[i].clear_start
      @blocks[2 * i].clear_start = double_each_bit(u32.wrap(starts))
      @blocks[2 * i + 1].clear_start = double_each_bit(u32(starts >> 32))
      count += @blocks[2 * i].free().count_ones() + @blocks[2 * i + 1].free().count_ones()
    }
  }

  prove @blocks == longer
  proof lengthening_keeps_ruled_out(shorter, @size)
  prove count == free_count(longer)
  proof nothing_taken(longer, 0)
  (@size, @first_block) = (@size + 1, 0)
  @taken = proof_only(@taken + [0])
  count
}

// Takes the lowest free word. Low words tend to share their starts and their ends with words that
// are ruled out already, so they rule out few more.
pub fn FreeWords.take_lowest(edit self) -> Codeword? {
  require @size >= 1
  spec shorter = (old @taken)[..old @size - 1]
  spec taken_here = (old @taken)[old @size - 1]
  claim @size == old @size
  claim (result is not none) == (taken_here < free_after(shorter))
  claim @taken == shorter + [taken_here + Int(result is not none)]
  claim if result is some(word) { word.size == @size and @rules_out(word) }
  claim if result is some(word) {
    every earlier: Codeword {
      if (old self).rules_out(earlier) { @rules_out(earlier) and not begins_or_ends(earlier, word) }
    }
  }

  spec untouched = lengthened(blocks_after(shorter), shorter.size)
  prove @blocks == without_lowest(untouched, taken_here)
    and free_after(shorter) == free_count(untouched)
  while @first_block < @blocks.size {
    invariant @blocks == old @blocks and @taken == old @taken and @size == old @size
    invariant @first_block <= @blocks.size
      and every block in @blocks[..@first_block] { block.free() == 0 }

    edit block = @blocks[@first_block]
    free = block.free()
    if free != 0 {
      bit = free.trailing_zeros()
      block.remove(u64(1) << bit)
      proof taking_rules_out(old @blocks, @blocks, @size, @first_block, bit)
      proof {
        lowest_bit_is_dropped(free)
        one_more_taken(untouched, taken_here, @first_block)
      }

      prove @blocks == without_lowest(untouched, taken_here + 1)
      @taken = proof_only(shorter + [taken_here + 1])
      return Codeword { bits: u32(64 * @first_block + bit), size: @size }
    }

    @first_block += 1
  }

  proof all_taken(untouched, taken_here)
  none
}

// Does the same as that many calls of `take_lowest`, a block at a time.
internal fn FreeWords.discard_lowest(edit self, count: Size) {
  proved require @taken.last() == 0
  spec shorter = (old @taken)[..old @size - 1]
  claim @size == old @size and @taken == shorter + [count]

  spec goal = without_lowest(@blocks, count)
  proof nothing_taken(lengthened(blocks_after(shorter), shorter.size), 0)
  prove goal == blocks_after(shorter + [count])
  proof taking_keeps_cover(@blocks, @size, count)
  @taken = proof_only(shorter + [count])

  var left = count
  for _index, edit block in @blocks {
    invariant @blocks.size == (old @blocks).size and @blocks[_index..] == (old @blocks)[_index..]
    invariant left >= 0
      and goal == @blocks[.._index] + without_lowest((old @blocks)[_index..], left)

    var free = block.free()
    if free.count_ones() > left {
      for _dropped in 0..left {
        invariant free == drop_lowest(block.free(), _dropped)

        free &= free -% 1
      }

      block.remove(block.free() ^ free)
      proof nothing_taken(
        (old @blocks)[_index + 1..],
        left - (old @blocks)[_index].free().count_ones(),
      )
      prove @blocks == goal
      return
    }

    left -= free.count_ones()
    block.remove(free)
  }

  prove @blocks == goal
}

// Turns the bits abc into aabbcc.
fn double_each_bit(bits: u32) -> u64 {
  claim every i in 0..64 { (result >> i) & 1 == (u64(bits) >> (i / 2)) & 1 } by bits

  var spread = u64(bits)
  spread = (spread | (spread << 16)) & 0x0000_ffff_0000_ffff
  spread = (spread | (spread << 8)) & 0x00ff_00ff_00ff_00ff
  spread = (spread | (spread << 4)) & 0x0f0f_0f0f_0f0f_0f0f
  spread = (spread | (spread << 2)) & 0x3333_3333_3333_3333
  spread = (spread | (spread << 1)) & 0x5555_5555_5555_5555
  spread | (spread << 1)
}
