// Keeps track of the words that could still join a code, one size at a time, from short to long.

import ./codeword { Codeword, max_word_size }

// Each list has a bit for every word of this size, 64 to a block. A word is free if it's in both.
pub type FreeWords {
  size: u8 = 0,
  clear_start: List<u64> = [1],  // The words that begin with no word that's been taken.
  clear_end: List<u64> = [1],    // The words that end with none.
  first_block: Size = 0,         // No block before this one has a free word.
} where size <= max_word_size and clear_start.size == clear_end.size

pub fn FreeWords.new() -> FreeWords { FreeWords {} }

// Moves on to words that are one bit longer. Such a word's start is clear if it was without its
// last bit, and its end is clear if it was without its first.
pub fn FreeWords.lengthen(edit self) {
  require @size < max_word_size

  var starts = List<u64>(), ends = List<u64>()
  if @size < 6 {
    starts.push(double_each_bit(u32(@clear_start[0])))
    ends.push(@clear_end[0] | (@clear_end[0] << (1 << @size)))
  } else {
    for block in @clear_start {
      starts.push(double_each_bit(u32.wrap(block)))
      starts.push(double_each_bit(u32(block >> 32)))
    }

    ends = @clear_end + @clear_end
  }

  self = FreeWords { size: @size + 1, clear_start: starts, clear_end: ends }
}

pub fn FreeWords.count(self) -> Int {
  var count = 0
  for i, block in @clear_start { count += (block & @clear_end[i]).count_ones() }
  count
}

// Takes the lowest free word. Low words tend to share their starts and their ends with words that
// are ruled out already, so they rule out few more.
pub fn FreeWords.take_lowest(edit self) -> Codeword? {
  require @size >= 1

  while @first_block < @clear_start.size {
    free = @clear_start[@first_block] & @clear_end[@first_block]
    if free != 0 {
      bit = free.trailing_zeros()
      @clear_start[@first_block] ^= u64(1) << bit
      @clear_end[@first_block] ^= u64(1) << bit
      return Codeword { bits: u32(64 * @first_block + bit), size: @size }
    }

    @first_block += 1
  }

  none
}

// Turns the bits abc into aabbcc.
fn double_each_bit(bits: u32) -> u64 {
  claim every i in 0..64 { (result >> i) & 1 == (u64(bits) >> (i / 2)) & 1 } by bits

  var spread = u64(bits)
  spread = (spread | (spread << 16)) & 0x0000_ffff_0000_ffff
  spread = (spread | (spread << 8)) & 0x00ff_00ff_00ff_00ff
  spread = (spread | (spread << 4)) & 0x0f0f_0f0f_0f0f_0f0f
  spread = (spread | (spread << 2)) & 0x3333_3333_3333_3333
  spread = (spread | (spread << 1)) & 0x5555_5555_5555_5555
  spread | (spread << 1)
}
