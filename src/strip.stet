// A strip of bits, which may end partway through a byte.

import ./codeword { Codeword, Window, max_word_size }

// Each byte is filled from its highest bit down. Any bits that are left over in the last byte
// aren't part of the strip.
pub type Strip { pub readonly bytes: List<u8>, pub readonly bit_count: Size }
  where bytes.size == (bit_count + 7) / 8

pub data WrongSize { byte_count: Size, bit_count: Size }

pub WrongSize is Shown {
  fn text(self) -> Text {
    needed = (@bit_count + 7) / 8
    "a strip of {@bit_count.with_noun("bit", "bits")} takes {needed.with_noun("byte", "bytes")}, not {@byte_count}"
  }
}

// Makes a strip from the `bytes` and `bit_count` that you saved from another. The bits aren't
// checked until a head reads them.
pub fn Strip.from_bytes(take bytes: List<u8>, bit_count: Size) -> Strip fails WrongSize {
  claim succeeds == (bit_count <= 8 * (old bytes).size < bit_count + 8)
  claim if succeeds { result.bytes == old bytes and result.bit_count == bit_count }

  if bytes.size != (bit_count + 7) / 8 { fail WrongSize { byte_count: bytes.size, bit_count } }
  Strip { bytes, bit_count }
}

// The bit at this distance from the start, or 0 if that's off the strip.
internal spec fn Strip.bit(self, at: Int) -> Int {
  if 0 <= at < @bit_count { Int((@bytes[at / 8] >> (7 - at % 8)) & 1) } else { 0 }
}

// Whether the window shows the strip's bits from `start` on, with zeros where there's no strip.
internal spec fn Strip.shows(self, start: Int, window: Window) -> Bool {
  every i in 0..max_word_size {
    Int((window >> (max_word_size - 1 - i)) & 1) == @bit(start + i)
  }
}

// Returns the bits that follow the position, with zeros in place of any that are off the strip.
internal inline fn Strip.window_after(self, position: Size) -> Window {
  claim @shows(position, result)

  if position > @bit_count - 32 { return @window_near_edge(position) }
  (@bytes.load_be32(position / 8) <<% (position % 8)) >> (32 - max_word_size)
}

// Returns the bits that precede the position, with zeros in place of any that are off the strip.
internal inline fn Strip.window_before(self, position: Size) -> Window {
  require position <= @bit_count
  claim @shows(position - max_word_size, result)

  if position < 32 { return @window_near_edge(position - max_word_size) }
  last_bit = position - 1
  (@bytes.load_be32(last_bit / 8 - 3) >> (7 - last_bit % 8)) % (1 << max_word_size)
}

// Reads a window one bit at a time, where a 32-bit load might reach off the strip.
fn Strip.window_near_edge(self, start: Int) -> Window {
  claim @shows(start, result)

  var window = u32(0)
  for at in start..start + max_word_size {
    invariant every i in 0..max_word_size {
      Int((window >> i) & 1) == if i < at - start { @bit(at - 1 - i) } else { 0 }
    }

    bit = if 0 <= at < @bit_count { (@bytes[at / 8] >> (7 - at % 8)) & 1 } else { 0 }
    window = 2 * window + bit
  }

  window
}

// Fills a strip whose length is known in advance.
pub type Writer {
  bytes: List<u8>,
  bit_count: Size = 0,
  latest: u64 = 0,  // The last 64 bits that were written.
}

// There are eight spare bytes, so that even the last word can be written with one 64-bit store.
pub fn Writer.new(room_in_bits: Size) -> Writer {
  Writer { bytes: List.filled(room_in_bits / 8 + 8, u8(0)) }
}

// Writes the unfinished byte again along with the word, which is faster than a branch on whether a
// byte has filled up.
pub inline fn Writer.add(edit self, word: Codeword) {
  @latest = (@latest <<% word.size) | u64(word.bits)
  @bytes.store_be64(@bit_count / 8, @latest <<% (64 - @bit_count % 8 - word.size))
  @bit_count += word.size
}

pub fn Writer.finish(take self) -> Strip {
  var bytes = take @bytes
  bytes.truncate((@bit_count + 7) / 8)
  Strip { bytes, bit_count: @bit_count }
}
