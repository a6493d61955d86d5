// Lemmas that tie a strip's bytes to its bits, also when two strips are joined.

part of strip

spec fn Strip.byte(self, at: Int) -> u8 { @bytes.get(at) else 0 }

// What `append` leaves in each byte. They aren't a Strip until they're shown to end in zeros.
spec fn is_joined(both: [u8], first: Strip, second: Strip) -> Bool {
  start = first.bit_count / 8
  used = u8(first.bit_count % 8)
  both.size == (first.bit_count + second.bit_count + 7) / 8 and every at in 0..both.size {
    both[at]
      == first.byte(at) | straddle(second.byte(at - start - 1), second.byte(at - start), used)
  }
}

proof fn clean_bits(strip: Strip, at: Int) {
  claim strip.bit(at) == Int((strip.byte(at.floor_div(8)) >> (7 - at.floor_mod(8))) & 1)
}

// A byte is the sum of its bits, even the last.
internal proof fn byte_from_bits(strip: Strip, at: Int) {
  require 0 <= at < strip.bytes.size
  claim strip.bytes[at]
    == 128 * strip.bit(8 * at)
      + 64 * strip.bit(8 * at + 1)
      + 32 * strip.bit(8 * at + 2)
      + 16 * strip.bit(8 * at + 3)
      + 8 * strip.bit(8 * at + 4)
      + 4 * strip.bit(8 * at + 5)
      + 2 * strip.bit(8 * at + 6)
      + strip.bit(8 * at + 7)
}

proof fn joined_bit(both: [u8], first: Strip, second: Strip, at: Int) {
  require is_joined(both, first, second), 0 <= at < 8 * both.size
  claim bit_in(both, at)
    == if at < first.bit_count { first.bit(at) } else { second.bit(at - first.bit_count) }

  clean_bits(first, at)
  clean_bits(second, at - first.bit_count)
}

proof fn joined_bytes_have_both(both: [u8], first: Strip, second: Strip) {
  require is_joined(both, first, second)
  claim every at in 0..8 * both.size {
    bit_in(both, at)
      == if at < first.bit_count { first.bit(at) } else { second.bit(at - first.bit_count) }
  } by {
    joined_bit(both, first, second, at)
  }

  claim has_clean_end(both, first.bit_count + second.bit_count)
}
