// Lemmas for writing a run of bits.

part of writer

proof fn stored_bits(bytes: [u8], start: Size, bits: u64) {
  require start + 8 <= bytes.size, bytes.load_be64(start) == bits
  claim every k in 0..8 { bytes[start + k] == u8.wrap(bits >> (56 - 8 * k)) }
  claim every at in 8 * start..8 * start + 64 {
    bit_in(bytes, at) == Int((bits >> (63 - (at - 8 * start))) & 1)
  }
}

proof fn merged_bits(first: u64, first_size: u64, second: u64, second_size: u64) {
  require first_size < 8,
    second_size <= max_run_size,
    first <<% first_size == 0,
    second <<% second_size == 0

  spec both = first | (second >> first_size)
  claim both <<% (first_size + second_size) == 0
  claim every i in 0..8 {
    i >= first_size or (both >> (63 - i)) & 1 == (first >> (63 - i)) & 1
  }

  claim every i in 0..56 {
    (both >> (63 - first_size - i)) & 1 == (second >> (63 - i)) & 1
  }
}
