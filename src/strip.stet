// A strip of bits, which may end partway through a byte.

part proofs/strip

import ./codeword { Codeword }

// Each byte is filled from its highest bit down. Any bits that are left over in the last byte
// aren't part of the strip, and are zeros.
pub type Strip { pub readonly bytes: List<u8>, pub readonly bit_count: Size }
  where bytes.size == (bit_count + 7) / 8
  claim has_clean_end(@bytes, @bit_count)

pub data WrongSize { byte_count: Size, bit_count: Size }

pub WrongSize is Shown {
  fn text(self) -> Text {
    needed = (@bit_count + 7) / 8
    "a strip of {@bit_count.with_noun("bit", "bits")} takes {needed.with_noun("byte", "bytes")}, not {@byte_count}"
  }
}

// Makes a strip from the `bytes` and `bit_count` that you saved from another. The bits aren't
// checked until a head reads them. The rest of the last byte may be anything, and is cleared.
pub fn Strip.from_bytes(take bytes: List<u8>, bit_count: Size) -> Strip fails WrongSize {
  claim succeeds == (bit_count <= 8 * (old bytes).size < bit_count + 8)
  claim if succeeds {
    result.bit_count == bit_count
      and every at in 0..bit_count { result.bit(at) == bit_in(old bytes, at) }
  }

  claim never panics

  if bytes.size != (bit_count + 7) / 8 { fail WrongSize { byte_count: bytes.size, bit_count } }

  if bit_count % 8 != 0 { bytes[bit_count / 8] &= ~(u8(0xff) >> (bit_count % 8)) }
  Strip { bytes, bit_count }
}

// The bit at this distance from the start of some bytes, or 0 if that's beyond them.
internal spec fn bit_in(bytes: [u8], at: Int) -> Int {
  if 0 <= at < 8 * bytes.size { Int((bytes[at / 8] >> (7 - at % 8)) & 1) } else { 0 }
}

// The bit at this distance from the start, or 0 if that's off the strip.
internal spec fn Strip.bit(self, at: Int) -> Int {
  if 0 <= at < @bit_count { Int((@bytes[at / 8] >> (7 - at % 8)) & 1) } else { 0 }
}

// All of the strip's bits, in order.
internal spec fn Strip.bit_list(self) -> [Int] {
  claim result.size == @bit_count and every at in 0..result.size { result[at] == @bit(at) }

  range_list(0, @bit_count).map(at => @bit(at))
}

// Whether the rest of the last byte is zeros.
spec fn has_clean_end(bytes: [u8], bit_count: Int) -> Bool {
  require bit_count >= 0, bytes.size == (bit_count + 7) / 8

  bit_count % 8 == 0 or bytes[bit_count / 8] <<% (bit_count % 8) == 0
}

// Whether the whole word is on the strip, starting at this position.
internal spec fn Strip.spells(self, word: Codeword, start: Int) -> Bool {
  0 <= start <= @bit_count - word.size
    and every i in 0..word.size { @bit(start + i) == word.bit(i) }
}

// Whether the window's highest `count` bits are those that follow the position.
internal spec fn Strip.is_after(self, position: Int, window: u64, count: Int) -> Bool {
  count <= 64 and every i in 0..count { Int((window >> (63 - i)) & 1) == @bit(position + i) }
}

// Whether its lowest `count` bits are those that precede the position.
internal spec fn Strip.is_before(self, position: Int, window: u64, count: Int) -> Bool {
  count <= 64 and every i in 0..count { Int((window >> i) & 1) == @bit(position - 1 - i) }
}

// Whether these are the strip's 64 bits from `start` on, with zeros where there's no strip.
spec fn Strip.shows(self, start: Int, bits: u64) -> Bool {
  every i in 0..64 { Int((bits >> (63 - i)) & 1) == @bit(start + i) }
}

// A window is 64 bits that are read at once. This many at the head's end of it come from the strip.
pub const window_size = 57

// Returns the bits that follow the position, from the highest bit down, with zeros in place of any
// that are off the strip.
internal inline fn Strip.window_after(self, position: Size) -> u64 {
  claim every i in 0..window_size { Int((result >> (63 - i)) & 1) == @bit(position + i) }

  at = position / 8
  bits = if position + 64 <= @bit_count { @bytes.load_be64(at) } else { @load_near_edge(at) }
  prove @shows(8 * at, bits)
  bits <<% (position % 8)
}

// Returns the bits that precede the position, from the lowest bit up, with zeros in place of any
// that are off the strip.
internal inline fn Strip.window_before(self, position: Size) -> u64 {
  require position <= @bit_count
  claim every i in 0..window_size { Int((result >> i) & 1) == @bit(position - 1 - i) }

  at = ((position - 1) >> 3) - 7
  bits = if position >= 64 { @bytes.load_be64(at) } else { @load_near_edge(at) }
  prove every i in 0..64 {
    8 * at + i >= position or Int((bits >> (63 - i)) & 1) == @bit(8 * at + i)
  }

  bits >> (-position & 7)
}

// Reads eight bytes one at a time, where some of their bits may be off the strip.
//
// Keep this a loop that can't be unrolled. Finding it inlined, the compiler builds a second copy of
// the caller's function for newer x86-64 processors, whose shifts make playing a fifth faster.
inline fn Strip.load_near_edge(self, at: Int) -> u64 {
  require -8 <= at <= 1 << 56
  claim @shows(8 * at, result)

  var bits = u64(0)
  for index in max(at, 0)..min(at + 8, @bytes.size) {
    invariant every i in 0..64 {
      Int((bits >> (63 - i)) & 1) == if i < 8 * (index - at) { @bit(8 * at + i) } else { 0 }
    }

    bits |= u64(@bytes[index]) << (56 - 8 * (index - at))
  }

  bits
}

// Makes a strip from bytes that are known to be just enough, and to end in zeros.
internal fn Strip.of_clean_bytes(take bytes: List<u8>, bit_count: Size) -> Strip {
  require bytes.size == (bit_count + 7) / 8
  proved require has_clean_end(bytes, bit_count)

  Strip { bytes, bit_count }
}

internal fn Strip.empty() -> Strip { Strip { bytes: [], bit_count: 0 } }

internal fn Strip.reserve(edit self, byte_count: Size) { @bytes.reserve_exact(byte_count) }

internal fn Strip.shrink_to_fit(edit self) { @bytes.shrink_to_fit() }

// Adds another strip's bits after these.
internal simd fn Strip.append(edit self, more: Strip) {
  claim @bit_list() == (old self).bit_list() + more.bit_list()

  used = u8(@bit_count % 8)
  start = @bit_count / 8
  @bit_count += more.bit_count
  @bytes.grow_to(start + more.bytes.size + 1, 0)

  edit out = @bytes[start..][..more.bytes.size + 1]
  if more.bytes.last() is some(last) {
    out[0] |= more.bytes[0] >> used
    for i in 1..more.bytes.size { out[i] = straddle(more.bytes[i - 1], more.bytes[i], used) }

    out[more.bytes.size] = straddle(last, 0, used)
  }

  @bytes.truncate((@bit_count + 7) / 8)
  proof joined_bytes_have_both(@bytes, old self, more)
}

// The last `count` bits of one byte, and then the first bits of the next.
inline fn straddle(first: u8, second: u8, count: u8) -> u8 {
  require count < 8

  u8.wrap(((u16(first) << 8) | second) >> count)
}
