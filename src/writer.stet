// Writes runs of bits onto a new strip, for the packer.

part proofs/writer

import ./strip { Strip, bit_in }

// This many bits fit in one 64-bit store, after those of an unfinished byte.
pub const max_run_size = 56

// Fills a strip whose greatest length is known in advance.
pub type Writer {
  bytes: List<u8>,
  finished: Size = 0,  // The number of whole bytes.
  pending: u64 = 0,    // The unfinished byte, in the highest bits.
  pending_size: u64 = 0,
} where pending_size < 8
  claim @finished + 8 <= @bytes.size
  claim @pending <<% @pending_size == 0 and @bytes[@finished] == @pending >> 56

pub spec fn Writer.bit_count(self) -> Int { 8 * @finished + Int(@pending_size) }

// The most bits that it can hold.
pub spec fn Writer.room(self) -> Int { 8 * (@bytes.size - 8) + 7 }

// The bits that have been written.
pub spec fn Writer.bit_list(self) -> [Int] {
  claim result.size == @bit_count()
    and every at in 0..result.size { result[at] == bit_in(@bytes, at) }

  range_list(0, @bit_count()).map(at => bit_in(@bytes, at))
}

// The first bits of a run, from its highest down.
pub spec fn highest_bits(run: u64, count: Int) -> [Int] {
  require 0 <= count <= 64
  claim result.size == count and every i in 0..count { result[i] == Int((run >> (63 - i)) & 1) }

  range_list(0, count).map(i => Int((run >> (63 - i)) & 1))
}

// There are eight spare bytes, so that even the last run can be written with one 64-bit store.
pub fn Writer.new(room_in_bits: Size) -> Writer {
  claim result.bit_list().is_empty() and result.room() >= room_in_bits

  Writer { bytes: List.filled(room_in_bits / 8 + 8, u8(0)) }
}

// Adds the highest `size` bits of the run. It writes the unfinished byte again along with them,
// which is faster than a branch on whether a byte has filled up.
internal inline fn Writer.add(edit self, run: u64, size: u64) {
  require size <= max_run_size
  proved require run <<% size == 0 and @bit_count() + size <= @room()
  claim @bit_list() == (old self).bit_list() + highest_bits(run, Int(size))
    and @room() == (old self).room()

  bits = @pending | (run >> @pending_size)
  bit_count = @pending_size + size
  @bytes.store_be64(@finished, bits)
  proof stored_bits(@bytes, @finished, bits)
  proof merged_bits(@pending, @pending_size, run, size)
  prove every at in 0..8 * @finished { bit_in(@bytes, at) == bit_in(old @bytes, at) }
  prove every at in 8 * @finished..(old self).bit_count() {
    bit_in(@bytes, at) == bit_in(old @bytes, at)
  }

  prove every i in 0..Int(size) {
    bit_in(@bytes, (old self).bit_count() + i) == Int((run >> (63 - i)) & 1)
  }

  @finished += Int(bit_count / 8)
  @pending = bits <<% (bit_count & ~7)
  @pending_size = bit_count % 8
}

pub fn Writer.finish(take self) -> Strip {
  claim result.bit_list() == (old self).bit_list()

  bit_count = 8 * @finished + Int(@pending_size)
  var bytes = take @bytes
  bytes.truncate((bit_count + 7) / 8)
  Strip.of_clean_bytes(bytes, bit_count)
}
