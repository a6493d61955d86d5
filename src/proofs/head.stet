// Lemmas for moving a head's window along the strip.

part of head

// Shifting a word out of a window leaves the bits that are beyond it.
proof fn shift_after(strip: Strip, position: Int, window: u64, count: Int, size: WordSize) {
  require strip.is_after(position, window, count)
  claim strip.is_after(position + size, window <<% size, count - size)
}

proof fn shift_before(strip: Strip, position: Int, window: u64, count: Int, size: WordSize) {
  require strip.is_before(position, window, count)
  claim strip.is_before(position - size, window >> size, count - size)
}
