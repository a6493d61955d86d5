// Makes strips from saved bytes.

import crabcanon { Code, Note, Strip, WrongSize }

test "a saved strip needs just enough bytes for its bits" {
  expect Strip.from_bytes([0, 0], each(9, 16)) succeeds
  expect Strip.from_bytes([0, 0], each(0, 8, 17, 1 << 56)) fails WrongSize { byte_count: 2, .. }
  expect "{WrongSize { byte_count: 2, bit_count: 8 }}" == "a strip of 8 bits takes 1 byte, not 2"
}

test "a strip loads the same whatever is in the rest of its last byte" {
  strip = Strip.from_bytes([u8(each(0x40, 0x41, 0x5f))], 3)
  expect strip.bytes == [0x40] and strip == Strip.from_bytes([0x40], 3)

  tune = [Note.tone(60, 2), Note.rest(1), Note.tone(60, 2)]
  code = Code.for_tune(tune)
  expect strip == code.pack(tune)
  expect strip != Strip.from_bytes([0x60], 3) and strip != Strip.from_bytes([0x40], 4)
}

test "loading clears only the bits that are off the strip" {
  expect Strip.from_bytes([0xff, 0xff], 16).bytes == [0xff, 0xff]
  expect Strip.from_bytes([0xff, 0xff], 9).bytes == [0xff, 0x80]
  expect Strip.from_bytes([], 0).bytes.is_empty()
}
