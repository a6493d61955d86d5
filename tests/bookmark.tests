// Bookmarks that are kept, saved, altered, or used with the wrong strip.

import bytes { Bytes }
import codec
import crabcanon { Bookmark, Code, Damage, MusicBox, Strip, WrongBookmark }
import json { Json }
import ./helpers {
  all_strikes, c4, damaged_bits, e4, g4, long_word_code, played, short_tune, small_code, sounds,
  strip_of,
}

fn bookmark_at(code: Code, strip: Strip, time: Size) -> Bookmark {
  var box = MusicBox(code, strip)
  box.wind(time)
  box.bookmark()
}

test "a box carries on from a bookmark that was saved as bytes or as JSON" {
  code = Code.for_tune(short_tune)
  strip = code.pack(short_tune)
  bookmark = bookmark_at(code, strip, 5)
  loaded = try each(
    bytes.try_decode<Bookmark>(bytes.encode(bookmark)),
    json.try_decode<Bookmark>(json.encode(bookmark)),
  )
  expect loaded == bookmark

  var box = MusicBox.at(code, strip, loaded)
  expect box.time == 5 and box.sounding() == sounds((g4, 1), (c4, 0))
  expect played(edit box, 1) == ["5 crab C4:2"]
  box.wind(0)
  expect played(edit box, 7) == all_strikes
}

data SavedTune is Bytes, Json { strip_bytes: List<u8>, bookmark: Bookmark }

test "a bookmark can be saved in a record of one's own" {
  strip = strip_of("011101")
  saved = SavedTune { strip_bytes: strip.bytes, bookmark: bookmark_at(small_code(), strip, 2) }
  expect bytes.try_decode<SavedTune>(bytes.encode(saved)) == saved
  expect json.try_decode<SavedTune>(json.encode(saved)) == saved
  expect json.decode_strict<SavedTune>(json.encode(saved)) == saved
}

test "a bookmark from a strip with another bit count is refused" {
  code = Code.for_tune(short_tune)
  bookmark = bookmark_at(code, code.pack(short_tune), each(0, 5))
  other = code.pack(each(short_tune[..1], short_tune[..] + short_tune[..]))
  expect MusicBox.at(code, other, bookmark) fails :other_bit_count
}

test "a box that's stopped by damage can be bookmarked" {
  code = small_code()
  strip = strip_of(damaged_bits)
  var box = MusicBox.at(code, strip, bookmark_at(code, strip, 3))
  expect box.sounding() fails Damage { voice: :lead, time: 3, position: 3 }
  box.wind(1)
  expect box.sounding() == sounds((c4, 1), (c4, 1))
}

data ForgedPlace { position: Int, ticks_passed: Int }
data Forged is Json { bit_count: Int, time: Int, lead: ForgedPlace, crab: ForgedPlace }

// Each voice's place is its position and the ticks that have passed.
fn forged(bit_count: Int, time: Int, lead: (Int, Int), crab: (Int, Int)) -> Bookmark {
  json.decode<Bookmark>(json.encode(Forged {
    bit_count,
    time,
    lead: ForgedPlace { position: lead.0, ticks_passed: lead.1 },
    crab: ForgedPlace { position: crab.0, ticks_passed: crab.1 },
  }))
}

test "a bookmark in JSON, worked by hand" {
  expect json.encode(bookmark_at(small_code(), strip_of("011101"), 2))
    == `{"bit_count":6,"time":2,"lead":{"position":1,"ticks_passed":0},"crab":{"position":6,"ticks_passed":2}}`
}

test "a bookmark keeps its form as bytes" {
  saved = try codec.from_hex("84c250d8c623e467ee18180382fccf45dd001582fccf45dd0101")
  code = long_word_code()
  bookmark = bookmark_at(code, code.pack([c4, g4, e4, c4]), 3)
  expect bytes.encode(bookmark) == saved
  expect bytes.try_decode<Bookmark>(saved) == bookmark
}

test "a bookmark that's off the strip, beyond its note or impossibly late is refused" {
  bookmark = each(
    forged(6, 2, (7, 0), (6, 2)),
    forged(6, 2, (1, 0), (1 << 56, 2)),
    forged(6, 2, (1, 1), (6, 2)),
    forged(6, 2, (1, 0), (0, 1)),
    forged(6, Int.max_value(), (1, 0), (6, 2)),
  )
  expect MusicBox.at(small_code(), strip_of("011101"), bookmark) fails :no_such_place
}

test "a refusal says why" {
  expect "{WrongBookmark.other_bit_count}"
    == "the bookmark is from a strip with another number of bits"
  expect "{WrongBookmark.no_such_place}" == "the bookmark's place isn't on this strip"
}

test "a box that can't wind back from a wrong bookmark starts again" {
  code = small_code()
  strip = strip_of("011101")
  var box = MusicBox.at(code, strip, forged(6, 200, (1, 0), (6, 2)))
  box.wind(4)
  expect box.bookmark() == bookmark_at(code, strip, 4)
}

test "winding to 0 starts again, after a bookmark from another tune of the same size" {
  code = small_code()
  strip = code.pack(List.filled(6, c4))
  var box = MusicBox.at(code, strip, bookmark_at(code, code.pack([c4, e4, g4]), 3))
  box.wind(0)
  expect box.sounding() == sounds((c4, 0), (c4, 0))

  expected = [0, 2, 4, 6, 8, 10].flat_map(time => ["{time} lead C4:2", "{time} crab C4:2"])
  expect played(edit box, 100) == expected
  expect box.is_finished() and box.time == 12
}

test "winding to 0 starts again, after a bookmark whose time was changed, even to 0" {
  code = small_code()
  strip = code.pack([c4, e4, g4])
  expect forged(6, 3, (3, 0), (3, 0)) == bookmark_at(code, strip, 3)

  var box = MusicBox.at(code, strip, forged(6, each(2, 0), (3, 0), (3, 0)))
  box.wind(0)
  expect box.bookmark() == MusicBox(code, strip).bookmark()
  expect played(edit box, 100)
    == ["0 lead C4:2", "0 crab G4:3", "2 lead E4:1", "3 lead G4:3", "3 crab E4:1", "4 crab C4:2"]
  expect box.is_finished() and box.time == 6
}

// Playing a tick at a time has to come to an end, since callers will loop on it.
fn expect_comes_to_an_end(take box: MusicBox, most_ticks: Int) {
  for _ in 0..most_ticks {
    box.play(1, _ => {}) catch _ { return }
  }

  expect box.is_finished()
}

test "no altered bookmark makes a box panic or hang" {
  code = small_code()
  strip = strip_of(each("011101", "0111001"))
  time = each(0, 1, 4, 255, 256, 1000, Int.max_value())
  for lead in 0..9 * 4 {
    for crab in 0..9 * 4 {
      bookmark = forged(strip.bit_count, time, (lead / 4, lead % 4), (crab / 4, crab % 4))
      box = MusicBox.at(code, strip, bookmark) catch _ { continue }
      for target in [0, time / 2, time, Int.max_value()] {
        var wound = box
        wound.wind(target) catch damage { expect damage.time == wound.time }
        expect wound.time <= target
        expect MusicBox.at(code, strip, wound.bookmark()).bookmark() == wound.bookmark()
        expect_comes_to_an_end(wound, 3 * strip.bit_count)
      }
    }
  }
}
