// Saves a tune as the README says to, and loads it again.

import bytes { Bytes }
import codec
import crabcanon { BackwardHead, Code, Codeword, ForwardHead, Note, Pitch, Strip }
import json { Json }
import ./helpers { c4, e4 }

data Saved is Bytes, Json { words: Map<Note, Codeword>, bytes: List<u8>, bit_count: Size }

fn saved_from(tune: [Note]) -> Saved {
  code = Code.for_tune(tune)
  strip = code.pack(tune)
  Saved { words: code.words, bytes: strip.bytes, bit_count: strip.bit_count }
}

fn expect_plays(loaded: Saved?, tune: [Note]) {
  saved = loaded else panic("what was saved reads back")
  code = Code.from_words(saved.words)
  strip = Strip.from_bytes(saved.bytes, saved.bit_count)
  expect ForwardHead(code, strip).list() == tune
  expect BackwardHead(code, strip).list() == tune.reversed()
}

test "any tune plays both ways after it's saved as bytes or as JSON" (tune: List<Note>) {
  saved = saved_from(tune)
  expect_plays(bytes.try_decode<Saved>(bytes.encode(saved)), tune)
  expect_plays(json.decode_strict<Saved>(json.encode(saved)), tune)
  expect_plays(json.try_decode<Saved>(json.encode(saved)), tune)
}

const example =
  `{"words":[[{"pitch":60,"ticks":2},"0"],[{"ticks":1},"1"]],"bytes":"QA==","bit_count":3}`

test "a tune in JSON, worked by hand" {
  tune = [Note.tone(60, 2), Note.rest(1), Note.tone(60, 2)]
  expect json.encode(saved_from(tune)) == example
  expect_plays(json.try_decode<Saved>(example), tune)
}

test "a code's words keep their form as bytes" {
  saved = try codec.from_hex("6682db7d83f702183c413082db7d83f701184042313182db7d83f701e043313031")
  words = Code.for_tune([c4, e4, Note.rest(1), c4]).words
  expect bytes.encode(words) == saved
  expect (try bytes.try_decode<Map<Note, Codeword>>(saved)).entry_list() == words.entry_list()
}

test "a saved note or word that can't exist is refused" {
  (good, bad) = each((":60", ":128"), (":2", ":0"), (`"1"`, `"2"`), (`"1"`, `""`))
  expect json.try_decode<Saved>(example.replace(good, bad)) is none
  expect json.decode_strict<Saved>(example.replace(good, bad)) fails json.Error { .. }
}

test "strict loading takes a null pitch for a rest" {
  with_null = example.replace(`{"ticks":1}`, `{"pitch":null,"ticks":1}`)
  expect json.decode_strict<Saved>(with_null) == json.decode_strict<Saved>(example)
}

test "strict loading refuses a note with any other member" (name: Text) {
  if name == "pitch" or name == "ticks" { return }

  member = "{json.quote(name)}:60"
  (good, bad) = each(
    (`"pitch":60`, member),
    (`"ticks":2`, `"ticks":2,` + member),
    (`"ticks":1`, `"ticks":1,` + member),
  )
  expect json.decode_strict<Saved>(example.replace(good, bad)) fails json.Error { .. }
}

test "lenient loading takes a note with a misspelled pitch for a rest" {
  misspelled = example.replace("pitch", "Pitch")
  loaded = each(json.try_decode<Saved>(misspelled), some(json.decode<Saved>(misspelled)))
  expect_plays(loaded, [Note.rest(2), Note.rest(1), Note.rest(2)])
}
