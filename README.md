# crabcanon
A variable-length code that decodes from either end, so that a simulated music box can play one packed strip of notes forwards and backwards at once. No codeword begins or ends another, and common notes get the shorter words.

Add it to your project with `stet add PATH/TO/THIS/FOLDER music/crabcanon`, and then:

```stet
import music/crabcanon { BackwardHead, Code, ForwardHead, Note }

fn main() {
  tune = [Note.tone(60, 2), Note.tone(64, 1), Note.rest(1), Note.tone(60, 2)]
  code = Code.for_tune(tune)
  strip = code.pack(tune)  // This takes 7 bits.

  var lead = ForwardHead(code, strip), crab = BackwardHead(code, strip)
  while lead.next() is some(first) and crab.next() is some(second) {
    Console.print("{first} with {second}")  // The second line is "E4:1 with rest:1".
  }
}
```

demo/main.stet is a small music box that keeps both voices in time, and prints them as a piano roll. Build and run it with `stet build demo/main.stet -o tmp/demo && tmp/demo`.

## Calls
| Call | What it does |
|-|-|
| `Note.tone(pitch, ticks)`, `Note.rest(ticks)` | A MIDI pitch from 0 to 127, or a rest, that lasts 1 to 255 ticks. You decide how long a tick is. Check outside numbers with `Pitch.of` and `Ticks.of`. |
| `Code.for_tune(notes)` | Builds a code for the notes in a tune. |
| `Code.from_counts(map)` | Builds a code from how often each note occurs. Any counts will do, and a note whose count is 0 gets a word too. |
| `Code.from_words(map)` | Makes a code from your own words, such as `Codeword.parse("101")`. Fails with `Clash` if one begins or ends another. |
| `code.pack(notes)` | Returns a `Strip`. Fails with `UnknownNote` if the code has no word for a note. |
| `Strip.from_bytes(bytes, bit_count)` | Makes a strip from saved bytes. Fails with `WrongSize` unless there are just enough bytes. |
| `ForwardHead(code, strip)`, `BackwardHead(code, strip)` | A head at either end. It borrows the code and the strip, keeps only its `position` in bits and a window on the next few, and works in a `for` loop. |
| `head.next()` | Returns a note, or none at the far end. Fails with `NoCodeword` if the bits form no word, or the strip runs out inside one. |
| `ForwardHead.at(code, strip, position)`, and the same for `BackwardHead` | Carries on from a position that either head had. A box that owns its strip can keep just two positions between frames. A position beyond the strip panics. |

## The strip
A strip is its codewords, of 1 to 20 bits each, one after another from the highest bit of each byte down. The rest of the last byte is written as zeros, and ignored when it's read.

It has no header, so to save a tune, keep `strip.bytes`, `strip.bit_count` and `code.words`. It has no checksum either, so damage that happens to spell other codewords plays as other notes.

## Size and speed
The code isn't the best possible one. On the frequencies of English letters it's within 2% of Huffman's one-way code, and on each shape of counts that's tested, it's within a bit a note.

bench/repertoire.stet gives each of its melodies a code, packs it, and plays it both ways at once. On a server with four cores, that took:

| Melodies | Build the codes | Pack | Play both ways | Most memory |
|-|-:|-:|-:|-:|
| 30 of ten million notes, one after another | 130 ms | 220 ms | 1,800 ms | 44 MB, of which one melody is 30 |
| 5,000 of 200 notes, all kept loaded | 70 ms | 6 ms | 12 ms | 33 MB, of which the codes' `words` are about 20 |

test/ten_million.stet times three single tunes of ten million notes, and checks each note as it's played:

| Tune | Different notes | Bits a note | Build the code | Pack | Play both ways |
|-|-:|-:|-:|-:|-:|
| A wandering melody | 170 | 6.31 | 5 ms | 8 ms | 105 ms |
| Every note there is | 32,895 | 15.08 | 14 ms | 21 ms | 120 ms |
| A drone with rare ornaments | 24 | 2.02 | 5 ms | 7 ms | 61 ms |

A long tune is counted and packed on all cores, and gets the same code and strip on any number of them. On one core, those two steps take about two and a half times as long.

A code's lookup tables are as large as its counts make worthwhile. So if you give `Code.from_counts` small counts for a long tune, the tune plays somewhat slower than with its real ones.

## What's proved
- No word in a code's `words` begins or ends another, and `Code.from_words` refuses exactly the maps in which one does. For the codes that the package builds, that rule is checked on every call, and a clash would panic. That the builder always finishes with a code is only tested.
- A code from `Code.from_counts` has a word for every note that was counted, and no note's word is longer than a rarer note's. How `Code.for_tune` counts is only tested.
- Whatever is on the strip, `next` doesn't panic, allocate or loop forever, and never reads outside the strip's bytes or moves off the strip.
- The functions that fetch bits for the heads return the strip's own next 57 bits, with zeros for any beyond its ends, whatever is in the rest of the last byte.
- `next` returns none exactly when the head is at the far end. It moves on when it returns a note, and otherwise stays where it is.

## What's only tested
The packer and the lookup tables aren't proved, and nor is it that the window that a head keeps stays in step with the strip. So it's only tested that the heads play exactly the notes that were packed, and that they report an error exactly where the bits form no codeword. The tests compare both heads and the packer with a plain version that works on text (tests/plain.tests), using generated codes, damaged strips, tables of every width, and every word size at every alignment. Counting notes and choosing their words are compared with plain versions too (src/count.tests and src/choose.tests).
