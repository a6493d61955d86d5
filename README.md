# crabcanon
A variable-length code that decodes from either end, so that a simulated music box can play one packed strip of notes forwards and backwards at once. No codeword begins or ends another, and common notes get the shorter words.

Add it to your project with `stet add PATH/TO/THIS/FOLDER music/crabcanon`, and then:

```stet
import music/crabcanon { Code, MusicBox, Note }

fn main() {
  tune = [Note.tone(60, 2), Note.tone(64, 1), Note.rest(1), Note.tone(60, 2)]
  code = Code.for_tune(tune)
  strip = code.pack(tune)  // This takes 7 bits.

  var box = MusicBox(code, strip)
  while not box.is_finished() {
    // Plays the next four ticks. The first lines are "0 lead C4:2", "0 crab C4:2" and "2 lead E4:1".
    box.play(4, strike => Console.print("{strike.time} {strike.voice} {strike.note}"))
  }
}
```

demo/main.stet prints what a box sounds at each tick as a piano roll. Build and run it with `stet build demo/main.stet -o tmp/demo && tmp/demo`.

## Calls
| Call | What it does |
|-|-|
| `Note.tone(pitch, ticks)`, `Note.rest(ticks)` | A MIDI pitch from 0 to 127, or a rest, that lasts 1 to 255 ticks. You decide how long a tick is. Check outside numbers with `Pitch.of` and `Ticks.of`. |
| `Code.for_tune(notes)` | Builds a code for the notes in a tune. |
| `Code.from_counts(map)` | Builds a code from how often each note occurs. Any counts will do, and a note whose count is 0 gets a word too. |
| `Code.from_words(map)` | Makes a code from your own words, such as `Codeword.parse("101")`. Fails with `Clash` if one begins or ends another. |
| `code.with_note(note)` | Returns a new code that has a word for this note too, and still plays the old strips. Fails with `NoRoom`, which names the note, if there's no word to give it. |
| `code.pack(notes)` | Returns a `Strip`. Fails with `UnknownNote` if the code has no word for a note. |
| `Strip.from_bytes(bytes, bit_count)` | Makes a strip from saved bytes, and clears the rest of the last one. Fails with `WrongSize` unless there are just enough bytes. |
| `ForwardHead(code, strip)`, `BackwardHead(code, strip)` | A head at either end. It borrows the code and the strip, keeps only its `position` in bits and a window on the next few, and works in a `for` loop. |
| `head.next()` | Returns a note, or none at the far end. Fails with `NoCodeword` if the bits form no word, or the strip runs out inside one. |
| `ForwardHead.at(code, strip, position)`, and the same for `BackwardHead` | Carries on from a position that either head had. A position beyond the strip panics, and one inside a word can play notes that weren't written. |

## Adding a note
Building another code changes the words, so every old strip would have to be packed again. `code.with_note(note)` leaves `code` as it was, and returns one that lists the same words in the same order, and then the added note's. If the note already has a word, the words are just the same. It works on any code, whether it was built, loaded or already added to.

To bring a code up to date with a tune, write `for note in tune { code = code.with_note(note) }`. A note that the code has then costs about as much as `code.words.has(note)`, whatever the code's size. That's because you keep only the result. If you may still need the old code, even just after a failure, each call copies it, and `stet check` usually warns of a `repeated-copy`. That happens if you catch `NoRoom` and carry on with the old code, or if it's in an `edit` parameter. There, ask `code.words.has(note)` first.

The added note is the code's rarest, so its word is never shorter than an old one. Among the free words that are long enough, it gets the shortest, and of those the lowest. After 0, 11 and 101, that's 1001. After 0, 11, 1001 and 10001, it's 10101, although 101 is free.

**Many codes are full.** They have no such word of 20 bits or fewer, and so the call fails. The code 00, 01, 10, 11 is one. If you may need a note later, give it a word from the start, by a count of 0 in `Code.from_counts`.

Old strips play the same notes in the new code, and their bookmarks still work. But damaged bits that happen to spell the new word now play as the new note.

**Save the larger code whenever you add a note, and add only to the latest one.** A strip doesn't know which code it was packed in. Two copies of a code that are added to separately can give the same word to different notes, and then play each other's strips wrongly, with no error. After 0, 11 and 101, one copy gives 1001 to A4:1 and another gives it to rest:2, so the second plays the first's A4:1 as a rest.

## The music box
The heads give notes, and a `MusicBox` plays them in time. Its lead voice plays the notes in order and its crab voice in reverse, both from time 0, and each note for its ticks. A time or a count of ticks is a `Time`, which is any Int from 0 up.

| Call | What it does |
|-|-|
| `MusicBox(code, strip)` | A box at time 0. It borrows the code and the strip, and reads only each voice's first note. |
| `box.time`, `box.is_finished()` | A box is finished at the tune's length, which is the sum of its notes' ticks. |
| `box.play(ticks, on_strike)` | Moves on by that many ticks, or to the end if that's sooner. Calls `on_strike` with a `Strike { time, voice, note }` for each note or rest that starts at the present time or later, and before the new one. The earliest comes first, and the lead's first in a tie. `on_strike` can't fail, so catch your own failures inside it. |
| `box.wind(time)` | Moves silently to an earlier or a later time, or to the end if that's sooner. A note that it lands inside isn't struck. Winding to 0 is instant, and always gives what a new box gives. |
| `box.sounding()` | Returns a `lead` and a `crab`, each with its present `note` and its `ticks_passed`, which is 0 if it's about to be struck. Returns none if the box is finished. |
| `box.bookmark()` | Returns a `Bookmark`, a plain value of six numbers that `is Bytes` and `is Json`. A program that owns its strip can keep just this between frames. |
| `MusicBox.at(code, strip, bookmark)` | A box that acts just like the one that gave the bookmark. Fails with a `WrongBookmark`: `:other_bit_count` if it's from a strip with another bit count, or `:no_such_place` if it plainly doesn't fit this strip. |

**Damage.** A box can go as far as the first time at which either voice's next note forms no codeword. There `sounding` fails with `Damage { voice, time, position }`, which names the lead if both voices are stuck, and the bit at which that voice's head would fail. Playing or winding any further fails in the same way, after every earlier strike, and leaves the box at that time. It can still be wound back and bookmarked.

**Wrong bookmarks.** A bookmark has no checksum, and knows nothing of its strip but the bit count. One that was altered, or that's used with another code or another strip of the same size, may be refused, or may play wrong notes or report damage that isn't there. It never causes a panic, a hang or a read outside the strip.

The cure is `box.wind(0)`. The box then acts just like a new one, whatever bookmark it came from, and even if its time was 0 already. Winding straight to another time may not mend it, so wind to 0 first.

## The strip
A strip is its codewords, of 1 to 20 bits each, one after another from the highest bit of each byte down. The rest of the last byte is always zeros. `Strip.from_bytes` accepts anything there and clears it, so strips with the same bit count and bits are equal, and give back the same `bytes`.

It has no header, so to save a tune, keep `strip.bytes`, `strip.bit_count` and `code.words`. They can be the fields of a record that `is Bytes` or `is Json`, as in tests/save.tests. Load them with `Code.from_words` and `Strip.from_bytes`, and read any JSON as the next section shows.

It has no checksum either, so damage that happens to spell other codewords plays as other notes. That's common: in a melody of 200 notes, about half of all single flipped bits went unreported. If your storage can be damaged, keep a checksum of your own, of `strip.bytes` and `strip.bit_count`.

## Loading JSON
Read JSON with `json.decode_strict`, which refuses any note that has a member other than `pitch` and `ticks`. A rest has no `pitch`, or a null one.

```stet
import json
import music/crabcanon { Code, Codeword, Note }

fn main() {
  text = `[[{"pitch":60,"ticks":2},"0"],[{"ticks":1},"1"]]`

  // If a member is misspelled, this fails with a json.Error that says where.
  words = json.decode_strict<Map<Note, Codeword>>(text)
  code = Code.from_words(words)

  // Prints "0 is C4:2" and "1 is rest:1".
  for note, word in code.words { Console.print("{word} is {note}") }
}
```

The same call reads a list of notes, or a record of your own that holds the words. It refuses an unknown member of that record too.

**Lenient loading can turn a note into silence.** `json.decode` and `json.try_decode` skip any member that they don't know. So `{"Pitch":60,"ticks":2}` has no `pitch` and loads as rest:2, with no error, and every C4:2 in the tune then plays as a rest.

## Size and speed
The code isn't the best possible one. On the frequencies of English letters it's within 2% of Huffman's one-way code, and on each shape of counts that's tested, it's within a bit a note. On other counts, it can be slightly more than a bit.

bench/repertoire.stet gives each of its melodies a code, packs it, and plays it both ways at once. On a server with four cores, that took:

| Melodies | Build the codes | Pack | Play both ways | Most memory |
|-|-:|-:|-:|-:|
| 30 of ten million notes, one after another | 130 ms | 220 ms | 1,800 ms | 44 MB, of which one melody is 30 |
| 5,000 of 200 notes, all kept loaded | 70 ms | 6 ms | 12 ms | 33 MB, of which the codes' `words` are about 20 |

test/ten_million.stet times three single tunes of ten million notes, and checks each note as it's played:

| Tune | Different notes | Bits a note | Build the code | Pack | Play both ways |
|-|-:|-:|-:|-:|-:|
| A wandering melody | 170 | 6.31 | 5 ms | 8 ms | 105 ms |
| Every note there is | 32,895 | 15.08 | 14 ms | 21 ms | 120 ms |
| A drone with rare ornaments | 24 | 2.02 | 5 ms | 7 ms | 61 ms |

A box keeps only its time and each voice's place and note. Playing and winding take time in proportion to the notes passed, in either direction. In test/long_box.stet, ten million notes play through in about 250 ms, and winding back over half of them takes 80 ms. Ten million of every tone there is took 620 ms.

A long tune is counted and packed on all cores, and gets the same code and strip on any number of them. On one core, those two steps take about two and a half times as long.

A code's lookup tables are as large as its counts make worthwhile. So give `Code.from_counts` a long tune's real counts, and not percentages. With small counts it can play about six times slower, and ten million of such a code's rarest notes take over two seconds with the heads, and under four in a box.

Adding a note takes under 20 ms for the largest and the fullest codes in test/add_note.stet. Adding a million known notes to a code that has every note takes about 10 ms in all. The new code's tables are as large as the old one's, so old strips play as fast as they did. An added word that's too long for them plays at the speed of those rarest notes.

## What's proved
These hold for every input, short of running out of memory. src/proved.stet has the rules that take several calls, and is the place to start reading.

**Packing and playing**
- Any tune gets a code from `Code.for_tune`, and packs in it. The forward head then plays exactly its notes, the backward head plays them in reverse, and both stop. The same goes for any other code that has words for the notes.
- That's still so for a strip that was saved, whatever is in the rest of its last byte, and for heads that carry on from between any two notes.
- Every strip has zeros in the rest of its last byte, so strips with the same bits are equal, and give back the same bytes. `Strip.from_bytes` keeps every bit up to the bit count, and a strip's own `bytes` and `bit_count` load as an equal strip.
- `code.pack` writes the notes' words one after another, and then zeros to the end of the byte. It fails exactly when a note has no word, and names the first such note.
- On any strip at all, `next` plays a note exactly when that note's whole word is next on the strip, and moves over just that word. It returns none exactly at the far end. Otherwise it fails, says where, and stays there.
- So if a head gets from one end to the other, the strip's bits are the words of the notes that it played. Damage is reported unless it spells another tune.
- A head never reads outside the strip's bytes or moves off the strip. Neither making one nor calling `next` allocates.

**Codes**
- No word in a code's `words` begins or ends another, and `Code.from_words` refuses exactly the maps in which one does. Its `Clash` names two notes whose words do that. The builder never chooses such words.
- A code from `Code.for_tune` or `Code.from_counts` has words for just the notes that it was given, and no note's word is longer than a rarer note's.
- `Codeword.parse` accepts exactly the texts of 1 to 20 binary digits, and returns the word that they spell. `Strip.from_bytes` accepts exactly the right number of bytes.

**Adding a note**
- `code.with_note` keeps every old word, in its order, and adds just the new note's after them, or nothing if the note has a word already.
- The added word is at least as long as every old word, and no old word begins or ends it. It's the shortest such word, and of those the lowest. The call fails exactly when the note is new and there's no such word, and then names the note.
- However many notes are added, both heads play the same tune from a strip that was packed in the old code. So does a box. That strip's old bookmarks still give a box at the same time in the same tune, unless they were wrong already.

**The music box**

The first six rules are about any box that didn't come from a wrong bookmark. src/timeline.stet says what they mean by a voice's note at a time.
- Two boxes with the same code, strip and time are the same in every way, however they were played, wound or bookmarked. So they sound and strike the same.
- On any strip, `play` gives just the strikes from the old time up to the new one, each once and in order.
- `play` and `wind` go to the time that was asked for, or stop early at the first time at which a voice has no note. They fail exactly when they stop early and the box isn't finished. A `Damage` from them or from `sounding` gives that time, that voice and its position, and names the lead if neither voice has a note.
- On an undamaged strip, `play`, `wind` and `sounding` never fail. Each voice sounds each note for its ticks, and the box is finished just at the tune's length.
- However the playing of a whole tune is cut up, each voice strikes every note exactly once, at its time.
- In a tune of length L, the crab sounds at time t the note that the lead sounds at L − 1 − t.
- Any box's bookmark reads back from bytes and from JSON, and gives the very same box. `MusicBox.at` fails with `:other_bit_count` exactly when the bit counts differ.
- Winding any box to 0 never fails, and gives the very same box as a new one on that code and strip, even after a wrong bookmark. So the first six rules hold for it again.
- With any strip and any bookmark, a box stays on the strip, and its calls finish and allocate nothing.

The proofs cover which strikes `play` makes. Handing them to your `on_strike` is only tested, since the proofs use one that does nothing. Your own can't reach the box, but may panic, hang or allocate.

**Panics**
- None of the calls named above panics, and building a code, adding a note, packing and `next` always finish. Two mistakes of a caller's are checked at run time instead, and do panic: giving a head's `at` a position beyond the strip, and giving `Code.for_tune` 2^47 notes or more.
- A number that doesn't fit a parameter's type, such as a negative `bit_count`, panics in your own code before the call. So check a count or a position from outside with `Size.of`.

The proofs rely on what Stet's own libraries claim, including that a loop on several cores gives a plain loop's result.

## What's only tested
- **Speed.** test/ten_million.stet fails if a tune of ten million notes takes over ten seconds. It also checks the answers that real threads give. test/long_box.stet has the same limit for playing such a tune in a box, and then winding and bookmarking it 100,000 times. test/add_note.stet fails if adding a new note, or a million known ones, takes a second. It also fails if adding known notes takes five times as long as asking for them, in codes of several sizes. src/code.tests checks that adding keeps the size of the tables. Nothing checks the times and the memory in the tables above, so run the benchmark after a change to a hot loop.
- **That a box on a damaged strip never counts as finished,** and that the voice which its `Damage` names is stuck at bad bits, and not at the far end. tests/plain_box.tests compares the box with a plain one, on generated strips and on every strip of up to nine bits in one small code.
- **That each strike reaches your `on_strike`,** in tests/music_box.tests and tests/plain_box.tests.
- **Which altered bookmarks are refused** as `:no_such_place`.
- **How short the words are.** The proofs would accept a builder that gave every note a word of the same size. That a code is close to Huffman's, and never worse than words of one size, is tested in tests/build.tests. src/choose.tests compares the builder with a plain version.
- **Which word each note gets,** including how ties are broken, that the order of the counts makes no difference, and that `for_tune` and `from_counts` agree.
- **How notes, words, strikes and failures are shown as text,** and that a code's `words` read back after you save them.
- **That strict loading refuses a note with another member,** in tests/save.tests. test/readme.sh runs the example under Loading JSON as it's shown.
- **That a program which says `must not panic` can make every call.** slow/strict_user.sh checks that, and the gate doesn't run it. Such a program takes about two minutes to prove the first time.

The tests also compare both heads and the packer with a plain version that works on text (tests/plain.tests), using generated codes, damaged strips and tables of every width. That guards against a mistake in what the claims themselves mean by a strip's bits.
