# crabcanon
In a crab canon, one voice plays a melody while another plays it backwards. This Stet package lets a simulated music box store such a melody once, in few bits, and play it from both ends at the same time.

A *code* gives each note a *word* of 1 to 20 bits, and common notes get the shorter words. Packing a tune writes its notes' words one after another on a *strip* of bits. No word begins or ends another, so a *head* can read the notes back from either end. A *music box* plays both voices in time: the *lead* from the first note, and the *crab* from the last.

## Playing a tune
Add the package to your project with `stet add PATH/TO/THIS/FOLDER music/crabcanon`. Put this in src/main.stet, and run it with `stet run src/main.stet`.

```stet
import music/crabcanon { Code, MusicBox, Note }

fn main() {
  // Pitch 60 is middle C, and the second number is a length in ticks.
  tune = [Note.tone(60, 2), Note.tone(64, 1), Note.rest(1), Note.tone(60, 2)]
  code = Code.for_tune(tune)
  strip = code.pack(tune)  // This takes 7 bits.

  var box = MusicBox(code, strip)
  while not box.is_finished() {
    // Plays the next four ticks.
    box.play(4, strike => Console.print("{strike.time} {strike.voice} {strike.note}"))
  }
}
```

It prints a line for each *strike*, which is a voice starting a note. C4:2 is middle C for two ticks.

```text
0 lead C4:2
0 crab C4:2
2 lead E4:1
2 crab rest:1
3 lead rest:1
3 crab E4:1
4 lead C4:2
4 crab C4:2
```

To see a longer canon as a piano roll, run `stet run demo/main.stet` in this folder.

## Codes, strips and heads
| Call | What it does |
|-|-|
| `Note.tone(pitch, ticks)`, `Note.rest(ticks)` | Makes a note with a MIDI pitch from 0 to 127, or a rest. It lasts 1 to 255 ticks, and you decide how long a tick is. |
| `Code.for_tune(notes)` | Builds a code for the notes in a tune. It panics on 2^47 notes or more. |
| `Code.from_counts(map)` | Builds a code from how often each note occurs. A note whose count is 0 gets a word too. |
| `Code.from_words(map)` | Makes a code from your own words, such as `Codeword.parse("101")`. Fails with `Clash` if one begins or ends another. |
| `code.pack(notes)` | Returns a `Strip`. Fails with `UnknownNote` if the code has no word for a note. |
| `ForwardHead(code, strip)`, `BackwardHead(code, strip)` | Makes a head at either end. It borrows the code and the strip, and works in a `for` loop. |
| `head.next()` | Returns a note, or none at the far end. If the bits form no word, or the strip runs out inside one, it fails with `NoCodeword` and stays where it is. |
| `ForwardHead.at(code, strip, position)`, and the same for `BackwardHead` | Carries on from a `position` in bits that either head had. One beyond the strip panics, and one inside a word can play notes that weren't written. |

A number that doesn't fit its parameter, such as a negative count, panics before the call. So check numbers from outside with `Pitch.of`, `Ticks.of` and `Size.of`.

## The music box
| Call | What it does |
|-|-|
| `MusicBox(code, strip)` | Makes a box whose `time` is 0. It borrows the code and the strip. |
| `box.play(ticks, on_strike)` | Moves on by that many ticks, or to the end. Calls `on_strike` for each note or rest that starts from the present time until just before the new one, in order, and the lead's first in a tie. `on_strike` can't fail, so catch your own failures inside it. |
| `box.wind(time)` | Moves silently to an earlier or a later time, or to the end. A note that it lands inside isn't struck. |
| `box.is_finished()` | Says whether the box has reached the tune's length, which is the sum of its notes' ticks. |
| `box.sounding()` | Returns the `lead` and the `crab`, each with its `note` and its `ticks_passed`, or none if the box is finished. |
| `box.bookmark()` | Returns a `Bookmark`, a small value that you can keep between frames, or save as bytes or JSON. |
| `MusicBox.at(code, strip, bookmark)` | Makes a box that acts just like the one that gave the bookmark. Fails with `:other_bit_count` if the bookmark's strip had another size, or `:no_such_place` if it plainly doesn't fit this one. |

**Damage stops a box** at the first time at which either voice's next note forms no word. There `sounding` fails with `Damage { voice, time, position }`, which names the lead if both are stuck. Playing or winding any further fails too, after every earlier strike, and leaves the box at that time. It can still be wound back and bookmarked.

**A wrong bookmark may be accepted.** One that was altered, or that's used with another code or another strip of the same size, may play wrong notes or report damage that isn't there. The cure is `box.wind(0)`, which always gives a new box. Winding straight to another time may not mend it.

## Adding a note
Building another code changes the words, so every old strip would have to be packed again. `code.with_note(note)` instead returns a code that has the same words, and then one for this note if it's new. Old strips and their bookmarks still work, although damaged bits that spell the new word now play as the new note.

The new word is never shorter than an old one. Among the free words that are long enough, it's the shortest, and of those the lowest. After 0, 11, 1001 and 10001, it's 10101, although 101 is free.

**Many codes are full,** such as 00, 01, 10, 11, and then the call fails with `NoRoom`. If you may need a note later, give it a count of 0 in `Code.from_counts`.

**Save the larger code whenever you add a note, and add only to the latest one.** A strip doesn't know its code. Two copies that are added to separately can give the same word to different notes, and then play each other's strips wrongly, with no error.

**If you keep the old code, ask `code.words.has(note)` first.** In `for note in tune { code = code.with_note(note) }`, a known note costs almost nothing. But each call copies the code if you may still need it, as when you catch `NoRoom` and carry on, or it's in an `edit` parameter.

## Saving a tune
Save `code.words`, `strip.bytes` and `strip.bit_count`. They can be the fields of a record that `is Bytes` or `is Json`, as in tests/save.tests. Load them with `Code.from_words` and `Strip.from_bytes(bytes, bit_count)`, which fails with `WrongSize` unless there are just enough bytes.

A strip has no header, and fills each byte from its highest bit down. The rest of its last byte is zeros, and loading clears whatever is there.

**A strip has no checksum,** so damage that happens to spell other words plays as other notes. In a melody of 200 notes, about half of all single flipped bits went unreported. If your storage can be damaged, keep your own checksum of the bytes and the bit count.

## Loading JSON
Read JSON with `json.decode_strict`, which refuses any note that has a member other than `pitch` and `ticks`. A rest has no `pitch`, or a null one.

```stet
import json
import music/crabcanon { Code, Codeword, Note }

fn main() {
  text = `[[{"pitch":60,"ticks":2},"0"],[{"ticks":1},"1"]]`

  // If a member is misspelled, this fails with a json.Error that says where.
  words = json.decode_strict<Map<Note, Codeword>>(text)
  code = Code.from_words(words)

  // Prints "0 is C4:2" and "1 is rest:1".
  for note, word in code.words { Console.print("{word} is {note}") }
}
```

The same call reads a list of notes, or a record of your own that holds the words. It refuses an unknown member of that record too.

**Lenient loading can turn a note into silence.** `json.decode` and `json.try_decode` skip any member that they don't know. So `{"Pitch":60,"ticks":2}` has no `pitch` and loads as rest:2, with no error, and every C4:2 in the tune then plays as a rest.

## Size and speed
The code isn't the best possible one. On the frequencies of English letters it's within 2% of Huffman's one-way code, but on some counts it takes slightly over a bit more for each note.

On four cores, a melody of ten million notes gets its code and is packed in about 15 ms. Both heads play it in about 0.1 s, and a box in about 0.25 s. Winding takes time in proportion to the notes passed, except that winding to 0 is instant.

**Give `Code.from_counts` a long tune's real counts, and not percentages,** since they decide how large its lookup tables are. With small counts it can play about six times slower. Ten million notes whose words are too long for the tables, as an added note's may be, can take two to four seconds.

## What's proved
These rules hold for every input, short of running out of memory, and rely on what Stet's own libraries claim. To read them as code, start at src/proved.stet.

- **Packing.** Any tune gets a code and packs in it. A strip is just its notes' words. Packing fails exactly when a note has no word, and names the first such note.
- **Heads.** The forward head plays exactly the notes that were packed, and the backward head plays them in reverse, also when they carry on from between two notes. On any strip, a head stays on the strip, and reports damage unless the bits spell another tune.
- **Codes.** No word begins or ends another, and `Code.from_words` refuses exactly the maps in which one does. In a built code, no note has a longer word than a rarer note has.
- **Saved strips.** A strip's bytes and bit count load as an equal strip, whatever is in the rest of the last byte.
- **Adding a note.** The old words stay, and the new word follows the rule above. The call fails exactly when the note is new and there's no such word. Strips that were packed in the old code play the same, and a bookmark that was right still is.
- **A box that didn't come from a wrong bookmark.** What it sounds and strikes depends only on its code, strip and time. It goes to the time that you ask for, unless a voice has no note before then, and any `Damage` says which voice, when and where. On an undamaged strip it never fails, and each voice strikes every note once, at its time, however the playing is cut up. In a tune of length L, the crab sounds at time t what the lead sounds at L − 1 − t.
- **Any box.** It stays on the strip. Its bookmark reads back from bytes and JSON, and gives the same box. Winding it to 0 gives a new box.
- **Panics.** None of the package's calls on this page panics, apart from the caller's mistakes that are named above. Building, adding, packing and playing always finish, and heads and boxes allocate nothing. Your own `on_strike` may still panic, hang or allocate.

## What's only tested
- The proofs cover which strikes `play` makes, but handing them to your `on_strike` is only tested.
- So is speed. Ten million notes have to pack and play within ten seconds, and adding a note has to take under one. Nothing checks the other times above.
- So is how short the words are, including that a built code is never worse than words of one size, and which word each note gets.
- Only tests check that a box on a damaged strip never counts as finished, that its `Damage` names a voice that's stuck at bad bits, and which altered bookmarks are refused.
- Only tests check that a code's words read back after saving, that strict loading refuses a misspelled note, and how values are shown as text.
- A script checks that a program which says `must not panic` can make every call. Such a program takes about two minutes to prove the first time.

## Working on the package
Run `stet prove`, and then `stet test --scripts`.

| Folder | What it holds |
|-|-|
| src/ | The code, with tests of its private parts beside it, and its lemmas in src/proofs/. |
| tests/ | Tests of the public calls, and the helpers that all tests share. Many compare the package with a slow, plain version that works on text. |
| test/ | Scripts, which time the largest tunes in a built program, and run this page's examples. |
| slow/ | The `must not panic` script, which `stet test` doesn't run. Run it with `sh slow/strict_user.sh`. |
| bench/ | A benchmark, to run after a change to a hot loop. Its first lines say how. |
