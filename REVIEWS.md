# Reviews

## 2027-01-06, at d364f3c
**No bug found.**

### What I tried
I used a caller that added the package with `stet add`, and didn't commit it.
- **A separate model,** on 4,000 random codes with words of 1 to 20 bits. It covered packing, both heads, playing, winding, bookmarks, adding notes in mid-play, and saving and loading. Half of the strips were cut or altered, and times went up to the largest Int. All 63,369 answers agreed.
- **The builder,** on 5,000 sets of counts, with many ties, zeros and counts of 2^56. No note had a longer word than a rarer one, and no code was worse than words of one size. A search for the worst counts got to 1.14 bits a note over Huffman's code.
- **Ten million notes,** in built, hand-made, added-to and reloaded codes, including tunes of only the rarest or the added notes. The slowest took 1.5 s with the heads and 1.8 s in a box. Adding a note to a code of 32,795 words took 12 ms.
- **Tunes on each side of the sizes** at which counting and packing change their method, and unknown notes in several pieces of a long tune. The first was always the one named.
- **Bad saved data:** a note listed twice, a signed word, negative and huge bit counts, and altered bookmarks. Nothing panicked.
- The README's example, the demo and slow/strict_user.sh all work.

### Gaps, for the owner to decide
None of these is counted as a bug, but each could hurt a user, and I saw each happen. The small code has the words 0 for C4:2, 11 for E4:1 and 101 for G4:3.

1. **Two copies of a code can give the same word to different notes.** Add A4:1 to the small code, and pack C4:2, A4:1, E4:1. Load the small code again, and add rest:2 instead. That code plays the strip as C4:2, rest:2, E4:1, with no error. A maker who forgets to save the larger code could do this, and the README doesn't warn of it. Should it, or should a strip know its code?
2. **Damage that spells other words plays as other notes.** In a melody of 200 notes, 613 of the 1,169 single flipped bits went unreported by both heads. The README says so. Should the package offer a checksum?
3. **A bookmark is accepted on another strip of the same size.** Take one at time 3 of C4:2, E4:1, G4:3, and it carries on in G4:3, E4:1, C4:2. Winding to 0 doesn't always mend a wrong bookmark either: with that one's time changed to 2, on its own strip, `wind(0)` and a whole play skip each voice's first strike, and finish at 5 and not 6. The README warns of wrong notes. Should `wind(0)` always start afresh?
4. **In JSON, a note whose `pitch` is misspelled loads as a rest.** `{"Pitch":60,"ticks":2}` in a code's words makes every C4:2 play as rest:2, with no error. That follows from "a rest has no `pitch`" in NOTES.md, and matters for files that are written by hand or by another program. Should it be refused?
5. **`with_note` can say that there's no room while a word is free.** Take all the 11-bit words but 11000000001, with a twelfth 0 on the word of all zeros. Adding a note fails, although `Code.from_words` accepts 11000000001 for it, and the ticket would give it that word. This is the open question in NOTES.md.

### What's called proved
README.md said that what `play` gives is proved. The claims stop at the calls of `give`, one step before the user's `on_strike`. In a scratch copy, a `give` that dropped all of the crab's strikes passed `stet prove`, and failed tests/music_box.tests. So that step is only tested. I found nothing else there that could mislead a user.

## 2027-01-07, at c4e7980
**No bug found.** I looked where the review above didn't, and didn't check again what README.md calls proved.

### What I tried
I used callers that added the package with `stet add`, and didn't commit them.
- **A strip of more than 2^32 bits,** with 300 million notes. Both heads played it exactly. A box wound to near its end, carried on from a bookmark in JSON, and wound back to 0.
- **Several callers at once:** 24 long tunes in a parallel loop and in tasks, on four cores and on one. Packing also worked in a canceled task, and after each of 29 tasks that a time limit had stopped while they counted or packed.
- **Notes that are given a count of 0,** as the README advises, up to every note there is. In a search of 26,000 sets of counts, the worst code was 1.21 bits a note over Huffman's. Ten million notes, nearly all with a count of 0, took at most 1.7 s with the heads and 1.9 s in a box, in built and in reloaded codes.
- **Adding a note to 3,100 built codes,** against a plain search by the ticket's rule. See gap 8.
- **A saved tune and bookmark,** as bytes and as JSON, cut at every length, written twice over, and with each byte changed to every value. Every cut or doubled one was refused. No change caused a panic, or gave a note that can't exist.
- **Damage met through a head's `list`, `count`, `last`, `get`, `all` and `has`.** Each reported it. No two notes are shown as the same text.
- **Other ways to use the package:** a code as a `const`, a user's `stet release`, `stet publish`, and a web page. The page builds and passes a test, but I had no browser to run it in.

### Gaps, for the owner to decide
None of these is counted as a bug. They're numbered on from the five above, which are still open.

6. **Calling `with_note` for every note of a long tune is slow,** even if the code has nearly all of them. The loop is `for note in tune { code = code.with_note(note) }`. On a melody of ten million notes, it took 18 s to bring a code from 157 words to 170. With `if not code.words.has(note)` before the call, it took 76 ms. In codes that already had all 32,895 notes, a million calls took 97 s and 207 s. Each call is far inside the ticket's second, but the README says that a known note is accepted, and not that it costs time. Should it warn of that, or should there be a call that adds a whole tune's notes?
7. **Two strips with the same bits can differ by `==`.** `Strip.from_bytes([0x40], 3)` isn't equal to `Strip.from_bytes([0x41], 3)`, although the README says that the rest of the last byte is ignored when it's read. That matters only to someone who compares or checksums strips that another program wrote. Should `from_bytes` clear those bits?
8. **The open question in NOTES.md decides the added word for many built codes.** The word was longer than the ticket's for 1,346 of 1,900 uneven sets of counts, but for only 5 of 1,200 wandering melodies. None of them was refused where the ticket would give a word. A later change of the rule would give the same added note another word, so it's best settled before makers rely on it.

`stet publish` passes, but warns that src/pack.tests and src/code.tests won't run for users, and that a program which trusts the package has to prove again the claims that it relies on.
