# Reviews

## 2027-01-06, at d364f3c
**No bug found.**

### What I tried
I used a caller that added the package with `stet add`, and didn't commit it.
- **A separate model,** on 4,000 random codes with words of 1 to 20 bits. It covered packing, both heads, playing, winding, bookmarks, adding notes in mid-play, and saving and loading. Half of the strips were cut or altered, and times went up to the largest Int. All 63,369 answers agreed.
- **The builder,** on 5,000 sets of counts, with many ties, zeros and counts of 2^56. No note had a longer word than a rarer one, and no code was worse than words of one size. A search for the worst counts got to 1.14 bits a note over Huffman's code.
- **Ten million notes,** in built, hand-made, added-to and reloaded codes, including tunes of only the rarest or the added notes. The slowest took 1.5 s with the heads and 1.8 s in a box. Adding a note to a code of 32,795 words took 12 ms.
- **Tunes on each side of the sizes** at which counting and packing change their method, and unknown notes in several pieces of a long tune. The first was always the one named.
- **Bad saved data:** a note listed twice, a signed word, negative and huge bit counts, and altered bookmarks. Nothing panicked.
- The README's example, the demo and slow/strict_user.sh all work.

### Gaps, for the owner to decide
None of these is counted as a bug, but each could hurt a user, and I saw each happen. The small code has the words 0 for C4:2, 11 for E4:1 and 101 for G4:3.

1. **Two copies of a code can give the same word to different notes.** Add A4:1 to the small code, and pack C4:2, A4:1, E4:1. Load the small code again, and add rest:2 instead. That code plays the strip as C4:2, rest:2, E4:1, with no error. A maker who forgets to save the larger code could do this, and the README doesn't warn of it. Should it, or should a strip know its code?
2. **Damage that spells other words plays as other notes.** In a melody of 200 notes, 613 of the 1,169 single flipped bits went unreported by both heads. The README says so. Should the package offer a checksum?
3. **A bookmark is accepted on another strip of the same size.** Take one at time 3 of C4:2, E4:1, G4:3, and it carries on in G4:3, E4:1, C4:2. Winding to 0 doesn't always mend a wrong bookmark either: with that one's time changed to 2, on its own strip, `wind(0)` and a whole play skip each voice's first strike, and finish at 5 and not 6. The README warns of wrong notes. Should `wind(0)` always start afresh?
4. **In JSON, a note whose `pitch` is misspelled loads as a rest.** `{"Pitch":60,"ticks":2}` in a code's words makes every C4:2 play as rest:2, with no error. That follows from "a rest has no `pitch`" in NOTES.md, and matters for files that are written by hand or by another program. Should it be refused?
5. **`with_note` can say that there's no room while a word is free.** Take all the 11-bit words but 11000000001, with a twelfth 0 on the word of all zeros. Adding a note fails, although `Code.from_words` accepts 11000000001 for it, and the ticket would give it that word. This is the open question in NOTES.md.

### What's called proved
README.md said that what `play` gives is proved. The claims stop at the calls of `give`, one step before the user's `on_strike`. In a scratch copy, a `give` that dropped all of the crab's strikes passed `stet prove`, and failed tests/music_box.tests. So that step is only tested. I found nothing else there that could mislead a user.
