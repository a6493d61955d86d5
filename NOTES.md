# Notes

## Rules that must always hold
1. The forward head plays exactly the notes that I wrote, and the backward head plays the same notes in reverse, even when the strip ends partway through a byte.
2. No codeword begins or ends another.
3. A head never reads beyond the strip. Nothing that I can see of a strip depends on what was in the rest of its last byte.
4. Bits that form no codeword are reported as an error. They never come out as a note, or as the end of the tune, and never crash the box. A box never goes past the first time at which either voice meets such bits, but it can always reach that time, and be wound back or bookmarked there.
5. A note never has a longer codeword than a rarer note has. A note that's added to a code is its rarest, so its word is never shorter than an old one, and a code with only shorter words free has no room.
6. However I cut up the playing of a whole tune, each voice strikes every note exactly once, at its time. In a tune of length L, the crab sounds at time t the note that the lead sounds at L − 1 − t.
7. What a box sounds and strikes depends only on its tune and its time, whether it was played there, wound there or made from a bookmark. Even after a wrong bookmark, a box that's wound to 0 acts just like a new one.
8. A bookmark from a strip with another bit count is refused, and no bookmark causes a panic, a hang or a read outside the strip.
9. Adding a note never changes another note's word, so every old strip plays the same notes, by either head or in a box, and its bookmarks still work. A code that I go on using stays as it was, also when adding fails.
10. A tune of ten million notes packs, and plays both ways, in seconds. Heads and boxes decode in place, and keep little more than their positions, however long they play. Making a box is instant, and playing and winding take time in proportion to the notes passed.
11. Adding a note takes under a second, and the new code plays old strips about as fast as the old one did. If I keep only the result, adding a note that the code has costs about as much as asking for it, whatever the code's size.
12. A program that must not panic can make every call.

## Other rules
- A code depends only on the counts, and not on their order. Among notes with equal counts, the lower pitch and then the shorter note comes first in line for a word, and rests come last.
- A code lists its words in the order that they were given, or commonest first if it was built, and then those of added notes.
- `Codeword.parse` returns none for anything but 1 to 20 binary digits.
- A code for a single note gives it the one-bit word 0. An empty tune has an empty code and an empty strip.
- When a code's words are saved, in any format, each word is written as its binary digits, and each note as its `pitch` and `ticks`.
- Where one voice meets damage, the other's note at that same time isn't struck either. A `Damage`'s position is the bit at which the stuck voice's head would fail.
- If a box that came from a wrong bookmark can't read its way back when it's wound, it starts again from time 0 and winds forward.
