# Notes

## Open questions about the spec
- **Should a known note also be cheap to add when the caller keeps the old code in case of `NoRoom`?** I read "keep only the result" as leaving that out. Such a caller, as in `code = code.with_note(note) catch _ { continue }` or with the code in an `edit` parameter, still pays for a copy on each call, and the README says to ask first. Sharing a code's tables would mend that, but a code could then no longer be a `const`. A new call that edits the code in place would mend it too.

## Rules that must always hold
1. The forward head plays exactly the notes that I wrote, and the backward head plays the same notes in reverse, even when the strip ends partway through a byte.
2. No codeword begins or ends another.
3. A head never reads beyond the strip. Nothing that I can see of a strip depends on what was in the rest of its last byte.
4. Bits that form no codeword are reported as an error. They never come out as a note, or as the end of the tune, and never crash the box.
5. A note never has a longer codeword than a rarer note has. A note that's added to a code is its rarest, so its word is never shorter than an old one, and a code with only shorter words free has no room.
6. A head decodes in place, and keeps little more than its position, so a tune of ten million notes packs and plays both ways in seconds.
7. What a box sounds and strikes depends only on its tune and its time, however it got there.
8. However I cut up the playing of a whole tune, each voice strikes every note exactly once, at its time.
9. In a tune of length L, the crab sounds at time t the note that the lead sounds at L − 1 − t.
10. A box never goes past the first time at which either voice's next note forms no codeword. It can always reach that time, and be wound back or bookmarked there.
11. A box made from a bookmark acts just like the one that gave it. A bookmark from a strip with another bit count is refused, and no bookmark causes a panic, a hang or a read outside the strip.
12. A box's memory doesn't grow with the tune or with the ticks played, and making one is instant. Playing and winding take time in proportion to the notes passed, so ten million notes play through in seconds.
13. A program that must not panic can make every call.
14. Every strip that was packed in a code plays the same notes once a note has been added, by either head or in a box, and its bookmarks still work.
15. Adding a note never changes another note's word.
16. Adding a note takes under a second, and the new code plays old strips about as fast as the old one did.
17. Any box that's wound to 0 acts just like a new box on the same code and strip, whatever bookmark it came from.
18. Everything that was saved before still loads, and plays the same.
19. If I keep only the result, adding a note that the code has costs about as much as asking for it, whatever the code's size. A code that I go on using stays as it was, also when adding fails.

## Other rules
- A code depends only on the counts, and not on their order. Among notes with equal counts, the lower pitch and then the shorter note comes first in line for a word, and rests come last.
- A built code never packs its tune into more bits than words of one size would.
- A code for a single note gives it the one-bit word 0. An empty tune has an empty code and an empty strip.
- When a code's words are saved, each word is written as its binary digits, and each note as its `pitch` and `ticks`. In JSON, a rest has no `pitch`.
- Where one voice meets damage, the other's note at that same time isn't struck either.
- If a box that came from a wrong bookmark can't read its way back when it's wound, it starts again from time 0 and winds forward.
