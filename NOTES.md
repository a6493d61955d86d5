# Notes

## Open questions about the spec
- **Should a strip have a checksum?** It has none, since the spec only asks for an error where bits form no codeword. In a melody of 200 notes, 499 of the 1,041 possible single flipped bits played as another tune, with no error. A checksum would catch that, but would change what's saved.
- **Should `at` refuse a position that's inside a word?** It trusts the position, so a wrong one can play notes that weren't written before the head fails. Checking would mean reading from an end of the strip on every call.
- **Should `at` fail, and not panic, for a position beyond the strip?** It's taken as a caller's mistake. But a box that saves its position, and then loads a shorter tune, has to check that itself.
- **Is about a bit a note over Huffman's code close enough?** The worst that a search found was 1.07 bits. Common notes can also get the same size of word as rare ones, as when 1,020 common notes and 827 very rare ones all get 11 bits.
- **Should `Code.from_counts` expect a long tune, whatever its counts?** It takes them as real, which keeps a short tune's code small. Given percentages, a long tune can play about six times slower.

## Rules that must always hold
1. The forward head plays exactly the notes that I wrote, and the backward head plays the same notes in reverse, even when the strip ends partway through a byte.
2. No codeword begins or ends another.
3. A head never reads beyond the strip. Whatever lies in the rest of the last byte makes no difference.
4. Bits that form no codeword are reported as an error. They never come out as a note, or as the end of the tune, and never crash the box.
5. A note never has a longer codeword than a rarer note has.
6. A head decodes in place, and keeps little more than its position, so a tune of ten million notes packs and plays both ways in seconds.

## Other rules
- A code depends only on the counts, and not on their order. Among notes with equal counts, the lower pitch and then the shorter note comes first in line for a word, and rests come last.
- A built code never packs its tune into more bits than words of one size would.
- A code for a single note gives it the one-bit word 0. An empty tune has an empty code and an empty strip.
- When a code's words are saved, each word is written as its binary digits, and each note as its `pitch` and `ticks`. In JSON, a rest has no `pitch`.
