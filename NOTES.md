# Notes

## Open questions about the spec
None.

## Rules that must always hold
1. The forward head plays exactly the notes that I wrote, and the backward head plays the same notes in reverse, even when the strip ends partway through a byte.
2. No codeword begins or ends another.
3. A head never reads beyond the strip. Whatever lies in the rest of the last byte makes no difference.
4. Bits that form no codeword are reported as an error. They never come out as a note, or as the end of the tune, and never crash the box.
5. A note never has a longer codeword than a rarer note has.
6. A head decodes in place, and keeps little more than its position, so a tune of ten million notes packs and plays both ways in seconds.

## Other rules
- A code depends only on the counts, and not on their order. Among notes with equal counts, the lower pitch and then the shorter note comes first in line for a word, and rests come last.
- A built code never packs its tune into more bits than words of one size would.
- A code for a single note gives it the one-bit word 0. An empty tune has an empty code and an empty strip.
