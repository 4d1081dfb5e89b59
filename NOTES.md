# Notes

## Open questions about the spec
- Which procedures does the chamber have? The brief names none but amendment and postponement, so
  the language offers a fixed set of effects, and the clerk builds her motions from those.

## Rules that must always hold
1. A motion that's ruled out of order changes nothing.
2. Postponed business comes back, with its pending amendments as they were.
3. Each vote is on the exact wording then before the chamber.
4. A defeated amendment leaves the wording untouched, and a carried one changes only the words that
   it names.
5. No motion interrupts a question that it doesn't outrank.
6. Nothing is carried without the votes that the standing orders ask for.
7. Every ruling names the standing order that supports it.
