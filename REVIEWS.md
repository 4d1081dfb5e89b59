# Reviews

## 2027-01-09, at 9967109

### What was tried
All of it was on the built program, under examples/skerry.orders with `not renewable`, a motion to
reconsider and `mover may correct` added, except where the orders were drawn.

- About 50 amendments to oddly punctuated text, names that look alike, the largest counts and
  ordinals, and the years 0000 and 9999.
- Corrections together with closure, pending amendments, repeats and reconsideration.
- 2,000 drawn records of 150 attempted events, each under its own drawn orders. None panicked, no
  refusal changed what `next` shows, and each amendment gave the wording that was forecast.
- Empty, linked and piped files, Windows line ends, the program's own output as a record, and a full
  or closed output.
- 20,000 motions tabled and taken up, 30,000 sittings, amendments 1,000 deep, and 1,000 amendments
  to a motion of 21,000 words. Each took under 4 s. 300 carried amendments to that motion took 1 GB.

Nothing was found wrong in precedence, thresholds or the return of postponed business.

### Bugs
In each, a carried amendment changes the wrong word, with no warning and exit code 0.

**1. A word that follows three full stops isn't counted.** Under examples/skerry.orders:

    sitting 2027-01-09, present Ada, Ben, Cy, Di, Ed
    Ada moves main "That the sign read “...the sea provides”, and the Board mend the quay.",
      seconded by Ben
    Cy moves amend, strike 3rd "the", insert "a", seconded by Di
    vote without objection
    vote without objection

- Right: "…and a Board mend the quay.", which is what it gives if the ellipsis is typed as one
  character. No space is missing, so this isn't README.md's "quay,the". NOTES.md says that stops at
  either end of a word can be struck by themselves, and rule 4 that only the named words change.
- Seen: "…and the Board mend a quay." is adopted. A correction lands there too. `strike "..."` is
  refused, as not being in the motion.

**2. After a word that begins with an apostrophe, a possessive is cut in two.** In the same record,
move "That the class of '98 have the members' room, and that members pay and members vote.", and
amend it by `strike 2nd "members", insert "staff"`.

- Right: "…members pay and staff vote.", as it gives with "1998". NOTES.md says that a ' after a
  final s is part of its word unless a single quotation is open, and none is.
- Seen: "…staff pay and members vote." And on "That the class of '98 have the members' room.",
  `strike "members", insert "staff"` gives "the staff' room", where it should be refused.

**3. A word in some kinds of quotation mark isn't counted.** Move "That the „Skerry“ be sold, the
Skerry pier be mended and the Skerry light be lit.", and amend it by
`strike 2nd "Skerry", insert "North"`.

- Right: "the North pier", as it gives with “Skerry”. NOTES.md says that quotation marks at either
  end of a word can be struck by themselves.
- Seen: "the North light". »Skerry« and the mistyped “Skerry“ aren't counted either.

### For the owner to decide
Each of these was seen. README.md or NOTES.md allows it, but it could hurt.

1. A mover can undo a carried amendment alone. £500 is amended to £700 and debate is closed. Ada
   corrects "£700" to "£500", and that's adopted. Any correction also stops an earlier amendment
   from being reconsidered, as "motion 1 has been amended since".
2. A correction can be lost. If Ada mends "harbuor" while a motion to reconsider an amendment is
   pending, and that's carried, "harbuor" is adopted. The minutes read the motion out again, but
   don't say that the correction was undone.
3. A resolution can be adopted with no words. Motion 1 is "a b", and 2 would strike "a" and insert
   "c". Motion 3, to strike "c", is lost. Ada corrects 1 by striking "b". Then 3 is reconsidered,
   and 3, 2 and 1 are carried. `resolutions` prints an empty line for it.
4. A vote needn't say `on` after a tie that was left undecided. If the clerk takes 3 to 3 as
   defeating an amendment, the `vote 5 for, 1 against` that she means for the main motion carries
   the amendment. Likewise, a vote after a refused correction adopts the uncorrected words.
5. One member can make up the quorum twice. `O'Neil` can arrive beside `O’Neil`, and `Di` beside the
   `Di.` of a list that ends in a full stop. `Ada` can be listed beside an `Ada` that has an
   invisible joiner, U+200D, in it.
6. A motion that's `not renewable` can be lost, moved again with "£501" for "£500", amended back and
   adopted on the same day.
7. A closed motion can still get new words. Reopen an amendment to it and amend that: £500, amended
   to £700 before the closure, was adopted as £9000.
8. Reopening an amendment can undo a later one whose vote stands, if the later one brought the
   motion back to the words that the first had left.
9. A minus sign that's typed as a dash joins the word before it. `strike "500", insert "–200"` gives
   "That the balance be–200."
