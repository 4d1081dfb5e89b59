# Reviews

## 2027-01-09, at 9967109

### What was tried
All of it was on the built program, under examples/skerry.orders with `not renewable`, a motion to
reconsider and `mover may correct` added, except where the orders were drawn.

- About 50 amendments to oddly punctuated text, names that look alike, the largest counts and
  ordinals, and the years 0000 and 9999.
- Corrections together with closure, pending amendments, repeats and reconsideration.
- 2,000 drawn records of 150 attempted events, each under its own drawn orders. None panicked, no
  refusal changed what `next` shows, and each amendment gave the wording that was forecast.
- Empty, linked and piped files, Windows line ends, the program's own output as a record, and a full
  or closed output.
- 20,000 motions tabled and taken up, 30,000 sittings, amendments 1,000 deep, and 1,000 amendments
  to a motion of 21,000 words. Each took under 4 s. 300 carried amendments to that motion took 1 GB.

Nothing was found wrong in precedence, thresholds or the return of postponed business.

### Bugs
In each, a carried amendment changes the wrong word, with no warning and exit code 0.

**1. A word that follows three full stops isn't counted.** Under examples/skerry.orders:

    sitting 2027-01-09, present Ada, Ben, Cy, Di, Ed
    Ada moves main "That the sign read “...the sea provides”, and the Board mend the quay.",
      seconded by Ben
    Cy moves amend, strike 3rd "the", insert "a", seconded by Di
    vote without objection
    vote without objection

- Right: "…and a Board mend the quay.", which is what it gives if the ellipsis is typed as one
  character. No space is missing, so this isn't README.md's "quay,the". NOTES.md says that stops at
  either end of a word can be struck by themselves, and rule 4 that only the named words change.
- Seen: "…and the Board mend a quay." is adopted. A correction lands there too. `strike "..."` is
  refused, as not being in the motion.

**2. After a word that begins with an apostrophe, a possessive is cut in two.** In the same record,
move "That the class of '98 have the members' room, and that members pay and members vote.", and
amend it by `strike 2nd "members", insert "staff"`.

- Right: "…members pay and staff vote.", as it gives with "1998". NOTES.md says that a ' after a
  final s is part of its word unless a single quotation is open, and none is.
- Seen: "…staff pay and members vote." And on "That the class of '98 have the members' room.",
  `strike "members", insert "staff"` gives "the staff' room", where it should be refused.

**3. A word in some kinds of quotation mark isn't counted.** Move "That the „Skerry“ be sold, the
Skerry pier be mended and the Skerry light be lit.", and amend it by
`strike 2nd "Skerry", insert "North"`.

- Right: "the North pier", as it gives with “Skerry”. NOTES.md says that quotation marks at either
  end of a word can be struck by themselves.
- Seen: "the North light". »Skerry« and the mistyped “Skerry“ aren't counted either.

### For the owner to decide
Each of these was seen. README.md or NOTES.md allows it, but it could hurt.

1. A mover can undo a carried amendment alone. £500 is amended to £700 and debate is closed. Ada
   corrects "£700" to "£500", and that's adopted. Any correction also stops an earlier amendment
   from being reconsidered, as "motion 1 has been amended since".
2. A correction can be lost. If Ada mends "harbuor" while a motion to reconsider an amendment is
   pending, and that's carried, "harbuor" is adopted. The minutes read the motion out again, but
   don't say that the correction was undone.
3. A resolution can be adopted with no words. Motion 1 is "a b", and 2 would strike "a" and insert
   "c". Motion 3, to strike "c", is lost. Ada corrects 1 by striking "b". Then 3 is reconsidered,
   and 3, 2 and 1 are carried. `resolutions` prints an empty line for it.
4. A vote needn't say `on` after a tie that was left undecided. If the clerk takes 3 to 3 as
   defeating an amendment, the `vote 5 for, 1 against` that she means for the main motion carries
   the amendment. Likewise, a vote after a refused correction adopts the uncorrected words.
5. One member can make up the quorum twice. `O'Neil` can arrive beside `O’Neil`, and `Di` beside the
   `Di.` of a list that ends in a full stop. `Ada` can be listed beside an `Ada` that has an
   invisible joiner, U+200D, in it.
6. A motion that's `not renewable` can be lost, moved again with "£501" for "£500", amended back and
   adopted on the same day.
7. A closed motion can still get new words. Reopen an amendment to it and amend that: £500, amended
   to £700 before the closure, was adopted as £9000.
8. Reopening an amendment can undo a later one whose vote stands, if the later one brought the
   motion back to the words that the first had left.
9. A minus sign that's typed as a dash joins the word before it. `strike "500", insert "–200"` gives
   "That the balance be–200."

## 2027-01-09, second review, at ca884d8

The code hasn't changed since the review above, so its three bugs stand.

### What was tried
All of it was on the built program, under examples/skerry.orders. Where a case needed them,
`not renewable`, a motion to reconsider, `mover may correct` and a `resolve` motion with words
around its blank were added.

- Amendments to questions that have fixed words around a blank, and to text with brackets inside a
  word, abbreviations, mixed apostrophes and other kinds of space.
- The files' own marks as content: backslashes, `#`, underscores and commas in names. Other ways to
  write a date or a motion's number.
- The same motion, vote or record twice, a postponement that outlives its date, and the two files
  swapped, in UTF-16, or given as a folder or a closed input.
- 20,000 runs with one of the example's files cut short, or its lines or words dropped, doubled or
  swapped. Each ended with exit code 0 or 1.
- 600 drawn records, with 73,000 events in all, to compare the commands with each other.
  `resolutions` and `--latest` agreed with the full minutes, "Motions now in order" agreed with what
  was then admitted, and the orders quoted were just those cited.
- A word of 2 MB, a quotation of 200,000 lines, a quoted phrase of 10,000 like words, and 100,000
  refusals with no vote among them. Each took under 1 s.

### Bugs
Each gives wrong words with no warning and exit code 0. All are under examples/skerry.orders.

**1. `2nd` skips the question's fixed words, so the amendment that's put isn't the one that's
made.**

    sitting 2027-01-09, present Ada, Ben, Cy, Di, Ed
    Ada moves main "That the quay be mended.", seconded by Ben
    Cy moves refer "the clerk and the treasurer", seconded by Di
    Di moves amend, strike 2nd "the", insert "a deputy", seconded by Ed
    vote without objection

Motion 2 is read out as "That the business be referred to the clerk and the treasurer.", and the
chamber votes "That motion 2 be amended by striking the 2nd “the” and inserting “a deputy”."

- Right: "…to a deputy clerk and the treasurer.", as it gives when that sentence is a main motion.
  Rules 3 and 4 say that a vote is on the exact wording, and changes only the words that it names.
  README.md says that only the blank can be changed, but not that only the blank is counted, and
  the minutes don't show where it begins. If that count is wanted, the question put has to say so.
- Seen: "…to the clerk and a deputy treasurer." `3rd "the"` is refused.

**2. An amendment can cut "4(b)" in two.** Move "That under order 4(b) the fee (if any) be paid."

- Right: README.md gives "4(b)" as one word, and says that an amendment can't quote part of one. So
  `strike "4(b"` is refused, and `insert "remains" before 1st ")"` gives "(if any remains)".
  NOTES.md lets a bracket at the end of a word be struck by itself, so the two need to agree.
- Seen: the second gives "order 4(b remains) the fee (if any)", and without `1st` it's refused,
  since ")" appears "2 times". On "That under order 4(b) the fee be paid.", the first gives "That
  under order) the fee be paid." "member(s)" is cut in the same way.

**3. One of two backslashes is dropped.** Move and carry
`"That the minutes be kept in \\harbour\minutes."`

- Right: the words as typed. The only escape in README.md or NOTES.md is `\"`, and a single
  backslash is kept. A test shows that `\\` is meant as an escape, but the clerk isn't told.
- Seen: the resolution is "That the minutes be kept in \harbour\minutes."

### For the owner to decide
Each of these was seen. The documents allow it or don't say, but it could hurt.

1. A question can be decided twice in a day, despite `not renewable`. Table "That £500 be paid.",
   move it again and vote, and then take up the first. If both are carried, `resolutions` lists the
   payment twice. If the second is lost, the first is still adopted, with no reconsideration.
2. `add` and `substitute` are put as if they acted on the whole question. Under "That the Assembly
   pay ___ from the reserve.", "adding “by May” at the end" gives "pay £500 by May from the
   reserve." Substituting a sentence gives "That the Assembly pay That the Assembly pay £700…".
3. A postponement can be carried after its date. One until 2027-01-16 stands over to 2027-02-06.
   It's put and minuted as postponing the business, which returns at once.
4. ' and ’ are different letters, though pasted and typed text mix them. In "the Board’s boat, the
   Board's quay and the Board's pier", `2nd "Board's"` hits the pier's. A lost motion with "Board’s"
   can be adopted the same day with "Board's", despite `not renewable`.
5. An amount that's grouped with a no-break space is two words. On "£5 000",
   `strike "£5", insert "£700"` gives "£700 000". With "£5,000" it's refused.
6. A name in curly quotation marks is two members if it has a comma. `present “Orr, Ada”, Ben, Cy,
   Di` makes a quorum of five, and the minutes print what looks like four names.
7. Words can be lost or gained where a line is misread. `Ada corrects 1, strike "harbuor",` at the
   end of a file that's cut short just strikes the word. `insert "berth "#3" and its steps"` in a
   correction inserts only "berth". An indented `# note` among a quotation's lines is adopted as
   part of the motion.
8. README.md's `insert "b" before "."` can break an abbreviation: "at 9 a.m." becomes "at 9 a.m on
   Monday." And `insert "'s" after "Board"` gives "Board 's".
9. A blank needn't be filled. "That ___ be paid." is adopted, and so is a motion that's only "___".
