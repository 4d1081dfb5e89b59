# Notes

## Rules that must always hold
1. A motion or a correction that's ruled out of order changes nothing.
2. Postponed business comes back, with its pending amendments as they were.
3. Each vote is on the exact wording then before the chamber.
4. A defeated amendment leaves the wording untouched, and a carried one changes only the words that
   it names. An ordinal counts the words that the chamber hears, as README.md sets out.
5. No motion interrupts a question that it doesn't outrank.
6. Nothing is carried without the votes that the standing orders ask for.
7. Every ruling names the standing order that supports it.
8. The first vote after a refused motion names the motion that it's on.
9. No motion gets past a closure that bars it, whether it applies to a question or is business of
   its own. An amendment whose vote is reopened isn't moved again, so a closure on its subject
   doesn't keep it out.
10. A vote stands until a motion to reconsider it is carried. Reopening it restores the motion and
    its subject to their exact words when it was put, and changes no other business. It never undoes
    a correction, unless that only put back the reopened amendment's own words. Then it's the
    amendment that is undone.
11. No motion gets past a `not renewable` that bars it. No `not renewable` motion is moved in, or
    corrected into, the words of another that awaits a decision.
12. Only its mover can correct a motion, and the minutes show every correction.

## Other rules

### Reading the files
- What can't have happened is a mistake in the record, and no minutes are printed: an absent member
  acting, more votes than members, more members than seats, a vote or a speech with nothing pending,
  or a sitting that opens before the last has closed or is dated before it.
- A vote that lacks its `on` is a mistake even if it would have decided nothing. The message gives
  the pending motion's number, if there is one, and the latest refused motion's line and reason.
- The message for an unknown act in the record only offers `corrects` if the orders allow any.
- Capitals are paired with small letters as Unicode does by default, so "İ" isn't the capital of
  "i". A name that's all in capitals also stands for any that's written so: "WEISS" can't join
  "Weiß", though "Weiss" can.
- In both files, every kind of space is read as a plain one, an accent is the same however it was
  typed, and soft hyphens and zero-width spaces are dropped.
- A blank in a question is three or more underscores.

### Motions
- Closure is checked straight after quorum and rank, and its ruling names the closed question
  nearest the top. A repeat, and the six grounds for refusing a motion to reconsider, are checked
  just before the seconder, so `reconsider "?"` is refused because it has no words.
- Only one ground comes after the seconder: an amendment is refused if it would leave a `substitute`
  beneath it with nothing to put in. A mark is enough, as it is when the `substitute` is moved.
- Punctuation and symbols alone aren't words, so a motion that has nothing else is out of order.
- An amendment is out of order if it would change nothing that's printed, would make an amendment
  beneath it change nothing, would leave a motion with no words, or would leave a postponement
  without a later date.
- An amendment can't be moved past another that's pending above its subject, whatever their ranks.
- An amendment to an amendment acts on the words that the first would insert. To spare words from a
  plain `strike`, `add` them to it.
- A closure stays with its question, even through a postponement or an adjournment, until that's
  decided.

### Votes
- Nothing is carried with no vote for it, and 0 to 0 isn't a tie. `without objection` counts
  everyone present as for. Abstentions count only toward a threshold of those present or of the
  seats.
- A tie that needs a casting vote, or a casting vote that isn't due, leaves the question undecided.
  That ruling cites the order that gives or denies the casting vote. If there's none, or the motion
  takes other than a simple majority, it cites the threshold's.
- The casting vote is extra to the members' votes. List the chair as present if she counts toward
  the quorum.

### Business that waits
- Only a `resolve` motion can be set aside. Business is only taken up when nothing is pending, and a
  motion to take it up can't be amended.
- Postponed business returns at the first sitting on or after its date, once there's a quorum and
  nothing is pending. If several items are due, the one that was set aside first returns first.
- When a sitting closes, business other than `resolve` motions, such as a motion to recess, lapses.
  The next sitting begins with what's left. The lines of the minutes on unfinished and lapsed
  business aren't rulings, and cite no order.

### Quoted words
- Case and punctuation count. Spacing only counts beside a straight quotation mark or a ’, where it
  shows whether that opens or closes.
- Stops, commas, brackets and quotation marks at either end of a word can be struck by themselves.
  So can an ellipsis, or a dash (— or – or --), which also parts the words on either side of it. The
  point in ".5" is part of the number.
- A run of more than three full stops is taken three at a time, so "...." is an ellipsis and a stop.
  Quoting "..." finds neither "…" nor ". . .", and they differ in judging repeats too.
- A ' or ’ after a final s is part of its word, unless a single quotation is open. Then it's taken
  to close that, even in ‘the members’ boats’. A ’ before a word, as in ’98, opens no quotation,
  unless that very word has one after it too.
- If "£___" is filled with "500", the chamber hears one word, "£500". An ordinal counts it as that,
  and can't name it, since it isn't wholly in the blank. `strike "500"` still can.

### Spacing of new words
- A straight quotation mark that's inserted by itself has a space on each side, since it could open
  or close. At the start of a phrase and before other closing marks, as in `".`, it closes. At the
  end and after other opening marks, as in `("`, it opens.
- A straight quotation mark that's struck and put back at the same end keeps the spacing that it
  had, unless the new words show that it faces the other way, as when `named "` gives way to
  `named "Gull"`.
- A dash at either end of inserted words is spaced on the outside as it is on the inside.

### Repeats and reconsideration
- `resolve` motions are compared by their whole questions, and not just their blanks. The earlier
  one needn't be `not renewable` itself.
- If the latest vote that a motion repeats is annulled, an earlier one that stands still bars it.
- "Motions now in order" leaves out a `resolve` motion that has no blank while it would be a repeat.
- Once an amendment that only changes ' to ’ is decided, a `not renewable` bars others that only do
  that, since all those wordings count as one.
- A motion that's reopened isn't checked as a repeat, and nor is the wording that it restores.
- A subject that was amended and then amended back reads as the earlier vote left it. One in which '
  has become ’ doesn't.
- A motion to reconsider that's decided bars every kind of motion to reconsider that number, even
  after a new vote on it.

### Corrections
- A correction that's refused as a repeat cites the order with `not renewable`. README.md's third to
  seventh reasons cite the one with `mover may correct`.
- A correction to a motion with no blank changes nothing, and is refused.
- A pending amendment loses its place if the words that it quotes would pick out no one place, or
  another appearance. If a correction strikes those words and puts them back, they have to be as
  many words from the start, or from the end, as they were. An amendment that's only left with
  nothing to change stays pending.
- A pending `add` or `substitute` acts on the words as they've been corrected.
- A correction isn't an amendment, so a `not renewable` on amendments doesn't bar it. But while it
  stands, an earlier amendment to the motion can't be reconsidered: the motion "has been amended
  since".
- A motion to reconsider an amendment to an amendment doesn't hold up a correction, since it can't
  bring back the corrected motion's words.
