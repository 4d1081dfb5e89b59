# Motions on the Table

`motions` is a command for the clerk of a small legislature. It tells her what happens next in a
sitting, and drafts the minutes. She writes the chamber's standing orders in one file, and adds a
line to a record for each event. The program rules on each event, applies the amendments that are
carried, and names the standing order behind each ruling.

## A first example

Build the program with `stet build`, which writes it to tmp/main. Then run this from the project's
top. Ada moves a payment, Cy moves to raise it, and the chamber votes on Cy's amendment.

```sh
tmp/main next examples/skerry.orders - <<'END'
sitting 2027-01-09, present Ada, Ben, Cy, Di, Ed
Ada moves main "That £500 be paid for the quay.", seconded by Ben
Cy moves amend, strike "£500", insert "£700", seconded by Di
vote 3 for, 2 against
END
```

It prints the result of the vote, and what the chair has to put next:

```text
The question was put on motion 2 (amendment):
      That motion 1 be amended by striking “£500” and inserting “£700”.
  Carried: 3 for, 2 against. It needed more than 1/2 of the votes cast.
  [Order 3]
  Motion 1 now reads:
      That £700 be paid for the quay.

The question now pending
========================
Motion 1 (main motion), moved by Ada:
      That £700 be paid for the quay.
  It needs more than 1/2 of the votes cast. [Order 3]
  It's open to debate.
  If it's carried, the floor will be clear.
  If it's lost, the floor will be clear.

Motions now in order: amend, refer, postpone, close, drop, table, withdraw,
privilege, recess, adjourn.

Standing orders cited
=====================
Order 3: Voting
  Unless these orders ask for more, a question is decided by a majority of the
  votes cast.
```

## Commands

    tmp/main minutes examples/skerry.orders examples/quay.record
    tmp/main next examples/skerry.orders examples/quay.record
    tmp/main resolutions examples/skerry.orders examples/quay.record
    tmp/main check examples/skerry.orders

- `minutes` prints the draft minutes of the whole record and the question now pending, as in
  [examples/quay.minutes](examples/quay.minutes). With `--latest`, it leaves out earlier sittings.
- `next` is for use during a sitting. It prints the last event with any ruling on it, the pending
  question, what follows if that's carried or lost, and which motions are in order.
- `resolutions` lists the resolutions whose votes stand, in the order of those votes.
- `check` checks the orders, and prints their table of precedence.

The record may be `-`, for standard input. Nothing is saved, so keep every sitting in one record.
The exit code is 0 even if something was out of order. It's 1 for a mistake in a file, which is
reported with its line, 2 for a bad command line or an unreadable file, and 3 if output was lost.

## What you can rely on

It's proved that an event which is out of order changes nothing, and that postponed business comes
back with its amendments intact. It's proved that each vote is on the exact wording then pending,
and that a defeated amendment leaves that wording alone.

Reading the two files, finding the words that an amendment quotes and printing the minutes are only
tested. So check the new wording when it's read out. [Limits](#limits) lists what's known to
surprise, and [What's proved, and what's tested](#whats-proved-and-whats-tested) has the details.

## Standing orders

Every rule stands under a numbered order, which is the one that rulings cite.
[examples/skerry.orders](examples/skerry.orders) has the usual motions, but no orders on repeats,
reconsideration or corrections. This is a smaller set:

    chamber "Harbour Board"

    order 1 "Voting"
      says "Three of the five members are a quorum, and a majority decides."
      seats 5
      quorum 3
      every motion
        needs a seconder
        carried by more than 1/2 of the votes cast

    order 2 "Motions and amendments"
      motion main
        effect resolve
        rank 1
      motion amend
        called "amendment"
        effect amend
        rank 2
        applies to main, amend

    order 3 "Postponement"
      motion postpone
        question "That the matter be postponed until ___."
        effect postpone to a date
        rank 3
        applies to main

`says` gives the text that's quoted when the order is cited. `motion NAME` begins the clauses about
a motion. It may list several names, and later orders may come back to the same motion. Each motion
needs an effect, a rank and a threshold.

| Clause | Meaning |
|-|-|
| `effect …` | What it does when it's carried. See below. |
| `rank 3` | It may only interrupt questions of a lower rank. |
| `applies to main, amend` | It's moved on the latest such question in the current business, and only has to outrank those above that. Without this it's business of its own, and has to outrank all that's pending. |
| `question "… ___ …"` | The question that the chair puts. The mover fills the blank, and amendments change only that part. A `resolve` motion is all blank by default, and an amendment words its own. |
| `called "amendment"` | Its name in the minutes. |
| `up to degree 2` | How deep amendments may be stacked. Without it there's no limit. |
| `not renewable for 180 days` | A `resolve` or `amend` motion can't repeat one that was decided fewer than that many days before. It takes 1 or more. |
| `within 30 days` | How old a vote a motion to reconsider can reopen. It takes 0 or more. Without it there's no limit. |
| `mover may correct` | The mover of a `resolve` motion may correct its words, with no seconder or vote. |

The rest may also go under `every motion`, and then a motion's own clause overrides them.

| Clause | Its opposite, which is the default |
|-|-|
| `carried by more than 1/2 of the votes cast`. It may be `at least`, any fraction, and of `those present` or `the seats`. | |
| `needs a seconder` | `needs no seconder` |
| `needs no quorum` | `needs a quorum` |
| `not debatable` | `debatable` |
| `ties go to the chair` | `no casting vote` |
| `barred by closure` | `survives closure` |

Ties only go to the chair on a motion that takes more than 1/2 of the votes cast. Under a named
motion with any other threshold, that clause is a mistake. Under `every motion`, it passes over
such motions.

A motion that's `barred by closure` can't be moved while debate is closed on the question that it
applies to, or on one above that. If it's business of its own, such as a recess, a closure on any
question that's pending or waiting beneath bars it. Business that's set aside doesn't count.

| Effect | When it's carried |
|-|-|
| `resolve` | Its words become a resolution. |
| `amend` | It changes the words of the question that it applies to. |
| `postpone to a date`, `postpone to the next sitting` | The business is set aside with all that's pending on it, and returns by itself. |
| `set aside` | The same, but it waits to be taken up, as from the table or a committee. |
| `take up from table, refer` | Business that one of those motions set aside returns. The blank is its number. |
| `reconsider main, amend` | The vote on one of those `resolve` or `amend` motions is annulled, and it's the pending question again. The blank is its number. |
| `close debate` | Debate ends on the question that it applies to, and on those above it. |
| `drop` | Those questions go without a decision, as when one is withdrawn. |
| `adjourn` | The sitting closes. |
| `none` | It's only minuted, as for a recess. |

## The record

The record has one line for each event, in the order that they happened:

    sitting 2027-01-09, present Ada, Ben, "Cy Orr"
    Di arrives
    Ada moves main "That £500 be paid for the quay and the pier.", seconded by Ben
    Ben speaks
    Di moves amend, strike "£500", insert "£700 a year", seconded by "Cy Orr"
    Ben moves amend, strike "year", insert "month", seconded by Ada
    vote on 3, 1 for, 2 against, 1 abstaining
    Ada moves postpone 2027-02-06, seconded by Ben
    vote without objection
    Di leaves
    sitting closes

Names match exactly. But a name that differs only in capitals from that of a member who's present
can't arrive or be listed as present, so that `ada` isn't counted beside `Ada`.

An amendment is one of `strike "a"`, `strike "a", insert "b"`, `insert "b" after "a"`,
`insert "b" before "a"`, `add "b"` and `substitute "b"`. It quotes whole words, exactly. If they
appear more than once, choose, as in `strike 2nd "the"`. `add` and `substitute` act on the blank
alone, and leave the question's fixed words. `add` goes at the very end of the blank, so to add to a
sentence write `insert "b" before "."`.

Motions that are in order are numbered from 1. A vote is on the pending question, and `on 3` is
worth writing: the run stops if motion 3 isn't that question. End a tied vote with `chair for` or
`chair against`.

After a motion is ruled out of order, the next vote has to say `on`, whatever comes between, even a
new sitting. Otherwise it's a mistake in the record. Later votes may leave `on` out again, even if
that one left the question undecided. A refused speech, correction or vote doesn't call for it.

In both files, `#` begins a comment anywhere outside a quotation. Inside a quotation, `\"` is a
quotation mark and `\\` is one backslash. After a comma or inside a quotation, a line may run on to
lines that are indented further.

## Repeats and reconsideration

Added to the Harbour Board's orders above, these keep a decided question decided unless the chamber
reopens it:

    order 4 "Repeats"
      motion main, amend
        not renewable for 180 days

    order 5 "Reconsideration"
      motion reconsider
        question "That the vote on motion ___ be reconsidered."
        effect reconsider main, amend
        rank 4
        within 30 days

Days are counted between the sittings' dates, and either clause may say `day`. Words are compared as
they're printed, but for ' and ’. A motion that was dropped or lapsed wasn't decided, and an
annulled vote bars nothing.

- A `resolve` motion repeats any `resolve` motion that was put in the same words, carried or lost.
  It also repeats one in those words that's pending, waiting or set aside, however old. The ruling
  names a vote if one bars it, and otherwise the undecided motion with the lowest number.
- An amendment repeats a lost amendment to the same motion if its question is the one put then, or
  if it would give the wording that one would have given. It repeats a carried one if it would
  restore the wording from just before that vote. It may turn its subject into a repeat.

A motion to reconsider, as in `Cy moves reconsider 2`, is business of its own, and can't be amended.
It's refused for the first of these:

1. Reconsideration of that motion has already been decided, either way.
2. It names no vote that it can reopen.
3. The vote is too old.
4. It names a `resolve` motion, and something is pending.
5. It names an amendment whose subject isn't the pending question.
6. It names an amendment whose subject no longer reads as that vote left it.

If it's carried, the motion comes back under its own number, in the words put, with any closure on
it lifted. A carried amendment's change is undone, and a closure on its subject stays. Earlier
minutes don't change. `next` lists the motion to reconsider just when some number would be in order.

## Corrections

If a motion's kind has `mover may correct`, its mover can put a slip right:

    Ada corrects 1, strike "harbuor", insert "harbour"

Any of an amendment's forms may follow the number. The motion has to be the pending question or
waiting beneath others, so business that's set aside has to return first. The words change at once,
and the minutes show the correction and how the motion now reads. Earlier minutes don't change. A
correction takes no number, seconder or vote, and neither rank nor closure bars it. It's refused for
the first of these:

1. The motion needs a quorum, and there's none.
2. Its kind lacks the clause.
3. The member isn't its mover.
4. The quoted words pick out no one place, nothing would change, or no words would be left.
5. A motion to reconsider an amendment to it is pending or waiting. That has to be disposed of
   first, since it would bring back the earlier words.
6. An amendment to the motion is pending, and would lose the place that it names or become a repeat.
   That has to be decided first.
7. The pending amendments would leave the corrected motion with no words.
8. The motion is `not renewable`, and would become a repeat.

Otherwise a pending amendment keeps to its place in the corrected words.

## How quoted words are found

In finding quoted words and in judging repeats, ' and ’ are one mark. Each is still printed as it
was typed, so changing one to the other is a change.

A word is counted whatever stops or quotation marks are at its ends. Three full stops are an
ellipsis, just as … is: they part the words on either side, and are quoted whole. They're printed as
they were typed.

An ordinal counts in the whole question as it's read out, fixed words and all, though only the blank
can change. In "That the business be referred to the clerk.", the one before "clerk" is `2nd "the"`.
An appearance that isn't wholly in the blank is refused, as not being in the words that are open to
amendment. Quoted words with no ordinal are sought in the blank alone. An amendment to an amendment
counts only in the words that the first would insert. A correction counts as an amendment does.

## Limits

- The set of effects is fixed. None reverses a ruling, suspends an order or divides a question. An
  appeal can be minuted with `effect none`.
- A repeat in other words is left to the chair. So is which side the mover of a motion to reconsider
  voted on.
- Amending a motion into a repeat is left to the chair, even if the other motion is still set aside.
  Both can then be adopted.
- Whether a correction only mends a slip is left to the chair, so one can undo a carried amendment.
- Reopening an amendment to an amendment after a correction can leave a motion with no words.
- A vote after an undecided tie is still on that question, and needn't say `on`.
- O'Neil and O’Neil are two members. Only straight quotation marks hold a name together, so
  `“Orr, Ada”` is two members as well.
- The whole record is run under the orders as they are today, so changing them may change the
  rulings in earlier sittings.
- A compound such as "and/or" or "quay-side" is one word, and so is "quay,the", where a space is
  missing. An amendment can't quote part of one, and `2nd "the"` doesn't count that "the".
- The last bracket of "4(b)" can be quoted apart from the rest, and "£5 000" is two words.
- A typed '98 is taken to open a quotation. After it, "members' room" counts as an appearance of
  "members".

## What's proved, and what's tested

`stet prove --thorough` checks the proofs, and `stet test --thorough --scripts` runs the tests. The
proofs are about the code that applies one event, and hold under any standing orders. Most of the
claims are on `Chamber.apply`, in terms that [src/promises/](src/promises) defines.

### Proved of rulings

- An event that's ruled out of order changes nothing, and the refusal cites the order behind the
  reason that it gives.
- A motion is only admitted if it outranks all that it interrupts, has the quorum and the seconder
  that it needs, and isn't barred by a closure. It's then pending as it was moved, and no other
  business has changed.
- A member who's present may speak just when the pending question is debatable, hasn't been closed,
  and has the quorum that it needs.
- Arrivals, departures, speeches and the opening of a sitting change no pending business. When a
  sitting closes, `resolve` motions stay pending with all that's on them.

### Proved of votes

- A vote is on the pending question exactly as it stands, among those whom the record has present,
  with a quorum if it needs one. It's decided by that motion's threshold with no rounding, or by a
  casting vote where the orders give one. More support never defeats a motion that met its
  threshold.
- The first vote after a refused motion is only taken if it names the pending question.
- A defeated motion leaves every other pending question as it was, and a carried one has its own
  effect and no other. Only a motion that's carried becomes a resolution or amends another.
- What follows a vote is what was worked out for `next` to forecast.

### Proved of amendments and corrections

- A carried amendment changes only the place that it names, however long it was pending. The text on
  either side stays as it was, and the new words are printed as they were typed. An ordinal is
  counted over the question's fixed words and its blank together, and only the blank changes. Which
  place that is depends on how the text is split into words and compared, which is only tested. So
  check the new wording that's read out, above all after `2nd` or `3rd`.
- A motion is only corrected by its own mover, who's present, under a `mover may correct` and with
  the quorum that it needs. Only the place that she names changes, and no other business does. Each
  correction that's made yields one entry for the minutes, and nothing else yields such an entry.
- A correction doesn't change a pending amendment's own words, or those that it quotes. If the
  correction is wholly before or after the quoted words, the amendment stays on that appearance of
  them.

### Proved of business that's set aside

- Business is set aside whole, with its pending amendments, and comes back unchanged.
- It only returns once it's due under the postponement that was carried, or when a motion to take it
  up is carried. A sitting with a quorum is never idle while any is due.

### Proved of repeats and reconsideration

- Each vote on a `resolve` motion is remembered with its date, its outcome and the words put. So is
  each vote on an amendment, under orders that bar repeats or allow reconsideration.
- A vote is only annulled when a motion to reconsider it is carried. That doesn't protect a carried
  amendment's words, which a correction can still change.
- A `not renewable` motion can't be moved in, or corrected into, words that are recognized as a
  repeat of a vote that stands and is within its days. A `resolve` motion of the same kind that's
  moved again word for word is always recognized. Recognizing any other repeat is only tested.
- Nor can a `not renewable` `resolve` motion be moved in, or corrected into, words that are
  recognized as those of another that's pending, waiting or set aside. One of the same kind, word
  for word, is always recognized.
- No correction is made while a motion to reconsider an amendment to that motion is pending or
  waiting. That the vote which it names is always found is only tested.
- A motion to reconsider is only admitted if none of the six grounds for refusing it holds. If it's
  carried, just that vote is annulled, and its motion is pending again as it was put, with any
  closure lifted. An amendment's subject gets back the exact words that it had then, and no other
  business changes.

### Only tested

- Reading the two files is only tested. That includes which order each rule is credited to, and the
  mistakes that the files may have, such as a name that's repeated in other capitals.
- Splitting a question into words is only tested. So are taking ' and ’ as one, telling an
  apostrophe from a quotation mark, and whether a space goes on either side of the words that were
  changed. [Limits](#limits) has the known cases in which the wrong word can be amended.
- Tests check that each event in the record is applied, and that what comes of it reaches the
  minutes. So it isn't proved that the minutes show every correction.
- All that's printed is only tested, including a question with its blank filled, the list of
  resolutions and the motions now in order.
- Tests check that good motions, votes and corrections are allowed. Code that refused them would
  still meet the proofs.
- Tests check that a refusal's reason is true, and is the first that applies.
- The rules that aren't listed above are only tested, such as an amendment's degree, a
  postponement's date, and the refusal of a change that would change nothing or leave no words.
- Tests check what becomes of a pending amendment when a correction overlaps the words that it
  quotes, or would make it a repeat.
- Tests check which orders are cited for what's allowed, and the second one that's cited for a bad
  date.

Long random sittings are held under random orders, in which each clause has an order to itself.
Their wordings, rulings and citations are read back from the page and compared with a separate
model's. Other random tests amend oddly punctuated text and check what's read out, count a word's
appearances in prose as a reader would, wherever the blank is, run the example's orders against a
smaller model, and check that no motion is lost under any orders that `check` accepts.

### Checked as the program runs

The program checks that each motion has what its effect needs when it reads the orders, and again as
the motion takes effect. It also checks in the orders that only a `resolve` motion has `mover may
correct`. When a motion to reconsider is carried, it checks that the vote can still be reopened, and
that an amendment's subject still reads as that vote left it. It isn't proved that the program never
panics.

## Finding your way in the code

- orders_reader.stet and record.stet read the two files, and chamber.stet applies each event.
- admission.stet rules on a motion, with help from precedence.stet, amending.stet, repeats.stet and
  reopening.stet. corrections.stet rules on a correction, and rulings.stet on a speech or a vote.
- splitting.stet turns text into words, finding.stet finds those that are quoted, and words.stet
  prints them.
- minutes.stet and briefing.stet write what the clerk reads.
- A module's tests are beside it. Those in src/end_to_end/ run the whole command, with a file for
  each subject, and the drawn_ files hold the long random tests. trial.tests and sample_orders.tests
  have the helpers that they share.

[NOTES.md](NOTES.md) has the rules that must always hold, and the finer ones that aren't given here.
