Assembly of Skerry Island: draft minutes of 2027-01-09
======================================================
Present: Ada, Ben, Cy, Di, Ed, Flo, Gus.

Ada moved motion 1 (main motion), seconded by Ben:
      That the Assembly grant £500 to repair the quay, and that the work begin
      in May.
  In order. [Order 5]

Ben spoke on motion 1.

Cy moved motion 2 (amendment) on motion 1, seconded by Di:
      That motion 1 be amended by striking “£500” and inserting “£700 from the
      harbour dues”.
  In order. [Order 6]

Ed moved motion 3 (amendment) on motion 2, seconded by Flo:
      That motion 2 be amended by striking “harbour dues” and inserting “reserve
      fund”.
  In order. [Order 6]

Gus offered the following amendment:
      That the wording be amended by striking “reserve” and inserting
      “lifeboat”.
  Out of order: amendments may only be stacked 2 deep. [Order 6(a)]

Di moved motion 4 (motion to postpone) on motion 1, seconded by Cy:
      That the business be postponed until 2027-02-06.
  In order. [Order 8]

Flo offered the following motion to refer:
      That the business be referred to the Harbour Committee.
  Out of order: it doesn't outrank motion 4 (motion to postpone), which is
  pending. [Orders 7, 8]

The question was put on motion 4 (motion to postpone):
      That the business be postponed until 2027-02-06.
  Carried: 4 for, 3 against. It needed more than 1/2 of the votes cast.
  [Order 3]
  Motion 1 (main motion), with motion 2 (amendment) and motion 3 (amendment)
  pending, was postponed until 2027-02-06. [Order 8]

Gus moved motion 5 (motion to adjourn), seconded by Ada:
      That the Assembly do now adjourn.
  In order. [Order 14]

The question was put on motion 5 (motion to adjourn):
      That the Assembly do now adjourn.
  Carried: no objection. It needed more than 1/2 of the votes cast. [Order 3]

The sitting closed.

Assembly of Skerry Island: draft minutes of 2027-02-06
======================================================
Present: Ada, Ben, Cy, Di, Ed, Flo.

Business was resumed.
  Motion 1 (main motion), with motion 2 (amendment) and motion 3 (amendment)
  pending, returned as it was left. [Order 8]
  Motion 1 reads:
      That the Assembly grant £500 to repair the quay, and that the work begin
      in May.
  Motion 2 reads:
      That motion 1 be amended by striking “£500” and inserting “£700 from the
      harbour dues”.
  Motion 3 reads:
      That motion 2 be amended by striking “harbour dues” and inserting “reserve
      fund”.

The question was put on motion 3 (amendment):
      That motion 2 be amended by striking “harbour dues” and inserting “reserve
      fund”.
  Carried: 3 for, 3 against, and the chair's casting vote for. It needed more
  than 1/2 of the votes cast. [Orders 3, 4]
  Motion 2 now reads:
      That motion 1 be amended by striking “£500” and inserting “£700 from the
      reserve fund”.

The question now pending
========================
Motion 2 (amendment), moved by Cy:
      That motion 1 be amended by striking “£500” and inserting “£700 from the
      reserve fund”.
  It needs more than 1/2 of the votes cast. [Order 3]
  It's open to debate.
  If it's carried, motion 1 will read:
      That the Assembly grant £700 from the reserve fund to repair the quay, and
      that the work begin in May.
  Carried or lost, the next question is on motion 1 (main motion).

Waiting beneath it, nearest first:
  Motion 1 (main motion):
      That the Assembly grant £500 to repair the quay, and that the work begin
      in May.

Motions now in order: amend, refer, postpone, close, table, withdraw, privilege,
recess, adjourn.

Standing orders cited
=====================
Order 3: Voting
  Unless these orders ask for more, a question is decided by a majority of the
  votes cast.
Order 4: Casting vote
  When the votes are equal, the chair decides.
Order 5: Main motions
  Business is brought by a main motion, and only when no other question is
  pending.
Order 6: Amendments
  An amendment may strike out words, insert words, or do both.
Order 6(a): Amendments to amendments
  An amendment may be amended, but an amendment to an amendment may not.
Order 7: Committees
  Business may be referred to a committee, and returns when its report is
  received.
Order 8: Postponement
  Business may be postponed to a later date. It returns then, with any pending
  amendments.
Order 14: Adjournment
  Adjournment may be moved at any time, even without a quorum, and is decided
  without debate.
