chamber "Assembly of Skerry Island"

order 1 "Quorum"
  says "The Assembly has nine seats. No business is done unless five members are present."
  seats 9
  quorum 5

order 2 "Seconding"
  says "A motion falls unless another member seconds it."
  every motion
    needs a seconder

order 3 "Voting"
  says "Unless these orders ask for more, a question is decided by a majority of the votes cast."
  every motion
    carried by more than 1/2 of the votes cast

order 4 "Casting vote"
  says "When the votes are equal, the chair decides."
  every motion
    ties go to the chair

order 5 "Main motions"
  says "Business is brought by a main motion, and only when no other question is pending."
  motion main
    effect resolve
    rank 1

order 6 "Amendments"
  says "An amendment may strike out words, insert words, or do both."
  motion amend
    called "amendment"
    effect amend
    rank 3
    applies to main, amend, refer, postpone, privilege, recess

order 6(a) "Amendments to amendments"
  says "An amendment may be amended, but an amendment to an amendment may not."
  motion amend
    up to degree 2

order 7 "Committees"
  says "Business may be referred to a committee, and returns when its report is received."
  motion refer
    called "motion to refer"
    question "That the business be referred to ___."
    effect set aside
    rank 4
    applies to main, privilege
  motion report
    called "motion to receive a report"
    question "That the committee's report on motion ___ be received."
    effect take up from refer
    rank 1
    needs no seconder

order 8 "Postponement"
  says "Business may be postponed to a later date. It returns then, with any pending amendments."
  motion postpone
    called "motion to postpone"
    question "That the business be postponed until ___."
    effect postpone to a date
    rank 5
    applies to main, privilege

order 9 "Closure"
  says "Two thirds of the votes cast may close debate on the pending question. It's then put, and
    can't be amended, referred or postponed."
  motion close
    called "closure motion"
    question "That the question be now put."
    effect close debate
    rank 6
    applies to main, amend, drop, refer, report, postpone, privilege
    carried by at least 2/3 of the votes cast
    not debatable
  motion amend, refer, postpone, close, drop
    barred by closure

order 10 "The table"
  says "Business may be laid on the table, and taken from it, without debate."
  motion table
    called "motion to table"
    question "That the business lie on the table."
    effect set aside
    rank 7
    applies to main
  motion take-up
    called "motion to take from the table"
    question "That motion ___ be taken from the table."
    effect take up from table
    rank 1
  motion table, take-up
    not debatable

order 11 "Dropping a motion"
  says "The Assembly may decline to decide a main motion. Any motion may be withdrawn if nobody
    votes against that."
  motion drop
    called "motion to drop"
    question "That the Assembly pass to the next business."
    effect drop
    rank 2
    applies to main
  motion withdraw
    called "request to withdraw"
    question "That leave be given to withdraw the motion."
    effect drop
    rank 10
    applies to main, amend, drop, refer, report, postpone, close, table, take-up, privilege, recess,
      adjourn
    carried by at least 1/1 of the votes cast
    needs no seconder
    not debatable

order 12 "Privilege"
  says "A motion on the rights of the Assembly interrupts other business. It needs a majority of all
    the seats."
  motion privilege
    called "motion of privilege"
    effect resolve
    rank 8
    carried by more than 1/2 of the seats

order 13 "Recess"
  says "A recess may be moved during any business, and is decided without debate."
  motion recess
    called "motion to recess"
    question "That the Assembly stand in recess for ___."
    effect none
    rank 9
    not debatable

order 14 "Adjournment"
  says "Adjournment may be moved at any time, even without a quorum, and is decided without debate."
  motion adjourn
    called "motion to adjourn"
    question "That the Assembly do now adjourn."
    effect adjourn
    rank 11
    needs no quorum
    not debatable
