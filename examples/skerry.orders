chamber "Assembly of Skerry Island"

order 1 "Quorum"
  says "The Assembly has nine seats. No business is done unless five members are present."
  seats 9
  quorum 5

order 2 "Seconding"
  says "A motion falls unless another member seconds it."
  every motion
    needs a seconder

order 3 "Voting"
  says "Unless these orders ask for more, a question is decided by a majority of the votes cast."
  every motion
    carried by more than 1/2 of the votes cast

order 4 "Casting vote"
  says "When the votes are equal, the chair decides."
  every motion
    ties go to the chair

order 5 "Main motions"
  says "Business is brought by a main motion, and only when no other question is pending."
  motion main
    effect resolve
    rank 1

order 6 "Amendments"
  says "An amendment may strike out words, insert words, or do both."
  motion amend
    called "amendment"
    effect amend
    rank 3
    applies to main, amend, refer, postpone, privilege, recess

order 6(a) "Amendments to amendments"
  says "An amendment may be amended, but an amendment to an amendment may not."
  motion amend
    up to degree 2

order 7 "Committees"
  says "Business may be referred to a committee, and returns when its report is received."
  motion refer
    called "motion to refer"
    question "That the business be referred to ___."
    effect set aside
    rank 4
    applies to main, privilege
  motion report
    called "motion to receive a report"
    question "That the committee's report on motion ___ be received."
    effect take up from refer
    rank 1
    needs no seconder

order 8 "Postponement"
  says "Business may be postponed to a later date. It returns then, with any pending amendments."
  motion postpone
    called "motion to postpone"
    question "That the business be postponed until ___."
    effect postpone to a date
    rank 5
    applies to main, privilege

order 10 "The table"
  says "Business may be laid on the table, and taken from it, without debate."
  motion table
    called "motion to table"
    question "That the business lie on the table."
    effect set aside
    rank 7
    applies to main
  motion take-up
    called "motion to take from the table"
    question "That motion ___ be taken from the table."
    effect take up from table
    rank 1
  motion table, take-up
    not debatable

order 12 "Privilege"
  says "A motion on the rights of the Assembly interrupts other business. It needs a majority of all
    the seats."
  motion privilege
    called "motion of privilege"
    effect resolve
    rank 8
    carried by more than 1/2 of the seats

order 13 "Recess"
  says "A recess may be moved during any business, and is decided without debate."
  motion recess
    called "motion to recess"
    question "That the Assembly stand in recess for ___."
    effect none
    rank 9
    not debatable
