chamber "Assembly of Skerry Island"

order 1 "Quorum"
  says "The Assembly has nine seats. No business is done unless five members are present."
  seats 9
  quorum 5

order 2 "Seconding"
  says "A motion falls unless another member seconds it."
  every motion
    needs a seconder

order 3 "Voting"
  says "Unless these orders ask for more, a question is decided by a majority of the votes cast."
  every motion
    carried by more than 1/2 of the votes cast

order 4 "Casting vote"
  says "When the votes are equal, the chair decides."
  every motion
    ties go to the chair

order 5 "Main motions"
  says "Business is brought by a main motion, and only when no other question is pending."
  motion main
    effect resolve
    rank 1

order 6 "Amendments"
  says "An amendment may strike out words, insert words, or do both."
  motion amend
    called "amendment"
    effect amend
    rank 3
    applies to main, amend, privilege, recess

order 6(a) "Amendments to amendments"
  says "An amendment may be amended, but an amendment to an amendment may not."
  motion amend
    up to degree 2

order 12 "Privilege"
  says "A motion on the rights of the Assembly interrupts other business. It needs a majority of all
    the seats."
  motion privilege
    called "motion of privilege"
    effect resolve
    rank 8
    carried by more than 1/2 of the seats

order 13 "Recess"
  says "A recess may be moved during any business, and is decided without debate."
  motion recess
    called "motion to recess"
    question "That the Assembly stand in recess for ___."
    effect none
    rank 9
    not debatable
