// Motions to reconsider, and what they do to the list of resolutions.
import server/scenarios { CommandResult, run_command }
import ../main { with_orders }
import ./boards { deciding_board }

test "a reopened resolution is pending in the words put, with its closure lifted" with scenarios {
  input = """
    sitting 2027-01-09, present Ada, Ben, Cy
    Ada moves main "That £500 be paid for the quay.", seconded by Ben
    Ada moves amend, strike "£500", insert "£900", seconded by Ben
    vote on 2, 2 for, 1 against
    Ada moves close, seconded by Ben
    vote on 3, 2 for, 1 against
    vote on 1, 2 for, 1 against
    sitting closes
    sitting 2027-02-08, present Ada, Ben, Cy
    Ada moves reconsider 1, seconded by Ben
    vote on 4, 2 for, 1 against
    """
  with_orders(deciding_board, () => {
    expect run_command("next orders -", input: input) == CommandResult {
      stdout: """
        The question was put on motion 4 (reconsider motion):
              That the vote on motion 1 be reconsidered.
          Carried: 2 for, 1 against. It needed more than 1/2 of the votes cast.
          [Order 1]
          The vote on motion 1 (main motion) was annulled. [Order 6]
          Motion 1 reads:
              That £900 be paid for the quay.

        The question now pending
        ========================
        Motion 1 (main motion), moved by Ada:
              That £900 be paid for the quay.
          It needs more than 1/2 of the votes cast. [Order 1]
          It's open to debate.
          If it's carried, the floor will be clear.
          If it's lost, the floor will be clear.

        Motions now in order: amend, close, postpone, reconsider.

        Standing orders cited
        =====================
        Order 1: Voting
        Order 6: Reconsideration

        """,
    }
  })
}

test "an amendment is reopened, and then the amendment to it" with scenarios {
  input = """
    sitting 2027-01-09, present Ada, Ben, Cy
    Ada moves main "That £500 be paid for the quay.", seconded by Ben
    Ada moves amend, strike "£500", insert "£700 a year", seconded by Ben
    Ada moves amend, strike "year", insert "month", seconded by Ben
    vote on 3, 2 for, 1 against
    vote on 2, 2 for, 1 against
    Ada moves postpone 2027-01-23, seconded by Ben
    vote on 4, 2 for, 1 against
    sitting closes
    sitting 2027-01-23, present Ada, Ben, Cy
    Ada moves reconsider 2, seconded by Ben
    vote on 5, 2 for, 1 against
    Ada moves reconsider 3, seconded by Ben
    vote on 6, 2 for, 1 against
    """
  with_orders(deciding_board, () => {
    expect run_command("next orders -", input: input) == CommandResult {
      stdout: """
        The question was put on motion 6 (reconsider motion):
              That the vote on motion 3 be reconsidered.
          Carried: 2 for, 1 against. It needed more than 1/2 of the votes cast.
          [Order 1]
          The vote on motion 3 (amend motion) was annulled. [Order 6]
          Motion 2 reads:
              That motion 1 be amended by striking “£500” and inserting “£700 a year”.
          Motion 3 reads:
              That motion 2 be amended by striking “year” and inserting “month”.

        The question now pending
        ========================
        Motion 3 (amend motion), moved by Ada:
              That motion 2 be amended by striking “year” and inserting “month”.
          It needs more than 1/2 of the votes cast. [Order 1]
          It's open to debate.
          If it's carried, motion 2 will read:
              That motion 1 be amended by striking “£500” and inserting “£700 a month”.
          Carried or lost, the next question is on motion 2 (amend motion).

        Waiting beneath it, nearest first:
          Motion 2 (amend motion):
              That motion 1 be amended by striking “£500” and inserting “£700 a year”.
          Motion 1 (main motion):
              That £500 be paid for the quay.

        Motions now in order: amend, close, postpone.

        Standing orders cited
        =====================
        Order 1: Voting
        Order 6: Reconsideration

        """,
    }
  })
}

test "each ground for refusing to reconsider is minuted with its order" with scenarios {
  input = """
    sitting 2027-01-09, present Ada, Ben, Cy
    Ada moves main "That £500 be paid for the quay.", seconded by Ben
    Ada moves amend, strike "£500", insert "£900", seconded by Ben
    vote on 2, 1 for, 2 against
    vote on 1, 2 for, 1 against
    Ada moves reconsider 2, seconded by Ben
    Ada moves main "That a boat be bought.", seconded by Ben
    Ada moves reconsider 3, seconded by Ben
    Ada moves reconsider 1, seconded by Ben
    vote on 3, 1 for, 2 against
    Ada moves reconsider 3, seconded by Ben
    vote on 4, 1 for, 2 against
    Ada moves reconsider 3, seconded by Ben
    sitting closes
    sitting 2027-02-09, present Ada, Ben, Cy
    Ada moves reconsider 1, seconded by Ben
    """
  with_orders(deciding_board, () => {
    expect run_command("minutes orders -", input: input) == CommandResult {
      stdout: """
        Harbour Board: draft minutes of 2027-01-09
        ==========================================
        Present: Ada, Ben, Cy.

        Ada moved motion 1 (main motion), seconded by Ben:
              That £500 be paid for the quay.
          In order. [Order 2]

        Ada moved motion 2 (amend motion) on motion 1, seconded by Ben:
              That motion 1 be amended by striking “£500” and inserting “£900”.
          In order. [Order 2]

        The question was put on motion 2 (amend motion):
              That motion 1 be amended by striking “£500” and inserting “£900”.
          Lost: 1 for, 2 against. It needed more than 1/2 of the votes cast. [Order 1]

        The question was put on motion 1 (main motion):
              That £500 be paid for the quay.
          Carried: 2 for, 1 against. It needed more than 1/2 of the votes cast.
          [Order 1]
          Motion 1 was adopted as a resolution, in the words put. [Order 2]

        Ada offered the following reconsider motion:
              That the vote on motion 2 be reconsidered.
          Out of order: motion 1 isn't the pending question. [Order 6]

        Ada moved motion 3 (main motion), seconded by Ben:
              That a boat be bought.
          In order. [Order 2]

        Ada offered the following reconsider motion:
              That the vote on motion 3 be reconsidered.
          Out of order: it names no vote that it can reopen. [Order 6]

        Ada offered the following reconsider motion:
              That the vote on motion 1 be reconsidered.
          Out of order: motion 3 (main motion) has to be disposed of first. [Order 6]

        The question was put on motion 3 (main motion):
              That a boat be bought.
          Lost: 1 for, 2 against. It needed more than 1/2 of the votes cast. [Order 1]

        Ada moved motion 4 (reconsider motion), seconded by Ben:
              That the vote on motion 3 be reconsidered.
          In order. [Order 6]

        The question was put on motion 4 (reconsider motion):
              That the vote on motion 3 be reconsidered.
          Lost: 1 for, 2 against. It needed more than 1/2 of the votes cast. [Order 1]

        Ada offered the following reconsider motion:
              That the vote on motion 3 be reconsidered.
          Out of order: reconsideration of motion 3 has already been decided. [Order 6]

        The sitting closed.

        Harbour Board: draft minutes of 2027-02-09
        ==========================================
        Present: Ada, Ben, Cy.

        Ada offered the following reconsider motion:
              That the vote on motion 1 be reconsidered.
          Out of order: the vote on motion 1, on 2027-01-09, is too old to reopen.
          [Order 7]

        The question now pending
        ========================
        None. The floor is clear.

        Motions now in order: main.

        Standing orders cited
        =====================
        Order 1: Voting
        Order 2: Motions
        Order 6: Reconsideration
        Order 7: Time to reconsider

        """,
    }
  })
}

test "a resolution that's adopted again is listed by its new vote" with scenarios {
  input = """
    sitting 2027-01-09, present Ada, Ben, Cy
    Ada moves main "That £500 be paid for the quay.", seconded by Ben
    vote on 1, 2 for, 1 against
    Ada moves main "That a boat be bought.", seconded by Ben
    vote on 2, 2 for, 1 against
    Ada moves main "That the dues be raised.", seconded by Ben
    vote on 3, 1 for, 2 against
    sitting closes
    sitting 2027-01-23, present Ada, Ben, Cy
    Ada moves reconsider 2, seconded by Ben
    vote on 4, 1 for, 2 against
    Ada moves reconsider 1, seconded by Ben
    vote on 5, 2 for, 1 against
    Ada moves amend, strike "£500", insert "£900", seconded by Ben
    vote on 6, 2 for, 1 against
    vote on 1, 2 for, 1 against
    """
  with_orders(deciding_board, () => {
    expect run_command("resolutions orders -", input: input) == CommandResult {
      stdout: """
        Harbour Board: resolutions in force
        ===================================
        Motion 2 (main motion), adopted 2027-01-09:
              That a boat be bought.
        Motion 1 (main motion), adopted 2027-01-23:
              That £900 be paid for the quay.

        """,
    }
  })
}

test "a resolution whose vote was annulled isn't listed" with scenarios {
  input = """
    sitting 2027-01-09, present Ada, Ben, Cy
    Ada moves main "That £500 be paid for the quay.", seconded by Ben
    vote on 1, 2 for, 1 against
    Ada moves reconsider 1, seconded by Ben
    vote on 2, 2 for, 1 against
    sitting closes
    """
  with_orders(deciding_board, () => {
    expect run_command("resolutions orders -", input: input) == CommandResult {
      stdout: """
        Harbour Board: resolutions in force
        ===================================
        None.

        """,
    }
  })
}
