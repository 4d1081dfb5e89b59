// Motions that are `not renewable`.
import server/scenarios { CommandResult, run_command }
import ../main { with_orders }
import ./boards { deciding_board, referring_board }

test "a grant that's been decided isn't moved again for 180 days" with scenarios {
  input = """
    sitting 2027-01-09, present Ada, Ben, Cy
    Ada moves main "That £500 be paid for the quay.", seconded by Ben
    vote on 1, 1 for, 2 against
    Ada moves main "That £500 be paid for the quay."
    sitting closes
    sitting 2027-07-07, present Ada, Ben, Cy
    Ada moves main "That £500 be paid for the quay.", seconded by Ben
    sitting closes
    sitting 2027-07-08, present Ada, Ben, Cy
    Ada moves main "That £500 be paid for the quay.", seconded by Ben
    vote on 2, 2 for, 1 against
    Ada moves main "That £500 be paid for the quay.", seconded by Ben
    """
  with_orders(deciding_board, () => {
    expect run_command("minutes orders -", input: input) == CommandResult {
      stdout: """
        Harbour Board: draft minutes of 2027-01-09
        ==========================================
        Present: Ada, Ben, Cy.

        Ada moved motion 1 (main motion), seconded by Ben:
              That £500 be paid for the quay.
          In order. [Order 2]

        The question was put on motion 1 (main motion):
              That £500 be paid for the quay.
          Lost: 1 for, 2 against. It needed more than 1/2 of the votes cast. [Order 1]

        Ada offered the following main motion:
              That £500 be paid for the quay.
          Out of order: it repeats motion 1, which was lost on 2027-01-09. [Order 5]

        The sitting closed.

        Harbour Board: draft minutes of 2027-07-07
        ==========================================
        Present: Ada, Ben, Cy.

        Ada offered the following main motion:
              That £500 be paid for the quay.
          Out of order: it repeats motion 1, which was lost on 2027-01-09. [Order 5]

        The sitting closed.

        Harbour Board: draft minutes of 2027-07-08
        ==========================================
        Present: Ada, Ben, Cy.

        Ada moved motion 2 (main motion), seconded by Ben:
              That £500 be paid for the quay.
          In order. [Order 2]

        The question was put on motion 2 (main motion):
              That £500 be paid for the quay.
          Carried: 2 for, 1 against. It needed more than 1/2 of the votes cast.
          [Order 1]
          Motion 2 was adopted as a resolution, in the words put. [Order 2]

        Ada offered the following main motion:
              That £500 be paid for the quay.
          Out of order: it repeats motion 2, which was carried on 2027-07-08. [Order 5]

        The question now pending
        ========================
        None. The floor is clear.

        Motions now in order: main, reconsider.

        Standing orders cited
        =====================
        Order 1: Voting
        Order 2: Motions
        Order 5: Repeats

        """,
    }
  })
}

test "a lost motion isn't moved again with the other apostrophe" with scenarios {
  input = """
    sitting 2027-01-09, present Ada, Ben, Cy
    Ada moves main "That the Board’s boat be sold.", seconded by Ben
    vote 1 for, 2 against
    Ada moves main "That the Board's boat be sold.", seconded by Ben
    """
  with_orders(referring_board, () => {
    expect run_command("next orders -", input: input) == CommandResult {
      stdout: """
        Ada offered the following main motion:
              That the Board's boat be sold.
          Out of order: it repeats motion 1, which was lost on 2027-01-09. [Order 4]

        The question now pending
        ========================
        None. The floor is clear.

        Motions now in order: main, reconsider.

        Standing orders cited
        =====================
        Order 4: Repeats

        """,
    }
  })
}

test "a payment that's set aside isn't moved again, however long it has waited" with scenarios {
  input = """
    sitting 2027-01-09, present Ada, Ben, Cy
    Ada moves main "That £500 be paid.", seconded by Ben
    Ben moves refer "the clerk", seconded by Cy
    vote without objection
    sitting closes
    sitting 2027-09-04, present Ada, Ben, Cy
    Ada moves main "That £500 be paid.", seconded by Ben
    """
  with_orders(referring_board, () => {
    expect run_command("next orders -", input: input) == CommandResult {
      stdout: """
        Ada offered the following main motion:
              That £500 be paid.
          Out of order: it repeats motion 1, which hasn't been decided. [Order 4]

        The question now pending
        ========================
        None. The floor is clear.

        Motions now in order: main, report.

        Business set aside
        ==================
        Motion 1 (main motion) is set aside by motion 2 (refer motion) until it's taken
        up.
          Motion 1 reads:
              That £500 be paid.

        Standing orders cited
        =====================
        Order 4: Repeats

        """,
    }
  })
}

test "an amendment is a repeat by its question or by its result" with scenarios {
  input = """
    sitting 2027-01-09, present Ada, Ben, Cy
    Ada moves main "That £500 be paid for the quay.", seconded by Ben
    Ada moves amend, strike "£500", insert "£900", seconded by Ben
    vote on 2, 1 for, 2 against
    Ada moves amend, strike "£500 be", insert "£900 be", seconded by Ben
    Ada moves amend, strike "quay", insert "pier", seconded by Ben
    vote on 3, 2 for, 1 against
    Ada moves amend, strike "£500", insert "£900", seconded by Ben
    Ada moves amend, strike "the pier", insert "the quay", seconded by Ben
    Ada moves reconsider 2, seconded by Ben
    """
  with_orders(deciding_board, () => {
    expect run_command("minutes orders -", input: input) == CommandResult {
      stdout: """
        Harbour Board: draft minutes of 2027-01-09
        ==========================================
        Present: Ada, Ben, Cy.

        Ada moved motion 1 (main motion), seconded by Ben:
              That £500 be paid for the quay.
          In order. [Order 2]

        Ada moved motion 2 (amend motion) on motion 1, seconded by Ben:
              That motion 1 be amended by striking “£500” and inserting “£900”.
          In order. [Order 2]

        The question was put on motion 2 (amend motion):
              That motion 1 be amended by striking “£500” and inserting “£900”.
          Lost: 1 for, 2 against. It needed more than 1/2 of the votes cast. [Order 1]

        Ada offered the following amend motion:
              That the wording be amended by striking “£500 be” and inserting “£900 be”.
          Out of order: it repeats motion 2, which was lost on 2027-01-09. [Order 5]

        Ada moved motion 3 (amend motion) on motion 1, seconded by Ben:
              That motion 1 be amended by striking “quay” and inserting “pier”.
          In order. [Order 2]

        The question was put on motion 3 (amend motion):
              That motion 1 be amended by striking “quay” and inserting “pier”.
          Carried: 2 for, 1 against. It needed more than 1/2 of the votes cast.
          [Order 1]
          Motion 1 now reads:
              That £500 be paid for the pier.

        Ada offered the following amend motion:
              That the wording be amended by striking “£500” and inserting “£900”.
          Out of order: it repeats motion 2, which was lost on 2027-01-09. [Order 5]

        Ada offered the following amend motion:
              That the wording be amended by striking “the pier” and inserting “the
              quay”.
          Out of order: it repeats motion 3, which was carried on 2027-01-09. [Order 5]

        Ada offered the following reconsider motion:
              That the vote on motion 2 be reconsidered.
          Out of order: motion 1 has been amended since. [Order 6]

        The question now pending
        ========================
        Motion 1 (main motion), moved by Ada:
              That £500 be paid for the pier.
          It needs more than 1/2 of the votes cast. [Order 1]
          It's open to debate.
          If it's carried, the floor will be clear.
          If it's lost, the floor will be clear.

        Motions now in order: amend, close, postpone, reconsider.

        Standing orders cited
        =====================
        Order 1: Voting
        Order 2: Motions
        Order 5: Repeats
        Order 6: Reconsideration

        """,
    }
  })
}
