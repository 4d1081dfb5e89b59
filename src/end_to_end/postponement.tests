// Postponed business, and its return.
import server/scenarios { CommandResult, run_command }
import ../main { with_orders }
import ./boards { busy_board }

const two_deep = "order 9 \"Amendments to amendments\"\nmotion amend\nup to degree 2"

test "an amended amendment is postponed, and its votes are taken when it returns" with scenarios {
  input = """
    sitting 2027-01-09, present Ada, Ben, Cy, Di
    Ada moves main "That £500 be paid for the quay.", seconded by Ben
    Cy moves amend, strike "£500", insert "£700 a year", seconded by Ben
    Di moves amend, strike "year", insert "month", seconded by Ben
    Ada moves amend, substitute "week", seconded by Ben
    Ada moves drop, seconded by Ben
    Cy moves postpone 2027-01-09, seconded by Ben
    Cy moves postpone 2027-02-06, seconded by Ben
    vote on 4, 3 for, 1 against
    sitting closes
    sitting 2027-02-13, present Ada, Ben, Cy, Di
    vote 3 for, 1 against
    vote 1 for, 3 against
    """
  with_orders("{busy_board}\n{two_deep}", () => {
    expect run_command("minutes orders -", input: input) == CommandResult {
      stdout: """
        Harbour Board: draft minutes of 2027-01-09
        ==========================================
        Present: Ada, Ben, Cy, Di.

        Ada moved motion 1 (main motion), seconded by Ben:
              That £500 be paid for the quay.
          In order. [Order 3]

        Cy moved motion 2 (amendment) on motion 1, seconded by Ben:
              That motion 1 be amended by striking “£500” and inserting “£700 a year”.
          In order. [Order 4]

        Di moved motion 3 (amendment) on motion 2, seconded by Ben:
              That motion 2 be amended by striking “year” and inserting “month”.
          In order. [Order 4]

        Ada offered the following amendment:
              That the wording be amended by substituting “week”.
          Out of order: amendments may only be stacked 2 deep. [Order 9]

        Ada offered the following drop motion:
              That the Board pass to the next business.
          Out of order: it doesn't outrank motion 3 (amendment), which is pending.
          [Orders 7, 4]

        Cy offered the following postpone motion:
              That the business be postponed until 2027-01-09.
          Out of order: a postponement has to name a later date than today, written as
          YYYY-MM-DD. [Order 5]

        Cy moved motion 4 (postpone motion) on motion 1, seconded by Ben:
              That the business be postponed until 2027-02-06.
          In order. [Order 5]

        The question was put on motion 4 (postpone motion):
              That the business be postponed until 2027-02-06.
          Carried: 3 for, 1 against. It needed more than 1/2 of the votes cast.
          [Order 1]
          Motion 1 (main motion), with motion 2 (amendment) and motion 3 (amendment)
          pending, was postponed until 2027-02-06. [Order 5]

        The sitting closed.

        Harbour Board: draft minutes of 2027-02-13
        ==========================================
        Present: Ada, Ben, Cy, Di.

        Business was resumed.
          Motion 1 (main motion), with motion 2 (amendment) and motion 3 (amendment)
          pending, returned as it was left. [Order 5]
          Motion 1 reads:
              That £500 be paid for the quay.
          Motion 2 reads:
              That motion 1 be amended by striking “£500” and inserting “£700 a year”.
          Motion 3 reads:
              That motion 2 be amended by striking “year” and inserting “month”.

        The question was put on motion 3 (amendment):
              That motion 2 be amended by striking “year” and inserting “month”.
          Carried: 3 for, 1 against. It needed more than 1/2 of the votes cast.
          [Order 1]
          Motion 2 now reads:
              That motion 1 be amended by striking “£500” and inserting “£700 a month”.

        The question was put on motion 2 (amendment):
              That motion 1 be amended by striking “£500” and inserting “£700 a month”.
          Lost: 1 for, 3 against. It needed more than 1/2 of the votes cast. [Order 1]

        The question now pending
        ========================
        Motion 1 (main motion), moved by Ada:
              That £500 be paid for the quay.
          It needs more than 1/2 of the votes cast. [Order 1]
          It's open to debate.
          If it's carried, the floor will be clear.
          If it's lost, the floor will be clear.

        Motions now in order: amend, postpone, defer, drop, recess, adjourn.

        Standing orders cited
        =====================
        Order 1: Voting
          Three of the five members are a quorum, and a majority decides.
        Order 3: Motions
        Order 4: Amendments
        Order 5: Postponement
        Order 7: Next business
        Order 9: Amendments to amendments

        """,
    }
  })
}

test "business that waits for the next sitting returns once that has a quorum" with scenarios {
  input = """
    sitting 2027-01-09, present Ada, Ben, Cy, Di
    Ada moves main "That £500 be paid for the quay.", seconded by Ben
    Cy moves defer, seconded by Ben
    vote without objection
    Cy moves drop, seconded by Ben
    sitting closes
    sitting 2027-01-09, present Ada, Ben
    Cy arrives
    Cy moves drop, seconded by Ben
    vote on 3, 2 for, 1 against
    """
  with_orders(busy_board, () => {
    expect run_command("minutes orders -", input: input) == CommandResult {
      stdout: """
        Harbour Board: draft minutes of 2027-01-09
        ==========================================
        Present: Ada, Ben, Cy, Di.

        Ada moved motion 1 (main motion), seconded by Ben:
              That £500 be paid for the quay.
          In order. [Order 3]

        Cy moved motion 2 (defer motion) on motion 1, seconded by Ben:
              That the business wait for the next sitting.
          In order. [Order 5]

        The question was put on motion 2 (defer motion):
              That the business wait for the next sitting.
          Carried: no objection. It needed more than 1/2 of the votes cast. [Order 1]
          Motion 1 (main motion) was postponed to the next sitting. [Order 5]

        Cy offered the following drop motion:
              That the Board pass to the next business.
          Out of order: no question is pending for it to apply to. [Order 7]

        The sitting closed.

        Harbour Board: draft minutes of 2027-01-09
        ==========================================
        Present: Ada, Ben.

        Cy arrived.

        Business was resumed.
          Motion 1 (main motion) returned as it was left. [Order 5]
          Motion 1 reads:
              That £500 be paid for the quay.

        Cy moved motion 3 (drop motion) on motion 1, seconded by Ben:
              That the Board pass to the next business.
          In order. [Order 7]

        The question was put on motion 3 (drop motion):
              That the Board pass to the next business.
          Carried: 2 for, 1 against. It needed more than 1/2 of those present, which is
          2 of 3. [Order 7]
          No decision will be taken on motion 1 (main motion). [Order 7]

        The question now pending
        ========================
        None. The floor is clear.

        Motions now in order: main, grant, recess, adjourn.

        Standing orders cited
        =====================
        Order 1: Voting
          Three of the five members are a quorum, and a majority decides.
        Order 3: Motions
        Order 5: Postponement
        Order 7: Next business

        """,
    }
  })
}
