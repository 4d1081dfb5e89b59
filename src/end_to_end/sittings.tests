// Attendance, and the close of a sitting.
import server/scenarios { CommandResult, run_command }
import ../main { mistake_at, with_orders }
import ./boards { busy_board, closing_board }

test "one member doesn't make up the quorum twice" with scenarios {
  with_orders(closing_board, () => {
    input = "sitting 2027-01-09, present Ada, Ben\nada arrives"
    expect run_command("minutes orders -", input: input) == mistake_at(2, "Ada is already present")
  })
}

test "without a quorum no vote is taken, but the chamber may adjourn" with scenarios {
  input = """
    sitting 2027-01-09, present Ada, Ben, Cy
    Ada moves main "That £500 be paid for the quay.", seconded by Ben
    Cy speaks  # on the cost
    Cy moves recess, seconded by Ben
    Cy leaves
    vote without objection
    Ada moves adjourn
    Ben speaks
    vote without objection
    """
  with_orders(busy_board, () => {
    expect run_command("minutes orders -", input: input) == CommandResult {
      stdout: """
        Harbour Board: draft minutes of 2027-01-09
        ==========================================
        Present: Ada, Ben, Cy.

        Ada moved motion 1 (main motion), seconded by Ben:
              That £500 be paid for the quay.
          In order. [Order 3]

        Cy spoke on motion 1.

        Cy moved motion 2 (recess motion), seconded by Ben:
              That the Board stand in recess.
          In order. [Order 8]

        Cy left.

        A vote was reported: no objection.
          The question stays undecided: a quorum is 3, and the number present is 2.
          [Order 1]

        Ada moved motion 3 (adjourn motion):
              That the Board do now adjourn.
          In order. [Order 8]

        Ben sought to speak.
          Out of order: motion 3 is decided without debate. [Order 8]

        The question was put on motion 3 (adjourn motion):
              That the Board do now adjourn.
          Carried: no objection. It needed more than 1/2 of the votes cast. [Order 1]

        The sitting closed.
          Motion 1 (main motion) stands over as unfinished business.
          Motion 2 (recess motion) lapsed.

        The question now pending
        ========================
        No sitting is open. The next will begin with this question.
        Motion 1 (main motion), moved by Ada:
              That £500 be paid for the quay.

        Standing orders cited
        =====================
        Order 1: Voting
          Three of the five members are a quorum, and a majority decides.
        Order 3: Motions
        Order 8: Recess and adjournment

        """,
    }
  })
}
