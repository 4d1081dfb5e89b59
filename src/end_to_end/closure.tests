// Closure of debate.
import server/scenarios { CommandResult, run_command }
import ../main { with_orders }
import ./boards { closing_board, quay_moved }

const debate_closed = "{quay_moved}\nBen moves close, seconded by Ada\nvote without objection"

const table_moved = "{debate_closed}\nBen moves table, seconded by Cy"

const recess = "Cy moves recess, seconded by Ben"

test "a recess that's barred by closure is out of order once debate is closed" with scenarios {
  with_orders(closing_board, () => {
    expect run_command("next orders -", input: "{debate_closed}\n{recess}") == CommandResult {
      stdout: """
        Cy offered the following recess motion:
              That the Board stand in recess.
          Out of order: debate on motion 1 has been closed. [Order 6]

        The question now pending
        ========================
        Motion 1 (main motion), moved by Ada:
              That the quay be mended.
          It needs more than 1/2 of the votes cast. [Order 1]
          Put it at once: debate on motion 1 has been closed. [Order 3]
          If it's carried, the floor will be clear.
          If it's lost, the floor will be clear.

        Motions now in order: table.

        Standing orders cited
        =====================
        Order 1: Voting
        Order 3: Closure
        Order 6: No delay after closure

        """,
    }
  })
}

test "a closure bars a recess from beneath the pending question" with scenarios {
  with_orders(closing_board, () => {
    expect run_command("next orders -", input: "{table_moved}\n{recess}") == CommandResult {
      stdout: """
        Cy offered the following recess motion:
              That the Board stand in recess.
          Out of order: debate on motion 1 has been closed. [Order 6]

        The question now pending
        ========================
        Motion 3 (table motion), moved by Ben:
              That the business lie on the table.
          It needs more than 1/2 of the votes cast. [Order 1]
          It's open to debate.
          If it's carried, the floor will be clear.
          If it's lost, the next question is on motion 1 (main motion).

        Waiting beneath it, nearest first:
          Motion 1 (main motion):
              That the quay be mended.

        Motions now in order: none.

        Standing orders cited
        =====================
        Order 1: Voting
        Order 6: No delay after closure

        """,
    }
  })
}

test "a closure on business that's set aside bars nothing" with scenarios {
  with_orders(closing_board, () => {
    input = "{table_moved}\nvote 2 for, 1 against\n{recess}"
    expect run_command("next orders -", input: input) == CommandResult {
      stdout: """
        Cy moved motion 4 (recess motion), seconded by Ben:
              That the Board stand in recess.
          In order. [Order 5]

        The question now pending
        ========================
        Motion 4 (recess motion), moved by Cy:
              That the Board stand in recess.
          It needs more than 1/2 of the votes cast. [Order 1]
          It's open to debate.
          If it's carried, the floor will be clear.
          If it's lost, the floor will be clear.

        Motions now in order: none.

        Business set aside
        ==================
        Motion 1 (main motion) is set aside by motion 3 (table motion) until it's taken
        up.
          Motion 1 reads:
              That the quay be mended.

        Standing orders cited
        =====================
        Order 1: Voting
        Order 5: Recess

        """,
    }
  })
}
