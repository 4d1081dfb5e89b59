// Votes, and when one has to say `on`.
import server/scenarios { CommandResult, run_command }
import ../main { mistake_at, with_orders }
import ./boards { amendment_refused, busy_board, closing_board }

fn needs_on(pending: Int) -> Text {
  "a vote after a refused motion has to say `on`, and the question is on motion {pending}"
}

test "a vote that was meant for a refused amendment doesn't adopt the main motion" with scenarios {
  with_orders(closing_board, () => {
    expect run_command("minutes orders -", input: "{amendment_refused}\nvote 2 for, 1 against")
      == mistake_at(4, "{needs_on(1)} (line 3 was out of order: it has no seconder)")
  })
}

test "a vote after a refused motion has to say `on`, whatever has come between" with scenarios {
  input = """
    {amendment_refused}
    Ben speaks
    sitting closes
    sitting 2027-02-06, present Ada, Ben, Cy
    Ben moves close, seconded by Ada
    vote without objection
    """
  with_orders(closing_board, () => {
    expect run_command("next orders -", input: input)
      == mistake_at(8, "{needs_on(2)} (line 3 was out of order: it has no seconder)")
  })
}

test "a missing `on` points to the latest refused motion, and not to a refused speech"
    with scenarios {
  input = """
    {amendment_refused}
    Cy moves table, seconded by Cy
    Cy leaves
    Ben speaks
    vote without objection
    """
  with_orders(closing_board, () => {
    hint = "(line 4 was out of order: a member can't second their own motion)"
    expect run_command("next orders -", input: input) == mistake_at(7, "{needs_on(1)} {hint}")

    nothing_pending = input.replace(", seconded by Ben", "").replace("Ben speaks", "Di arrives")
    expect run_command("next orders -", input: nothing_pending) == mistake_at(
      7,
      "there's no question to vote on (line 4 was out of order: no question is pending for it to apply to)",
    )
  })
}

test "once a vote has said `on`, later ones needn't" with scenarios {
  // A refused speech doesn't call for `on`, and nor does a vote that decides nothing.
  between = each(
    "Ben moves close, seconded by Ada\nvote on 2, without objection\nCy speaks",
    "vote on 1, 1 for, 1 against\nvote 1 for, 1 against",
  )
  with_orders(closing_board, () => {
    input = "{amendment_refused}\n{between}\nvote 2 for, 1 against"
    expect run_command("next orders -", input: input) == CommandResult {
      stdout: """
        The question was put on motion 1 (main motion):
              That the quay be mended.
          Carried: 2 for, 1 against. It needed more than 1/2 of the votes cast.
          [Order 1]
          Motion 1 was adopted as a resolution, in the words put. [Order 2]

        The question now pending
        ========================
        None. The floor is clear.

        Motions now in order: main, recess.

        Standing orders cited
        =====================
        Order 1: Voting
        Order 2: Motions

        """,
    }
  })
}

test "each threshold is minuted, and the chair only decides a tie on a simple majority"
    with scenarios {
  input = """
    sitting 2027-01-09, present Ada, Ben, Cy, Di
    Ada moves main "That £500 be paid for the quay.", seconded by Ben
    Cy moves drop, seconded by Ben
    vote 2 for, 0 against, 2 abstaining
    vote 2 for, 2 against
    vote 3 for, 1 against, chair against
    vote 2 for, 2 against, chair against
    Ada moves grant 400, seconded by Ben
    vote 2 for, 2 against, chair for
    vote 3 for, 1 against
    """
  with_orders(busy_board, () => {
    expect run_command("minutes orders -", input: input) == CommandResult {
      stdout: """
        Harbour Board: draft minutes of 2027-01-09
        ==========================================
        Present: Ada, Ben, Cy, Di.

        Ada moved motion 1 (main motion), seconded by Ben:
              That £500 be paid for the quay.
          In order. [Order 3]

        Cy moved motion 2 (drop motion) on motion 1, seconded by Ben:
              That the Board pass to the next business.
          In order. [Order 7]

        The question was put on motion 2 (drop motion):
              That the Board pass to the next business.
          Lost: 2 for, 0 against, 2 abstaining. It needed more than 1/2 of those
          present, which is 3 of 4. [Order 7]

        A vote was reported: 2 for, 2 against.
          The question stays undecided: the votes are equal, so the chair has to give a
          casting vote. [Order 2]

        A vote was reported: 3 for, 1 against, and the chair's casting vote against.
          The question stays undecided: the chair has no casting vote on this count.
          [Order 2]

        The question was put on motion 1 (main motion):
              That £500 be paid for the quay.
          Lost: 2 for, 2 against, and the chair's casting vote against. It needed more
          than 1/2 of the votes cast. [Orders 1, 2]

        Ada moved motion 3 (grant motion), seconded by Ben:
              That £400 be paid.
          In order. [Order 6]

        A vote was reported: 2 for, 2 against, and the chair's casting vote for.
          The question stays undecided: the chair has no casting vote on this count.
          [Order 6]

        The question was put on motion 3 (grant motion):
              That £400 be paid.
          Lost: 3 for, 1 against. It needed at least 2/3 of the seats, which is 4 of 5.
          [Order 6]

        The question now pending
        ========================
        None. The floor is clear.

        Motions now in order: main, grant, recess, adjourn.

        Standing orders cited
        =====================
        Order 1: Voting
          Three of the five members are a quorum, and a majority decides.
        Order 2: Casting vote
        Order 3: Motions
        Order 6: Grants
        Order 7: Next business

        """,
    }
  })
}
