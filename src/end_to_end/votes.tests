// Votes, and when one has to say `on`.
import server/scenarios { CommandResult, run_command }
import ../main { mistake_at, with_orders }
import ./boards { amendment_refused, closing_board }

fn needs_on(pending: Int) -> Text {
  "a vote after a refused motion has to say `on`, and the question is on motion {pending}"
}

test "a vote that was meant for a refused amendment doesn't adopt the main motion" with scenarios {
  with_orders(closing_board, () => {
    expect run_command("minutes orders -", input: "{amendment_refused}\nvote 2 for, 1 against")
      == mistake_at(4, "{needs_on(1)} (line 3 was out of order: it has no seconder)")
  })
}

test "the vote has to say `on`, whatever has come since the refusal" with scenarios {
  input = """
    {amendment_refused}
    Ben speaks
    sitting closes
    sitting 2027-02-06, present Ada, Ben, Cy
    Ben moves close, seconded by Ada
    vote without objection
    """
  with_orders(closing_board, () => {
    expect run_command("next orders -", input: input)
      == mistake_at(8, "{needs_on(2)} (line 3 was out of order: it has no seconder)")
  })
}

test "the mistake points to the latest refused motion, and not to a refused speech" with scenarios {
  input = """
    {amendment_refused}
    Cy moves table, seconded by Cy
    Cy leaves
    Ben speaks
    vote without objection
    """
  with_orders(closing_board, () => {
    hint = "(line 4 was out of order: a member can't second their own motion)"
    expect run_command("next orders -", input: input) == mistake_at(7, "{needs_on(1)} {hint}")

    nothing_pending = input.replace(", seconded by Ben", "").replace("Ben speaks", "Di arrives")
    expect run_command("next orders -", input: nothing_pending) == mistake_at(
      7,
      "there's no question to vote on (line 4 was out of order: no question is pending for it to apply to)",
    )
  })
}

test "once a vote has said `on`, later ones needn't" with scenarios {
  // A refused speech doesn't call for `on`, and nor does a vote that decides nothing.
  between = each(
    "Ben moves close, seconded by Ada\nvote on 2, without objection\nCy speaks",
    "vote on 1, 1 for, 1 against\nvote 1 for, 1 against",
  )
  with_orders(closing_board, () => {
    input = "{amendment_refused}\n{between}\nvote 2 for, 1 against"
    expect run_command("next orders -", input: input) == CommandResult {
      stdout: """
        The question was put on motion 1 (main motion):
              That the quay be mended.
          Carried: 2 for, 1 against. It needed more than 1/2 of the votes cast.
          [Order 1]
          Motion 1 was adopted as a resolution, in the words put. [Order 2]

        The question now pending
        ========================
        None. The floor is clear.

        Motions now in order: main, recess.

        Standing orders cited
        =====================
        Order 1: Voting
        Order 2: Motions

        """,
    }
  })
}
