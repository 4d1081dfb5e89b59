// These tests run the real main on a simulated machine.
import server/scenarios { CommandResult, run_command, start_command }
import ./end_to_end/boards {
  amendment_refused, closing_board, correcting_board, deciding_board, plain_board, referring_board,
}
import ./sample_orders { skerry, slips_order }

pub fn with_orders(orders: Str, scene: fn()) {
  scenarios.run(main, autostart: false, files: [("orders", orders)], scene)
}

pub fn with_tool(scene: fn()) { with_orders(skerry.utf8_lossy(), scene) }

pub fn mistake_at(line: Int, message: Str) -> CommandResult {
  CommandResult { exit_code: 1, stderr: "motions: -:{line}: {message}\n" }
}

const two_sittings = """
  sitting 2027-01-09, present Ada, Ben, Cy, Di, Ed
  Ada moves main "That £500 be paid.", seconded by Ben
  Cy moves amend, strike "£500", insert "£700", seconded by Di
  sitting closes
  sitting 2027-01-16, present Ada, Ben, Cy, Di, Ed
  Ed moves main "That it rain.", seconded by Di
  vote on 2, 2 for, 2 against, 1 abstaining, chair for
  """

test "minutes give each ruling with its order, and then quote the orders" with scenarios {
  with_tool(() => {
    latest = run_command("minutes orders - --latest", input: two_sittings).stdout
    expect latest.starts_with("""
      Assembly of Skerry Island: draft minutes of 2027-01-16
      ======================================================
      Present: Ada, Ben, Cy, Di, Ed.

      Ed offered the following main motion:
            That it rain.
        Out of order: it doesn't outrank motion 2 (amendment), which is pending.
        [Orders 5, 6]

      The question was put on motion 2 (amendment):
            That motion 1 be amended by striking “£500” and inserting “£700”.
        Carried: 2 for, 2 against, 1 abstaining, and the chair's casting vote for. It
        needed more than 1/2 of the votes cast. [Orders 3, 4]
        Motion 1 now reads:
            That £700 be paid.
      """)
    expect latest.lines().filter_map(line => line.strip_prefix("Order "))
      == ["3: Voting", "4: Casting vote", "5: Main motions", "6: Amendments"]
    expect run_command("minutes orders -", input: two_sittings).stdout.count("draft minutes") == 2
  })
}

test "next gives only the last event, and then the pending question" with scenarios {
  with_tool(() => {
    output = run_command("next orders -", input: two_sittings).stdout
    expect output.starts_with("The question was put on motion 2")
    expect output.contains("Motion 1 (main motion), moved by Ada:\n      That £700 be paid.\n")
    expect run_command("next orders -", input: "").stdout.ends_with("None. No sitting is open.\n")
  })
}

const quay_record: [u8] = embed "../examples/quay.record"
const quay_minutes: [u8] = embed "../examples/quay.minutes"

test "the example: an amendment is amended, postponed and resumed" with scenarios {
  with_tool(() => {
    expect run_command("minutes orders -", input: quay_record.utf8_lossy())
      == CommandResult { stdout: quay_minutes.utf8_lossy() }
  })
}

test "a mistake in the record prints no minutes, and points to a refusal before it" with scenarios {
  input = """
    sitting 2027-01-09, present Ada, Ben, Cy, Di, Ed
    Ada moves main "Go."
    vote without objection
    """
  with_tool(() => {
    expect run_command("minutes orders -", input: input) == CommandResult {
      exit_code: 1,
      stderr: "motions: -:3: there's no question to vote on (line 2 was out of order: it has no seconder)\n",
    }
  })
}

test "each way of failing has its exit code" with scenarios {
  with_tool(() => {
    scenarios.write_file("bad", "chamber \"A\"\n\norder 1\n")
    expect run_command("check bad") == CommandResult {
      exit_code: 1,
      stderr: "motions: bad:3: expected the order's title in quotation marks, but the line ends\n",
    }

    expect run_command("check x")
      == CommandResult { exit_code: 2, stderr: "motions: \"x\": no such file or folder\n" }
    expect run_command("check").exit_code == 2
    expect run_command("--help").stdout.contains("usage")
  })
}

test "a reader that goes away ends the tool with 141" with scenarios {
  with_tool(() => {
    process = start_command("check orders")
    process.close_output()
    expect process.wait_for_exit(1m) == 141
  })
}

test "resolutions fails as minutes does" with scenarios {
  with_orders(closing_board, () => {
    files = each("orders -", "orders missing", "missing -")
    input = "{amendment_refused}\nvote 2 for, 1 against"
    failure = run_command("resolutions {files}", input: input)
    expect failure.exit_code == (if files == "orders -" { 1 } else { 2 })
    expect failure == run_command("minutes {files}", input: input)
  })
}

test "a correction is minuted, even after closure, and the vote is on the corrected words"
    with scenarios {
  input = """
    sitting 2027-01-09, present Ada, Ben, Cy
    Ada moves main "That the harbuor light be mended.", seconded by Ben
    Ada corrects 1, strike "harbuor", insert "harbour"
    Ben moves close, seconded by Cy
    vote 3 for, 0 against
    Ada corrects 1, insert "by May" before "."
    vote 2 for, 1 against
    """
  with_orders(correcting_board, () => {
    expect run_command("minutes orders -", input: input) == CommandResult {
      stdout: """
        Harbour Board: draft minutes of 2027-01-09
        ==========================================
        Present: Ada, Ben, Cy.

        Ada moved motion 1 (main motion), seconded by Ben:
              That the harbuor light be mended.
          In order. [Order 2]

        Ada corrected motion 1 (main motion) by striking “harbuor” and inserting
        “harbour”.
          In order. [Order 5]
          Motion 1 now reads:
              That the harbour light be mended.

        Ben moved motion 2 (close motion) on motion 1, seconded by Cy:
              That the question be now put.
          In order. [Order 3]

        The question was put on motion 2 (close motion):
              That the question be now put.
          Carried: 3 for, 0 against. It needed more than 1/2 of the votes cast.
          [Order 1]
          Debate was closed on motion 1 (main motion). [Order 3]

        Ada corrected motion 1 (main motion) by inserting “by May” before “.”.
          In order. [Order 5]
          Motion 1 now reads:
              That the harbour light be mended by May.

        The question was put on motion 1 (main motion):
              That the harbour light be mended by May.
          Carried: 2 for, 1 against. It needed more than 1/2 of the votes cast.
          [Order 1]
          Motion 1 was adopted as a resolution, in the words put. [Order 2]

        The question now pending
        ========================
        None. The floor is clear.

        Motions now in order: main.

        Standing orders cited
        =====================
        Order 1: Voting
        Order 2: Motions
        Order 3: Closure
        Order 5: Slips

        """,
    }
  })
}

test "next gives a correction to a motion that's waiting beneath another" with scenarios {
  input = """
    sitting 2027-01-09, present Ada, Ben, Cy
    Ada moves main "That the the light be mended.", seconded by Ben
    Cy moves postpone 2027-02-06, seconded by Ben
    Ada corrects 1, strike 2nd "the"
    """
  with_orders(correcting_board, () => {
    expect run_command("next orders -", input: input) == CommandResult {
      stdout: """
        Ada corrected motion 1 (main motion) by striking the 2nd “the”.
          In order. [Order 5]
          Motion 1 now reads:
              That the light be mended.

        The question now pending
        ========================
        Motion 2 (postpone motion), moved by Cy:
              That the business be postponed until 2027-02-06.
          It needs more than 1/2 of the votes cast. [Order 1]
          It's open to debate.
          If it's carried, the floor will be clear.
          If it's lost, the next question is on motion 1 (main motion).

        Waiting beneath it, nearest first:
          Motion 1 (main motion):
              That the light be mended.

        Motions now in order: none.

        Standing orders cited
        =====================
        Order 1: Voting
        Order 5: Slips

        """,
    }
  })
}

test "a motion that's corrected beneath an amendment is adopted with both changes" with scenarios {
  input = """
    sitting 2027-01-09, present Ada, Ben, Cy
    Ada moves main "That £500 be paid for the harbuor light.", seconded by Ben
    Cy moves amend, strike "£500", insert "£700", seconded by Ben
    Ada corrects 1, strike "harbuor", insert "harbour"
    vote on 2, 2 for, 1 against
    Cy moves postpone 2027-02-06, seconded by Ben
    vote without objection
    sitting closes
    sitting 2027-02-06, present Ada, Ben, Cy
    vote on 1, 3 for, 0 against
    """
  with_orders(correcting_board, () => {
    expect run_command("resolutions orders -", input: input) == CommandResult {
      stdout: """
        Harbour Board: resolutions in force
        ===================================
        Motion 1 (main motion), adopted 2027-02-06:
              That £700 be paid for the harbour light.

        """,
    }
  })
}

test "each refused correction is minuted with its order, and the next vote needn't say `on`"
    with scenarios {
  input = """
    sitting 2027-01-09, present Ada, Ben, Cy
    Ada moves main "That the light on the pier be mended.", seconded by Ben
    Ben corrects 1, strike "quay"
    Ada corrects 1, strike "quay"
    Ada corrects 1, strike "the", insert "a"
    Ada corrects 1, strike "pier", insert "pier"
    Ada corrects 1, substitute "."
    Cy leaves
    Ben corrects 1, strike "pier", insert "quay"
    Cy arrives
    vote 2 for, 1 against
    """
  with_orders(correcting_board, () => {
    expect run_command("minutes orders -", input: input) == CommandResult {
      stdout: """
        Harbour Board: draft minutes of 2027-01-09
        ==========================================
        Present: Ada, Ben, Cy.

        Ada moved motion 1 (main motion), seconded by Ben:
              That the light on the pier be mended.
          In order. [Order 2]

        Ben sought to correct motion 1 by striking “quay”.
          Out of order: only its mover may correct motion 1. [Order 5]

        Ada sought to correct motion 1 by striking “quay”.
          Out of order: “quay” isn't in the words of motion 1 that are open to
          amendment. [Order 5]

        Ada sought to correct motion 1 by striking “the” and inserting “a”.
          Out of order: the words of motion 1 that are open to amendment have “the” 2
          times, and it doesn't say which. [Order 5]

        Ada sought to correct motion 1 by striking “pier” and inserting “pier”.
          Out of order: the result would be no change to motion 1. [Order 5]

        Ada sought to correct motion 1 by substituting “.”.
          Out of order: it would leave motion 1 with no words. [Order 5]

        Cy left.

        Ben sought to correct motion 1 by striking “pier” and inserting “quay”.
          Out of order: a quorum is 3, and the number present is 2. [Order 1]

        Cy arrived.

        The question was put on motion 1 (main motion):
              That the light on the pier be mended.
          Carried: 2 for, 1 against. It needed more than 1/2 of the votes cast.
          [Order 1]
          Motion 1 was adopted as a resolution, in the words put. [Order 2]

        The question now pending
        ========================
        None. The floor is clear.

        Motions now in order: main.

        Standing orders cited
        =====================
        Order 1: Voting
        Order 2: Motions
        Order 5: Slips

        """,
    }
  })
}

test "a motion whose kind lacks the clause can't be corrected" with scenarios {
  input = """
    sitting 2027-01-09, present Ada, Ben, Cy
    Ada moves main "That the harbuor light be mended.", seconded by Ben
    Ada corrects 1, strike "harbuor", insert "harbour"
    Cy moves postpone 2027-02-06, seconded by Ben
    Ada corrects 2, substitute "2027-03-06"
    vote 1 for, 2 against
    vote 1 for, 2 against
    """
  with_orders(plain_board, () => {
    expect run_command("minutes orders -", input: input) == CommandResult {
      stdout: """
        Harbour Board: draft minutes of 2027-01-09
        ==========================================
        Present: Ada, Ben, Cy.

        Ada moved motion 1 (main motion), seconded by Ben:
              That the harbuor light be mended.
          In order. [Order 2]

        Ada sought to correct motion 1 by striking “harbuor” and inserting “harbour”.
          Out of order: motion 1 can't be corrected. [Order 2]

        Cy moved motion 2 (postpone motion) on motion 1, seconded by Ben:
              That the business be postponed until 2027-02-06.
          In order. [Order 4]

        Ada sought to correct motion 2 by substituting “2027-03-06”.
          Out of order: motion 2 can't be corrected. [Order 4]

        The question was put on motion 2 (postpone motion):
              That the business be postponed until 2027-02-06.
          Lost: 1 for, 2 against. It needed more than 1/2 of the votes cast. [Order 1]

        The question was put on motion 1 (main motion):
              That the harbuor light be mended.
          Lost: 1 for, 2 against. It needed more than 1/2 of the votes cast. [Order 1]

        The question now pending
        ========================
        None. The floor is clear.

        Motions now in order: main.

        Standing orders cited
        =====================
        Order 1: Voting
        Order 2: Motions
        Order 4: Postponement

        """,
    }
  })
}

test "correcting a motion that's been decided is a mistake in the record" with scenarios {
  input = """
    sitting 2027-01-09, present Ada, Ben, Cy
    Ada moves main "That the harbuor light be mended.", seconded by Ben
    vote without objection
    Ada corrects 1, strike "harbuor", insert "harbour"
    """
  with_orders(correcting_board, () => {
    expect run_command("minutes orders -", input: input)
      == mistake_at(4, "motion 1 isn't the pending question, or waiting beneath it")
  })
}

test "a motion isn't corrected into the words of one that's set aside" with scenarios {
  input = """
    sitting 2027-01-09, present Ada, Ben, Cy
    Ada moves main "That £500 be paid.", seconded by Ben
    Ben moves refer "the clerk", seconded by Cy
    vote without objection
    Ada moves main "That £500 be payd.", seconded by Ben
    Ada corrects 3, strike "payd", insert "paid"
    """
  with_orders(referring_board, () => {
    expect run_command("next orders -", input: input) == CommandResult {
      stdout: """
        Ada sought to correct motion 3 by striking “payd” and inserting “paid”.
          Out of order: it repeats motion 1, which hasn't been decided. [Order 4]

        The question now pending
        ========================
        Motion 3 (main motion), moved by Ada:
              That £500 be payd.
          It needs more than 1/2 of the votes cast. [Order 1]
          It's open to debate.
          If it's carried, the floor will be clear.
          If it's lost, the floor will be clear.

        Motions now in order: amend, refer.

        Business set aside
        ==================
        Motion 1 (main motion) is set aside by motion 2 (refer motion) until it's taken
        up.
          Motion 1 reads:
              That £500 be paid.

        Standing orders cited
        =====================
        Order 1: Voting
        Order 4: Repeats

        """,
    }
  })
}

test "a correction waits for a motion to reconsider an amendment" with scenarios {
  input = """
    sitting 2027-01-09, present Ada, Ben, Cy
    Ada moves main "That the harbuor light and the quay be mended.", seconded by Ben
    Ben moves amend, strike "quay", insert "pier", seconded by Cy
    vote without objection
    Ben moves reconsider 2, seconded by Cy
    Ada corrects 1, strike "harbuor", insert "harbour"
    """
  with_orders(referring_board, () => {
    expect run_command("next orders -", input: input) == CommandResult {
      stdout: """
        Ada sought to correct motion 1 by striking “harbuor” and inserting “harbour”.
          Out of order: motion 3 (reconsider motion) has to be disposed of first.
          [Order 6]

        The question now pending
        ========================
        Motion 3 (reconsider motion), moved by Ben:
              That the vote on motion 2 be reconsidered.
          It needs more than 1/2 of the votes cast. [Order 1]
          It's open to debate.
          If it's carried, the next question is on motion 2 (amend motion).
          If it's lost, the next question is on motion 1 (main motion).

        Waiting beneath it, nearest first:
          Motion 1 (main motion):
              That the harbuor light and the pier be mended.

        Motions now in order: none.

        Standing orders cited
        =====================
        Order 1: Voting
        Order 6: Slips

        """,
    }
  })
}

test "an ordinal counts the question's fixed words, which stay as they are" with scenarios {
  input = """
    sitting 2027-01-09, present Ada, Ben, Cy
    Ada moves main "That £500 be paid.", seconded by Ben
    Ben moves refer "the clerk and the treasurer", seconded by Cy
    Ben moves amend, strike 1st "the", insert "our", seconded by Cy
    Ben moves amend, strike 2nd "the", insert "a deputy", seconded by Cy
    vote on 3, without objection
    """
  with_orders(referring_board, () => {
    expect run_command("minutes orders -", input: input) == CommandResult {
      stdout: """
        Harbour Board: draft minutes of 2027-01-09
        ==========================================
        Present: Ada, Ben, Cy.

        Ada moved motion 1 (main motion), seconded by Ben:
              That £500 be paid.
          In order. [Order 2]

        Ben moved motion 2 (refer motion) on motion 1, seconded by Cy:
              That the business be referred to the clerk and the treasurer.
          In order. [Order 3]

        Ben offered the following amend motion:
              That the wording be amended by striking the 1st “the” and inserting “our”.
          Out of order: the 1st “the” isn't in the words of motion 2 that are open to
          amendment. [Order 2]

        Ben moved motion 3 (amend motion) on motion 2, seconded by Cy:
              That motion 2 be amended by striking the 2nd “the” and inserting “a
              deputy”.
          In order. [Order 2]

        The question was put on motion 3 (amend motion):
              That motion 2 be amended by striking the 2nd “the” and inserting “a
              deputy”.
          Carried: no objection. It needed more than 1/2 of the votes cast. [Order 1]
          Motion 2 now reads:
              That the business be referred to a deputy clerk and the treasurer.

        The question now pending
        ========================
        Motion 2 (refer motion), moved by Ben:
              That the business be referred to a deputy clerk and the treasurer.
          It needs more than 1/2 of the votes cast. [Order 1]
          It's open to debate.
          If it's carried, the floor will be clear.
          If it's lost, the next question is on motion 1 (main motion).

        Waiting beneath it, nearest first:
          Motion 1 (main motion):
              That £500 be paid.

        Motions now in order: amend, reconsider.

        Standing orders cited
        =====================
        Order 1: Voting
        Order 2: Motions
        Order 3: Committees

        """,
    }
  })
}

test "neither a pasted apostrophe nor three full stops throws the count out" with scenarios {
  input = """
    sitting 2027-01-09, present Ada, Ben, Cy
    Ada moves main "That the Board’s boat, the Board's quay and the Board's pier be mended.", seconded by Ben
    Ben moves amend, strike 2nd "Board's", insert "town's", seconded by Cy
    vote without objection
    vote without objection
    Ada moves main "That the sign read “...the sea provides”, and the Board mend the quay.", seconded by Ben
    Ben moves amend, strike 3rd "the", insert "a", seconded by Cy
    vote without objection
    vote without objection
    """
  with_orders(referring_board, () => {
    expect run_command("resolutions orders -", input: input) == CommandResult {
      stdout: """
        Harbour Board: resolutions in force
        ===================================
        Motion 1 (main motion), adopted 2027-01-09:
              That the Board’s boat, the town's quay and the Board's pier be mended.
        Motion 3 (main motion), adopted 2027-01-09:
              That the sign read “...the sea provides”, and a Board mend the quay.

        """,
    }
  })
}

test "a straight quotation mark that's struck and put back still closes its quotation"
    with scenarios {
  input = """
    sitting 2027-01-09, present Ada, Ben, Cy
    Ada moves main "That the boat be named \\"Tern\\" today.", seconded by Ben
    Ben moves amend, strike "\\" today", insert "\\" tomorrow", seconded by Cy
    vote without objection
    vote without objection
    """
  with_orders(referring_board, () => {
    expect run_command("resolutions orders -", input: input) == CommandResult {
      stdout: """
        Harbour Board: resolutions in force
        ===================================
        Motion 1 (main motion), adopted 2027-01-09:
              That the boat be named "Tern" tomorrow.

        """,
    }
  })
}

test "the last word isn't struck from a substitute" with scenarios {
  input = """
    sitting 2027-01-09, present Ada, Ben, Cy
    Ada moves main "That the quay be mended.", seconded by Ben
    Ben moves amend, strike "quay", insert "pier", seconded by Cy
    Ben moves amend, substitute "wall", seconded by Cy
    Ben moves amend, strike "wall", seconded by Cy
    """
  with_orders(referring_board, () => {
    expect run_command("next orders -", input: input) == CommandResult {
      stdout: """
        Ben offered the following amend motion:
              That the wording be amended by striking “wall”.
          Out of order: it would leave motion 3 with no words. [Order 2]

        The question now pending
        ========================
        Motion 3 (amend motion), moved by Ben:
              That motion 2 be amended by substituting “wall”.
          It needs more than 1/2 of the votes cast. [Order 1]
          It's open to debate.
          If it's carried, motion 2 will read:
              That motion 1 be amended by striking “quay” and inserting “wall”.
          Carried or lost, the next question is on motion 2 (amend motion).

        Waiting beneath it, nearest first:
          Motion 2 (amend motion):
              That motion 1 be amended by striking “quay” and inserting “pier”.
          Motion 1 (main motion):
              That the quay be mended.

        Motions now in order: amend, refer.

        Standing orders cited
        =====================
        Order 1: Voting
        Order 2: Motions

        """,
    }
  })
}
