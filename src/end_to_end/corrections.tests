// A mover's corrections.
import server/scenarios { CommandResult, run_command }
import ../main { mistake_at, with_orders }
import ./boards { busy_board, correcting_board, plain_board, referring_board }

test "a correction is minuted, even after closure, and the vote is on the corrected words"
    with scenarios {
  input = """
    sitting 2027-01-09, present Ada, Ben, Cy
    Ada moves main "That the harbuor light be mended.", seconded by Ben
    Ada corrects 1, strike "harbuor", insert "harbour"
    Ben moves close, seconded by Cy
    vote 3 for, 0 against
    Ada corrects 1, insert "by May" before "."
    vote 2 for, 1 against
    """
  with_orders(correcting_board, () => {
    expect run_command("minutes orders -", input: input) == CommandResult {
      stdout: """
        Harbour Board: draft minutes of 2027-01-09
        ==========================================
        Present: Ada, Ben, Cy.

        Ada moved motion 1 (main motion), seconded by Ben:
              That the harbuor light be mended.
          In order. [Order 2]

        Ada corrected motion 1 (main motion) by striking “harbuor” and inserting
        “harbour”.
          In order. [Order 5]
          Motion 1 now reads:
              That the harbour light be mended.

        Ben moved motion 2 (close motion) on motion 1, seconded by Cy:
              That the question be now put.
          In order. [Order 3]

        The question was put on motion 2 (close motion):
              That the question be now put.
          Carried: 3 for, 0 against. It needed more than 1/2 of the votes cast.
          [Order 1]
          Debate was closed on motion 1 (main motion). [Order 3]

        Ada corrected motion 1 (main motion) by inserting “by May” before “.”.
          In order. [Order 5]
          Motion 1 now reads:
              That the harbour light be mended by May.

        The question was put on motion 1 (main motion):
              That the harbour light be mended by May.
          Carried: 2 for, 1 against. It needed more than 1/2 of the votes cast.
          [Order 1]
          Motion 1 was adopted as a resolution, in the words put. [Order 2]

        The question now pending
        ========================
        None. The floor is clear.

        Motions now in order: main.

        Standing orders cited
        =====================
        Order 1: Voting
        Order 2: Motions
        Order 3: Closure
        Order 5: Slips

        """,
    }
  })
}

test "next gives a correction to a motion that's waiting beneath another" with scenarios {
  input = """
    sitting 2027-01-09, present Ada, Ben, Cy
    Ada moves main "That the the light be mended.", seconded by Ben
    Cy moves postpone 2027-02-06, seconded by Ben
    Ada corrects 1, strike 2nd "the"
    """
  with_orders(correcting_board, () => {
    expect run_command("next orders -", input: input) == CommandResult {
      stdout: """
        Ada corrected motion 1 (main motion) by striking the 2nd “the”.
          In order. [Order 5]
          Motion 1 now reads:
              That the light be mended.

        The question now pending
        ========================
        Motion 2 (postpone motion), moved by Cy:
              That the business be postponed until 2027-02-06.
          It needs more than 1/2 of the votes cast. [Order 1]
          It's open to debate.
          If it's carried, the floor will be clear.
          If it's lost, the next question is on motion 1 (main motion).

        Waiting beneath it, nearest first:
          Motion 1 (main motion):
              That the light be mended.

        Motions now in order: none.

        Standing orders cited
        =====================
        Order 1: Voting
        Order 5: Slips

        """,
    }
  })
}

test "a motion that's corrected beneath an amendment is adopted with both changes" with scenarios {
  input = """
    sitting 2027-01-09, present Ada, Ben, Cy
    Ada moves main "That £500 be paid for the harbuor light.", seconded by Ben
    Cy moves amend, strike "£500", insert "£700", seconded by Ben
    Ada corrects 1, strike "harbuor", insert "harbour"
    vote on 2, 2 for, 1 against
    Cy moves postpone 2027-02-06, seconded by Ben
    vote without objection
    sitting closes
    sitting 2027-02-06, present Ada, Ben, Cy
    vote on 1, 3 for, 0 against
    """
  with_orders(correcting_board, () => {
    expect run_command("resolutions orders -", input: input) == CommandResult {
      stdout: """
        Harbour Board: resolutions in force
        ===================================
        Motion 1 (main motion), adopted 2027-02-06:
              That £700 be paid for the harbour light.

        """,
    }
  })
}

test "each refused correction is minuted with its order, and the next vote needn't say `on`"
    with scenarios {
  input = """
    sitting 2027-01-09, present Ada, Ben, Cy
    Ada moves main "That the light on the pier be mended.", seconded by Ben
    Ben corrects 1, strike "quay"
    Ada corrects 1, strike "quay"
    Ada corrects 1, strike "the", insert "a"
    Ada corrects 1, strike "pier", insert "pier"
    Ada corrects 1, substitute "."
    Cy leaves
    Ben corrects 1, strike "pier", insert "quay"
    Cy arrives
    vote 2 for, 1 against
    """
  with_orders(correcting_board, () => {
    expect run_command("minutes orders -", input: input) == CommandResult {
      stdout: """
        Harbour Board: draft minutes of 2027-01-09
        ==========================================
        Present: Ada, Ben, Cy.

        Ada moved motion 1 (main motion), seconded by Ben:
              That the light on the pier be mended.
          In order. [Order 2]

        Ben sought to correct motion 1 by striking “quay”.
          Out of order: only its mover may correct motion 1. [Order 5]

        Ada sought to correct motion 1 by striking “quay”.
          Out of order: “quay” isn't in the words of motion 1 that are open to
          amendment. [Order 5]

        Ada sought to correct motion 1 by striking “the” and inserting “a”.
          Out of order: the words of motion 1 that are open to amendment have “the” 2
          times, and it doesn't say which. [Order 5]

        Ada sought to correct motion 1 by striking “pier” and inserting “pier”.
          Out of order: the result would be no change to motion 1. [Order 5]

        Ada sought to correct motion 1 by substituting “.”.
          Out of order: it would leave motion 1 with no words. [Order 5]

        Cy left.

        Ben sought to correct motion 1 by striking “pier” and inserting “quay”.
          Out of order: a quorum is 3, and the number present is 2. [Order 1]

        Cy arrived.

        The question was put on motion 1 (main motion):
              That the light on the pier be mended.
          Carried: 2 for, 1 against. It needed more than 1/2 of the votes cast.
          [Order 1]
          Motion 1 was adopted as a resolution, in the words put. [Order 2]

        The question now pending
        ========================
        None. The floor is clear.

        Motions now in order: main.

        Standing orders cited
        =====================
        Order 1: Voting
        Order 2: Motions
        Order 5: Slips

        """,
    }
  })
}

test "a motion whose kind lacks the clause can't be corrected" with scenarios {
  input = """
    sitting 2027-01-09, present Ada, Ben, Cy
    Ada moves main "That the harbuor light be mended.", seconded by Ben
    Ada corrects 1, strike "harbuor", insert "harbour"
    Cy moves postpone 2027-02-06, seconded by Ben
    Ada corrects 2, substitute "2027-03-06"
    vote 1 for, 2 against
    vote 1 for, 2 against
    """
  with_orders(plain_board, () => {
    expect run_command("minutes orders -", input: input) == CommandResult {
      stdout: """
        Harbour Board: draft minutes of 2027-01-09
        ==========================================
        Present: Ada, Ben, Cy.

        Ada moved motion 1 (main motion), seconded by Ben:
              That the harbuor light be mended.
          In order. [Order 2]

        Ada sought to correct motion 1 by striking “harbuor” and inserting “harbour”.
          Out of order: motion 1 can't be corrected. [Order 2]

        Cy moved motion 2 (postpone motion) on motion 1, seconded by Ben:
              That the business be postponed until 2027-02-06.
          In order. [Order 4]

        Ada sought to correct motion 2 by substituting “2027-03-06”.
          Out of order: motion 2 can't be corrected. [Order 4]

        The question was put on motion 2 (postpone motion):
              That the business be postponed until 2027-02-06.
          Lost: 1 for, 2 against. It needed more than 1/2 of the votes cast. [Order 1]

        The question was put on motion 1 (main motion):
              That the harbuor light be mended.
          Lost: 1 for, 2 against. It needed more than 1/2 of the votes cast. [Order 1]

        The question now pending
        ========================
        None. The floor is clear.

        Motions now in order: main.

        Standing orders cited
        =====================
        Order 1: Voting
        Order 2: Motions
        Order 4: Postponement

        """,
    }
  })
}

test "a motion isn't corrected into the words of one that's set aside" with scenarios {
  input = """
    sitting 2027-01-09, present Ada, Ben, Cy
    Ada moves main "That £500 be paid.", seconded by Ben
    Ben moves refer "the clerk", seconded by Cy
    vote without objection
    Ada moves main "That £500 be payd.", seconded by Ben
    Ada corrects 3, strike "payd", insert "paid"
    """
  with_orders(referring_board, () => {
    expect run_command("next orders -", input: input) == CommandResult {
      stdout: """
        Ada sought to correct motion 3 by striking “payd” and inserting “paid”.
          Out of order: it repeats motion 1, which hasn't been decided. [Order 4]

        The question now pending
        ========================
        Motion 3 (main motion), moved by Ada:
              That £500 be payd.
          It needs more than 1/2 of the votes cast. [Order 1]
          It's open to debate.
          If it's carried, the floor will be clear.
          If it's lost, the floor will be clear.

        Motions now in order: amend, refer.

        Business set aside
        ==================
        Motion 1 (main motion) is set aside by motion 2 (refer motion) until it's taken
        up.
          Motion 1 reads:
              That £500 be paid.

        Standing orders cited
        =====================
        Order 1: Voting
        Order 4: Repeats

        """,
    }
  })
}

test "a correction waits for a motion to reconsider an amendment" with scenarios {
  input = """
    sitting 2027-01-09, present Ada, Ben, Cy
    Ada moves main "That the harbuor light and the quay be mended.", seconded by Ben
    Ben moves amend, strike "quay", insert "pier", seconded by Cy
    vote without objection
    Ben moves reconsider 2, seconded by Cy
    Ada corrects 1, strike "harbuor", insert "harbour"
    """
  with_orders(referring_board, () => {
    expect run_command("next orders -", input: input) == CommandResult {
      stdout: """
        Ada sought to correct motion 1 by striking “harbuor” and inserting “harbour”.
          Out of order: motion 3 (reconsider motion) has to be disposed of first.
          [Order 6]

        The question now pending
        ========================
        Motion 3 (reconsider motion), moved by Ben:
              That the vote on motion 2 be reconsidered.
          It needs more than 1/2 of the votes cast. [Order 1]
          It's open to debate.
          If it's carried, the next question is on motion 2 (amend motion).
          If it's lost, the next question is on motion 1 (main motion).

        Waiting beneath it, nearest first:
          Motion 1 (main motion):
              That the harbuor light and the pier be mended.

        Motions now in order: none.

        Standing orders cited
        =====================
        Order 1: Voting
        Order 6: Slips

        """,
    }
  })
}

test "correcting a motion that's been decided is a mistake in the record" with scenarios {
  input = """
    sitting 2027-01-09, present Ada, Ben, Cy
    Ada moves main "That the harbuor light be mended.", seconded by Ben
    vote without objection
    Ada corrects 1, strike "harbuor", insert "harbour"
    """
  with_orders(correcting_board, () => {
    expect run_command("minutes orders -", input: input)
      == mistake_at(4, "motion 1 isn't the pending question, or waiting beneath it")
  })
}

test "a correction doesn't shift the appearance that a pending amendment counts to" with scenarios {
  input = """
    sitting 2027-01-09, present Ada, Ben, Cy, Di
    Ada moves main "That the cook and the crew be paid.", seconded by Ben
    Cy moves amend, insert "whole" after 2nd "the", seconded by Ben
    Ada corrects 1, insert "the mate," after "That"
    """
  with_orders(busy_board, () => {
    expect run_command("next orders -", input: input) == CommandResult {
      stdout: """
        Ada sought to correct motion 1 by inserting “the mate,” after “That”.
          Out of order: motion 2, an amendment, has to be decided first. [Order 3]

        The question now pending
        ========================
        Motion 2 (amendment), moved by Cy:
              That motion 1 be amended by inserting “whole” after the 2nd “the”.
          It needs more than 1/2 of the votes cast. [Order 1]
          It's open to debate.
          If it's carried, motion 1 will read:
              That the cook and the whole crew be paid.
          Carried or lost, the next question is on motion 1 (main motion).

        Waiting beneath it, nearest first:
          Motion 1 (main motion):
              That the cook and the crew be paid.

        Motions now in order: amend, postpone, defer, recess, adjourn.

        Standing orders cited
        =====================
        Order 1: Voting
          Three of the five members are a quorum, and a majority decides.
        Order 3: Motions

        """,
    }
  })
}
