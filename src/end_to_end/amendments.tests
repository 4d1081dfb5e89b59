// Amendments, and the words that they change.
import server/scenarios { CommandResult, run_command }
import ../main { with_orders }
import ./boards { busy_board, referring_board }

test "an ordinal counts the question's fixed words, which stay as they are" with scenarios {
  input = """
    sitting 2027-01-09, present Ada, Ben, Cy
    Ada moves main "That £500 be paid.", seconded by Ben
    Ben moves refer "the clerk and the treasurer", seconded by Cy
    Ben moves amend, strike 1st "the", insert "our", seconded by Cy
    Ben moves amend, strike 2nd "the", insert "a deputy", seconded by Cy
    vote on 3, without objection
    """
  with_orders(referring_board, () => {
    expect run_command("minutes orders -", input: input) == CommandResult {
      stdout: """
        Harbour Board: draft minutes of 2027-01-09
        ==========================================
        Present: Ada, Ben, Cy.

        Ada moved motion 1 (main motion), seconded by Ben:
              That £500 be paid.
          In order. [Order 2]

        Ben moved motion 2 (refer motion) on motion 1, seconded by Cy:
              That the business be referred to the clerk and the treasurer.
          In order. [Order 3]

        Ben offered the following amend motion:
              That the wording be amended by striking the 1st “the” and inserting “our”.
          Out of order: the 1st “the” isn't in the words of motion 2 that are open to
          amendment. [Order 2]

        Ben moved motion 3 (amend motion) on motion 2, seconded by Cy:
              That motion 2 be amended by striking the 2nd “the” and inserting “a
              deputy”.
          In order. [Order 2]

        The question was put on motion 3 (amend motion):
              That motion 2 be amended by striking the 2nd “the” and inserting “a
              deputy”.
          Carried: no objection. It needed more than 1/2 of the votes cast. [Order 1]
          Motion 2 now reads:
              That the business be referred to a deputy clerk and the treasurer.

        The question now pending
        ========================
        Motion 2 (refer motion), moved by Ben:
              That the business be referred to a deputy clerk and the treasurer.
          It needs more than 1/2 of the votes cast. [Order 1]
          It's open to debate.
          If it's carried, the floor will be clear.
          If it's lost, the next question is on motion 1 (main motion).

        Waiting beneath it, nearest first:
          Motion 1 (main motion):
              That £500 be paid.

        Motions now in order: amend, reconsider.

        Standing orders cited
        =====================
        Order 1: Voting
        Order 2: Motions
        Order 3: Committees

        """,
    }
  })
}

test "neither a pasted apostrophe nor three full stops throws the count out" with scenarios {
  input = """
    sitting 2027-01-09, present Ada, Ben, Cy
    Ada moves main "That the Board’s boat, the Board's quay and the Board's pier be mended.", seconded by Ben
    Ben moves amend, strike 2nd "Board's", insert "town's", seconded by Cy
    vote without objection
    vote without objection
    Ada moves main "That the sign read “...the sea provides”, and the Board mend the quay.", seconded by Ben
    Ben moves amend, strike 3rd "the", insert "a", seconded by Cy
    vote without objection
    vote without objection
    """
  with_orders(referring_board, () => {
    expect run_command("resolutions orders -", input: input) == CommandResult {
      stdout: """
        Harbour Board: resolutions in force
        ===================================
        Motion 1 (main motion), adopted 2027-01-09:
              That the Board’s boat, the town's quay and the Board's pier be mended.
        Motion 3 (main motion), adopted 2027-01-09:
              That the sign read “...the sea provides”, and a Board mend the quay.

        """,
    }
  })
}

test "a straight quotation mark that's struck and put back still closes its quotation"
    with scenarios {
  input = """
    sitting 2027-01-09, present Ada, Ben, Cy
    Ada moves main "That the boat be named \\"Tern\\" today.", seconded by Ben
    Ben moves amend, strike "\\" today", insert "\\" tomorrow", seconded by Cy
    vote without objection
    vote without objection
    """
  with_orders(referring_board, () => {
    expect run_command("resolutions orders -", input: input) == CommandResult {
      stdout: """
        Harbour Board: resolutions in force
        ===================================
        Motion 1 (main motion), adopted 2027-01-09:
              That the boat be named "Tern" tomorrow.

        """,
    }
  })
}

test "the last word isn't struck from a substitute" with scenarios {
  input = """
    sitting 2027-01-09, present Ada, Ben, Cy
    Ada moves main "That the quay be mended.", seconded by Ben
    Ben moves amend, strike "quay", insert "pier", seconded by Cy
    Ben moves amend, substitute "wall", seconded by Cy
    Ben moves amend, strike "wall", seconded by Cy
    """
  with_orders(referring_board, () => {
    expect run_command("next orders -", input: input) == CommandResult {
      stdout: """
        Ben offered the following amend motion:
              That the wording be amended by striking “wall”.
          Out of order: it would leave motion 3 with no words. [Order 2]

        The question now pending
        ========================
        Motion 3 (amend motion), moved by Ben:
              That motion 2 be amended by substituting “wall”.
          It needs more than 1/2 of the votes cast. [Order 1]
          It's open to debate.
          If it's carried, motion 2 will read:
              That motion 1 be amended by striking “quay” and inserting “wall”.
          Carried or lost, the next question is on motion 2 (amend motion).

        Waiting beneath it, nearest first:
          Motion 2 (amend motion):
              That motion 1 be amended by striking “quay” and inserting “pier”.
          Motion 1 (main motion):
              That the quay be mended.

        Motions now in order: amend, refer.

        Standing orders cited
        =====================
        Order 1: Voting
        Order 2: Motions

        """,
    }
  })
}

test "changes find their words among apostrophes, stops, dashes and a part-filled blank"
    with scenarios {
  input = """
    sitting 2027-01-09, present Ada, Ben, Cy, Di
    Ada moves main "That the members' dues...now .5 of a share—be paid by members.", seconded by Ben
    Ada corrects 1, strike "5", insert "6"
    Ada corrects 1, insert "in May" before "."
    Ada corrects 1, strike "members", insert "all"
    Ada corrects 1, strike "...", insert "—"
    vote without objection
    Ada moves grant "500 and then £500", seconded by Ben
    Cy moves amend, strike 1st "£500", insert "£600", seconded by Ben
    Cy moves amend, strike 2nd "£500", insert "£700", seconded by Ben
    vote on 3, without objection
    Cy moves amend, strike "500", insert "400", seconded by Ben
    vote without objection
    Cy moves amend, add "a year", seconded by Ben
    vote without objection
    vote without objection
    """
  with_orders(busy_board, () => {
    expect run_command("resolutions orders -", input: input) == CommandResult {
      stdout: """
        Harbour Board: resolutions in force
        ===================================
        Motion 1 (main motion), adopted 2027-01-09:
              That the members' dues — now .5 of a share—be paid by all in May.
        Motion 2 (grant motion), adopted 2027-01-09:
              That £400 and then £700 a year be paid.

        """,
    }
  })
}

test "a fault in the seconder is given before an emptied substitute" with scenarios {
  input = """
    sitting 2027-01-09, present Ada, Ben, Cy, Di
    Ada moves main "That £500 be paid for the quay.", seconded by Ben
    Cy moves amend, strike "quay", insert "pier", seconded by Ben
    Di moves amend, substitute "wall", seconded by Ben
    Ada moves amend, strike "wall", seconded by Ada
    """
  with_orders(busy_board, () => {
    expect run_command("next orders -", input: input) == CommandResult {
      stdout: """
        Ada offered the following amendment:
              That the wording be amended by striking “wall”.
          Out of order: a member can't second their own motion. [Order 1]

        The question now pending
        ========================
        Motion 3 (amendment), moved by Di:
              That motion 2 be amended by substituting “wall”.
          It needs more than 1/2 of the votes cast. [Order 1]
          It's open to debate.
          If it's carried, motion 2 will read:
              That motion 1 be amended by striking “quay” and inserting “wall”.
          Carried or lost, the next question is on motion 2 (amendment).

        Waiting beneath it, nearest first:
          Motion 2 (amendment):
              That motion 1 be amended by striking “quay” and inserting “pier”.
          Motion 1 (main motion):
              That £500 be paid for the quay.

        Motions now in order: amend, postpone, defer, recess, adjourn.

        Standing orders cited
        =====================
        Order 1: Voting
          Three of the five members are a quorum, and a majority decides.

        """,
    }
  })
}
