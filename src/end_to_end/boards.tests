// The orders of a small board, in the versions that the tests in this folder run under. Each says
// only what it adds to another.
import ../sample_orders { reconsideration_order, repeats_order, slips_order }

// Orders 1 and 2, in which these kinds of motion can be amended.
fn first_orders(amendable: Str, has_casting_vote: Bool = false) -> Text {
  on_ties = if has_casting_vote { "\n    ties go to the chair" } else { "" }
  """
    chamber "Harbour Board"
    order 1 "Voting"
      seats 5
      quorum 3
      every motion
        needs a seconder
        carried by more than 1/2 of the votes cast{on_ties}
    order 2 "Motions"
      motion main
        effect resolve
        rank 1
      motion amend
        effect amend
        rank 2
        applies to {amendable}
    """
}

pub const plain_board = """
  {first_orders("main, amend")}
  order 3 "Closure"
    motion close
      question "That the question be now put."
      effect close debate
      rank 3
      applies to main, amend
    motion amend, close
      barred by closure
  order 4 "Postponement"
    motion postpone
      question "That the business be postponed until ___."
      effect postpone to a date
      rank 4
      applies to main
  """

pub const correcting_board = "{plain_board}\n{slips_order("5")}"

pub const deciding_board = """
  {plain_board}
  {repeats_order("5")}
  {reconsideration_order("6")}
  order 7 "Time to reconsider"
    motion reconsider
      within 30 days
  """

pub const closing_board = """
  {first_orders("main", has_casting_vote: true)}
  order 3 "Closure"
    motion close
      question "That the question be now put."
      effect close debate
      rank 3
      applies to main, amend
      carried by at least 2/3 of the votes cast
  order 4 "The table"
    motion table
      question "That the business lie on the table."
      effect set aside
      rank 4
      applies to main
  order 5 "Recess"
    motion recess
      question "That the Board stand in recess."
      effect none
      rank 5
  order 6 "No delay after closure"
    motion amend, close, recess
      barred by closure
  """

pub const referring_board = """
  {first_orders("main, amend, refer")}
  order 3 "Committees"
    motion refer
      question "That the business be referred to ___."
      effect set aside
      rank 3
      applies to main
    motion report
      question "That the report on motion ___ be received."
      effect take up from refer
      rank 1
  {repeats_order("4", "main")}
  {reconsideration_order("5")}
  {slips_order("6")}
  """

// This one stands apart from the rest. It has a motion for most effects, and each kind of
// threshold.
pub const busy_board = """
  chamber "Harbour Board"
  order 1 "Voting"
    says "Three of the five members are a quorum, and a majority decides."
    seats 5
    quorum 3
    every motion
      needs a seconder
      carried by more than 1/2 of the votes cast
  order 2 "Casting vote"
    every motion
      ties go to the chair
  order 3 "Motions"
    motion main
      effect resolve
      rank 1
      mover may correct
  order 4 "Amendments"
    motion amend
      called "amendment"
      effect amend
      rank 3
      applies to main, grant, amend
  order 5 "Postponement"
    motion postpone
      question "That the business be postponed until ___."
      effect postpone to a date
      rank 4
      applies to main
    motion defer
      question "That the business wait for the next sitting."
      effect postpone to the next sitting
      rank 5
      applies to main
  order 6 "Grants"
    motion grant
      question "That £___ be paid."
      effect resolve
      rank 1
      carried by at least 2/3 of the seats
  order 7 "Next business"
    motion drop
      question "That the Board pass to the next business."
      effect drop
      rank 2
      applies to main
      carried by more than 1/2 of those present
  order 8 "Recess and adjournment"
    motion recess
      question "That the Board stand in recess."
      effect none
      rank 6
    motion adjourn
      question "That the Board do now adjourn."
      effect adjourn
      rank 7
      needs no seconder
      needs no quorum
      not debatable
  """

// Records for tests to go on from.
pub const quay_moved = """
  sitting 2027-01-09, present Ada, Ben, Cy
  Ada moves main "That the quay be mended.", seconded by Ben
  """

pub const amendment_refused = "{quay_moved}\nCy moves amend, strike \"quay\", insert \"pier\""
