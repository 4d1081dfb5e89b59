import ./trial { Trial, with_amended_amendment }

fn brief(sitting: Trial) -> Text {
  var page = Page()
  write(edit page, sitting.standing, sitting.chamber)
  page.text
}

test "the briefing on an amendment to an amendment forecasts it, and lists what's beneath" {
  expect brief(with_amended_amendment()) == """
    The question now pending
    ========================
    Motion 3 (amendment), moved by Ada:
          That motion 2 be amended by striking “year” and inserting “month”.
      It needs more than 1/2 of the votes cast. [Order 3]
      It's open to debate.
      If it's carried, motion 2 will read:
          That motion 1 be amended by striking “£500” and inserting “£700 a month”.
      Carried or lost, the next question is on motion 2 (amendment).

    Waiting beneath it, nearest first:
      Motion 2 (amendment):
          That motion 1 be amended by striking “£500” and inserting “£700 a year”.
      Motion 1 (main motion):
          Pay £500 for the quay.

    Motions now in order: refer, postpone, close, table, withdraw, privilege,
    recess, adjourn.

    """
}

test "an interruption says where each outcome leads" {
  var sitting = with_amended_amendment()
  sitting.move("table")
  expect brief(sitting).contains("Put it at once: motion 4 is decided without debate. [Order 10]")
  expect brief(sitting).contains("If it's carried, the floor will be clear.")
  expect brief(sitting).contains("If it's lost, the next question is on motion 3 (amendment).")
  sitting.move("adjourn")
  expect brief(sitting).contains("If it's carried, the sitting closes.")
  sitting.play("vote without objection")
  expect brief(sitting).contains("The next will begin with this question.\nMotion 4")
}

test "business that's set aside is listed, with the motion that can take it up" {
  var sitting = with_amended_amendment()
  sitting.carry("table")
  expect brief(sitting).contains("Motions now in order: main, take-up, privilege, recess, adjourn.")
  expect brief(sitting).cut_text("Business set aside").1?.contains("inserting “month”") == true
  expect brief(sitting)
    .contains("  Motion 1 reads:\n      Pay £500 for the quay.\n  Motion 2 reads:\n")
}

test "without a quorum, the chamber can only adjourn" {
  var sitting = with_amended_amendment()
  sitting.play("Ed leaves\nFlo leaves\nGus leaves")
  expect brief(sitting).contains("It can't be debated or put: a quorum is 5")
  expect brief(sitting).ends_with("There's no quorum.\n\nMotions now in order: adjourn.\n")
}

test "a motion with no blank isn't listed while it would be a repeat" {
  var sitting = Trial("""
    order X "X"
    motion censure
    question "That the chair be censured."
    effect resolve
    rank 1
    motion main, censure
    not renewable for 1 day
    """)
  expect brief(sitting).contains("in order: main, privilege, recess, adjourn, censure.")
  sitting.defeat("censure")
  expect brief(sitting).contains("in order: main, privilege, recess, adjourn.")
  sitting.meet_on("2027-01-10")
  expect brief(sitting).contains("in order: main, privilege, recess, adjourn, censure.")
}
