import ./admission
import ./sample_orders { looking_back }
import ./trial { Trial, grant, raise, with_grant_moved }

// A test's own clauses go under order X.
fn looking_back_with(clauses: Str) -> Text { "{looking_back}\norder X \"More\"\n{clauses}" }

fn with_grant_adopted(added_orders: Str = "") -> Trial {
  var sitting = Trial(looking_back_with(added_orders))
  sitting.carry(grant)
  sitting
}

fn Trial.could_reconsider(self) -> Bool {
  admission.can_be_moved(@chamber, @standing, @standing.motions["reconsider"])
}

test "a reopened motion is pending under its own number, as it was put, and open to debate" {
  var sitting = Trial(looking_back)
  sitting.move(grant)
  sitting.carry(`amend strike "quay", insert "pier"`)
  before = copy sitting.chamber.floor
  sitting.carry("close")
  sitting.play(each("vote 4 for, 3 against", "vote 3 for, 4 against"))
  sitting.meet_on("2127-01-09")
  expect sitting.carry("reconsider 1") is [_, :annulled([_], "E")]
  expect sitting.chamber.floor == before
  sitting.play("Cy speaks\nvote on 1 without objection")
}

test "a vote stands until its reconsideration is carried, and then bars no repeat" {
  var sitting = with_grant_adopted()
  sitting.defeat("reconsider 1")
  expect sitting.refuse_motion(grant) is (:repeats(1, true, _), "R")

  sitting = with_grant_adopted()
  sitting.carry("reconsider 1")
  sitting.carry("withdraw")
  sitting.move(grant)
}

test "an earlier vote still bars a repeat once a later one is annulled" {
  var sitting = Trial(looking_back)
  sitting.defeat(`privilege "Pay £500 for the quay."`)
  sitting.move(`main "Pay £500 for the pier."`)
  sitting.carry(`amend strike "pier", insert "quay"`)
  sitting.play("vote without objection")
  expect sitting.refuse_motion(grant) is (:repeats(2, true, _), "R")
  sitting.carry("reconsider 2")
  sitting.carry("drop")
  expect sitting.refuse_motion(grant) is (:repeats(1, false, _), "R")
}

test "reconsideration is decided once, under whichever motion, even if there's a new vote" {
  var sitting = with_grant_adopted("""
    motion review
    question "Review ___."
    effect reconsider privilege
    rank 9
    """)
  sitting.move("reconsider 1")
  sitting.play(each("vote 3 for, 4 against", "vote 4 for, 3 against\nvote 4 for, 3 against"))
  expect sitting.ruling_on_motion("reconsider {each("1", "01")}")
    == "reconsideration of motion 1 has already been decided [E]"
  expect sitting.refuse_motion("review 1") is (:already_reconsidered(1), "X")
  expect not sitting.could_reconsider()
}

test "a reconsideration that lapses or is withdrawn may be moved again" {
  var sitting = with_grant_adopted("""
    motion forget
    question "Forget it."
    effect drop
    rank 10
    applies to reconsider
    """)
  sitting.move("reconsider 1")
  if each(true, false) { sitting.meet_on("2027-01-10") } else { sitting.carry("forget") }
  expect sitting.refuse_motion(grant) is (:repeats(1, true, _), "R")
  sitting.carry("reconsider 1")
}

test "a motion to reconsider has to name a vote on a kind of motion that it can reopen" {
  var sitting = with_grant_adopted()
  sitting.carry(`privilege "Clear the gallery."`)
  sitting.carry(`recess "an hour"`)
  sitting.move(`main "Go."`)
  sitting.carry("drop")
  named = each("0", "2", "3", "4", "5", "6", "-1", "one", `"1 2"`, "99999999999999999999")
  expect sitting.ruling_on_motion("reconsider {named}") == "it names no vote that it can reopen [E]"
  expect sitting.refuse_motion(`reconsider "?"`) is (:has_no_words, "E")
}

test "`within` counts the days between the sittings' dates, and includes the last" {
  (days, last, late) = each((0, "2027-01-09", "2027-01-10"), (30, "2027-02-08", "2027-02-09"))
  var sitting = with_grant_adopted("motion reconsider\nwithin {days} days")
  sitting.meet_on(last)
  expect sitting.could_reconsider()
  sitting.move("reconsider 1")
  sitting.meet_on(late)
  expect not sitting.could_reconsider()

  // This ground comes before the business that's pending, and before the seconder.
  sitting.move(`main "Go."`)
  expect sitting.refuse("Ada moves reconsider 1") is (:too_old(1, _), "X")
}

test "a resolution is only reopened when nothing is pending" {
  var sitting = with_grant_adopted()
  sitting.move(`main "Go."`)
  sitting.move(`amend add "Now."`)
  expect sitting.ruling_on_motion("reconsider 1")
    == "motion 3 (amendment) has to be disposed of first [E]"
  expect not sitting.could_reconsider()
  sitting.carry("table")
  shelf = copy sitting.chamber.shelf
  sitting.carry("reconsider 1")
  expect sitting.stack() == ["1 Pay £500 for the quay."] and sitting.chamber.shelf == shelf
}

test "a reopened amendment and its subject are as they were when it was put" {
  var sitting = with_grant_moved(looking_back)
  sitting.move(raise)
  sitting.carry(`amend add "a year"`)
  before = copy sitting.chamber.floor
  sitting.carry("close")
  sitting.play(each("vote 4 for, 3 against", "vote 3 for, 4 against"))
  expect sitting.could_reconsider()
  expect sitting.carry("reconsider 2") is [_, :annulled([_, _], "E")]
  expect sitting.chamber.floor == before
  sitting.play("vote on 2 without objection")
  expect sitting.stack() == ["1 Pay £900 a year for the quay."]
}

test "a closure on the subject stays, and only keeps out a reconsideration that it bars" {
  var sitting = with_grant_moved(looking_back)
  sitting.carry(raise)
  sitting.carry("close")
  sitting.carry("reconsider 2")
  sitting.play("Cy speaks\nvote 3 for, 4 against")
  expect sitting.refuse("Cy speaks") is (:debate_closed(1), "9")

  sitting = with_grant_moved(looking_back_with("motion reconsider\nbarred by closure"))
  sitting.carry(raise)
  sitting.carry("close")
  expect sitting.refuse_motion("reconsider 2") is (:debate_closed(1), "X")
}

test "an amendment is only reopened while its subject is the pending question" {
  var sitting = with_grant_moved(looking_back)
  sitting.defeat(raise)
  match each(0..4) {
    0 => sitting.move(`amend add "Soon."`)
    1 => sitting.move(`privilege "Pay £500 for the quay."`)
    2 => sitting.carry("table")
    else => sitting.carry("drop")
  }

  expect sitting.ruling_on_motion("reconsider 2") == "motion 1 isn't the pending question [E]"
  expect not sitting.could_reconsider()
}

test "amendments are reopened from the latest back" {
  var sitting = with_grant_moved(looking_back)
  sitting.carry(raise)
  sitting.carry(`amend strike "quay", insert "pier"`)
  expect sitting.ruling_on_motion("reconsider 2") == "motion 1 has been amended since [E]"
  sitting.carry("reconsider 3")
  sitting.play("vote 3 for, 4 against")
  sitting.carry("reconsider 2")
  expect sitting.stack() == ["1 Pay £500 for the quay.", "2 £900"]
}

test "reopening an amendment gives a subject that only reads the same its exact words back" {
  var sitting = Trial(looking_back)
  sitting.move(`main "Pay (today) for the quay."`)
  sitting.carry(`amend strike "today"`)
  sitting.move(`amend strike "()"`)
  before = copy sitting.chamber.floor
  sitting.play("vote 3 for, 4 against")
  sitting.carry(`amend add "Soon."`)
  sitting.meet_on("2028-01-09")
  sitting.carry(`amend substitute "Pay () for the quay."`)
  expect sitting.chamber.floor[0].root().words != before[0].root().words
  sitting.carry("reconsider 3")
  expect sitting.chamber.floor == before
}

test "a reopened amendment finds its subject, though that has come back lower in the stack" {
  var sitting = with_grant_moved(looking_back)
  sitting.move("drop")
  sitting.move(raise)
  sitting.carry(`amend add "a year"`)
  sitting.play("vote on 3 without objection\nvote on 2, 3 for, 4 against")
  sitting.carry("reconsider 3")
  sitting.carry("reconsider 4")
  expect sitting.stack() == ["1 Pay £500 for the quay.", "3 £900", "4 a year"]
  sitting.play("vote without objection\nvote without objection")
  expect sitting.stack() == ["1 Pay £900 a year for the quay."]
}

test "an amendment to an interruption is reopened above the business that's waiting" {
  var sitting = with_grant_moved(looking_back)
  sitting.move(`privilege "Clear the gallery."`)
  sitting.carry(`amend add "Lock it."`)
  sitting.carry("reconsider 3")
  expect sitting.stack() == ["1 Pay £500 for the quay.", "2 Clear the gallery.", "3 Lock it."]
}

test "a postponement that gets back a date which has passed returns its business at once" {
  var sitting = with_grant_moved(looking_back)
  sitting.move("postpone 2027-01-16")
  sitting.carry(`amend substitute "2027-03-06"`)
  sitting.meet_on("2027-02-06")
  sitting.carry("reconsider 3")
  sitting.play("vote 3 for, 4 against")
  expect sitting.play("vote without objection") is [_, :shelved(_), :returned(_, _)]
}
