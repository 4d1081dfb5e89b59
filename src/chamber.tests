import ./trial { Trial, with_amended_amendment }
import ./words

test "what can't have happened is a mistake in the record" {
  var sitting = Trial()
  expect sitting.reject(`Zed moves main "Go.", seconded by Ben`) == "Zed isn't present"
  expect sitting.reject(`Ada moves main "Go.", seconded by Zed`) == "Zed isn't present"
  expect sitting.reject("Zed leaves") == "Zed isn't present"
  expect sitting.reject("Ada arrives") == "Ada is already present"
  expect sitting.reject("Ada speaks") == "there's no question to speak on"
  expect sitting.reject("Hal arrives\nIvy arrives\nJo arrives").contains("no seat for Jo")
  expect sitting.reject("sitting 2027-01-10, present Ada") == "the last sitting hasn't closed"
  expect sitting.reject("sitting closes\nAda leaves") == "no sitting is open"
  expect sitting.reject("sitting 2027-01-08, present Ada").contains("dated before")
  expect sitting.reject("sitting 2027-01-09, present Ada, Ada") == "Ada is already present"
}

fn decision(entries: [Entry]) -> Decision {
  :decided(found) = entries[0] else panic("nothing was decided")
  found
}

test "each vote is on the wording that the votes before it left" {
  var sitting = with_amended_amendment()
  inner = each(true, false)
  outer = each(true, false)
  sitting.play(if inner { "vote 4 for, 3 against" } else { "vote 3 for, 4 against" })
  inserted = if inner { "£700 a month" } else { "£700 a year" }
  expect sitting.stack() == ["1 Pay £500 for the quay.", "2 {inserted}"]

  sitting.play(if outer { "vote 4 for, 3 against" } else { "vote 3 for, 4 against" })
  final = if outer { "Pay {inserted} for the quay." } else { "Pay £500 for the quay." }
  expect sitting.play("vote on 1 without objection") is [:decided(put), :resolved(adopted)]
    and words.join(put.question.words) == final
    and adopted == put.question
  expect sitting.stack().is_empty()
}

test "interrupted business is where it was when the interruption ends" {
  var sitting = with_amended_amendment()
  before = copy sitting.chamber.floor
  sitting.move(`privilege "Clear the gallery."`)
  sitting.move(`amend add "Lock it."`)
  sitting.play("vote without objection")

  // This needs five of the nine seats.
  expect not decision(sitting.play("vote 4 for, 0 against")).is_carried
  expect sitting.chamber.floor == before
}

test "a tie waits for the chair, who has no vote otherwise" {
  var sitting = with_amended_amendment()
  expect sitting.refuse("vote 3 for, 3 against") is (:needs_casting_vote, "4")
  expect sitting.refuse("vote 3 for, 4 against, chair for") is (:no_casting_vote, "4")
  expect sitting.refuse("vote 0 for, 0 against, chair for") is (:no_casting_vote, "4")
  expect decision(sitting.play("vote 3 for, 3 against, chair for")).is_carried
  expect not decision(sitting.play("vote 3 for, 3 against, chair against")).is_carried
  sitting.move(`privilege "Clear the gallery."`)
  expect sitting.refuse("vote 3 for, 3 against, chair for") is (:no_casting_vote, "12")
}

test "without a casting vote, a tie is lost" {
  var sitting = Trial("order X \"X\"\nmotion main\nno casting vote")
  sitting.move(`main "Go."`)
  expect sitting.refuse("vote 3 for, 3 against, chair for") is (:no_casting_vote, "X")
  expect not decision(sitting.play("vote 3 for, 3 against")).is_carried
}

test "a vote has to be on the pending question, and among those present" {
  var sitting = with_amended_amendment()
  expect sitting.reject("vote on 2 without objection")
    == "the question is on motion 3, not motion 2"
  expect sitting.reject("vote 4 for, 3 against, 1 abstaining")
    == "8 are counted, but only 7 are present"
  sitting.play("Ed leaves\nFlo leaves\nGus leaves")
  expect sitting.refuse("vote without objection") is (:no_quorum(4, 5), "1")
  var empty = Trial()
  expect empty.reject("vote without objection") == "there's no question to vote on"
}

test "closure ends debate and amendment on its subject, and not on what's beneath" {
  var sitting = Trial()
  sitting.move(`main "Pay £500."`)
  sitting.move(`amend add "Pay today."`)
  sitting.move("close")
  sitting.play("vote 4 for, 3 against\nCy speaks")
  sitting.carry("close")
  expect sitting.refuse("Cy speaks") is (:debate_closed(2), "9")
  expect sitting.refuse_motion(each(`amend strike "today"`, "postpone 2027-02-06", "close"))
    is (:debate_closed(2), "9")

  // Tabling is still in order, and the closure comes back with the business.
  sitting.carry("table")
  sitting.carry("take-up 1")
  expect sitting.refuse("Cy speaks") is (:debate_closed(2), "9")
  sitting.play("vote without objection\nCy speaks")
}

test "a closure that applies to the main motion covers its amendments" {
  var sitting = with_amended_amendment("""
    order X "X"
    motion guillotine
    question "That every question be now put."
    effect close debate
    rank 6
    applies to main
    """)
  expect sitting.carry("guillotine") is [_, :debate_closed([_, _, _], "X")]
}

test "withdrawal removes only the pending question" {
  var sitting = with_amended_amendment()
  sitting.move("withdraw")
  expect not decision(sitting.play("vote 6 for, 1 against")).is_carried
  sitting.carry("withdraw")
  expect sitting.stack() == ["1 Pay £500 for the quay.", "2 £700 a year"]
}

test "an amendment reaches past a motion that it outranks" {
  var sitting = Trial()
  sitting.move(`main "Pay £500."`)
  sitting.move("drop")
  sitting.carry(`amend strike "£500", insert "£5"`)
  expect sitting.stack() == ["1 Pay £5.", "2 "]
  expect sitting.play("vote without objection") is [_, :dropped([_], "11")]
  expect sitting.stack().is_empty()
}

test "adjournment needs no quorum, keeps unfinished business and lets a recess lapse" {
  var sitting = with_amended_amendment()
  before = copy sitting.chamber.floor
  sitting.move(`recess "an hour"`)
  sitting.play("Ed leaves\nFlo leaves\nGus leaves")
  expect sitting.carry("adjourn") is [_, :closed([_], [_])]
  expect not sitting.chamber.is_sitting and sitting.chamber.floor == before
}
