import ./sample_orders { repeats_order }
import ./trial { Trial, grant, raise, with_grant_moved }

const not_renewable = repeats_order("R")

test "a decided motion is barred until its days have passed" {
  var sitting = Trial(not_renewable)
  verdict = each("carried", "lost")
  if verdict == "carried" { sitting.carry(grant) } else { sitting.defeat(grant) }
  ruling = "it repeats motion 1, which was {verdict} on 2027-01-09 [R]"
  expect sitting.ruling_on_motion(grant) == ruling
  sitting.meet_on("2027-07-07")
  expect sitting.ruling_on_motion(grant) == ruling
  sitting.meet_on(each("2027-07-08", "9999-12-31"))
  sitting.move(grant)
}

test "a repeat is checked after rank, and before the seconder" {
  var sitting = Trial(not_renewable)
  sitting.defeat(grant)
  expect sitting.refuse("Ada moves {grant}") is (:repeats(1, _, _), "R")
  sitting.move(`main "Pay £500 for the Quay."`)
  expect sitting.refuse_motion(grant) is (:outranked(_), _)
}

test "the bar on a repeat runs from the vote, and it's the words put that count" {
  var sitting = Trial(not_renewable)
  sitting.move(`main "Pay £5 for the quay."`)
  sitting.carry(`amend strike "£5", insert "£500"`)
  sitting.meet_on("2028-02-28")
  sitting.play("vote without objection")
  sitting.meet_on("2028-08-25")
  expect sitting.ruling_on_motion(grant)
    == "it repeats motion 1, which was carried on 2028-02-28 [R]"
  sitting.move(`main "Pay £5 for the quay."`)
}

test "a vote on any kind of resolution bars a repeat, and the latest is named" {
  var sitting = Trial("""
    {not_renewable}
    motion grant
    question "Pay ___ for the quay."
    effect resolve
    rank 1
    """)
  sitting.defeat(grant)
  sitting.carry(`grant "£500"`)
  expect sitting.ruling_on_motion(grant)
    == "it repeats motion 2, which was carried on 2027-01-09 [R]"
  sitting.move(`main "£500"`)
}

test "a motion that was dropped wasn't decided, and no longer awaits a decision" {
  var sitting = Trial(not_renewable)
  sitting.move(grant)
  sitting.carry(each("drop", "withdraw"))
  sitting.move(grant)
}

test "a motion that's set aside bars its words, however old it is" {
  var sitting = Trial(not_renewable)
  sitting.move(grant)
  sitting.carry(each("table", `refer "the clerk"`, "postpone 2099-01-01"))
  sitting.meet_on(each("2027-01-09", "2098-01-01"))
  expect sitting.ruling_on_motion(grant) == "it repeats motion 1, which hasn't been decided [R]"
}

test "a resolution of any kind that's pending or waiting bars the words that it has now" {
  var sitting = Trial("order R \"R\"\nmotion privilege\nnot renewable for 1 day")
  sitting.move(`main "Pay £5."`)
  sitting.carry(`amend strike "£5", insert "£7"`)
  if each(true, false) { sitting.move("drop") }
  expect sitting.ruling_on_motion(`privilege "Pay £7."`)
    == "it repeats motion 1, which hasn't been decided [R]"
  sitting.move(`privilege "Pay £5."`)
}

test "a repeat's ruling names the lowest undecided motion, unless a vote also bars the words" {
  var sitting = Trial(not_renewable)
  sitting.move(grant)
  sitting.carry("table")
  sitting.move(`privilege "Pay £500 for the quay."`)
  sitting.carry(`refer "the clerk"`)
  sitting.carry("take-up 1")
  sitting.carry("table")
  expect sitting.ruling_on_motion(grant) == "it repeats motion 1, which hasn't been decided [R]"
  sitting.defeat(`privilege "Pay £500 for the quay."`)
  expect sitting.ruling_on_motion(grant) == "it repeats motion 7, which was lost on 2027-01-09 [R]"
  sitting.meet_on("2028-01-09")
  expect sitting.ruling_on_motion(grant) == "it repeats motion 1, which hasn't been decided [R]"
}

test "an amendment may turn its subject into a repeat" {
  var sitting = Trial(not_renewable)
  sitting.defeat(grant)
  sitting.move(`main "Pay £5 for the quay."`)
  sitting.carry(`amend strike "£5", insert "£500"`)
  expect sitting.play("vote without objection") is [_, :resolved(_)]
}

test "a lost amendment bars any that would give the same wording" {
  var sitting = with_grant_moved(not_renewable)
  sitting.defeat(raise)
  again = each(
    raise,
    `amend strike "£500 for", insert "£900 for"`,
    `amend substitute "Pay £900 for the quay."`,
  )
  expect sitting.ruling_on_motion(again) == "it repeats motion 2, which was lost on 2027-01-09 [R]"
  sitting.meet_on("2027-07-08")
  sitting.move(again)
}

test "after its subject changes, a lost amendment bars its question and the wording it offered" {
  var sitting = with_grant_moved(not_renewable)
  sitting.defeat(raise)
  sitting.carry(`amend strike "quay", insert "pier"`)
  expect sitting.refuse_motion(each(raise, `amend substitute "Pay £900 for the quay."`))
    is (:repeats(2, false, _), "R")
  sitting.move(`amend strike "£500 for", insert "£900 for"`)
}

test "a carried amendment only bars going back to the wording from just before it" {
  var sitting = with_grant_moved(not_renewable)
  sitting.carry(`amend add "Soon."`)
  sitting.carry(`amend add "Soon."`)
  expect sitting.refuse_motion(`amend strike 2nd "Soon."`) is (:repeats(3, true, _), "R")
  expect sitting.refuse_motion(`amend strike "Soon. Soon."`) is (:repeats(2, true, _), "R")
  sitting.carry(raise)
  sitting.move(`amend strike 2nd "Soon."`)
}

test "an amendment only repeats one to the same motion" {
  var sitting = with_grant_moved(not_renewable)
  sitting.defeat(raise)
  sitting.carry("drop")
  sitting.move(grant)
  sitting.move(raise)
}

test "an amended amendment is barred as it was put, and its own amendments can be repeats" {
  var sitting = with_grant_moved(not_renewable)
  sitting.defeat(raise)
  sitting.move(`amend strike "£500", insert "£700"`)
  sitting.carry(`amend substitute "£900"`)
  expect sitting.refuse_motion(`amend substitute "£700"`) is (:repeats(4, true, _), "R")
  sitting.play("vote 3 for, 4 against")
  expect sitting.refuse_motion(raise) is (:repeats(3, false, _), "R")
  sitting.move(`amend strike "£500", insert "£700"`)
}

test "a resolution doesn't repeat an amendment that was put in the same words" {
  var sitting = with_grant_moved(not_renewable)
  sitting.defeat(`amend add "Soon."`)
  sitting.carry("drop")
  sitting.move(`main "That motion 1 be amended by adding “Soon.” at the end."`)
}

test "wordings that are printed alike are the same, however they were put together" {
  var sitting = Trial(not_renewable)
  sitting.move(`main "Pay (today) for the quay."`)
  sitting.defeat(`amend strike "today"`)
  expect sitting.refuse_motion(`amend substitute "Pay () for the quay."`) is (:repeats(2, _, _), _)
}

test "the other apostrophe doesn't make a motion or an amendment new" {
  (first, second) = each(("crew's", "crew’s"), ("crews’", "crews'"))
  var sitting = Trial(not_renewable)
  sitting.move("main \"Pay the {first} cook.\"")
  sitting.defeat("amend add \"Pay the {first} boy.\"")
  expect sitting.refuse_motion("amend add \"Pay the {second} boy.\"")
    is (:repeats(2, false, _), "R")
  sitting.carry("amend strike \"{first}\"")
  expect sitting.refuse_motion("amend insert \"{second}\" after \"the\"")
    is (:repeats(3, true, _), "R")
  sitting.carry("amend substitute \"Pay the {first} mate.\"")
  sitting.carry("table")
  expect sitting.refuse_motion("main \"Pay the {second} mate.\"") is (:repeats_undecided(1), "R")
}
