import ./trial { Trial }

const not_renewable = "order R \"R\"\nmotion main\nnot renewable for 180 days"
const grant = `main "Pay £500 for the quay."`

test "a decided motion is barred until its days have passed" {
  var sitting = Trial(not_renewable)
  verdict = each("carried", "lost")
  if verdict == "carried" { sitting.carry(grant) } else { sitting.defeat(grant) }
  ruling = "it repeats motion 1, which was {verdict} on 2027-01-09 [R]"
  expect sitting.ruling_on(grant) == ruling
  sitting.meet_on("2027-07-07")
  expect sitting.ruling_on(grant) == ruling
  sitting.meet_on(each("2027-07-08", "9999-12-31"))
  sitting.move(grant)
}

test "a repeat is checked after rank, and before the seconder" {
  var sitting = Trial(not_renewable)
  sitting.defeat(grant)
  expect sitting.refuse("Ada moves {grant}") is (:repeats(1, _, _), "R")
  sitting.move(`main "Pay £500 for the Quay."`)
  expect sitting.refuse_motion(grant) is (:outranked(_), _)
}

test "the days run from the vote, and it's the words put that count" {
  var sitting = Trial(not_renewable)
  sitting.move(`main "Pay £5 for the quay."`)
  sitting.carry(`amend strike "£5", insert "£500"`)
  sitting.meet_on("2028-02-28")
  sitting.play("vote without objection")
  sitting.meet_on("2028-08-25")
  expect sitting.ruling_on(grant) == "it repeats motion 1, which was carried on 2028-02-28 [R]"
  sitting.move(`main "Pay £5 for the quay."`)
}

test "a vote on any kind of resolution counts, and the latest is named" {
  var sitting = Trial("""
    {not_renewable}
    motion grant
    question "Pay ___ for the quay."
    effect resolve
    rank 1
    """)
  sitting.defeat(grant)
  sitting.carry(`grant "£500"`)
  expect sitting.ruling_on(grant) == "it repeats motion 2, which was carried on 2027-01-09 [R]"
  sitting.move(`main "£500"`)
}

test "a motion that was dropped or set aside wasn't decided" {
  var sitting = Trial(not_renewable)
  sitting.move(grant)
  sitting.carry(each("drop", "withdraw", "table"))
  sitting.move(grant)
}

test "an amendment may turn its subject into a repeat" {
  var sitting = Trial(not_renewable)
  sitting.defeat(grant)
  sitting.move(`main "Pay £5 for the quay."`)
  sitting.carry(`amend strike "£5", insert "£500"`)
  expect sitting.play("vote without objection") is [_, :resolved(_)]
}
