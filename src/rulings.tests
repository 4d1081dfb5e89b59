import ./trial { Trial, with_main_motion }

const quay_and_pier = "Pay £500 for the quay and the pier."

test "a motion interrupts only what it outranks" {
  var sitting = with_main_motion(quay_and_pier)
  expect sitting.refuse_motion(`main "Sell it."`) is (:outranked(pending), "5 5")
    and pending.number == 1
  sitting.move(`recess "ten minutes"`)
  sitting.move(`amend strike "ten", insert "five"`)

  // It outranks the amendment, but not the recess beneath that.
  expect sitting.refuse_motion(`privilege "Stop it."`) is (:outranked(recess), "12 13")
    and recess.number == 2
  expect sitting.stack() == ["1 Pay £500 for the quay and the pier.", "2 ten minutes", "3 five"]
}

test "an amendment needs something to amend" {
  var sitting = Trial()
  expect sitting.refuse_motion(`amend add "Soon."`) is (:nothing_to_apply_to(none), "6")
}

test "an amendment may be amended, but only as deep as the orders allow" {
  var sitting = with_main_motion(quay_and_pier)
  sitting.move(`amend strike "£500", insert "£700 a year"`)

  // Those words are in the main motion, and not in the amendment.
  expect sitting.refuse_motion(`amend strike "quay"`) is (:unplaced(2, _), "6")
  expect sitting.refuse_motion(`amend substitute "£500"`) is (:changes_nothing(1), "6")
  sitting.move(`amend strike "year", insert "month"`)
  expect sitting.refuse_motion(`amend substitute "week"`) is (:too_deep(2), "6(a)")
}

test "an amendment has to make one definite change, and leave a motion" {
  var sitting = with_main_motion(quay_and_pier)
  expect sitting.refuse_motion(`amend strike "the"`)
    is (:unplaced(1, Unplaced { count: 2, .. }), "6")
  expect sitting.refuse_motion(`amend strike "quay", insert "quay"`) is (:changes_nothing(1), "6")
  expect sitting.refuse_motion(`amend strike "Pay £500 for the quay and the pier."`)
    is (:leaves_no_words(1), "6")
}

test "a full stop alone isn't a motion" {
  var sitting = with_main_motion(quay_and_pier)
  expect sitting.refuse_motion(`amend strike "Pay £500 for the quay and the pier"`)
    is (:leaves_no_words(1), "6")
  expect sitting.refuse_motion(`refer "?"`) is (:has_no_words, "7")
  sitting.move(`refer "___"`)
}

test "an amendment has to change the text that's read out" {
  var sitting = Trial()
  sitting.move(`main "Pay (today) for [...] the quay."`)
  expect sitting.refuse_motion(`amend strike "...", insert "..."`) is (:changes_nothing(1), "6")
  sitting.carry(`amend strike "today"`)
  expect sitting.refuse_motion(`amend substitute "Pay () for [...] the quay."`)
    is (:changes_nothing(1), "6")
}

test "two amendments to the same words can't be pending, whatever their ranks" {
  var sitting = with_main_motion(
    quay_and_pier,
    "order X \"X\"\nmotion alter\neffect amend\nrank 4\napplies to main",
  )
  sitting.move(`amend strike "and the pier"`)
  expect sitting.refuse_motion(`alter strike "Pay"`) is (:already_being_amended(2), "X")
}

test "a motion needs another member to second it" {
  var sitting = Trial()
  expect sitting.refuse(`Ada moves main "Go."`) is (:no_seconder, "2")
  expect sitting.refuse(`Ada moves main "Go.", seconded by Ada`) is (:seconded_by_mover, "2")
}

test "nothing is moved or debated without a quorum" {
  var sitting = with_main_motion(quay_and_pier)
  sitting.play("Gus leaves\nFlo leaves\nAda speaks\nEd leaves")
  expect sitting.refuse("Ada speaks") is (:no_quorum(4, 5), "1")
  expect sitting.refuse_motion(`amend add "Soon."`) is (:no_quorum(4, 5), "1")
  sitting.play("Hal arrives\nAda speaks")
}

test "closure bars business of its own, and the ruling names the nearest closed question" {
  var sitting = with_main_motion(quay_and_pier, """
    order X "X"
    {each("motion recess", "every motion")}
    barred by closure
    motion privilege
    survives closure
    """)
  sitting.carry("close")
  sitting.move(`privilege "Clear the gallery."`)
  expect sitting.refuse_motion(`recess "an hour"`) is (:debate_closed(1), "X")

  // A motion that applies to the open question doesn't touch the closed one beneath it.
  sitting.carry("close")
  expect sitting.refuse_motion(`recess "an hour"`) is (:debate_closed(3), "X")
}

test "quorum and rank are checked before closure" {
  var sitting =
    with_main_motion(quay_and_pier, "order X \"X\"\nmotion main, recess\nbarred by closure")
  sitting.carry("close")
  expect sitting.refuse_motion(`main "Sell it."`) is (:outranked(_), "5 5")
  sitting.play("Ed leaves\nFlo leaves\nGus leaves")
  expect sitting.refuse_motion(`recess "an hour"`) is (:no_quorum(4, 5), "1")
}

test "some questions aren't debated" {
  var sitting = Trial()
  sitting.move(`recess "an hour"`)
  expect sitting.refuse("Cy speaks") is (:not_debatable(1), "13")
}

// Motion 3 would substitute these words for those that motion 2 would insert.
fn with_substitute(text: Str) -> Trial {
  var sitting = with_main_motion(quay_and_pier, """
    order X "X"
    motion alter
    effect amend
    rank 3
    applies to amend, alter
    """)
  sitting.move(`amend strike "quay", insert "slip"`)
  sitting.move("amend substitute \"{text}\"")
  sitting
}

test "a substitute isn't left with no words, by its own amendment or by one to that" {
  var sitting = with_substitute("wall")
  expect sitting.ruling_on_motion(`alter strike "wall"`)
    == "it would leave motion 3 with no words [X]"
  sitting.move(`alter strike "wall", insert "steps"`)
  expect sitting.refuse_motion(`alter strike "steps"`) is (:leaves_no_words(3), "X")
}

test "any other reason for refusing that is given first" {
  var sitting = with_substitute("wall")
  expect sitting.refuse_motion(`amend strike "wall"`) is (:too_deep(2), _)
  expect sitting.refuse(`Ada moves alter strike "wall"`) is (:no_seconder, _)
  sitting = with_main_motion(quay_and_pier)
  sitting.move(`amend substitute "Go."`)
  expect sitting.refuse_motion(`amend strike "Go."`) is (:leaves_no_words(1), "6")
}

test "it may be left with just a mark, as it might have been moved" {
  var sitting = with_substitute("wall,")
  sitting.carry(`alter strike "wall"`)
  expect sitting.stack()[2] == "3 ,"
}
