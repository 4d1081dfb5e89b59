import ./amendment { Unplaced }
import ./trial { Trial, quay_and_pier, with_main_motion }

test "an amendment may be amended, but only as deep as the orders allow" {
  var sitting = with_main_motion(quay_and_pier)
  sitting.move(`amend strike "£500", insert "£700 a year"`)

  // Those words are in the main motion, and not in the amendment.
  expect sitting.refuse_motion(`amend strike "quay"`) is (:unplaced(2, _), "6")
  expect sitting.refuse_motion(`amend substitute "£500"`) is (:changes_nothing(1), "6")
  sitting.move(`amend strike "year", insert "month"`)
  expect sitting.refuse_motion(`amend substitute "week"`) is (:too_deep(2), "6(a)")
}

test "an amendment has to make one definite change, and leave a motion" {
  var sitting = with_main_motion(quay_and_pier)
  expect sitting.refuse_motion(`amend strike "the"`)
    is (:unplaced(1, Unplaced { count: 2, .. }), "6")
  expect sitting.refuse_motion(`amend strike "quay", insert "quay"`) is (:changes_nothing(1), "6")
  expect sitting.refuse_motion(`amend strike "Pay £500 for the quay and the pier."`)
    is (:leaves_no_words(1), "6")
}

test "an amendment has to change the text that's read out" {
  var sitting = Trial()
  sitting.move(`main "Pay (today) for [...] the quay."`)
  expect sitting.refuse_motion(`amend strike "...", insert "..."`) is (:changes_nothing(1), "6")
  sitting.carry(`amend strike "today"`)
  expect sitting.refuse_motion(`amend substitute "Pay () for [...] the quay."`)
    is (:changes_nothing(1), "6")
}

test "two amendments to the same words can't be pending, whatever their ranks" {
  var sitting = with_main_motion(
    quay_and_pier,
    "order X \"X\"\nmotion alter\neffect amend\nrank 4\napplies to main",
  )
  sitting.move(`amend strike "and the pier"`)
  expect sitting.refuse_motion(`alter strike "Pay"`) is (:already_being_amended(2), "X")
}

// Motion 3 would substitute these words for those that motion 2 would insert.
fn with_substitute(text: Str) -> Trial {
  var sitting = with_main_motion(quay_and_pier, """
    order X "X"
    motion alter
    effect amend
    rank 3
    applies to amend, alter
    """)
  sitting.move(`amend strike "quay", insert "slip"`)
  sitting.move("amend substitute \"{text}\"")
  sitting
}

test "a substitute isn't left with no words, by an amendment to it or by one above that" {
  var sitting = with_substitute("wall")
  expect sitting.ruling_on_motion(`alter strike "wall"`)
    == "it would leave motion 3 with no words [X]"
  sitting.move(`alter strike "wall", insert "steps"`)
  expect sitting.refuse_motion(`alter strike "steps"`) is (:leaves_no_words(3), "X")
}

test "an emptied substitute is only given as the reason if there's no other" {
  var sitting = with_substitute("wall")
  expect sitting.refuse_motion(`amend strike "wall"`) is (:too_deep(2), _)
  expect sitting.refuse(`Ada moves alter strike "wall"`) is (:no_seconder, _)
  sitting = with_main_motion(quay_and_pier)
  sitting.move(`amend substitute "Go."`)
  expect sitting.refuse_motion(`amend strike "Go."`) is (:leaves_no_words(1), "6")
}

test "a substitute may be left with just a mark, as it might have been moved" {
  var sitting = with_substitute("wall,")
  sitting.carry(`alter strike "wall"`)
  expect sitting.stack()[2] == "3 ,"
}
