import ./trial { Trial, quay_and_pier, with_main_motion }

test "a full stop alone isn't a motion" {
  var sitting = with_main_motion(quay_and_pier)
  expect sitting.refuse_motion(`amend strike "Pay £500 for the quay and the pier"`)
    is (:leaves_no_words(1), "6")
  expect sitting.refuse_motion(`refer "?"`) is (:has_no_words, "7")
  sitting.move(`refer "___"`)
}

test "a motion needs another member to second it" {
  var sitting = Trial()
  expect sitting.refuse(`Ada moves main "Go."`) is (:no_seconder, "2")
  expect sitting.refuse(`Ada moves main "Go.", seconded by Ada`) is (:seconded_by_mover, "2")
}
