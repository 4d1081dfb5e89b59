import ./trial { Trial, quay_and_pier, with_main_motion }

test "a motion interrupts only what it outranks" {
  var sitting = with_main_motion(quay_and_pier)
  expect sitting.refuse_motion(`main "Sell it."`) is (:outranked(pending), "5 5")
    and pending.number == 1
  sitting.move(`recess "ten minutes"`)
  sitting.move(`amend strike "ten", insert "five"`)

  // It outranks the amendment, but not the recess beneath that.
  expect sitting.refuse_motion(`privilege "Stop it."`) is (:outranked(recess), "12 13")
    and recess.number == 2
  expect sitting.stack() == ["1 Pay £500 for the quay and the pier.", "2 ten minutes", "3 five"]
}

test "an amendment needs something to amend" {
  var sitting = Trial()
  expect sitting.refuse_motion(`amend add "Soon."`) is (:nothing_to_apply_to(none), "6")
}

test "closure bars business of its own, and the ruling names the nearest closed question" {
  var sitting = with_main_motion(quay_and_pier, """
    order X "X"
    {each("motion recess", "every motion")}
    barred by closure
    motion privilege
    survives closure
    """)
  sitting.carry("close")
  sitting.move(`privilege "Clear the gallery."`)
  expect sitting.refuse_motion(`recess "an hour"`) is (:debate_closed(1), "X")

  // A motion that applies to the open question doesn't touch the closed one beneath it.
  sitting.carry("close")
  expect sitting.refuse_motion(`recess "an hour"`) is (:debate_closed(3), "X")
}

test "quorum and rank are checked before closure" {
  var sitting =
    with_main_motion(quay_and_pier, "order X \"X\"\nmotion main, recess\nbarred by closure")
  sitting.carry("close")
  expect sitting.refuse_motion(`main "Sell it."`) is (:outranked(_), "5 5")
  sitting.play("Ed leaves\nFlo leaves\nGus leaves")
  expect sitting.refuse_motion(`recess "an hour"`) is (:no_quorum(4, 5), "1")
}
