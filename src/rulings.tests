import ./trial { Trial, quay_and_pier, with_main_motion }

test "nothing is moved or debated without a quorum" {
  var sitting = with_main_motion(quay_and_pier)
  sitting.play("Gus leaves\nFlo leaves\nAda speaks\nEd leaves")
  expect sitting.refuse("Ada speaks") is (:no_quorum(4, 5), "1")
  expect sitting.refuse_motion(`amend add "Soon."`) is (:no_quorum(4, 5), "1")
  sitting.play("Hal arrives\nAda speaks")
}

test "some questions aren't debated" {
  var sitting = Trial()
  sitting.move(`recess "an hour"`)
  expect sitting.refuse("Cy speaks") is (:not_debatable(1), "13")
}
