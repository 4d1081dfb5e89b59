import ./trial { with_question }

test "changing one apostrophe to the other is a change" {
  var sitting = with_question("___", "Mend the Board’s boat.")
  quote = each("Board's", "Board’s")
  expect sitting.refuse_motion("alter strike \"{quote}\", insert \"Board’s\"")
    is (:changes_nothing(1), _)
  change = "strike \"{quote}\", insert \"Board's\""
  if each(true, false) {
    sitting.carry("alter {change}")
  } else {
    sitting.play("Ada corrects 1, {change}")
  }

  expect sitting.stack() == ["1 Mend the Board's boat."]
}
