import ./splitting { split }
import ./trial { with_question }
import ./words { join }

test "the marks beside a straight mark that's put back may keep their spacing too" {
  wording = split("so....'yes'")
  expect join(in_place_of(wording[..6], split("now....'")) + wording[6..]) == "now....'yes'"
}

test "a straight mark keeps its spacing if it's put back at the same end, facing the same way" {
  (change, result) = each(
    (`strike "| today", insert "| tomorrow"`, "Name her |Old Tern| tomorrow."),
    (`strike "her |", insert "it |"`, "Name it |Old Tern| today."),
    (`strike "|Old", insert "|"`, "Name her |Tern| today."),
    (`strike 2nd "|", insert "| or |Gull|"`, "Name her |Old Tern| or |Gull| today."),
    (`strike "her |", insert "her |Gull|"`, "Name her |Gull| Old Tern| today."),
    (`strike "| today", insert "so |"`, "Name her |Old Tern so |."),
  )
  (typed, mark) = each((`\"`, `"`), ("'", "'"))
  var sitting = with_question("___", "Name her |Old Tern| today.".replace("|", typed))
  if each(true, false) {
    sitting.carry("alter {change.replace("|", typed)}")
  } else {
    sitting.play("Ada corrects 1, {change.replace("|", typed)}")
  }

  expect sitting.stack() == ["1 {result.replace("|", mark)}"]
}

test "a straight mark put back alone is no change, and keeps its spacing via a second amendment" {
  var sitting = with_question("___", "Name her 'Tern' today.")
  expect sitting.refuse_motion("alter strike {each("1st", "2nd")} \"'\", insert \"'\"")
    is (:changes_nothing(1), _)
  sitting.move(`alter strike "' today", insert "tomorrow"`)
  sitting.carry(`alter insert "'" before "tomorrow"`)
  sitting.play("vote without objection")
  expect sitting.stack() == ["1 Name her 'Tern' tomorrow."]
}
