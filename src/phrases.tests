import ./trial { Trial, with_main_motion }

const mend = "Mend the quay and the pier."

fn put(motion: Str) -> Text {
  var sitting = with_main_motion(mend)
  sitting.move(motion)
  question(sitting.chamber.pending() else panic("it was admitted"))
}

fn why_not(motion: Str) -> Text {
  var sitting = with_main_motion(mend)
  reason(sitting.refuse_motion(motion).0)
}

test "the mover's words fill the blank in the question" {
  expect put(`recess "ten minutes"`) == "That the Assembly stand in recess for ten minutes."
}

test "each form of amendment is put in full" {
  by = "That motion 1 be amended by"
  expect put(`amend strike "and the pier"`) == "{by} striking “and the pier”."
  expect put(`amend strike 2nd "the" insert "a"`)
    == "{by} striking the 2nd “the” and inserting “a”."
  expect put(`amend insert ", the slip" after "quay"`)
    == "{by} inserting “, the slip” after “quay”."
  expect put(`amend insert "old" before "pier"`) == "{by} inserting “old” before “pier”."
  expect put(`amend add "Soon."`) == "{by} adding “Soon.” at the end."
  expect put(`amend substitute "Wait."`) == "{by} substituting “Wait.”."
}

test "a ruling says why the quoted words can't be placed" {
  expect why_not(`amend strike "the"`).ends_with("have “the” 2 times, and it doesn't say which")
  expect why_not(`amend strike 3rd "the"`)
    .starts_with("the 3rd “the” isn't in the words of motion 1")
  expect why_not(`amend strike "slip"`).starts_with("“slip” isn't in the words of motion 1")
}

test "a blank may be drawn longer" {
  var sitting =
    Trial("order X \"X\"\nmotion hear\nquestion \"That _____ be heard.\"\neffect none\nrank 1")
  sitting.move("hear Cy")
  expect question(sitting.chamber.pending() else panic("it was admitted")) == "That Cy be heard."
}

test "however amendments are stacked and carried, no question quotes nothing" {
  var sitting = Trial("order X \"X\"\nmotion alter\neffect amend\nrank 3\napplies to main, alter")
  sitting.move(`main "Mend w0 now."`)
  for depth in 0..4 {
    (last, new) = ("\"w{depth}\"", "\"w{depth + 1}\"")
    change = each(
      "strike {last}",
      "strike {last}, insert {new}",
      "insert {new} after {last}",
      "add {new}",
      "substitute {new}",
    )
    sitting.move("alter {change}") catch _ { break }
  }

  while sitting.chamber.pending() is some(pending) {
    expect not question(pending).contains("“”")
    sitting.play("vote without objection")
  }
}
