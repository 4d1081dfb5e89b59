import ./trial { Trial }

test "resolutions are listed in the order of their votes, in the words that were put" {
  var sitting = Trial()
  sitting.move(`main "Pay £500."`)
  sitting.carry(`amend strike "£500", insert "£700"`)
  sitting.carry(`privilege "Clear the gallery."`)
  sitting.carry(`recess "an hour"`)
  sitting.play("sitting closes\nsitting 2027-01-23, present Ada, Ben, Cy, Di, Ed")
  sitting.play("vote without objection")
  expect list(sitting.standing, sitting.chamber.journal) == """
    Assembly of Skerry Island: resolutions in force
    ===============================================
    Motion 3 (motion of privilege), adopted 2027-01-09:
          Clear the gallery.
    Motion 1 (main motion), adopted 2027-01-23:
          Pay £700.

    """
}

test "a motion that's lost, dropped, set aside or still pending isn't a resolution" {
  var sitting = Trial()
  sitting.move(`main "Pay £500."`)
  sitting.play("vote 3 for, 4 against")
  sitting.move(`main "Pay £600."`)
  sitting.carry(each("drop", "table", "close"))
  expect list(sitting.standing, sitting.chamber.journal).ends_with("=\nNone.\n")
}
