import ./trial { Trial, with_amended_amendment }

const bare_quorum = "Ada, Ben, Cy, Di, Ed"

test "postponed business returns intact at the first sitting on or after its date" {
  var sitting = with_amended_amendment()
  before = copy sitting.chamber.floor
  sitting.carry("postpone 2027-02-06")
  sitting.meet_on("2027-02-05", bare_quorum)
  expect sitting.stack().is_empty()
  sitting.meet_on(each("2027-02-06", "9999-12-31"), bare_quorum)
  expect sitting.chamber.floor == before and sitting.chamber.shelf.is_empty()
}

test "postponed business waits for a quorum, for unfinished business, and for its turn" {
  var sitting = Trial()
  for name in ["First.", "Second."] {
    sitting.move("main \"{name}\"")
    sitting.carry("postpone 2027-02-06")
  }

  sitting.meet_on("2027-01-10", bare_quorum)
  sitting.move(`main "Unfinished."`)
  sitting.meet_on("2027-02-06", bare_quorum)
  expect sitting.stack() == ["5 Unfinished."]
  sitting.play("vote without objection")
  expect sitting.stack() == ["1 First."]
  sitting.carry("postpone 2027-03-06")
  expect sitting.stack() == ["3 Second."]
  sitting.play("vote without objection")
  sitting.meet_on("2027-03-06", "Ada, Ben, Cy, Di")
  expect sitting.stack().is_empty()
  sitting.play("Ed arrives")
  expect sitting.stack() == ["1 First."]
}

test "a postponement names a later date, however it's amended" {
  var sitting = with_amended_amendment()
  expect sitting.refuse_motion("postpone {each("2027-01-09", "2027-02-30", "May")}")
    is (:no_later_date, "8 8")
  sitting.move("postpone 2027-02-06")
  expect sitting.refuse_motion(`amend add "or so"`) is (:no_later_date, "6 8")
  sitting.move(`amend substitute "2027-03-06"`)
  expect sitting.refuse_motion(`amend substitute "2026-03-06"`) is (:no_later_date, "6 8")
  sitting.play("vote without objection\nvote without objection")
  expect sitting.chamber.shelf[0].returns is :on_date(date) and "{date}" == "2027-03-06"
}

test "business may be postponed to the next sitting, even on the same day" {
  var sitting = with_amended_amendment("""
    order X "X"
    motion defer
    question "That it wait."
    effect postpone to the next sitting
    rank 5
    applies to main
    """)
  sitting.carry("defer")
  expect sitting.stack().is_empty()
  sitting.meet_on("2027-01-09", bare_quorum)
  expect sitting.stack().size == 3
}

test "tabled business waits until the right motion takes it up" {
  var sitting = with_amended_amendment()
  sitting.move("postpone 2027-02-06")
  before = copy sitting.chamber.floor
  sitting.carry("table")
  sitting.meet_on("2030-01-01", bare_quorum)
  expect sitting.refuse_motion("report 1") is (:not_set_aside(_), "7")
  expect sitting.refuse_motion("take-up 2") is (:not_set_aside(_), "10")
  sitting.carry("take-up 1")
  expect sitting.chamber.floor == before

  // The date of the postponement has passed, so carrying it only brings the business back.
  sitting.play("vote without objection")
  expect sitting.stack() == ["1 Pay £500 for the quay.", "2 £700 a year", "3 month"]
}

test "business is only taken up when the floor is clear, whatever the motion's rank" {
  var sitting = with_amended_amendment("""
    order X "X"
    motion recall
    question "Recall ___."
    effect take up from table
    rank 99
    """)
  sitting.carry("table")
  sitting.move("take-up 1")
  expect sitting.refuse_motion("recall 1") is (:business_pending(_), "X")
}

test "setting an interruption aside leaves the business beneath it pending" {
  var sitting = with_amended_amendment()
  before = copy sitting.chamber.floor
  sitting.move(`privilege "Clear the gallery."`)
  expect sitting.refuse_motion("table") is (:nothing_to_apply_to(some(_)), "10")
  sitting.carry(`refer "the House Committee"`)
  expect sitting.chamber.floor == before and sitting.chamber.shelf[0].business.root().number == 4
}
