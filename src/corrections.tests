import ./phrases
import ./trial { Trial }

fn with_motion(text: Str, added_orders: Str = "") -> Trial {
  var sitting = Trial("order C \"Slips\"\nmotion main\nmover may correct\n{added_orders}")
  sitting.move("main \"{text}\"")
  sitting
}

// Expects a line to be refused, and gives the ruling as it's minuted.
fn Trial.ruling_at(edit self, line: Str) -> Text {
  (reason, authority) = @refuse(line)
  "{phrases.reason(reason)} [{authority}]"
}

const slip = "Mend the harbuor light."
const mend = `Ada corrects 1, strike "harbuor", insert "harbour"`

test "a correction takes any of an amendment's forms, and no number" {
  (change, result) = each(
    (`strike "harbuor"`, "Mend the light."),
    (`strike 1st "harbuor", insert "harbour"`, "Mend the harbour light."),
    (`insert "old" after "the"`, "Mend the old harbuor light."),
    (`insert "soon" before "."`, "Mend the harbuor light soon."),
    (`add "Now."`, "Mend the harbuor light. Now."),
    (`substitute "Mend it."`, "Mend it."),
  )
  var sitting = with_motion(slip)
  expect sitting.play("Ada corrects 1, {change}") is [:corrected(_, read_out)]
    and words.join(read_out.words) == result
  sitting.move("drop")
  expect sitting.stack() == ["1 {result}", "2 "]
}

test "neither rank nor closure bars it, and the closure stays" {
  var sitting = with_motion(slip, "motion main\nbarred by closure")
  sitting.carry("close")
  sitting.move(`privilege "Clear the gallery."`)
  sitting.move(`amend add "Lock it."`)
  sitting.play(mend)
  expect sitting.stack() == ["1 Mend the harbour light.", "3 Clear the gallery.", "4 Lock it."]
  sitting.play("vote without objection\nvote without objection")
  expect sitting.refuse("Cy speaks") is (:debate_closed(1), "9")
}

test "it has to name a motion that's before the chamber, and come from a member who's present" {
  var sitting = with_motion(slip)
  expect sitting.reject(mend.replace("Ada", "ada")) == "ada isn't present"
  number = each(0, 2)
  expect sitting.reject(mend.replace("1", "{number}"))
    == "motion {number} isn't the pending question, or waiting beneath it"
  sitting.carry(each("table", "postpone 2027-02-06", "withdraw"))
  expect sitting.reject(mend) == "motion 1 isn't the pending question, or waiting beneath it"
}

test "it's refused for want of a quorum, then of the clause, and then of its mover" {
  var sitting = with_motion(slip)
  sitting.move(`privilege "Clear the gallery."`)
  sitting.move("adjourn")
  expect sitting.ruling_at(`Ben corrects 1, strike "x"`)
    == "only its mover may correct motion 1 [C]"
  expect sitting.ruling_at(`Ben corrects 2, strike "x"`) == "motion 2 can't be corrected [12]"

  // It's the corrected motion's own need of a quorum that counts, and adjournment has none.
  sitting.play("Ed leaves\nFlo leaves\nGus leaves")
  expect sitting.refuse("Ben corrects {each(1, 2)}, strike \"x\"") is (:no_quorum(4, 5), "1")
  expect sitting.refuse(`Ben corrects 3, strike "x"`) is (:not_correctable(3), "14")
}

test "a motion that needs no quorum is corrected without one" {
  var sitting = with_motion(slip, "motion main\nneeds no quorum")
  sitting.play("Ed leaves\nFlo leaves\nGus leaves\n{mend}")
}

test "its words are refused for the reason that an amendment would get" {
  change = each(
    `strike "pier"`,
    `strike "the"`,
    `insert "a" after 3rd "the"`,
    `strike "quay", insert "quay"`,
    `strike "Mend the light on the quay"`,
    `substitute "?"`,
  )
  var sitting = with_motion("Mend the light on the quay.")
  (reason, _) = sitting.refuse_motion("amend {change}")
  expect sitting.refuse("Ada corrects 1, {change}") == (reason, "C")
}

test "a motion with no blank has no words to correct" {
  var sitting = Trial("""
    order C "Thanks"
    motion thanks
    question "That the clerk be thanked."
    effect resolve
    rank 1
    mover may correct
    """)
  sitting.move("thanks")
  expect sitting.refuse(`Ada corrects 1, strike "clerk"`) is (:unplaced(1, _), "C")
  expect sitting.refuse("Ada corrects 1, {each("add", "substitute")} \"Warmly.\"")
    is (:changes_nothing(1), "C")
}

test "the words that a pending amendment names aren't corrected from under it" {
  var sitting = with_motion(slip)
  sitting.move(each(`amend strike "harbuor light"`, `amend insert "old" before "harbuor"`))
  expect sitting.ruling_at(mend) == "motion 2, an amendment, has to be decided first [C]"
  sitting.play("vote 3 for, 4 against\n{mend}")
}
