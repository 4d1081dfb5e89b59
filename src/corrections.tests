import ./sample_orders { looking_back, slips_order }
import ./trial { Trial, with_main_motion }

fn with_correctable(text: Str, added_orders: Str = "") -> Trial {
  with_main_motion(text, "{slips_order("C")}\n{added_orders}")
}

const slip = "Mend the harbuor light."
const mend = `Ada corrects 1, strike "harbuor", insert "harbour"`

test "a correction takes any of an amendment's forms, and no number" {
  (change, result) = each(
    (`strike "harbuor"`, "Mend the light."),
    (`strike 1st "harbuor", insert "harbour"`, "Mend the harbour light."),
    (`insert "old" after "the"`, "Mend the old harbuor light."),
    (`insert "soon" before "."`, "Mend the harbuor light soon."),
    (`add "Now."`, "Mend the harbuor light. Now."),
    (`substitute "Mend it."`, "Mend it."),
  )
  var sitting = with_correctable(slip)
  expect sitting.play("Ada corrects 1, {change}") is [:corrected(_, read_out)]
    and words.join(read_out.words) == result
  sitting.move("drop")
  expect sitting.stack() == ["1 {result}", "2 "]
}

test "neither rank nor closure bars a correction, and the closure stays" {
  var sitting = with_correctable(slip, "motion main\nbarred by closure")
  sitting.carry("close")
  sitting.move(`privilege "Clear the gallery."`)
  sitting.move(`amend add "Lock it."`)
  sitting.play(mend)
  expect sitting.stack() == ["1 Mend the harbour light.", "3 Clear the gallery.", "4 Lock it."]
  sitting.play("vote without objection\nvote without objection")
  expect sitting.refuse("Cy speaks") is (:debate_closed(1), "9")
}

test "a correction names a motion that's before the chamber, and comes from a member present" {
  var sitting = with_correctable(slip)
  expect sitting.reject(mend.replace("Ada", "ada")) == "ada isn't present"
  number = each(0, 2)
  expect sitting.reject(mend.replace("1", "{number}"))
    == "motion {number} isn't the pending question, or waiting beneath it"
  sitting.carry(each("table", "postpone 2027-02-06", "withdraw"))
  expect sitting.reject(mend) == "motion 1 isn't the pending question, or waiting beneath it"
}

test "a correction is refused for want of a quorum, then of the clause, and then of the mover" {
  var sitting = with_correctable(slip)
  sitting.move(`privilege "Clear the gallery."`)
  sitting.move("adjourn")
  expect sitting.ruling_on(`Ben corrects 1, strike "x"`)
    == "only its mover may correct motion 1 [C]"
  expect sitting.ruling_on(`Ben corrects 2, strike "x"`) == "motion 2 can't be corrected [12]"

  // It's the corrected motion's own need of a quorum that counts, and adjournment has none.
  sitting.play("Ed leaves\nFlo leaves\nGus leaves")
  expect sitting.refuse("Ben corrects {each(1, 2)}, strike \"x\"") is (:no_quorum(4, 5), "1")
  expect sitting.refuse(`Ben corrects 3, strike "x"`) is (:not_correctable(3), "14")
}

test "a motion that needs no quorum is corrected without one" {
  var sitting = with_correctable(slip, "motion main\nneeds no quorum")
  sitting.play("Ed leaves\nFlo leaves\nGus leaves\n{mend}")
}

test "a correction's words are refused for the reason that an amendment would get" {
  change = each(
    `strike "pier"`,
    `strike "the"`,
    `insert "a" after 3rd "the"`,
    `strike "quay", insert "quay"`,
    `strike "Mend the light on the quay"`,
    `substitute "?"`,
  )
  var sitting = with_correctable("Mend the light on the quay.")
  (reason, _) = sitting.refuse_motion("amend {change}")
  expect sitting.refuse("Ada corrects 1, {change}") == (reason, "C")
}

test "a motion with no blank has no words to correct" {
  var sitting = Trial("""
    order C "Thanks"
    motion thanks
    question "That the clerk be thanked."
    effect resolve
    rank 1
    mover may correct
    """)
  sitting.move("thanks")
  expect sitting.refuse(`Ada corrects 1, strike "clerk"`) is (:unplaced(1, _), "C")
  expect sitting.refuse("Ada corrects 1, {each("add", "substitute")} \"Warmly.\"")
    is (:changes_nothing(1), "C")
}

test "the words that a pending amendment names aren't corrected from under it" {
  var sitting = with_correctable(slip)
  sitting.move(each(`amend strike "harbuor light"`, `amend insert "old" before "harbuor"`))
  expect sitting.ruling_on(mend) == "motion 2, an amendment, has to be decided first [C]"
  sitting.play("vote 3 for, 4 against\n{mend}")
}

// Corrects a motion beneath an amendment, and gives its words once that's carried.
fn amended_after(text: Str, amendment: Str, change: Str) -> Text {
  var sitting = with_correctable(text)
  sitting.move("amend {amendment}")
  sitting.play("Ada corrects 1, {change}\nvote without objection")
  words.join(sitting.chamber.floor[0].root().words)
}

test "a pending amendment keeps its place when words are corrected on either side of it" {
  text = "Pay pay £5 for the the quay."
  raise = `strike "£5", insert "£7"`
  expect amended_after(text, raise, `strike "pay"`) == "Pay £7 for the the quay."
  expect amended_after(text, raise, `insert "me" before "£5"`) == "Pay pay me £7 for the the quay."
  expect amended_after(text, raise, `insert "now" after "£5"`) == "Pay pay £7 now for the the quay."
  expect amended_after(text, `insert "new" after 2nd "the"`, `strike "pay"`)
    == "Pay £5 for the the new quay."
  expect amended_after(text, `insert "all" before 1st "the"`, `strike 2nd "the"`)
    == "Pay pay £5 for all the quay."
}

test "a pending amendment keeps its place when a correction puts its words back as they stood" {
  raise = `strike "£5", insert "£7"`
  change = each(`substitute "Pay £5 today."`, `strike "pay £5 todya", insert "£5 today"`)
  expect amended_after("Pay pay £5 todya.", raise, change) == "Pay £7 today."
  expect amended_after("Pya £5 to day.", raise, `substitute "Pay £5 today."`) == "Pay £7 today."
}

test "a pending `add` or `substitute` acts on the corrected words, even if that changes nothing" {
  expect amended_after("Pay £5", `add "now"`, `add "to Di"`) == "Pay £5 to Di now"
  expect amended_after("Pay pay £5.", `substitute "Go."`, `strike "pay"`) == "Go."
  expect amended_after("Og.", `substitute "Go."`, `substitute "Go."`) == "Go."
}

test "a correction can't make a pending amendment ambiguous, or send it to another place" {
  (amendment, change) = each(
    (`strike "£5"`, `strike "£6", insert "£5"`),
    (`strike "£5"`, `substitute "Pay the the cook £6 and the crew £5."`),
    (`strike 2nd "the"`, `strike 1st "the"`),
    (`strike 1st "the"`, `strike 1st "the"`),
    (`insert "new" after 3rd "the"`, `insert "the mate and" after "and"`),
    (`insert "all" before 3rd "the"`, `strike 1st "the"`),
  )
  var sitting = with_correctable("Pay the the cook £5 and the crew £6.")
  sitting.move("amend {amendment}")
  sitting.move("postpone 2027-02-06")
  expect sitting.refuse("Ada corrects 1, {change}") is (:already_being_amended(2), "C")
}

test "amendments that are stacked on a corrected motion come back with it, and take effect" {
  var sitting = with_correctable("Pay pay £5.")
  sitting.move(`amend strike "£5", insert "£7 a year"`)
  sitting.move(`amend strike "year", insert "month"`)
  sitting.move("postpone 2027-02-06")
  sitting.move(`amend substitute "2027-03-06"`)
  sitting.play("Ada corrects 1, strike \"pay\"\nvote without objection\nvote without objection")
  sitting.meet_on("2027-03-06")
  sitting.play("vote without objection\nvote without objection")
  expect sitting.stack() == ["1 Pay £7 a month."]
}

test "a correction can't leave pending amendments to strike the last of the words" {
  var sitting = with_correctable("Go now.")
  if each(true, false) {
    sitting.move(`amend strike "Go"`)
  } else {
    sitting.move(`amend strike "Go", insert "Run"`)
    sitting.move(`amend strike "Run"`)
  }

  expect sitting.refuse(`Ada corrects 1, strike "now"`) is (:leaves_no_words(1), "C")
}

test "a motion can't be corrected into a repeat until the bar has run out" {
  var sitting = with_correctable("Mend the harbour light.", looking_back)
  (verdict, count) = each(("carried", "4 for, 3 against"), ("lost", "3 for, 4 against"))
  sitting.play("vote {count}")
  sitting.move("main \"{slip}\"")
  line = mend.replace("1", "2")
  sitting.meet_on("2027-07-07")
  expect sitting.ruling_on(line) == "it repeats motion 1, which was {verdict} on 2027-01-09 [R]"
  sitting.meet_on("2027-07-08")
  sitting.play(line)
}

test "a renewable motion may be corrected into a repeat" {
  var sitting = with_correctable("Mend the harbour light.")
  sitting.play("vote without objection")
  sitting.move("main \"{slip}\"")
  sitting.play(mend.replace("1", "2"))
}

test "a correction can't turn a pending amendment into a repeat" {
  var sitting = with_correctable("Mend the harbour light.", looking_back)
  sitting.defeat(`amend strike "light", insert "wall"`)
  sitting.play(`Ada corrects 1, strike "harbour", insert "harbuor"`)
  sitting.move(`amend strike "light.", insert "wall."`)
  expect sitting.refuse(mend) is (:already_being_amended(3), "C")
}

test "an amendment that was amended into a repeat doesn't hold up a correction" {
  var sitting = with_correctable(slip, looking_back)
  sitting.defeat(`amend add "Now."`)
  sitting.move(`amend add "Soon."`)
  sitting.carry(`amend strike "Soon", insert "Now"`)
  sitting.play(mend)
}

test "a correction isn't barred as a repeat of an amendment" {
  var sitting = with_correctable(slip, looking_back)
  sitting.defeat(`amend strike "harbuor", insert "harbour"`)
  sitting.play(mend)
}

test "a resolution is reopened as it was corrected, and is still its mover's to correct" {
  var sitting = with_correctable(slip, looking_back)
  sitting.play("{mend}\nvote without objection")
  sitting.play("Cy moves reconsider 1, seconded by Ben\nvote without objection")
  expect sitting.stack() == ["1 Mend the harbour light."]
  expect sitting.refuse(`Cy corrects 1, add "Now."`) is (:not_its_mover(1), "C")
  sitting.play(`Ada corrects 1, add "Now."`)
}

test "an amendment isn't reconsidered once its subject has been corrected" {
  var sitting = with_correctable(slip, looking_back)
  sitting.carry(`amend strike "light", insert "wall"`)
  sitting.play(mend)
  expect sitting.refuse_motion("reconsider 2") is (:amended_since(1), "E")
}

const held_up = "motion 3 (reconsider motion) has to be disposed of first [C]"

test "a correction waits while an amendment to the motion may be reopened, and then it lasts" {
  var sitting = with_correctable(slip, looking_back)
  sitting.move(`amend strike "light", insert "wall"`)
  before = copy sitting.chamber.floor
  sitting.play("vote {each("4 for, 3 against", "3 for, 4 against")}")
  sitting.move("reconsider 2")
  expect sitting.ruling_on(mend) == held_up
  sitting.move("adjourn")
  expect sitting.ruling_on(mend) == held_up
  sitting.play("vote 3 for, 4 against\nvote without objection")
  expect sitting.chamber.floor == before
  sitting.play("{mend}\nvote without objection")
  expect sitting.stack() == ["1 Mend the harbour wall."]
}

test "a correction is refused for its words, then for a pending reconsideration, then as a repeat" {
  var sitting = with_correctable(slip, looking_back)
  sitting.defeat(`amend add "Now."`)
  sitting.move("reconsider 2")
  expect sitting.refuse(`Ada corrects 1, strike "pier"`) is (:unplaced(1, _), "C")
  expect sitting.refuse(`Ada corrects 1, substitute "?"`) is (:leaves_no_words(1), "C")
  sitting.play("vote 3 for, 4 against\nvote without objection")
  sitting.move(`main "Mend the light."`)
  sitting.defeat(`amend add "Now."`)
  sitting.move("reconsider 5")
  expect sitting.refuse("Ada corrects 4, substitute \"{slip}\"") is (:business_pending(_), "C")
}

test "reconsidering an amendment to some other motion doesn't hold up a correction, or undo it" {
  var sitting = with_correctable(slip, looking_back)
  sitting.move(each(`amend add "Do it now."`, `refer "the clerk now"`, `privilege "Go now."`))
  sitting.carry(`amend strike "now", insert "soon"`)
  sitting.move("reconsider 3")
  sitting.play("{mend}\nvote without objection")
  expect sitting.stack()[0] == "1 Mend the harbour light."
}

test "a correction that only changes an apostrophe isn't undone by a reopening" {
  var sitting = with_correctable("Mend the Board's light.", looking_back)
  sitting.carry(`amend strike "light", insert "wall"`)
  sitting.play(`Ada corrects 1, strike "Board's", insert "Board’s"`)
  expect sitting.refuse_motion("reconsider 2") is (:amended_since(1), "E")
}
