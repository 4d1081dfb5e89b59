import ./splitting
import ./trial { with_question }

fn heard(question: Str, blank: Str) -> List<Text> {
  Frame(question).around(splitting.split(blank)).map(word => copy word.text)
}

test "a question is heard as the words that it's printed in" {
  question = each("___", "Pay ___.", "Pay (“___”) now", "Pay £___", "___% now", "a—___—b", "£___'s")
  blank = each("5", "5 or 6", "5, (6) or 7")
  expect heard(question, blank) == heard("___", question.replace("___", blank))
}

expect heard("Go now.", "") == ["Go", "now", "."]

const for_the_year = "That the Board pay ___ for the year."

test "an ordinal counts in the whole question, in an amendment or a correction" {
  var sitting = with_question(for_the_year, "the cook and the crew")
  (which, result) = each(("2nd", "1 a cook and the crew"), ("3rd", "1 the cook and a crew"))
  change = "strike {which} \"the\", insert \"a\""
  if each(true, false) {
    sitting.carry("alter {change}")
  } else {
    sitting.play("Ada corrects 1, {change}")
  }

  expect sitting.stack() == [result]
}

test "an appearance that isn't wholly in the blank is counted, and can't be named" {
  var sitting = with_question(for_the_year, "the cook and pay the crew for")
  quote = each(`1st "the"`, `4th "the"`, `5th "the"`, `1st "pay the"`, `1st "for for"`, `1st "."`)
  change = each("strike {quote}", "insert \"x\" after {quote}", "insert \"x\" before {quote}")
  expect sitting.refuse_motion("alter {change}") is (:unplaced(1, _), "G")
  expect sitting.refuse("Ada corrects 1, {change}") is (:unplaced(1, _), "G")
  sitting.carry(`alter strike 2nd "pay the"`)
  expect sitting.stack() == ["1 the cook and crew for"]
}

test "words with no ordinal are sought in the blank, and an amendment's own words count alone" {
  var sitting = with_question(for_the_year, "the cook")
  sitting.move(`alter strike "the", insert "the mate and the"`)
  sitting.carry(`alter strike 1st "the", insert "a"`)
  sitting.play("vote without objection")
  expect sitting.stack() == ["1 a mate and the cook"]
}

test "a word that the blank only finishes or begins is counted as it's heard" {
  var sitting = with_question("That £___% be paid.", "5 or £5 or 5 or 5% or 5")
  expect sitting.refuse_motion("alter strike {each(`1st "£5"`, `2nd "5"`, `2nd "5%"`)}")
    is (:unplaced(1, _), "G")
  sitting.carry(`alter strike 2nd "£5", insert "£6"`)
  sitting.carry(`alter strike 1st "5", insert "7"`)
  sitting.carry(`alter strike 1st "5%", insert "8%"`)
  expect sitting.stack() == ["1 5 or £6 or 7 or 8% or 5"]
}

test "a pending amendment keeps its count among the fixed words through a correction" {
  var sitting = with_question(for_the_year, "the cok and the crew")
  sitting.move(`alter strike 2nd "the", insert "a"`)
  expect sitting.refuse(`Ada corrects 1, insert "the mate," before 2nd "the"`)
    is (:already_being_amended(2), "G")
  sitting.play("Ada corrects 1, strike \"cok\", insert \"cook\"\nvote without objection")
  expect sitting.stack() == ["1 a cook and the crew"]
}
