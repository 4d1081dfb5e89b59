import ./amendment { quote }
import ./orders_reader
import ./sample_orders { skerry }
import ./splitting

fn event(text: Str) -> Event {
  read_event(statements.split(text).remove(0), orders_reader.read(skerry))
}

fn change(text: Str) -> (Place?, Text) {
  :moves(proposal) = event("Ada moves amend {text}") else panic("it isn't a motion")
  (proposal.place, words.join(proposal.words))
}

fn complaint(text: Str) -> Text {
  _ = event(text) catch mistake { return mistake.message }
  "nothing"
}

test "a sitting's opening and close, and a member's leaving, are read from the record" {
  expect event("sitting 2027-01-09, present Ada, \"Ben Orr\"") is :opens(date, present)
    and "{date}" == "2027-01-09"
    and present == ["Ada", "Ben Orr"]
  expect event("\"Ben Orr\" leaves") is :leaves("Ben Orr")
  expect event("sitting closes") is :closes
}

test "a motion is read with its words and its seconder" {
  expect event("Ada moves main \"That it be so.\",\n seconded by Ben") is :moves(proposal)
    and proposal.mover == "Ada"
    and proposal.seconder == "Ben"
    and words.join(proposal.words) == "That it be so."
}

test "each form of amendment is read from the record" {
  expect change(`strike "a"`) == (:instead_of(quote("a")), "")
  expect change(`strike 2nd "a", insert "b"`) == (:instead_of(quote("a", 2)), "b")
  expect change(`insert "b" after "a"`) == (:after(quote("a")), "b")
  expect change(`insert "b" before 1st "a"`) == (:before(quote("a", 1)), "b")
  expect change(`add "b"`) == (:at_end, "b")
  expect change(`substitute "b"`) == (:whole, "b")
}

test "each form of vote is read from the record" {
  expect event("vote without objection") is :votes(Vote { on: none, tally: none })
  expect event("vote on 3, 4 for, 4 against, 1 abstaining, chair against") is :votes(vote)
    and vote == Vote { on: 3, tally: Tally { ayes: 4, noes: 4, abstentions: 1, casting: :no } }
}

test "a line of the record that can't be read says what was expected" {
  expect complaint("Ada moves mian").starts_with("expected one of the chamber's motions (main, ")
  expect complaint("Ada moves main, seconded by Ben").ends_with("before the seconder")
  expect complaint("Ada moves main \" \"") == "there are no words between the quotation marks"
  expect complaint("Ada moves main That it be so") == "expected the end of the line, but found `it`"
  expect complaint("Ada moves amend insert \"a\"").starts_with("expected `after` or `before`")
  expect complaint("Ada moves amend strike {each("0th", "2st", "2")} \"a\"")
    .starts_with("expected words in quotation marks")
  expect complaint("sitting 2027-02-30, present Ada").contains("a date such as")
  expect complaint("sitting 2027-01-09, present Ada Orr, Ben").starts_with("expected a comma")
  expect complaint("vote 3 against, 4 for") == "expected `for`, but found `against`"
  expect complaint("vote 99999999999999999999 for, 0 against").contains("the number of votes for")
}

test "a member who's commented out isn't present" {
  expect event("sitting 2027-01-09, present Ada, Di#, Ed") is :opens(_, present)
    and present == ["Ada", "Di"]
  expect event("Ada speaks# briefly") is :speaks("Ada")
}

test "a correction has a number and a change, and no seconder" {
  expect event(`Ada corrects 3, strike 2nd "a", insert "b"`) == :corrects(Correction {
    member: "Ada",
    number: 3,
    place: :instead_of(quote("a", 2)),
    words: splitting.split("b"),
  })

  expect complaint(`Ada corrects strike "a"`) == "expected a motion's number, but found `strike`"
  expect complaint("Ada corrects 1").starts_with("expected `strike`, `insert`")
  expect complaint(`Ada corrects 1, add "a", seconded by Ben`).starts_with("expected the end")
}

test "`corrects` is only suggested under orders that allow it" {
  expect complaint("Ada sings")
    == "expected `moves`, `speaks`, `arrives` or `leaves`, but found `sings`"
  standing = orders_reader.read(concat([skerry, "motion main\nmover may correct"]))
  expect read_event(statements.split("Ada sings").remove(0), standing) fails statements.Mistake {
    message: "expected `moves`, `corrects`, `speaks`, `arrives` or `leaves`, but found `sings`",
    ..,
  }
}
