fn clauses(text: Str, order: Str) -> Clauses {
  var result = Clauses.new(), lines = statements.split(text)
  for edit clause in lines {
    result.read(edit clause, order)
    clause.finish()
  }

  result
}

fn motion(text: Str) -> Motion {
  general = clauses("needs a seconder\ncarried by more than 1/2 of the votes cast", "1")
  clauses(text, "2").motion("main", 1, general)
}

fn complaint(text: Str) -> Text {
  _ = motion(text) catch mistake { return mistake.message }
  "nothing"
}

test "a motion takes the general rules, and cites their order" {
  main = motion("effect resolve\nrank 1")
  expect main.title == "main motion" and main.takes_words()
  expect main.rank == Cited { value: 1, order: "2" }
  expect main.needs_seconder == "1" and main.threshold.order == "1"
  expect main.bars_debate is none
}

test "a motion's own clauses come before the general rules" {
  main = motion("effect resolve\nrank 1\nneeds no seconder\ncarried by at least 2/3 of the seats")
  expect main.needs_seconder is none
  expect main.threshold.order == "2" and main.threshold.value.text() == "at least 2/3 of the seats"
}

test "a clause that's missing, repeated or impossible is refused" {
  expect complaint("rank 1") == "`main` has no `effect`"
  expect complaint("effect resolve") == "`main` has no `rank`"
  expect complaint("effect none\nrank 1") == "`main` has no `question`"
  expect complaint("debatable\nnot debatable") == "order 2 has already settled this"
  expect complaint("effect amend\nquestion \"___\"").contains("words its own")
  expect complaint("carried by more than 3/3 of the seats").contains("more than the whole")
  expect complaint("carried by at least {each("0/2", "3/2", "1/0", "1", "-1/2")} of the seats")
    .starts_with("expected a fraction")
}
