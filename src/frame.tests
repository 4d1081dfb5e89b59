import ./splitting

fn heard(question: Str, blank: Str) -> List<Text> {
  Frame(question).around(splitting.split(blank)).map(word => copy word.text)
}

test "a question is heard as the words that it's printed in" {
  question = each("___", "Pay ___.", "Pay (“___”) now", "Pay £___", "___% now", "a—___—b", "£___'s")
  blank = each("5", "5 or 6", "5, (6) or 7")
  expect heard(question, blank) == heard("___", question.replace("___", blank))
}

expect heard("Go now.", "") == ["Go", "now", "."]
