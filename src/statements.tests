fn shown(file: [u8]) -> List<Text> {
  split(file).map(statement => {
    tokens = statement.tokens.map(token => match token {
      :bare(text) => copy text
      :quoted(text) => "<{text}>"
    })

    "{statement.line}: {tokens.join(" ")}"
  })
}

test "comments, blank lines and commas only separate" {
  expect shown("\u{feff}# note\r\n\r\na, b  \"c # d\" # e\r\nf") == ["3: a b <c # d>", "4: f"]
}

test "a comma at the end of a line carries the statement on to an indented line" {
  expect shown("a, # why\n  b,\n c\nd,\n\ne,") == ["1: a b c", "4: d", "6: e"]
  expect shown("a,\nb\n  c") == ["1: a", "2: b", "3: c"]
}

test "a quotation runs on to indented lines" {
  expect shown(" a \"b\n   c \" d\n e") == ["1: a <b c> d", "3: e"]
  expect shown("a\nb \"c\nd \"e\"") fails Mistake { line: 2, .. }
  expect shown("a \"b") fails Mistake { line: 1, .. }
}

test "a backslash escapes a quotation mark or itself" {
  expect shown(`"the \"Gull\" a\b \\"`) == [`1: <the "Gull" a\b \>`]
}

test "what isn't plain text is refused" {
  expect shown([10, 255]) fails Mistake { line: 2, .. }
  expect shown("a\n\nb \u{1b}[2J") fails Mistake { line: 3, .. }
}

test "a statement is read from left to right" {
  var statement = split("ties go 12 \"x\" -1").remove(0)
  expect not statement.eat("ties are")
  expect statement.eat("ties go")
  expect statement.count("a count") == 12
  expect statement.word("a name") fails Mistake { message: "expected a name, but found \"x\"", .. }
  expect statement.quotation("words") == "x"
  expect statement.count("a count") fails Mistake { .. }
  expect statement.finish() fails Mistake { .. }
}

table Piece | text: Str {
  word      | "a"
  number    | "12"
  space     | " "
  comma     | ","
  quotation | "\"b # c\""
}

test "a comment says nothing, wherever it begins" (kept: List<Piece>, comment: List<Piece>) {
  line = kept.map(piece => piece.text).join("")
  expect shown("{line}#{comment.map(piece => piece.text).join("")}\nd") == shown("{line}\nd")
}

// Ways to type what a reader sees as `plain`.
table Typing  | typed: Str | plain: Str {
  letter      | "a"        | "a"
  space       | " "        | " "
  tab         | "\t"       | " "
  no_break    | "\u{a0}"   | " "
  em_space    | "\u{2003}" | " "
  narrow      | "\u{202f}" | " "
  ideographic | "\u{3000}" | " "
  composed    | "\u{e9}"   | "\u{e9}"
  decomposed  | "e\u{301}" | "\u{e9}"
  soft_hyphen | "\u{ad}"   | ""
  zero_width  | "\u{200b}" | ""
  word_joiner | "\u{2060}" | ""
  byte_order  | "\u{feff}" | ""
}

test "words are read as they look, however they were typed" (parts: List<Typing>) {
  typed = parts.map(part => part.typed).join("")
  seen = "a{parts.map(part => part.plain).join("")}a".words().list().join(" ")
  expect shown("a{typed}a\n\"a{typed}a\"") == ["1: {seen}", "2: <{seen}>"]
}
