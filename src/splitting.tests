import ./words { join }

test "a phrase that begins or ends with a mark joins its neighbor" {
  expect join(split("the quay") + split(", the pier (") + split("north") + split(")"))
    == "the quay, the pier (north)"
}

test "a dash is spaced alike on both sides" {
  expect join(split("quay") + split("—and pier—") + split("now")) == "quay—and pier—now"
  expect join(split("quay") + split("— and pier —") + split("now")) == "quay — and pier — now"
  expect join(split("quay") + split("…and pier…") + split("now")) == "quay …and pier… now"
}

test "marks stay with their word when the dash between them is struck" {
  expect join(split(`say "—quay—"`).filter(word => word.text != "—")) == `say "quay"`
}

test "a phrase may begin by closing a quotation, or by opening one" {
  closing = each(`".`, `"!`, `", and "the pier"`, `").`)
  expect join(split(`the "quay`) + split(closing)) == `the "quay` + closing
  opening = each(`"the pier"`, `"... and the pier"`, `"?"`)
  expect join(split("say") + split(opening)) == "say {opening}"
}

test "a bracket and a quotation mark open together" {
  expect join(split("the") + split(`("`) + split("quay")) == `the ("quay`
}

test "a straight quotation mark faces the same way as the mark beside it" {
  straight = each(`"`, "'")
  (opens, closes) = each(("(", ")"), ("[", "]"), ("“", "”"), ("‘", "’"), ("¿", "?"))
  (opening, closing) =
    each((opens + straight, straight + closes), (straight + opens, closes + straight))
  phrases = ["say", each("", "so ") + opening, "quay", closing + each("", " now")]
  expect join(phrases.flat_map(phrase => split(phrase))) == "say {phrases[1]}quay{phrases[3]}"
}

table Piece | text: Str {
  word      | "quay"
  money     | "£5"
  space     | " "
  tab       | "\t"
  comma     | ","
  open      | "("
  close     | ")"
  quote     | "\""
  curly     | "”"
  single    | "'"
  dash      | "—"
  hyphen    | "-"
  ellipsis  | "…"
}

test "wording reads back as it was written, with single spaces" (pieces: List<Piece>) {
  text = pieces.map(piece => piece.text).join("")
  expect join(split(text)) == text.words().list().join(" ")
}
