import random
import ./rulebook { pick }
import ./splitting { split }
import ./trial { Trial }
import ./words { join }

fn found(text: Str, phrase: Str) -> List<Size> { positions(split(text), split(phrase)) }

test "only whole words are found" {
  expect found("grant £5000 or £500,000 or £500.", "£500") == [5]
  expect found("the Harbour", "harbour").is_empty()
  expect found("the members' room", "members").is_empty()
  expect found("(the quay)", "the quay") == [1]
  expect found("very very very", "very very") == [0, 1]
  expect found("short", "short of words").is_empty()
}

test "an apostrophe is part of its word, and a closing quotation mark isn't" {
  expect found("the members’ room", each("members", "’", "’ room")).is_empty()
  expect found("the members’ room", "members’") == [1]
  expect found("‘the Skerries’ boat", each("Skerries", "Skerries’ boat")) == [2]
  expect found("'Gull' and the members' room", "members").is_empty()
}

test "a straight mark that opens isn't taken for one that closes" {
  expect found("boats 'quay' and boats' crews", each("boats'", "boats’")) == [5]
  mark = each(`"`, "'")
  expect found("|yes| or |no|, and |or|".replace("|", mark), "{mark}or{mark}") == [9]
}

test "a word is found whatever stops or quotation marks are at its ends" {
  typed = each(
    "...the",
    "so...the",
    "the...so",
    "....the",
    "..the",
    ",the",
    "„the“",
    "»the«",
    "“the“",
    "’the’",
    "「the」",
  )
  expect found("on {typed} quay, the pier", "the").size == 2
}

test "a decimal point isn't a stop" {
  expect found("pay .5 or 1.5 or 5", "5") == [6]
  expect found("pay .5 now. 5 are", ".5") == [1]
  expect found("pay...5", "5").size == 1
}

test "an apostrophe that begins a word is found however it's typed, and opens no quotation" {
  expect found("class of {each("'", "’")}98", each("'98", "’98")) == [2]
  expect found("the class of ’98 and the members’ room", "members").is_empty()
  expect found(each("‘the ’98 boats’", "’boats’", "‚boats’"), "boats").size == 1
}

test "three full stops are only found together, however they came together" {
  wording = each(split("wait... now."), split("wait.") + split(".") + split(". now."))
  expect positions(wording, split("...")) == [1]
  expect positions(wording, split(".")) == [5]
  expect positions(wording, split(each("..", "wait.", ". now"))).is_empty()
  expect found("wait . . . now", "...").is_empty()
  expect (found("wait....", "..."), found("wait....", ".")) == ([1], [4])
}

const stops_and_quotation_marks = ".,;:!?¿¡…\"'“”„\u{201f}‘’‚\u{201b}«»‹›"

test "a word is counted once, with any run of stops and quotation marks at either end" (seed: u64) {
  var rng = random.new(seed)
  choices = stops_and_quotation_marks.char_list() + ['.'; 8]
  ends =
    List.filled_by(2, _ => List.filled_by(rng.below(6), _ => "{pick(edit rng, choices)}").join(""))
  text = "the {ends[0]}quay{ends[1]} and quay"
  expect found(text, "quay").size == 2
  expect join(split(text)) == text
}

test "the stops that an amendment can leave behind don't run two words together" {
  wording = split("the{each(".", "..")}") + split("quay...pier")[1..]
  expect join(wording[..1] + wording[4..]).starts_with("the .")
  expect found("the......“pier”", each(".", "..")).is_empty()
}

test "words that were pasted in are found by how they look" {
  var sitting = Trial()
  pasted = each("the\u{a0}café", "the cafe\u{301}", "the ca\u{ad}fé")
  sitting.move("main \"Shut {pasted} and paint the café.\"")
  sitting.carry(`amend strike 1st "the café", insert "the bar"`)
  expect sitting.stack() == ["1 Shut the bar and paint the café."]
}

test "a dash or a quotation mark doesn't hide a word from an amendment" {
  var sitting = Trial()
  sitting.move(`main "Mend the quay—the pier can wait—and the ‘Gull’, and paint Gull on her."`)
  sitting.carry(`amend strike 2nd "the", insert "our"`)
  sitting.carry(`amend strike 1st "Gull", insert "Tern"`)
  expect sitting.stack()
    == ["1 Mend the quay—our pier can wait—and the ‘Tern’, and paint Gull on her."]
}

test "a pasted apostrophe and a typed one are found as one mark, and printed as they were" {
  var sitting = Trial()
  sitting.move(`main "Mend the Board’s boat, the Board's quay and the Board's pier."`)
  quote = each("Board's", "Board’s")
  expect sitting.refuse_motion("amend strike \"{quote}\"") is (:unplaced(1, _), _)
  sitting.carry("amend strike 2nd \"{quote}\", insert \"town's\"")
  sitting.carry("amend insert \"old\" after 1st \"{quote}\"")
  expect sitting.stack() == ["1 Mend the Board’s old boat, the town's quay and the Board's pier."]
}
