// Amends drawn texts. The clerk reads out printed text, so these tests follow each wording from the
// record to the page.
import random { Rng }
import ./amendment
import ./minutes
import ./page { Page }
import ./phrases
import ./printed
import ./proceedings { Step }
import ./rulebook { pick }
import ./rulings { Refusal }
import ./splitting
import ./trial { Trial }

const word_pieces = "the|the|quay|quay|harbourmaster|£5|£5,000|4(b)|members'|___|#|—|\\|a b"
const mark_pieces = `, |. |,|.|...|;|?| (|(|)|[|]|"| "|“|”`

fn draw_piece(edit rng: Rng) -> Text {
  choices = [word_pieces, mark_pieces, " "][rng.below(3)].split('|').list()
  choices[rng.below(choices.size)]
}

fn draw_text(edit rng: Rng, max_pieces: Int) -> Text {
  drawn = List.filled_by(rng.between(1, max_pieces), _ => draw_piece(edit rng)).join("")
  if drawn.is_blank() { "quay" } else { drawn.words().list().join(" ") }
}

// The text as it's typed in the record, where "a b" has a no-break space.
fn in_quotes(text: Str) -> Text {
  typed = text.replace("a b", "a\u{a0}b").replace("\\", "\\\\").replace("\"", "\\\"")
  "\"{typed}\""
}

// Plays an event, and returns the last wording in its minutes.
fn read_out(edit sitting: Trial, event: Str) -> Text {
  entries = sitting.play(event)
  var page = Page()
  minutes.write(edit page, sitting.standing, [Step.allowed(entries)])
  printed.wordings(page).last() else panic("none is set out")
}

// Some words of a text as a member would quote them, and where they are in that text.
data Passage { quote: Text, start: Int, end: Int }

fn is_inside_three_stops(text: Str, at: Int) -> Bool {
  behind = (at - text[..at].trim_end_chars(".").size) % 3
  behind > 0 and text[at - behind..].starts_with("...")
}

fn follows_point(text: Str, at: Int) -> Bool {
  text[at].is_digit() and (at - text[..at].trim_end_chars(".").size) % 3 != 0
}

fn draw_passage(edit rng: Rng, text: Str) -> Passage {
  // The only single mark in these texts is an apostrophe, which is quoted along with its word.
  var parts = List<Text>()
  for word in splitting.split(text) {
    if word.text == "'" { parts[parts.size - 1].add("'") } else { parts.push(word.text) }
  }

  var starts = List<Int>(), at = 0
  for part in parts {
    if text[at] == ' ' { at += 1 }
    starts.push(at)
    at += part.size
  }

  // An ellipsis is quoted whole, and so is a number that begins with its decimal point.
  is_cut =
    starts.map(start => is_inside_three_stops(text, start) or follows_point(text, start)) + [false]
  var first = rng.below(parts.size)
  while is_cut[first] { first -= 1 }
  var size = rng.between(1, min(3, parts.size - first))
  while is_cut[first + size] { size += 1 }

  var which = 1
  for earlier in 0..first {
    is_same = parts[earlier..earlier + size] == parts[first..first + size] and every i in 1..size {
      is_spaced = text[starts[first + i] - 1] == ' '
      is_beside_straight_mark =
        parts[first + i - 1..first + i + 1].has("\"") or parts[first + i - 1].ends_with("'")
      is_cut[first + i] == is_cut[earlier + i]
        and (not is_beside_straight_mark or is_spaced == (text[starts[earlier + i] - 1] == ' '))
    }

    if is_same and not is_cut[earlier] and not is_cut[earlier + size] { which += 1 }
  }

  (start, end) = (starts[first], starts[first + size - 1] + parts[first + size - 1].size)
  Passage { quote: "{amendment.ordinal_text(which)} {in_quotes(text[start..end])}", start, end }
}

// An amendment, and the text that should stand before, in and after its place if it's carried.
data Edit { moved: Text, before: Text, inserted: Text, after: Text }

fn draw_edit(edit rng: Rng, text: Str) -> Edit {
  Passage { quote, start, end } = draw_passage(edit rng, text)
  inserted = if rng.below(4) == 0 { copy text[start..end] } else { draw_text(edit rng, 3) }
  new = in_quotes(inserted)
  (moved, from, to) = match rng.below(5) {
    0 => return Edit {
      moved: "strike {quote}",
      before: text[..start].trim(),
      inserted: "",
      after: text[end..].trim(),
    }
    1 => ("strike {quote}, insert {new}", start, end)
    2 => ("insert {new} before {quote}", start, start)
    3 => ("insert {new} after {quote}", end, end)
    else => ("add {new}", text.size, text.size)
  }

  Edit { moved, before: text[..from].trim(), inserted, after: text[to..].trim() }
}

// The edited text, with a space or none on each side of the place.
fn Edit.outcomes(self) -> List<Text> {
  [("", ""), ("", " "), (" ", ""), (" ", " ")]
    .map(((left, right)) => "{@before}{left}{@inserted}{right}{@after}")
    .filter(text => text == text.trim() and not text.contains("  "))
}

fn has_a_word(text: Str) -> Bool { text.char_list().any(c => c is 'a'..='z' | '0'..='9' | '_') }

test "the text that's read out only changes at the amended place" (seed: u64) {
  var sitting = Trial(), rng = random.new(seed)
  var text = draw_text(edit rng, 80)
  if not has_a_word(text) {
    expect sitting.refuse_motion("main {in_quotes(text)}") is (:has_no_words, _)
    text.add(" quay")
  }

  expect read_out(edit sitting, "Ada moves main {in_quotes(text)}, seconded by Ben") == text
  for _ in 0..12 {
    change = draw_edit(edit rng, text)
    sitting.move("amend {change.moved}") catch Refusal { reason, .. } {
      expect match reason {
        :changes_nothing(1) => change.outcomes().has(text)
        :leaves_no_words(1) => not has_a_word(change.before + change.inserted + change.after)
        else => false
      }

      continue
    }

    if rng.below(4) == 0 {
      sitting.play("vote 3 for, 4 against")
      continue
    }

    amended = read_out(edit sitting, "vote without objection")
    expect change.outcomes().has(amended)
    expect amended != text and has_a_word(amended)
    text = amended
  }

  expect read_out(edit sitting, "vote on 1 without objection") == text
}

// This text is built from known words, so that the test needn't ask the program where they are.
const nouns: List<Text> = ["quay", "boats", "the"]
const other_words: List<Text> = ["boats'", "boats’", "quay's", "quay’s", "quay-side", "theft"]
const partings = " | |, |. |; |: |? |! | — | – | - |—|–|―|--|---|…|… | …|... |...| ...|...."
const enclosures = `||(/)|[/]|{/}|"/"|“/”|'/'|‘/’|‘/.’|“‘/’”|«/»|‹/›|¿/?|¡/!|„/“|‚/‘|»/«|”/”|“.../”`

// A text in pieces, of which each word is one.
fn draw_prose(edit rng: Rng) -> List<Text> {
  var pieces: List<Text> = ["Mend"]
  for _ in 0..12 {
    pieces.push(pick(edit rng, partings.split('|').list()))
    if rng.below(4) == 0 {
      pieces.push(pick(edit rng, other_words))
      continue
    }

    (opening, closing) = pick(edit rng, enclosures.split('|').list()).cut('/')
    phrase = List.filled_by(rng.between(1, 2), _ => pick(edit rng, nouns))
    pieces.push(opening)
    for at, noun in phrase {
      pieces += if at == 0 { [noun] } else { [" ", noun] }
    }

    pieces.push(closing else "")
  }

  pieces
}

// A reader takes ’ and ' for one mark. "boats'" also appears, letter for letter, where that mark
// closes a quotation.
fn times_in(text: [Text], quoted: Str) -> Int {
  pieces = text.map(piece => piece.replace("’", "'"))
  word = quoted.replace("’", "'")
  var times = 0
  for at, piece in pieces {
    is_quoted = piece == "boats" and pieces[at..].first_items(2).join("").starts_with(word)
    if piece == word or is_quoted { times += 1 }
  }

  times
}

// A change that names the word at this position as a reader would, and the word that replaces it.
fn draw_swap(edit rng: Rng, pieces: [Text], at: Int) -> (Text, Text) {
  struck = pieces[at]
  which = amendment.ordinal_text(times_in(pieces[..at], struck) + 1)
  choices = if nouns.has(struck) { nouns } else { other_words }
  new = pick(edit rng, choices.filter(word => word != struck))
  ("strike {which} \"{struck}\", insert \"{new}\"", new)
}

test "the appearance that's amended is the one that a reader would count to" (seed: u64) {
  var sitting = Trial(), rng = random.new(seed)
  var pieces = draw_prose(edit rng)
  sitting.move("main {in_quotes(pieces.join(""))}")
  for _ in 0..40 {
    at = rng.below(pieces.size)
    if not (nouns + other_words).has(pieces[at]) { continue }
    (change, new) = draw_swap(edit rng, pieces, at)
    pieces[at] = new
    sitting.move("amend {change}")
    expect read_out(edit sitting, "vote without objection") == pieces.join("")
  }
}

test "an appearance is counted to in the whole question, wherever the blank is" (seed: u64) {
  var rng = random.new(seed)
  var pieces = draw_prose(edit rng)
  word_positions =
    List.filled_by(pieces.size, at => at).filter(at => (nouns + other_words).has(pieces[at]))
  ends = rng.sample(word_positions, 2).sorted()
  (start, end) = (ends[0], ends[1] + 1)
  question = "{pieces[..start].join("")}___{pieces[end..].join("")}"
  var sitting =
    Trial("order Q \"Q\"\nmotion main\nquestion {in_quotes(question)}\nmover may correct")
  sitting.move("main {in_quotes(pieces[start..end].join(""))}")
  for at in word_positions {
    (change, new) = draw_swap(edit rng, pieces, at)
    is_correction = rng.below(2) == 0
    line = if is_correction {
      "Ada corrects 1, {change}"
    } else {
      "Ada moves amend {change}, seconded by Ben"
    }

    if not (start <= at < end) {
      expect sitting.refuse(line) is (:unplaced(1, _), _)
      continue
    }

    pieces[at] = new
    expect read_out(
      edit sitting,
      if is_correction { line } else { "{line}\nvote without objection" },
    ) == pieces.join("")
  }
}

// Moves a motion and an amendment to it, and gives its new words or the reason that's refused.
fn outcome(text: Str, change: Str) -> Text {
  var sitting = Trial()
  sitting.move("main {in_quotes(text)}")
  sitting.move("amend {change}") catch Refusal { reason, .. } { return phrases.reason(reason) }
  read_out(edit sitting, "vote without objection")
}

test "three full stops are amended just as … is" (seed: u64) {
  var rng = random.new(seed)

  // A stop beside three others would be read with them, and not after them.
  text = draw_prose(edit rng).join("").replace("...", "…").replace(".…", "…")
  for _ in 0..10 {
    quote = "{amendment.ordinal_text(rng.between(1, 2))} \"{pick(edit rng, ["…", ".", "the", "…the", "quay…"])}\""
    new = "\"{pick(edit rng, ["…", "…so", "so…", "… so", "so …so", "so"])}\""
    change = pick(edit rng, [
      "strike {quote}",
      "strike {quote}, insert {new}",
      "insert {new} before {quote}",
      "insert {new} after {quote}",
    ])
    expect outcome(text.replace("…", "..."), change.replace("…", "..."))
      == outcome(text, change).replace("…", "...")
  }
}

test "a passage that's put back with one word changed is otherwise printed as it was" (seed: u64) {
  var rng = random.new(seed)

  // Each word is different, and each straight quotation mark is a piece by itself.
  quotations: List<Text> = [
    `"|_|"`,
    `'|_|'`,
    `"|_|.|"`,
    `(|"|_|"|)`,
    `'|"|_|"|'`,
    `"|...|_|?|"`,
    "_",
  ]
  var pieces: List<Text> = ["Mend"]
  for at in 0..6 {
    pieces.push(pick(edit rng, partings.split('|').list()))
    pieces += pick(edit rng, quotations).split('|').map(piece => piece.replace("_", "w{at}"))
  }

  text = pieces.join("")
  word = "w{rng.below(6)}"
  at = pieces.find(word) else panic("each was added")
  ends =
    List.filled_by(pieces.size, end => end).filter(end => end == at or pieces[end] is `"` | "'")
  (start, end) =
    (pick(edit rng, ends.filter(end => end <= at)), pick(edit rng, ends.filter(end => end >= at)))
  passage = pieces[start..end + 1].join("")
  expect outcome(
    text,
    "strike {in_quotes(passage)}, insert {in_quotes(passage.replace(word, "new"))}",
  ) == text.replace(word, "new")
}
