// Splits a text into words. Punctuation at either end of a word counts as a word of its own, and so
// does a dash or an ellipsis between two. Each keeps the spacing that it was typed with.
import ./ellipsis
import ./marks
import ./words { Spacing, Word }

// A straight quotation mark may open or close. It closes if it only has marks such as a full stop
// or a comma after it, unless they begin with two stops.
fn closes_quotation(run: [Char]) -> Bool {
  run is [first, _, ..]
    and marks.is_straight(first)
    and run is not [_, '.', '.', ..]
    and run[1..].all(c => marks.only_closes(c))
}

// It opens if it only has marks such as a bracket before it.
fn opens_quotation(run: [Char]) -> Bool {
  run is [_, .., last]
    and marks.is_straight(last)
    and run[..run.size - 1].all(c => marks.only_opens(c))
}

pub fn split(text: Str) -> List<Word> {
  var words = List<Word>()
  runs = text.words().list()
  for index, run in runs {
    words.append(split_run(run.char_list(), index == 0, index == runs.size - 1))
  }

  words
}

// What parts two words though there's no space between them.
type Divider = dash | ellipsis_mark | three_stops

// Some characters that are all one divider, or have none among them.
data Part { chars: [Char], divider: Divider? }

// The divider that these characters begin with. Two or more hyphens make a dash.
fn first_divider(run: [Char]) -> Part? {
  match run {
    ['—' | '–' | '―', ..] => Part { chars: run[..1], divider: :dash }
    ['-', '-', ..] => Part {
      chars: run[..run.find_where(c => c != '-') else run.size],
      divider: :dash,
    }
    ['…', ..] => Part { chars: run[..1], divider: :ellipsis_mark }
    _ if ellipsis.begins(run) => Part { chars: run[..ellipsis.size], divider: :three_stops }
    else => none
  }
}

// The characters up to the first divider.
fn undivided(run: [Char]) -> Part {
  var end = 0
  while end < run.size and first_divider(run[end..]) is none { end += 1 }
  Part { chars: run[..end], divider: none }
}

// Cuts a run on both sides of each divider.
fn divide(run: [Char]) -> List<Part> {
  var parts = List<Part>(), start = 0
  while start < run.size {
    part = first_divider(run[start..]) else undivided(run[start..])
    parts.push(part)
    start += part.chars.size
  }

  parts
}

// Splits characters that have no space among them. `is_first` and `is_last` say whether they begin
// and end their phrase.
fn split_run(run: [Char], is_first: Bool, is_last: Bool) -> List<Word> {
  var words = List<Word>()
  parts = divide(run)
  for index, part in parts {
    (has_previous, has_next) = (index > 0, index < parts.size - 1)
    chars = part.chars
    match part.divider {
      some(:dash) => {
        // A phrase such as "—and the pier" has to join the word that it's inserted after.
        spacing =
          joining(has_previous or (is_first and has_next), has_next or (is_last and has_previous))
        words.push(Word { text: text_of(chars), spacing })
      }
      some(:ellipsis_mark) =>
        words.push(Word { text: text_of(chars), spacing: joining(has_previous, has_next) })
      some(:three_stops) => words.append(ellipsis.as_words(joining(has_previous, has_next)))
      none if has_previous and chars.all(marks.can_close) =>
        words.append(each_mark(chars, :joins_previous))
      none if has_next and chars.all(marks.can_open) => words.append(each_mark(chars, :joins_next))
      none =>
        words.append(split_word(chars, is_first and not has_previous, is_last and not has_next))
    }
  }

  words
}

table joining(previous: Bool, next: Bool) -> Spacing {
  false | false => :apart
  true  | false => :joins_previous
  false | true  => :joins_next
  true  | true  => :joins_both
}

// Splits a word from the marks around it.
fn split_word(run: [Char], is_first: Bool, is_last: Bool) -> List<Word> {
  if is_first and closes_quotation(run) { return each_mark(run, :joins_previous) }
  if is_last and opens_quotation(run) { return each_mark(run, :joins_next) }

  (start, end) = inside_marks(run)

  // A phrase such as ", and the pier" has to join the word that it's inserted after.
  spacing: Spacing = match run[start..end] {
    [mark] if is_first and marks.only_closes(mark) => :joins_previous
    [mark] if is_last and marks.only_opens(mark) => :joins_next
    else => :apart
  }

  each_mark(run[..start], :joins_next)
    + [Word { text: text_of(run[start..end]), spacing }]
    + each_mark(run[end..], :joins_previous)
}

// Where the word in this run begins and ends. Among marks alone, one that follows any opening marks
// stands for the word.
fn inside_marks(run: [Char]) -> (Int, Int) {
  some(first) = run.find_where(c => not marks.is_mark(c)) else {
    at = run.find_where(c => not marks.can_open(c)) else (run.size - 1)
    return (at, at + 1)
  }

  (first, (run.find_last_where(c => not marks.is_mark(c)) else first) + 1)
}

fn each_mark(run: [Char], spacing: Spacing) -> List<Word> {
  run.map(mark => Word { text: "{mark}", spacing })
}

fn text_of(run: [Char]) -> Text {
  var text = ""
  for c in run { text.push_char(c) }
  text
}
