// Wording is kept as a list of words, so that an amendment can never cut one in half: "£500" isn't
// found in "£5000" or "£500,000". Punctuation at either end of a word counts as a word of its own,
// and so does a dash or an ellipsis between two.
import unicode
import ./ellipsis
import ./marks

pub type Spacing = apart | joins_previous | joins_next | joins_both
pub data Word { text: Text, spacing: Spacing }

// Whether the word is just one mark, of this kind.
fn Word.is_mark(self, is_of_kind: fn(Char) -> Bool) -> Bool {
  var rest = @text.chars
  rest.next() is some(c) and is_of_kind(c) and rest.next() is none
}

// What's printed between two phrases, which is one space or nothing.
spec fn gap(before: [Word], after: [Word]) -> [u8] {
  left = before.last() else return []
  right = after.first() else return []
  is_closed_up =
    left.spacing is :joins_next | :joins_both or right.spacing is :joins_previous | :joins_both
  if is_closed_up { [] } else { [' '] }
}

pub spec fn printed(words: [Word]) -> [u8] {
  last = words.last() else return []
  before = words[..words.size - 1]
  printed(before) + gap(before, [last]) + last.text.bytes
}

// A phrase is printed in the same way, whatever stands beside it.
proof fn prints_in_two(before: [Word], after: [Word]) {
  claim printed(before + after) == printed(before) + gap(before, after) + printed(after)
}

// Whether the wording is printed as these three phrases, with at most a space between each two.
pub spec fn is_printed_as(wording: [Word], before: [Word], middle: [Word], after: [Word]) -> Bool {
  rest = printed(middle) + gap(middle, after) + printed(after)
  printed(wording) == printed(before) + gap(before, middle + after) + rest
}

pub proof fn prints_in_three(wording: [Word], before: [Word], middle: [Word], after: [Word]) {
  require wording == before + middle + after
  claim is_printed_as(wording, before, middle, after)

  prints_in_two(before, middle + after)  // Take off the first phrase,
  prints_in_two(middle, after)           // and then part the other two.
}

// Whether these neighbors are printed with no space between them.
pub fn is_joined(left: Word, right: Word) -> Bool {
  left.spacing is :joins_next | :joins_both or right.spacing is :joins_previous | :joins_both
}

pub fn join(words: [Word]) -> Text {
  claim result.bytes == printed(words)

  var text = ""
  for at, word in words {
    if at > 0 and not is_joined(words[at - 1], word) { text.push(' ') }
    text.add(word.text)
  }

  text
}

// Whether there's nothing here but marks and symbols. A blank, ___, stands for words to come.
pub fn says_nothing(words: [Word]) -> Bool {
  words.all(
    word => word.text.char_list().all(c => c != '_' and unicode.is_punctuation_or_symbol(c))
  )
}

// Whether two wordings have as many words and give the very same text, as they may though their
// marks were joined on from different sides. Here ' and ’ differ.
pub fn are_printed_alike(first: [Word], second: [Word]) -> Bool {
  first.size == second.size and join(first) == join(second)
}

// Whether two words have the same letters, with ' and ’ as one, however they're spaced. This is
// asked of every word in a motion, so it copies neither.
fn has_same_letters(word: Word, quoted: Word) -> Bool {
  var rest = quoted.text.chars
  for c in word.text.chars {
    other = rest.next() else return false
    if c != other and not (marks.is_apostrophe(c) and marks.is_apostrophe(other)) { return false }
  }

  rest.next() is none
}

// The phrase as it stands where these words were struck. By itself it can't show which way a
// straight quotation mark at one end faces, so one that's put back at the same end keeps its
// spacing.
pub fn in_place_of(struck: [Word], phrase: [Word]) -> List<Word> {
  claim result.size == phrase.size and printed(result) == printed(phrase)

  var placed = copy phrase
  keep_spacing(edit placed, struck, :end)
  keep_spacing(edit placed, struck, :start)
  placed
}

type Side = start | end

// The position of the word that's this far in from one side.
fn Side.position(self, words: [Word], depth: Int) -> Int {
  if self is :start { depth } else { words.size - 1 - depth }
}

// The marks next to it may have to take their old spacing too. If the phrase still wouldn't be
// printed as it was typed, its mark faces the other way, and isn't the one that was struck.
fn keep_spacing(edit phrase: List<Word>, struck: [Word], side: Side) {
  claim phrase.size == (old phrase).size and printed(phrase) == printed(old phrase)

  outermost = phrase.get(side.position(phrase, 0)) else return
  if not outermost.is_mark(marks.is_straight) { return }
  var respaced = copy phrase
  for depth in 0..min(phrase.size, struck.size) {
    (at, was) = (side.position(phrase, depth), struck[side.position(struck, depth)])
    if not (has_same_letters(was, phrase[at]) and says_nothing([was])) { return }
    respaced[at].spacing = was.spacing
    if are_printed_alike(respaced, phrase) {
      phrase = respaced
      return
    }
  }
}

// Whether the mark at this position belongs to the word before it, as in "the members' room". In
// "the ‘Skerries’" the same mark closes a quotation, and only the words further back can tell.
fn is_apostrophe(words: [Word], at: Int) -> Bool {
  0 < at < words.size
    and words[at].is_mark(marks.is_apostrophe)
    and words[at].spacing is :joins_previous
    and (words[at - 1].text.ends_with("s") or words[at - 1].text.ends_with("S"))
    and not has_open_single_quotation(words[..at])
}

// Whether a single quotation is open after these words. A ’ only opens one if it's straight before
// the last of them, and is otherwise an apostrophe, as in "’98".
fn has_open_single_quotation(words: [Word]) -> Bool {
  for at, word in reverse words {
    is_opening = word.spacing is :joins_next
    if word.text == "’" and is_opening and at < words.size - 2 { continue }
    if word.is_mark(marks.is_single_quotation_mark) { return is_opening }
  }

  false
}

// For each position, and for the end, whether it's inside an ellipsis or after the point of ".5". A
// longer run of full stops is taken three at a time.
fn bonds(words: [Word]) -> List<Bool> {
  var is_bound = List.filled(words.size + 1, false), at = 0
  while at + 1 < words.size {
    if ellipsis.is_at(words, at) {
      for inside in at + 1..at + ellipsis.size { is_bound[inside] = true }
      at += ellipsis.size
    } else {
      is_bound[at + 1] = is_decimal_point(words[at], words[at + 1])
      at += 1
    }
  }

  is_bound
}

fn is_decimal_point(word: Word, next: Word) -> Bool {
  word.text == "." and is_joined(word, next) and next.text.get(0) is some('0'..='9')
}

// Whether the marks at this position do the same jobs as the phrase's, which has the same letters.
// It mustn't part a word from its apostrophe, its stops have to be bound as these are, and its
// quotation marks have to face the same way.
fn has_same_punctuation_at(words: [Word], is_bound: [Bool], phrase: [Word], at: Int) -> Bool {
  require 0 <= at <= words.size - phrase.size

  if is_apostrophe(words, at) or is_apostrophe(words, at + phrase.size) { return false }
  if is_bound[at..at + phrase.size + 1] != bonds(phrase) { return false }
  every i in 1..phrase.size {
    not phrase[i - 1..i + 1].any(word => word.is_mark(marks.is_faced_by_spacing))
      or is_joined(phrase[i - 1], phrase[i]) == is_joined(words[at + i - 1], words[at + i])
  }
}

// Whether the phrase is at this position, letter for letter, with ' and ’ as one.
pub spec fn is_spelled_at(words: [Word], phrase: [Word], at: Int) -> Bool {
  at >= 0
    and at + phrase.size <= words.size
    and every i, word in phrase { has_same_letters(words[at + i], word) }
}

pub spec fn is_at(words: [Word], phrase: [Word], at: Int) -> Bool {
  is_spelled_at(words, phrase, at) and has_same_punctuation_at(words, bonds(words), phrase, at)
}

// How many times the phrase begins before this position.
pub spec fn times_before(words: [Word], phrase: [Word], end: Int) -> Int {
  range_list(0, end).count(at => is_at(words, phrase, at))
}

// Whether the phrase's letters are at this position. It may still not be a place that the phrase
// names, which `positions` decides.
pub fn has_letters_at(words: [Word], phrase: [Word], at: Int) -> Bool {
  claim result == is_spelled_at(words, phrase, at)

  0 <= at <= words.size - phrase.size
    and every i in 0..phrase.size { has_same_letters(words[at + i], phrase[i]) }
}

// Every position at which the phrase stands, in order, including those that overlap.
pub fn positions(words: [Word], phrase: [Word]) -> List<Size> {
  claim result.size == times_before(words, phrase, words.size)
  claim every i, at in result {
    is_at(words, phrase, at) and times_before(words, phrase, at) == i
  }

  claim every at in 0..words.size {
    if is_at(words, phrase, at) { result.get(times_before(words, phrase, at)) == at }
  }

  is_bound = bonds(words)
  var found = List<Size>()
  for at in 0..words.size {
    if has_letters_at(words, phrase, at) and has_same_punctuation_at(words, is_bound, phrase, at) {
      found.push(at)
    }
  }

  found
}
