// Finds the places in a wording where a quoted phrase appears.
import ./ellipsis
import ./marks
import ./words { Word }

// Whether the phrase is at this position, letter for letter, with ' and ’ as one.
pub spec fn is_spelled_at(wording: [Word], phrase: [Word], at: Int) -> Bool {
  at >= 0
    and at + phrase.size <= wording.size
    and every i, word in phrase { words.has_same_letters(wording[at + i], word) }
}

pub spec fn is_at(wording: [Word], phrase: [Word], at: Int) -> Bool {
  is_spelled_at(wording, phrase, at)
    and has_same_punctuation_at(wording, bonds(wording), phrase, at)
}

// How many times the phrase begins before this position.
pub spec fn times_before(wording: [Word], phrase: [Word], end: Int) -> Int {
  range_list(0, end).count(at => is_at(wording, phrase, at))
}

// Every position at which the phrase stands, in order, including those that overlap.
pub fn positions(wording: [Word], phrase: [Word]) -> List<Size> {
  claim result.size == times_before(wording, phrase, wording.size)
  claim every i, at in result {
    is_at(wording, phrase, at) and times_before(wording, phrase, at) == i
  }

  claim every at in 0..wording.size {
    if is_at(wording, phrase, at) { result.get(times_before(wording, phrase, at)) == at }
  }

  is_bound = bonds(wording)
  var found = List<Size>()
  for at in 0..wording.size {
    if has_letters_at(wording, phrase, at)
        and has_same_punctuation_at(wording, is_bound, phrase, at) {
      found.push(at)
    }
  }

  found
}

// Whether the phrase's letters are at this position. It may still not be a place that the phrase
// names, which `positions` decides.
pub fn has_letters_at(wording: [Word], phrase: [Word], at: Int) -> Bool {
  claim result == is_spelled_at(wording, phrase, at)

  0 <= at <= wording.size - phrase.size
    and every i in 0..phrase.size { words.has_same_letters(wording[at + i], phrase[i]) }
}

// Whether the marks at this position do the same jobs as the phrase's, which has the same letters.
// It mustn't part a word from its apostrophe, its stops have to be bound as these are, and its
// quotation marks have to face the same way.
fn has_same_punctuation_at(wording: [Word], is_bound: [Bool], phrase: [Word], at: Int) -> Bool {
  require 0 <= at <= wording.size - phrase.size

  if is_possessive(wording, at) or is_possessive(wording, at + phrase.size) { return false }
  if is_bound[at..at + phrase.size + 1] != bonds(phrase) { return false }
  every i in 1..phrase.size {
    not phrase[i - 1..i + 1].any(word => word.is_mark(marks.is_faced_by_spacing))
      or words.is_joined(phrase[i - 1], phrase[i])
        == words.is_joined(wording[at + i - 1], wording[at + i])
  }
}

// Whether the mark at this position belongs to the word before it, as in "the members' room". In
// "the ‘Skerries’" the same mark closes a quotation, and only the words further back can tell.
fn is_possessive(wording: [Word], at: Int) -> Bool {
  0 < at < wording.size
    and wording[at].is_mark(marks.is_apostrophe)
    and wording[at].spacing is :joins_previous
    and (wording[at - 1].text.ends_with("s") or wording[at - 1].text.ends_with("S"))
    and not has_open_single_quotation(wording[..at])
}

// Whether a single quotation is open after these words. A ’ only opens one if it's straight before
// the last of them, and is otherwise an apostrophe, as in "’98".
fn has_open_single_quotation(wording: [Word]) -> Bool {
  for at, word in reverse wording {
    is_opening = word.spacing is :joins_next
    if word.text == "’" and is_opening and at < wording.size - 2 { continue }
    if word.is_mark(marks.is_single_quotation_mark) { return is_opening }
  }

  false
}

// For each position, and for the end, whether it's inside an ellipsis or after the point of ".5". A
// longer run of full stops is taken three at a time.
fn bonds(wording: [Word]) -> List<Bool> {
  var is_bound = List.filled(wording.size + 1, false), at = 0
  while at + 1 < wording.size {
    if ellipsis.is_at(wording, at) {
      for inside in at + 1..at + ellipsis.size { is_bound[inside] = true }
      at += ellipsis.size
    } else {
      is_bound[at + 1] = is_decimal_point(wording[at], wording[at + 1])
      at += 1
    }
  }

  is_bound
}

fn is_decimal_point(word: Word, next: Word) -> Bool {
  word.text == "." and words.is_joined(word, next) and next.text.get(0) is some('0'..='9')
}
