// Wording is kept as a list of words, so that an amendment can never cut one in half: "£500" isn't
// found in "£5000" or "£500,000". This file prints and compares them. They're made in
// splitting.stet, searched in finding.stet and fitted into a new place in respacing.stet.
import unicode
import ./marks

pub type Spacing = apart | joins_previous | joins_next | joins_both
pub data Word { text: Text, spacing: Spacing }

// Whether the word is just one mark, of this kind.
pub fn Word.is_mark(self, is_of_kind: fn(Char) -> Bool) -> Bool {
  var rest = @text.chars
  rest.next() is some(c) and is_of_kind(c) and rest.next() is none
}

// What's printed between two phrases, which is one space or nothing.
spec fn gap(before: [Word], after: [Word]) -> [u8] {
  left = before.last() else return []
  right = after.first() else return []
  is_closed_up =
    left.spacing is :joins_next | :joins_both or right.spacing is :joins_previous | :joins_both
  if is_closed_up { [] } else { [' '] }
}

pub spec fn printed(words: [Word]) -> [u8] {
  last = words.last() else return []
  before = words[..words.size - 1]
  printed(before) + gap(before, [last]) + last.text.bytes
}

// A phrase is printed in the same way, whatever stands beside it.
proof fn prints_in_two(before: [Word], after: [Word]) {
  claim printed(before + after) == printed(before) + gap(before, after) + printed(after)
}

// Whether the wording is printed as these three phrases, with at most a space between each two.
pub spec fn is_printed_as(wording: [Word], before: [Word], middle: [Word], after: [Word]) -> Bool {
  rest = printed(middle) + gap(middle, after) + printed(after)
  printed(wording) == printed(before) + gap(before, middle + after) + rest
}

pub proof fn prints_in_three(wording: [Word], before: [Word], middle: [Word], after: [Word]) {
  require wording == before + middle + after
  claim is_printed_as(wording, before, middle, after)

  prints_in_two(before, middle + after)  // Take off the first phrase,
  prints_in_two(middle, after)           // and then part the other two.
}

// Whether these neighbors are printed with no space between them.
pub fn is_joined(left: Word, right: Word) -> Bool {
  left.spacing is :joins_next | :joins_both or right.spacing is :joins_previous | :joins_both
}

pub fn join(words: [Word]) -> Text {
  claim result.bytes == printed(words)

  var text = ""
  for at, word in words {
    if at > 0 and not is_joined(words[at - 1], word) { text.push(' ') }
    text.add(word.text)
  }

  text
}

// Whether there's nothing here but marks and symbols. A blank, ___, stands for words to come.
pub fn says_nothing(words: [Word]) -> Bool {
  words.all(
    word => word.text.char_list().all(c => c != '_' and unicode.is_punctuation_or_symbol(c))
  )
}

// Whether two wordings have as many words and give the very same text, as they may though their
// marks were joined on from different sides. Here ' and ’ differ.
pub fn are_printed_alike(first: [Word], second: [Word]) -> Bool {
  first.size == second.size and join(first) == join(second)
}

// Whether two words have the same letters, with ' and ’ as one, however they're spaced. This is
// asked of every word in a motion, so it copies neither.
pub fn has_same_letters(word: Word, quoted: Word) -> Bool {
  var rest = quoted.text.chars
  for c in word.text.chars {
    other = rest.next() else return false
    if c != other and not (marks.is_apostrophe(c) and marks.is_apostrophe(other)) { return false }
  }

  rest.next() is none
}

// The number that these words give, as when a motion to reconsider or to take up names another.
pub fn number_in(words: [Word]) -> Int? {
  [word] = words else return none
  word.text.to_int()
}
