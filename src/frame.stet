// The fixed words of a question, which the chamber hears on either side of its blank.
import ./orders
import ./splitting
import ./words { Word }

// In "£___" or "___%", the blank is only part of a word, and `prefix` and `suffix` are the rest.
pub data Frame { before: List<Word>, prefix: Text, suffix: Text, after: List<Word> }

pub fn Frame.new(question: Str) -> Frame {
  fixed = splitting.split(question)
  for at, word in fixed {
    if word.text.cut_text(orders.blank) is (prefix, some(suffix)) {
      return Frame { before: fixed[..at], prefix, suffix, after: fixed[at + 1..] }
    }
  }

  Frame { before: fixed, prefix: "", suffix: "", after: [] }
}

// The whole question, with this wording in its blank.
pub fn Frame.around(self, wording: [Word]) -> List<Word> {
  claim result.size == @before.size + wording.size + @after.size

  var heard = @before + wording + @after
  if not wording.is_empty() {
    heard[@before.size].text.insert(0, @prefix)
    heard[@before.size + wording.size - 1].text.add(@suffix)
  }

  heard
}
