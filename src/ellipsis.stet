// An ellipsis that's typed as three full stops. Each stop is kept as a word of its own, because an
// amendment can bring stops together that were typed apart, and the chamber then sees an ellipsis.
// So one is recognized in typed characters, to part the words around it, and in a wording, so that
// it's only quoted whole.
import ./words { Spacing, Word }

pub const size = 3

pub fn begins(typed: [Char]) -> Bool { typed is ['.', '.', '.', ..] }

pub fn is_at(wording: [Word], at: Int) -> Bool {
  wording[at..] is [first, second, third, ..]
    and first.text == "."
    and second.text == "."
    and third.text == "."
    and words.is_joined(first, second)
    and words.is_joined(second, third)
}

// The stops of an ellipsis that has this spacing. Only the first may be joined on both sides.
// Either of the others could be left behind by an amendment, and would then run two words together.
pub fn as_words(spacing: Spacing) -> List<Word> {
  rest: Spacing = if spacing is :joins_next | :joins_both { :joins_next } else { :joins_previous }
  List.filled_by(size, at => Word { text: ".", spacing: if at == 0 { spacing } else { rest } })
}
