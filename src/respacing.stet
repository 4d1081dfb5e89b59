// Respaces a straight quotation mark that an amendment strikes and puts back.
import ./marks
import ./words { Word }

// The phrase as it stands where these words were struck. By itself it can't show which way a
// straight quotation mark at one end faces, so one that's put back at the same end keeps its
// spacing.
pub fn in_place_of(struck: [Word], phrase: [Word]) -> List<Word> {
  claim result.size == phrase.size and words.printed(result) == words.printed(phrase)

  var placed = copy phrase
  keep_spacing(edit placed, struck, :end)
  keep_spacing(edit placed, struck, :start)
  placed
}

type Side = start | end

// The position of the word that's this far in from one side.
fn Side.position(self, words: [Word], depth: Int) -> Int {
  if self is :start { depth } else { words.size - 1 - depth }
}

// The marks next to it may have to take their old spacing too. If the phrase still wouldn't be
// printed as it was typed, its mark faces the other way, and isn't the one that was struck.
fn keep_spacing(edit phrase: List<Word>, struck: [Word], side: Side) {
  claim phrase.size == (old phrase).size and words.printed(phrase) == words.printed(old phrase)

  outermost = phrase.get(side.position(phrase, 0)) else return
  if not outermost.is_mark(marks.is_straight) { return }
  var respaced = copy phrase
  for depth in 0..min(phrase.size, struck.size) {
    (at, was) = (side.position(phrase, depth), struck[side.position(struck, depth)])
    if not (words.has_same_letters(was, phrase[at]) and words.says_nothing([was])) { return }
    respaced[at].spacing = was.spacing
    if words.are_printed_alike(respaced, phrase) {
      phrase = respaced
      return
    }
  }
}
