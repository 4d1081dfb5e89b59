// Finds the place that an amendment names in some wording, and makes the change there.
import ./finding
import ./frame { Frame }
import ./respacing
import ./words { Word }

pub type Ordinal = Int where it >= 1

pub fn ordinal_text(number: Ordinal) -> Text {
  suffix = match (number % 100, number % 10) {
    (11..=13, _) => "th"
    (_, 1) => "st"
    (_, 2) => "nd"
    (_, 3) => "rd"
    else => "th"
  }

  "{number}{suffix}"
}

// Words that an amendment quotes. If they appear more than once, `which` has to choose.
pub data Quote { words: List<Word>, which: Ordinal? = none }

// The place as the mover names it.
pub type Place = instead_of(Quote) | after(Quote) | before(Quote) | at_end | whole

// The place once it's found: the words that give way, which may be none, and where they begin.
pub data Span { at: Size, struck: List<Word> }

// The quoted words don't pick out one place in the blank. `count` is how often they were found.
pub data Unplaced { quote: Quote, count: Size }

pub fn Span.fits(self, wording: [Word]) -> Bool {
  @at + @struck.size <= wording.size and wording[@at..@at + @struck.size] == @struck
}

pub fn Span.replace(self, wording: [Word], inserted: [Word]) -> List<Word> {
  require @fits(wording)

  wording[..@at] + respacing.in_place_of(@struck, inserted) + wording[@at + @struck.size..]
}

// The quoted words are here in the blank. This is either their only appearance in it, or the one
// that was chosen, counting in the whole question.
spec fn Quote.is_at(self, frame: Frame, wording: [Word], at: Int) -> Bool {
  some(which) = @which
    else return finding.is_at(wording, @words, at)
      and finding.times_before(wording, @words, wording.size) == 1
  (heard, heard_at) = (frame.around(wording), frame.before.size + at)
  finding.is_spelled_at(wording, @words, at)
    and finding.is_at(heard, @words, heard_at)
    and finding.times_before(heard, @words, heard_at) == which - 1
}

// What gives way is just what the mover named, and an insertion is beside the words she quoted.
pub spec fn Place.names(self, span: Span, frame: Frame, wording: [Word]) -> Bool {
  match self {
    :instead_of(quote) =>
      span.struck.size == quote.words.size and quote.is_at(frame, wording, span.at)
    :after(quote) =>
      span.struck.is_empty() and quote.is_at(frame, wording, span.at - quote.words.size)
    :before(quote) => span.struck.is_empty() and quote.is_at(frame, wording, span.at)
    :at_end => span.struck.is_empty() and span.at == wording.size
    :whole => span.at == 0 and span.struck == wording
  }
}

// Whether the quoted words appear just once in the blank, or the one that was chosen is in it.
spec fn Quote.is_in(self, frame: Frame, wording: [Word]) -> Bool {
  if @which is none {
    return finding.times_before(wording, @words, wording.size) == 1
  }

  any at in 0..wording.size + frame.after.size { @is_at(frame, wording, at) }
}

pub spec fn Place.is_in(self, frame: Frame, wording: [Word]) -> Bool {
  match self {
    :instead_of(quote) | :after(quote) | :before(quote) => quote.is_in(frame, wording)
    :at_end | :whole => true
  }
}

pub fn Place.find(self, frame: Frame, wording: [Word]) -> Span {
  claim succeeds == @is_in(frame, wording)
  claim if succeeds { result.fits(wording) and @names(result, frame, wording) }

  match self {
    :instead_of(quote) => {
      at = quote.find(frame, wording)
      Span { at, struck: wording[at..at + quote.words.size] }
    }
    :after(quote) => Span { at: quote.find(frame, wording) + quote.words.size, struck: [] }
    :before(quote) => Span { at: quote.find(frame, wording), struck: [] }
    :at_end => Span { at: wording.size, struck: [] }
    :whole => Span { at: 0, struck: wording }
  }
}

// The place was at `was`, and is at `now` once `changed` has given way to `inserted`. Quoted words
// stay where they are if the change is after them, and move along with the rest if it's before.
pub spec fn Place.is_kept(self, was: Span, now: Span, changed: Span, inserted: [Word]) -> Bool {
  (start, end) = match self {
    :instead_of(quote) | :before(quote) => (Int(was.at), was.at + quote.words.size)
    :after(quote) => (was.at - quote.words.size, Int(was.at))
    :at_end | :whole => return true
  }

  stays = now.at == was.at
  moves = now.at == was.at + inserted.size - changed.struck.size
  if start < end <= changed.at { return stays }
  if changed.at + changed.struck.size <= start < end { return moves }
  stays or moves
}

// Finds the place again once `inserted` has replaced `changed` in the wording. `span` is where it
// was. Returns none if the quoted words would then pick out no one place, or a different one.
pub fn Place.follow(
  self,
  span: Span,
  frame: Frame,
  wording: [Word],
  changed: Span,
  inserted: [Word],
) -> Span? {
  require changed.fits(wording)
  claim if result is some(found) { @is_kept(span, found, changed, inserted) }

  found = @find(frame, changed.replace(wording, inserted)) catch _ { return none }
  (start, size) = match self {
    :instead_of(quote) | :before(quote) => (Int(span.at), quote.words.size)
    :after(quote) => (span.at - quote.words.size, quote.words.size)
    :at_end | :whole => return found
  }

  shift = found.at - span.at
  growth = inserted.size - changed.struck.size
  is_same = if start < changed.at {
    shift == 0
  } else if start + size > changed.at + changed.struck.size {
    shift == growth
  } else {
    // The quoted words were struck, so they have to be put back as far from one end as they were.
    (shift == 0 or shift == growth)
      and changed.at <= start + shift <= changed.at + inserted.size - size
  }

  if is_same { found } else { none }
}

fn Quote.find(self, frame: Frame, wording: [Word]) -> Size {
  some(which) = @which else {
    found = finding.positions(wording, @words)
    if found.size == 1 { return found[0] }
    fail Unplaced { quote: self, count: found.size }
  }

  heard = finding.positions(frame.around(wording), @words)
  if heard.get(which - 1) is some(at)
      and finding.has_letters_at(wording, @words, at - frame.before.size) {
    return at - frame.before.size
  }

  fail Unplaced { quote: self, count: heard.size }
}
