// The votes that the chamber has taken, which it may have to look back on.
import time { Date }
import ./business { Business, Question }
import ./repeats { Likeness }
import ./words { Word }

// The question is exactly as it was put, and so are its subject's words, if it's an amendment.
pub type PastVote {
  pub readonly question: Question,
  pub readonly subject_words: Frozen<List<Word>>,
  pub readonly date: Date,
  pub readonly is_carried: Bool,
  pub readonly bars: List<Likeness>,
  pub readonly is_annulled: Bool = false,
}

// The vote on the question that's on top of this business.
pub fn PastVote.new(item: Business, date: Date, is_carried: Bool) -> PastVote {
  question = item.top()
  subject_words = item.words_amended_by(question)
  bars = repeats.barred_by_vote(question, subject_words, is_carried)
  PastVote { question, subject_words: Frozen.of(copy subject_words), date, is_carried, bars }
}

// The words of an amendment's subject as this vote left them, and as they're printed.
pub fn PastVote.wording_left(self) -> Text {
  if @is_carried and @question.change is some(change) {
    return words.join(change.span.replace(@subject_words.value, @question.words))
  }

  words.join(@subject_words.value)
}

pub fn PastVote.days_old(self, today: Date) -> Int { Int(today.day_number()) - @date.day_number() }

pub type Journal {
  pub readonly votes: List<PastVote> = [],  // These are in the order that they were taken.

  // The numbers of the motions whose reconsideration has been decided, either way.
  pub readonly reconsidered: Set<Int> = Set(),

  // These are the positions of the votes that stand, which save searching them all.
  by_number: Map<Int, Size> = Map(),
  by_likeness: Map<Likeness, List<Size>> = Map(),
}

pub fn Journal.new() -> Journal { Journal {} }

pub fn Journal.add(edit self, take vote: PastVote) {
  // A run of lost amendments needs just one copy of their subject.
  if @votes.last() is some(last) and last.subject_words == vote.subject_words {
    vote.subject_words = last.subject_words
  }

  for likeness in vote.bars { @by_likeness.get_or_insert(likeness, []).push(@votes.size) }
  @by_number[vote.question.number] = @votes.size
  @votes.push(vote)
}

pub fn Journal.note_reconsidered(edit self, number: Int) { @reconsidered.add(number) }

pub fn Journal.annul(edit self, position: Size) {
  @votes[position].is_annulled = true
  vote = @votes[position]
  @by_number.swap_remove(vote.question.number)
  for likeness in vote.bars { @by_likeness[likeness].retain(each => each != position) }
}

// The position of the vote that stands on this motion.
pub fn Journal.find(self, number: Int) -> Size? { @by_number.get(number) }

// The position of the latest vote that stands, and that bars any of these likenesses.
pub fn Journal.find_repeated(self, likenesses: [Likeness]) -> Size? {
  likenesses.filter_map(likeness => copy (try @by_likeness.get(likeness)).last()).max()
}

// The motion that the words of a motion to reconsider name.
pub fn number_in(wording: [Word]) -> Int? {
  [word] = wording else return none
  word.text.to_int()
}
