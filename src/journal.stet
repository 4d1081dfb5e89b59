// The votes that the chamber has taken, which it may have to look back on.
import time { Date }
import ./business { Business, Question }
import ./likeness_index { LikenessIndex }
import ./repeats { Likeness }
import ./words { Word }

// The question is exactly as it was put, and so are its subject's words, if it's an amendment.
pub type PastVote {
  pub readonly question: Question,
  pub readonly subject_words: Frozen<List<Word>>?,
  pub readonly date: Date,
  pub readonly is_carried: Bool,
  pub readonly bars: List<Likeness>,
  pub readonly is_annulled: Bool = false,
}
  claim business.suits(@question, @subject_words?.value)
  claim @bars == repeats.barred_by_vote(@question, @subject_words?.value, @is_carried)

// The vote on the question that's on top of this business.
pub fn PastVote.new(item: Business, date: Date, is_carried: Bool) -> PastVote {
  question = item.top()
  subject_words = item.words_amended_by(question)
  bars = repeats.barred_by_vote(question, subject_words, is_carried)
  kept = subject_words.map(wording => Frozen.of(copy wording))
  PastVote { question, subject_words: kept, date, is_carried, bars }
}

// If the vote was on an amendment, its subject's words as the vote left them, as they're printed.
pub fn PastVote.wording_left(self) -> Text? {
  before = try @subject_words
  if @is_carried and @question.change is some(change) {
    return words.join(change.span.replace(before.value, @question.words))
  }

  words.join(before.value)
}

pub fn PastVote.days_old(self, today: Date) -> Int { Int(today.day_number()) - @date.day_number() }

pub type Journal {
  pub readonly votes: List<PastVote> = [],  // These are in the order that they were taken.

  // The numbers of the motions whose reconsideration has been decided, either way.
  pub readonly reconsidered: Set<Int> = Set(),

  // These are the positions of the votes that stand, which save searching them all.
  by_number: Map<Int, Size> = Map(),
  by_likeness: LikenessIndex = LikenessIndex.new(),
}
  claim every later, vote in @votes {
    every earlier in 0..later { @votes[earlier].date.day_number() <= vote.date.day_number() }
  }

  claim every number, at in @by_number {
    at < @votes.size and @votes[at].question.number == number and not @votes[at].is_annulled
  }

  // The index has every vote that stands, under each likeness that it bars, and nothing else.
  claim every likeness: Likeness, at: Int {
    @by_likeness.has(likeness, at)
      == (0 <= at < @votes.size and not @votes[at].is_annulled and @votes[at].bars.has(likeness))
  }

// The vote stands, and bars one of these likenesses.
pub spec fn bars_any(vote: PastVote, likenesses: [Likeness]) -> Bool {
  not vote.is_annulled and any likeness in likenesses { vote.bars.has(likeness) }
}

pub fn Journal.new() -> Journal { Journal {} }

pub fn Journal.add(edit self, take vote: PastVote) {
  require not vote.is_annulled
  require @votes.last() is none or @votes[@votes.size - 1].days_old(vote.date) >= 0
  claim @votes == old @votes + [old vote] and identical(@reconsidered, old @reconsidered)

  // A run of lost amendments needs just one copy of their subject.
  if @votes.last() is some(last) and last.subject_words == vote.subject_words {
    vote.subject_words = last.subject_words
  }

  @by_likeness.add(vote.bars, @votes.size)
  @by_number[vote.question.number] = @votes.size
  @votes.push(vote)
}

pub fn Journal.note_reconsidered(edit self, number: Int) { @reconsidered.add(number) }

// The vote at this position is annulled, and nothing else has changed.
pub spec fn annuls(was: [PastVote], now: [PastVote], position: Int) -> Bool {
  now.size == was.size and every at, vote in was {
    now[at] == if at == position { PastVote { ..vote, is_annulled: true } } else { vote }
  }
}

pub fn Journal.annul(edit self, position: Size) {
  claim identical(@reconsidered, old @reconsidered)
  claim annuls(old @votes, @votes, position)

  @votes[position].is_annulled = true
  vote = @votes[position]
  @by_number.swap_remove(vote.question.number)
  @by_likeness.remove(vote.bars, position)
}

// The position of the vote that stands on this motion.
pub fn Journal.find(self, number: Int) -> Size? { @by_number.get(number) }

// The position of the latest vote that stands, and that bars any of these likenesses.
pub fn Journal.find_repeated(self, likenesses: [Likeness]) -> Size? {
  claim if result is some(at) { at < @votes.size and bars_any(@votes[at], likenesses) }
  claim every at, vote in @votes {
    if bars_any(vote, likenesses) { result is some(latest) and at <= latest }
  }

  likenesses.filter_map(likeness => @by_likeness.latest(likeness)).max()
}
