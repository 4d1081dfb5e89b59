// The votes that the chamber has taken, which it may have to look back on.
import time { Date }
import ./business { Business, Question }
import ./repeats { Likeness }

// The question is exactly as it was put.
pub type PastVote {
  pub readonly question: Question,
  pub readonly date: Date,
  pub readonly is_carried: Bool,
  pub readonly bars: List<Likeness>,
}

// The vote on the question that's on top of this business.
pub fn PastVote.new(item: Business, date: Date, is_carried: Bool) -> PastVote {
  question = item.top()
  bars = repeats.barred_by_vote(question, item.words_amended_by(question), is_carried)
  PastVote { question, date, is_carried, bars }
}

pub fn PastVote.days_old(self, today: Date) -> Int { Int(today.day_number()) - @date.day_number() }

pub type Journal {
  pub readonly votes: List<PastVote> = [],  // These are in the order that they were taken.

  // These are positions in `votes`, which save searching them all.
  by_likeness: Map<Likeness, List<Size>> = Map(),
}

pub fn Journal.new() -> Journal { Journal {} }

pub fn Journal.add(edit self, take vote: PastVote) {
  for likeness in vote.bars { @by_likeness.get_or_insert(likeness, []).push(@votes.size) }
  @votes.push(vote)
}

// The position of the latest vote that bars any of these likenesses.
pub fn Journal.find_repeated(self, likenesses: [Likeness]) -> Size? {
  likenesses.filter_map(likeness => copy (try @by_likeness.get(likeness)).last()).max()
}
