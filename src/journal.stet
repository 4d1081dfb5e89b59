// The votes that the chamber has taken, which it may have to look back on.
import time { Date }
import ./business { Business, Question }

// The question is exactly as it was put.
pub type PastVote {
  pub readonly question: Question,
  pub readonly date: Date,
  pub readonly is_carried: Bool,
}

// The vote on the question that's on top of this business.
pub fn PastVote.new(item: Business, date: Date, is_carried: Bool) -> PastVote {
  PastVote { question: item.top(), date, is_carried }
}

pub type Journal {
  pub readonly votes: List<PastVote> = [],  // These are in the order that they were taken.
}

pub fn Journal.new() -> Journal { Journal {} }

pub fn Journal.add(edit self, take vote: PastVote) { @votes.push(vote) }
