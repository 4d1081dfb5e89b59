// Which votes are remembered, and how one is reconsidered.
part of promises

// The journal gains the vote on the pending question if it may be needed, and otherwise nothing.
pub spec fn records_vote(
  was: Chamber,
  now: Chamber,
  standing: StandingOrders,
  put: Decision,
) -> Bool {
  (before, after) = (was.journal.votes, now.journal.votes)
  if not may_be_looked_back_on(put.question.motion, standing) { return after.size == before.size }
  vote = after.last() else return false
  item = was.floor.last() else return false
  after.size == before.size + 1
    and vote.question == put.question
    and vote.is_carried == put.is_carried
    and vote.date == was.date
    and not vote.is_annulled
    and match put.question.subject {
      some(subject) if put.question.change is not none => vote.subject_words is some(kept)
        and item.questions.get(subject.position)?.words == kept.value
      else => true
    }
}

spec fn may_be_looked_back_on(motion: Motion, standing: StandingOrders) -> Bool {
  motion.effect.value is :resolve
    or (motion.effect.value is :amend and any _, other in standing.motions {
      other.not_renewable_days is not none or other.effect.value is :reconsider(_)
    })
}

// A motion's reconsideration counts as decided once it's been put, whichever way the vote went.
pub spec fn records_reconsideration(was: Chamber, now: Chamber, put: Decision) -> Bool {
  every number: Int {
    now.journal.reconsidered.has(number)
      == (was.journal.reconsidered.has(number) or names(put.question, number))
  }
}

// Every earlier vote is as it was, unless a motion to reconsider it has just been carried.
pub spec fn keeps_votes(was: Chamber, now: Chamber, entries: [Entry]) -> Bool {
  every at, vote in was.journal.votes {
    now.journal.votes.get(at) == vote
      or (entries.first() is some(:decided(put))
        and put.is_carried
        and reconsiders(put.question, vote))
  }
}

// If this is a motion to reconsider, none of the six grounds for refusing it holds.
pub spec fn may_reconsider(was: Chamber, question: Question) -> Bool {
  :reconsider(kinds) = question.motion.effect.value else return true
  any vote in was.journal.votes {
    reconsiders(question, vote)
      and not was.journal.reconsidered.has(vote.question.number)
      and kinds.has(vote.question.motion.name)
      and not (question.motion.within_days is some(limit) and days_since(vote, was) > limit.value)
      and has_place_for(vote, was)
  }
}

// Nothing is pending, or else the vote's subject is, and reads as the vote left it.
spec fn has_place_for(vote: PastVote, was: Chamber) -> Bool {
  some(subject) = vote.question.subject else return was.floor.size == 0
  item = was.floor.last() else return false
  pending = item.questions.last() else return false
  before = vote.subject_words?.value else return false
  left = match vote.question.change {
    some(change) if vote.is_carried => before[..change.span.at]
      + respacing.in_place_of(change.span.struck, vote.question.words)
      + before[change.span.at + change.span.struck.size..]
    else => before
  }

  pending.number == subject.number and words.printed(pending.words) == words.printed(left)
}

// `now` is the floor `was` with the vote's question on top, as it was put but open to debate. Its
// subject, if it has one, is just beneath it, in the words that it had then. They're both read out.
spec fn only_restores(
  vote: PastVote,
  was: [Business],
  now: [Business],
  read_out: [Question],
) -> Bool {
  item = now.last() else return false
  top = item.questions.last() else return false
  if top != (Question { ..vote.question, subject: top.subject, debate_closed_by: none }) {
    return false
  }

  some(subject) = vote.question.subject
    else return top.subject is none
      and item.questions == [top]
      and now == was + [item]
      and read_out == [top]

  before = was.last() else return false
  earlier = vote.subject_words else return false
  at = before.questions.size - 1
  restored = Question { ..before.questions[at], words: earlier.value }
  restored.number == subject.number
    and top.subject is some(placed)
    and placed.position == at
    and placed.number == subject.number
    and item.questions == before.questions[..at] + [restored, top]
    and now == was[..was.size - 1] + [item]
    and read_out == [restored, top]
}

// The vote stands, and the question is a motion to reconsider it.
spec fn reconsiders(question: Question, vote: PastVote) -> Bool {
  not vote.is_annulled and names(question, vote.question.number)
}

spec fn names(question: Question, number: Int) -> Bool {
  question.motion.effect.value is :reconsider(_)
    and question.words is [word]
    and word.text.to_int() == number
}
