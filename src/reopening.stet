// Rules on whether a motion to reconsider can reopen the vote that it names.
import ./business { Question }
import ./chamber { Chamber }
import ./journal { PastVote }
import ./orders { Motion }
import ./rulings { refusal }
import ./words

// Fails with a Refusal if this motion to reconsider can't reopen the vote on the numbered motion.
pub fn check(chamber: Chamber, motion: Motion, named: Int?) {
  :reconsider(kinds) = motion.effect.value else panic("it isn't a motion to reconsider")
  order = motion.effect.order
  number = named else fail refusal(:no_vote_to_reopen, order)
  if chamber.journal.reconsidered.has(number) { fail refusal(:already_reconsidered(number), order) }
  position = chamber.journal.find(number) else fail refusal(:no_vote_to_reopen, order)
  vote = chamber.journal.votes[position]
  if not kinds.has(vote.question.motion.name) { fail refusal(:no_vote_to_reopen, order) }
  if motion.within_days is some(limit) and vote.days_old(chamber.today()) > limit.value {
    fail refusal(:too_old(vote.question.number, vote.date), limit.order)
  }

  check_floor(chamber, vote, order)
}

// A resolution returns to a clear floor, and an amendment to its subject as the vote left that.
fn check_floor(chamber: Chamber, vote: PastVote, order: Str) {
  some(subject) = vote.question.subject else {
    if chamber.pending() is some(pending) { fail refusal(:business_pending(pending), order) }
    return
  }

  pending = chamber.pending() else fail refusal(:not_pending(subject.number), order)
  if pending.number != subject.number { fail refusal(:not_pending(subject.number), order) }
  if words.join(pending.words) != vote.wording_left() {
    fail refusal(:amended_since(subject.number), order)
  }
}

// The motion that's pending or waiting, if any, to reconsider an amendment to the numbered one.
pub fn find_pending(chamber: Chamber, subject: Size) -> read Question? {
  (try chamber.floor.first_where(
    item => would_reopen_amendment(chamber, item.root(), subject)
  )).root()
}

fn would_reopen_amendment(chamber: Chamber, question: Question, subject: Size) -> Bool {
  question.motion.effect.value is :reconsider(_)
    and words.number_in(question.words) is some(number)
    and chamber.journal.find(number) is some(position)
    and chamber.journal.votes[position].question.subject?.number == subject
}

// Whether there's any number that this motion to reconsider could name.
pub fn has_a_vote_to_reopen(chamber: Chamber, motion: Motion) -> Bool {
  pending = chamber.pending()
  wording = pending.map(question => words.join(question.words))
  for vote in reverse chamber.journal.votes {
    // These only save time, since `check` would go over the pending question's words for each vote.
    if vote.question.subject?.number != pending?.number { continue }
    if vote.wording_left() != wording { continue }

    check(chamber, motion, vote.question.number) catch _ { continue }
    return true
  }

  false
}
