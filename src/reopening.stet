// Rules on whether a motion to reconsider can reopen the vote that it names.
import ./chamber { Chamber }
import ./orders { Motion }
import ./rulings { refusal }

// Fails with a Refusal if this motion to reconsider can't reopen the vote on the numbered motion.
pub fn check(house: Chamber, motion: Motion, named: Int?) {
  :reconsider(kinds) = motion.effect.value else panic("it isn't a motion to reconsider")
  order = motion.effect.order
  number = named else fail refusal(:no_vote_to_reopen, order)
  if house.journal.reconsidered.has(number) { fail refusal(:already_reconsidered(number), order) }
  position = house.journal.find(number) else fail refusal(:no_vote_to_reopen, order)
  vote = house.journal.votes[position]
  if not kinds.has(vote.question.motion.name) { fail refusal(:no_vote_to_reopen, order) }
  if motion.within_days is some(limit) and vote.days_old(house.today()) > limit.value {
    fail refusal(:too_old(vote.question.number, vote.date), limit.order)
  }

  if house.pending() is some(pending) { fail refusal(:business_pending(pending), order) }
}

// Whether there's any number that this motion to reconsider could name.
pub fn has_a_vote_to_reopen(house: Chamber, motion: Motion) -> Bool {
  for vote in reverse house.journal.votes {
    // A refusal would copy the pending question, so don't ask about a vote that it rules out.
    if house.pending() is not none { continue }
    check(house, motion, vote.question.number) catch _ { continue }
    return true
  }

  false
}
