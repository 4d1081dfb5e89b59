// What a `not renewable` motion mustn't repeat.
part of promises

// If this kind of motion is `not renewable`, no vote bars the question that's now pending.
pub spec fn pending_repeats_no_vote(was: Chamber, now: Chamber, motion: Motion) -> Bool {
  if motion.not_renewable_days is none { return true }
  item = now.floor.last() else return false
  repeats_nothing(was, motion, repeats.likenesses(item.top(), item.words_amended_by(item.top())))
}

pub spec fn repeats_nothing(was: Chamber, motion: Motion, likenesses: [Likeness]) -> Bool {
  every vote in was.journal.votes {
    not (is_binding(vote, was, motion) and journal.bars_any(vote, likenesses))
  }
}

// The vote stands, and was taken within the days for which this motion isn't renewable.
pub spec fn is_binding(vote: PastVote, was: Chamber, motion: Motion) -> Bool {
  motion.not_renewable_days is some(limit)
    and not vote.is_annulled
    and days_since(vote, was) < limit.value
}

spec fn days_since(vote: PastVote, now: Chamber) -> Int {
  today = now.date else return 0
  Int(today.day_number()) - vote.date.day_number()
}

// The question was business of its own, of the same kind and in the very same words.
pub spec fn is_word_for_word(question: Question, proposal: Proposal) -> Bool {
  question.subject is none
    and question.motion == proposal.motion
    and question.words == proposal.words
}

pub spec fn repeats_nothing_undecided(was: Chamber, question: Question) -> Bool {
  question.motion.not_renewable_days is none
    or question.motion.effect.value is not :resolve
    or has_no_twin(was, question.motion, question.words, question.number)
}

// No other resolution that's pending, waiting or set aside has these words.
pub spec fn has_no_twin(was: Chamber, motion: Motion, wording: [Word], own_number: Size?) -> Bool {
  (every item in was.floor { not is_twin(item.questions[0], motion, wording, own_number) })
    and every shelved in was.shelf {
      not is_twin(shelved.business.questions[0], motion, wording, own_number)
    }
}

// The other is a second resolution, which is recognized as the same or is so word for word.
spec fn is_twin(other: Question, motion: Motion, wording: [Word], own_number: Size?) -> Bool {
  is_copy = other.motion == motion and other.words == wording
  other.number != own_number
    and other.motion.effect.value is :resolve
    and (is_copy
      or repeats.of_resolution(other.motion, other.words) == repeats.of_resolution(motion, wording))
}
