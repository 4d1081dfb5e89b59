// Who may correct a motion, and what that changes.
part of promises

// A motion has been corrected by its own mover, and no other business has changed. The minutes are
// given the correction, and the motion as it now stands.
pub spec fn is_rightly_corrected(
  was: Chamber,
  now: Chamber,
  standing: StandingOrders,
  correction: Correction,
  entries: [Entry],
) -> Bool {
  [:corrected(minuted, read_out)] = entries else return false
  minuted == correction
    and now.shelf == was.shelf
    and now.floor.size == was.floor.size
    and any at, item in was.floor {
      may_correct(was, standing, correction.member, item.questions[0])
        and is_as_corrected(item, now.floor[at], correction)
        and read_out == now.floor[at].questions[0]
        and every other in 0..was.floor.size { other == at or now.floor[other] == was.floor[other] }
    }
}

// The member is present and moved this motion, which has the clause and the quorum that it needs.
spec fn may_correct(
  was: Chamber,
  standing: StandingOrders,
  member: Str,
  question: Question,
) -> Bool {
  was.present.has(member)
    and member == question.mover
    and question.motion.mover_may_correct is not none
    and (has_quorum(was, standing) or question.motion.needs_no_quorum is not none)
}

// The new words are at just the place that the member named, in the motion that she named.
pub spec fn is_as_corrected(before: Business, after: Business, correction: Correction) -> Bool {
  question = before.questions[0]
  question.number == correction.number and any span: Span {
    correction.place.names(span, question.motion.frame, question.words)
      and business.is_corrected(before.questions, after.questions, span, correction.words)
  }
}

// If this motion were carried, it would give the numbered one back some earlier words.
pub spec fn would_restore(was: Chamber, question: Question, number: Size) -> Bool {
  question.motion.effect.value is :reconsider(_)
    and question.words is [word]
    and word.text.to_int() is some(named)
    and was.journal.find(named) is some(at)
    and was.journal.votes.get(at) is some(vote)
    and vote.question.subject?.number == number
}
