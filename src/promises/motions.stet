// What it takes for a motion to be admitted, and what that changes.
part of promises

// The motion had precedence, no closure barred it, and it's now the pending question, in the words
// that were moved. If it's an amendment, it strikes just the words that its mover named, in the
// question it applies to.
pub spec fn is_rightly_admitted(was: Chamber, now: Chamber, proposal: Proposal) -> Bool {
  item = now.floor.last() else return false
  question = item.questions.last() else return false
  admission.is_as_moved(question, proposal, was)
    and now.motions_admitted == question.number
    and precedence.has_precedence(question.motion, question.subject, was.floor)
    and precedence.respects_closure(question.motion, question.subject, was.floor)
}

// The motion had the quorum and the seconder that the orders ask of it.
pub spec fn is_supported(was: Chamber, standing: StandingOrders, proposal: Proposal) -> Bool {
  is_seconded =
    proposal.seconder is some(member) and member != proposal.mover and was.present.has(member)
  was.present.has(proposal.mover)
    and (has_quorum(was, standing) or proposal.motion.needs_no_quorum is not none)
    and (is_seconded or proposal.motion.needs_seconder is none)
}

// The new question is on top of its subject's business, or is business of its own. Nothing else
// that's pending or set aside has changed.
pub spec fn only_adds_question(was: Chamber, now: Chamber) -> Bool {
  item = now.floor.last() else return false
  question = item.questions.last() else return false
  if now.shelf != was.shelf { return false }
  if question.subject is none {
    return item.questions.size == 1 and now.floor == was.floor + [item]
  }

  before = was.floor.last() else return false
  replaces_current(was, now) and lacks_only_top(item, before)
}
