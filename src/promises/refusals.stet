// Which order a refusal has to cite.
part of promises

// A refusal cites the order that lays down the rule it rests on, and no other.
pub spec fn is_rightly_cited(
  was: Chamber,
  standing: StandingOrders,
  event: Event,
  refusal: Refusal,
) -> Bool {
  if refusal.reason is :no_quorum(_, _) {
    return not has_quorum(was, standing) and cites(refusal, standing.quorum?.order)
  }

  if event is :moves(proposal) { return cites_rule_for_motion(was, proposal.motion, refusal) }
  if event is :corrects(correction) {
    return any item in was.floor {
      any question in item.questions {
        question.number == correction.number and cites_rule_for_correction(question.motion, refusal)
      }
    }
  }

  item = was.floor.last() else return false
  question = item.questions.last() else return false
  motion = question.motion
  match (event, refusal.reason) {
    (:speaks(_), :not_debatable(_)) => cites(refusal, motion.bars_debate)
    (:speaks(_), :debate_closed(_)) => cites(refusal, question.debate_closed_by)
    (:votes(_), :needs_casting_vote) => cites(refusal, motion.has_casting_vote?.order)
    (:votes(_), :no_casting_vote) => match motion.has_casting_vote {
      some(rule) if motion.threshold.value.is_simple_majority() => cites(refusal, rule.order)
      else => cites(refusal, motion.threshold.order)
    }
    else => false
  }
}

spec fn cites_rule_for_motion(was: Chamber, motion: Motion, refusal: Refusal) -> Bool {
  match refusal.reason {
    :outranked(pending) => refusal.authority == [motion.rank.order, pending.motion.rank.order]
      and pending.motion.rank.value >= motion.rank.value
      and any item in was.floor { item.questions.has(pending) }
    :nothing_to_apply_to(_) => cites(refusal, motion.applies_to?.order)
    :too_deep(_) => cites(refusal, motion.max_degree?.order)
    :debate_closed(_) => cites(refusal, motion.barred_by_closure)
    :repeats(_, _, _) | :repeats_undecided(_) => cites(refusal, motion.not_renewable_days?.order)
    :too_old(_, _) => cites(refusal, motion.within_days?.order)
    :no_seconder | :seconded_by_mover => cites(refusal, motion.needs_seconder)

    // The second is the postponement's own order, which differs if this is an amendment to it.
    :no_later_date => refusal.authority is [first, _] and first == motion.effect.order

    // These follow from what the motion would do.
    :already_being_amended(_)
      | :unplaced(_, _)
      | :changes_nothing(_)
      | :has_no_words
      | :leaves_no_words(_)
      | :business_pending(_)
      | :already_reconsidered(_)
      | :no_vote_to_reopen
      | :not_pending(_)
      | :amended_since(_)
      | :not_set_aside(_) => cites(refusal, motion.effect.order)
    :no_quorum(_, _)
      | :not_correctable(_)
      | :not_its_mover(_)
      | :not_debatable(_)
      | :needs_casting_vote
      | :no_casting_vote => false
  }
}

spec fn cites_rule_for_correction(motion: Motion, refusal: Refusal) -> Bool {
  match refusal.reason {
    :not_correctable(_) => motion.mover_may_correct is none and cites(refusal, motion.effect.order)
    :not_its_mover(_)
      | :unplaced(_, _)
      | :changes_nothing(_)
      | :leaves_no_words(_)
      | :business_pending(_)
      | :already_being_amended(_) => cites(refusal, motion.mover_may_correct)
    :repeats(_, _, _) | :repeats_undecided(_) => cites(refusal, motion.not_renewable_days?.order)
    else => false
  }
}

spec fn cites(refusal: Refusal, order: OrderNumber?) -> Bool {
  refusal.authority is [cited] and cited == order
}
