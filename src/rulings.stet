// The reasons that the chair can give for a refusal, and the rulings on quorum, speeches and votes.
// Motions are ruled on in admission.stet, and corrections in corrections.stet. No ruling can change
// the state of the sitting.
import time { Date }
import ./amendment { Unplaced }
import ./business { Question }
import ./chamber { Chamber }
import ./orders { Motion, OrderNumber, StandingOrders }
import ./voting { Headcount, Tally }

// A Size here is a motion's number, unless it's labeled.
pub type Reason =
  | no_quorum(present: Size, needed: Size)
  | outranked(Question)
  | nothing_to_apply_to(pending: Question?)
  | already_being_amended(Size)
  | too_deep(max_degree: Size)
  | unplaced(Size, Unplaced)
  | changes_nothing(Size)
  | has_no_words
  | leaves_no_words(Size)
  | no_later_date
  | business_pending(Question)
  | not_set_aside(by: List<Text>)
  | repeats(Size, was_carried: Bool, on: Date)
  | repeats_undecided(Size)
  | already_reconsidered(Int)
  | no_vote_to_reopen
  | too_old(Size, on: Date)
  | not_pending(Size)
  | amended_since(Size)
  | not_correctable(Size)
  | not_its_mover(Size)
  | no_seconder
  | seconded_by_mover
  | not_debatable(Size)
  | debate_closed(Size)
  | needs_casting_vote
  | no_casting_vote

pub type Authority = List<OrderNumber> where it.size > 0
pub data Refusal { reason: Reason, authority: Authority }

pub fn refusal(take reason: Reason, order: Str) -> Refusal {
  Refusal { reason, authority: [order] }
}

pub fn check_quorum(chamber: Chamber, standing: StandingOrders, motion: Motion) {
  some(quorum) = standing.quorum else return
  if not chamber.has_quorum(standing) and motion.needs_no_quorum is none {
    fail refusal(:no_quorum(chamber.present.count(), quorum.value), quorum.order)
  }
}

pub fn check_debate(chamber: Chamber, standing: StandingOrders, question: Question) {
  check_quorum(chamber, standing, question.motion)
  if question.motion.bars_debate is some(order) {
    fail refusal(:not_debatable(question.number), order)
  }

  if question.debate_closed_by is some(order) {
    fail refusal(:debate_closed(question.number), order)
  }
}

// The chair only decides an even vote, where the orders say so and a simple majority would do.
pub spec fn is_rightly_decided(
  motion: Motion,
  tally: Tally,
  headcount: Headcount,
  carried: Bool,
) -> Bool {
  rule = motion.threshold.value
  is_for_chair = motion.has_casting_vote?.value == true
    and tally.ayes == tally.noes
    and tally.ayes > 0
    and rule.bound is :more_than
    and rule.base is :votes
    and rule.share.denominator == 2 * rule.share.numerator
  match tally.casting {
    some(side) => is_for_chair and carried == (side is :aye)
    none => not is_for_chair and carried == voting.meets(rule, tally, headcount)
  }
}

// Says whether the tally carries the motion, or fails with a Refusal if it can't decide it.
pub fn is_carried(motion: Motion, tally: Tally, headcount: Headcount) -> Bool {
  claim if succeeds { is_rightly_decided(motion, tally, headcount, result) }
  claim if fails {
    not is_rightly_decided(motion, tally, headcount, true)
      and not is_rightly_decided(motion, tally, headcount, false)
  }

  threshold = motion.threshold
  if motion.has_casting_vote is some(rule) and threshold.value.is_simple_majority() {
    if rule.value and tally.is_tied() {
      side = tally.casting else fail refusal(:needs_casting_vote, rule.order)
      return side is :aye
    }

    if tally.casting is not none { fail refusal(:no_casting_vote, rule.order) }
  }

  if tally.casting is not none { fail refusal(:no_casting_vote, threshold.order) }
  threshold.value.is_met(tally, headcount)
}
