// Rules on whether a motion, a speech or a vote is in order. Nothing here can change the state of
// the sitting.
import time { Date }
import ./amending
import ./amendment { Place, Unplaced }
import ./business { Business, Change, Question, Subject }
import ./chamber { Chamber }
import ./journal
import ./orders { Motion, OrderNumber, StandingOrders }
import ./precedence
import ./promises
import ./record { Proposal }
import ./reopening
import ./repeats
import ./shelf
import ./voting { Headcount, Tally }
import ./words { Word }

// A Size here is a motion's number, unless it's labeled.
pub type Reason =
  | no_quorum(present: Size, needed: Size)
  | outranked(Question)
  | nothing_to_apply_to(pending: Question?)
  | already_being_amended(Size)
  | too_deep(max_degree: Size)
  | unplaced(Size, Unplaced)
  | changes_nothing(Size)
  | has_no_words
  | leaves_no_words(Size)
  | no_later_date
  | business_pending(Question)
  | not_set_aside(by: List<Text>)
  | repeats(Size, was_carried: Bool, on: Date)
  | repeats_undecided(Size)
  | already_reconsidered(Int)
  | no_vote_to_reopen
  | too_old(Size, on: Date)
  | not_pending(Size)
  | amended_since(Size)
  | not_correctable(Size)
  | not_its_mover(Size)
  | no_seconder
  | seconded_by_mover
  | not_debatable(Size)
  | debate_closed(Size)
  | needs_casting_vote
  | no_casting_vote

pub type Authority = List<OrderNumber> where it.size > 0
pub data Refusal { reason: Reason, authority: Authority }

pub fn refusal(take reason: Reason, order: Str) -> Refusal {
  Refusal { reason, authority: [order] }
}

// The orders under which a motion of this kind is admitted.
pub fn authority_for(motion: Motion) -> Authority {
  var cited: Authority = [motion.effect.order, motion.rank.order]
  if motion.applies_to is some(names) { cited.push(names.order) }
  cited
}

// The question is what its mover proposed, under the next number.
pub spec fn is_as_moved(question: Question, proposal: Proposal, chamber: Chamber) -> Bool {
  question.number == chamber.motions_admitted + 1
    and question.motion == proposal.motion
    and question.mover == proposal.mover
    and question.seconder == proposal.seconder
    and question.words == proposal.words
    and question.debate_closed_by is none
    and is_placed_as_moved(question, proposal, chamber.floor)
}

spec fn is_placed_as_moved(question: Question, proposal: Proposal, floor: [Business]) -> Bool {
  some(subject) = question.subject else return question.change is none and proposal.place is none
  item = floor.last() else return false
  if not precedence.is_latest_subject(proposal.motion, subject, item.questions) { return false }
  some(place) = proposal.place else return question.change is none
  question.change is some(change)
    and change.place == place
    and place.names(
      change.span,
      item.questions[subject.position].motion.frame,
      item.questions[subject.position].words,
    )
}

// Returns the question that the proposal puts before the chamber, or fails with a Refusal.
pub fn admit(chamber: Chamber, standing: StandingOrders, proposal: Proposal) -> Question {
  require (proposal.place is not none) == (proposal.motion.effect.value is :amend)
  claim if succeeds { is_as_moved(result, proposal, chamber) }
  claim if succeeds {
    precedence.has_precedence(result.motion, result.subject, chamber.floor)
  }

  claim if succeeds {
    precedence.respects_closure(result.motion, result.subject, chamber.floor)
  }

  claim if succeeds {
    match chamber.floor.last() {
      some(item) if result.subject is not none =>
        business.can_stand(result, item.questions, item.questions.size)
      else => business.can_stand(result, [], 0)
    }
  }

  motion = proposal.motion
  subject = check_opening(chamber, standing, motion)
  var question = Question {
    number: chamber.motions_admitted + 1,
    motion,
    mover: proposal.mover,
    seconder: proposal.seconder,
    words: proposal.words,
    subject,
  }

  var amended = List<Question>()
  if proposal.place is some(place) {
    target = subject else panic("the orders' reader gives every amendment something to apply to")
    item = chamber.floor[chamber.floor.size - 1]
    question.change = amending.find_change(item, target, motion, place)
    amended = amending.amended_to_the_end(item, question)
  }

  check_words(chamber, amended.last() else question, motion.effect.order)
  if question.change is none {
    repeats.check_resolution(chamber, motion, question.words)
  } else {
    repeats.check_amendment(chamber, chamber.floor[chamber.floor.size - 1], question)
  }

  if motion.effect.value is :reconsider(_) {
    reopening.check(chamber, motion, words.number_in(question.words))
  }

  // This comes late, so that the chair seldom calls for a seconder to a motion that's no good.
  check_seconder(proposal)
  amending.check_no_substitute_is_emptied(amended, motion.effect.order)
  question
}

// Makes the checks that don't depend on a motion's words, and returns the question it applies to.
pub fn check_opening(chamber: Chamber, standing: StandingOrders, motion: Motion) -> Subject? {
  claim if succeeds { precedence.has_precedence(motion, result, chamber.floor) }
  claim if succeeds { precedence.respects_closure(motion, result, chamber.floor) }
  claim if succeeds and result is some(subject) {
    chamber.floor.last() is some(item)
      and precedence.is_latest_subject(motion, subject, item.questions)
  }

  check_quorum(chamber, standing, motion)
  subject = precedence.find_subject(chamber.floor, motion)
  precedence.check_rank(chamber.floor, subject, motion)
  precedence.check_closure(chamber.floor, subject, motion)
  if subject is some(target) and motion.effect.value is :amend {
    amending.check_amendable(chamber.floor[chamber.floor.size - 1], target, motion)
  }

  if motion.effect.value is :take_up(set_aside_by) {
    order = motion.effect.order

    // With the floor clear, nothing else can bring the business back while this is pending.
    if chamber.pending() is some(pending) { fail refusal(:business_pending(pending), order) }
    if not chamber.shelf.any(each => set_aside_by.has(each.by.motion.name)) {
      fail refusal(:not_set_aside(set_aside_by), order)
    }
  }

  subject
}

// Whether a motion of this kind could be admitted, with the right words and a seconder.
pub fn can_be_moved(chamber: Chamber, standing: StandingOrders, motion: Motion) -> Bool {
  _ = check_opening(chamber, standing, motion) catch _ { return false }
  if motion.effect.value is :reconsider(_) {
    return reopening.has_a_vote_to_reopen(chamber, motion)
  }

  // With no blank, there are no other words to move it in.
  if not motion.takes_words() {
    repeats.check_resolution(chamber, motion, []) catch _ { return false }
  }

  true
}

pub fn check_quorum(chamber: Chamber, standing: StandingOrders, motion: Motion) {
  some(quorum) = standing.quorum else return
  if not chamber.has_quorum(standing) and motion.needs_no_quorum is none {
    fail refusal(:no_quorum(chamber.present.count(), quorum.value), quorum.order)
  }
}

pub fn check_debate(chamber: Chamber, standing: StandingOrders, question: Question) {
  check_quorum(chamber, standing, question.motion)
  if question.motion.bars_debate is some(order) {
    fail refusal(:not_debatable(question.number), order)
  }

  if question.debate_closed_by is some(order) {
    fail refusal(:debate_closed(question.number), order)
  }
}

fn check_seconder(proposal: Proposal) {
  some(order) = proposal.motion.needs_seconder else return
  seconder = proposal.seconder else fail refusal(:no_seconder, order)
  if seconder == proposal.mover { fail refusal(:seconded_by_mover, order) }
}

// Checks that a motion could take effect with these words, whether they were moved or amended so.
fn check_words(chamber: Chamber, question: Question, order: Str) {
  if question.motion.takes_words() and words.says_nothing(question.words) {
    is_new = question.number > chamber.motions_admitted
    fail refusal(if is_new { :has_no_words } else { :leaves_no_words(question.number) }, order)
  }

  effect = question.motion.effect
  if effect.value is :set_aside(:date) {
    if not (shelf.date_in(question.words) is some(date) and date.is_after(chamber.today())) {
      fail Refusal { reason: :no_later_date, authority: [order, effect.order] }
    }
  }

  if effect.value is :take_up(set_aside_by) {
    if shelf.find(chamber.shelf, question.words, set_aside_by) is none {
      fail refusal(:not_set_aside(set_aside_by), order)
    }
  }
}

// The chair only decides an even vote, where the orders say so and a simple majority would do.
pub spec fn is_rightly_decided(
  motion: Motion,
  tally: Tally,
  headcount: Headcount,
  carried: Bool,
) -> Bool {
  rule = motion.threshold.value
  is_for_chair = motion.has_casting_vote?.value == true
    and tally.ayes == tally.noes
    and tally.ayes > 0
    and rule.bound is :more_than
    and rule.base is :votes
    and rule.share.denominator == 2 * rule.share.numerator
  match tally.casting {
    some(side) => is_for_chair and carried == (side is :aye)
    none => not is_for_chair and carried == voting.meets(rule, tally, headcount)
  }
}

// Says whether the tally carries the motion, or fails with a Refusal if it can't decide it.
pub fn is_carried(motion: Motion, tally: Tally, headcount: Headcount) -> Bool {
  claim if succeeds { is_rightly_decided(motion, tally, headcount, result) }
  claim if fails {
    not is_rightly_decided(motion, tally, headcount, true)
      and not is_rightly_decided(motion, tally, headcount, false)
  }

  threshold = motion.threshold
  if motion.has_casting_vote is some(rule) and threshold.value.is_simple_majority() {
    if rule.value and tally.is_tied() {
      side = tally.casting else fail refusal(:needs_casting_vote, rule.order)
      return side is :aye
    }

    if tally.casting is not none { fail refusal(:no_casting_vote, rule.order) }
  }

  if tally.casting is not none { fail refusal(:no_casting_vote, threshold.order) }
  threshold.value.is_met(tally, headcount)
}
