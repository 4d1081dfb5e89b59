// Rules on whether a motion is in order. The grounds for refusing one are tried in the sequence
// that they're written in here, and the first that holds is the one that's minuted.
import ./amending
import ./amendment { Place }
import ./business { Business, Question, Subject }
import ./chamber { Chamber }
import ./orders { Motion, StandingOrders }
import ./precedence
import ./record { Proposal }
import ./reopening
import ./repeats
import ./rulings { Authority, Refusal, refusal }
import ./shelf
import ./words

// The question is what its mover proposed, under the next number.
pub spec fn is_as_moved(question: Question, proposal: Proposal, chamber: Chamber) -> Bool {
  question.number == chamber.motions_admitted + 1
    and question.motion == proposal.motion
    and question.mover == proposal.mover
    and question.seconder == proposal.seconder
    and question.words == proposal.words
    and question.debate_closed_by is none
    and is_placed_as_moved(question, proposal, chamber.floor)
}

spec fn is_placed_as_moved(question: Question, proposal: Proposal, floor: [Business]) -> Bool {
  some(subject) = question.subject else return question.change is none and proposal.place is none
  item = floor.last() else return false
  if not precedence.is_latest_subject(proposal.motion, subject, item.questions) { return false }
  some(place) = proposal.place else return question.change is none
  question.change is some(change)
    and change.place == place
    and place.names(
      change.span,
      item.questions[subject.position].motion.frame,
      item.questions[subject.position].words,
    )
}

// Returns the question that the proposal puts before the chamber, or fails with a Refusal.
pub fn admit(chamber: Chamber, standing: StandingOrders, proposal: Proposal) -> Question {
  require (proposal.place is not none) == (proposal.motion.effect.value is :amend)
  claim if succeeds { is_as_moved(result, proposal, chamber) }
  claim if succeeds {
    precedence.has_precedence(result.motion, result.subject, chamber.floor)
  }

  claim if succeeds {
    precedence.respects_closure(result.motion, result.subject, chamber.floor)
  }

  claim if succeeds {
    match chamber.floor.last() {
      some(item) if result.subject is not none =>
        business.can_stand(result, item.questions, item.questions.size)
      else => business.can_stand(result, [], 0)
    }
  }

  motion = proposal.motion
  subject = check_kind(chamber, standing, motion)
  question = Question {
    number: chamber.motions_admitted + 1,
    motion,
    mover: proposal.mover,
    seconder: proposal.seconder,
    words: proposal.words,
    subject,
  }

  if proposal.place is some(place) { return admit_amendment(chamber, question, place) }
  check_words(chamber, question, motion.effect.order)
  repeats.check_resolution(chamber, motion, question.words)
  if motion.effect.value is :reconsider(_) {
    reopening.check(chamber, motion, words.number_in(question.words))
  }

  check_seconder(question)
  question
}

// Returns the amendment with the change that it would make at this place, or fails with a Refusal.
fn admit_amendment(chamber: Chamber, take amendment: Question, place: Place) -> Question {
  subject =
    amendment.subject else panic("the orders' reader gives every amendment something to apply to")
  item = chamber.floor[chamber.floor.size - 1]
  order = amendment.motion.effect.order
  amendment.change = amending.find_change(item, subject, amendment.motion, place)
  amended = amending.amended_to_the_end(item, amendment)
  check_words(chamber, amended[amended.size - 1], order)
  repeats.check_amendment(chamber, item, amendment)
  check_seconder(amendment)

  // By the rules in NOTES.md, this ground is only given if there's no other, even the seconder.
  amending.check_no_substitute_is_emptied(amended, order)
  amendment
}

// Whether a motion of this kind could be admitted, with the right words and a seconder.
pub fn can_be_moved(chamber: Chamber, standing: StandingOrders, motion: Motion) -> Bool {
  _ = check_kind(chamber, standing, motion) catch _ { return false }
  if motion.effect.value is :reconsider(_) {
    return reopening.has_a_vote_to_reopen(chamber, motion)
  }

  // With no blank, there are no other words to move it in.
  if not motion.takes_words() {
    repeats.check_resolution(chamber, motion, []) catch _ { return false }
  }

  true
}

// Checks that this kind of motion is in order now, whatever its words. Returns the question that it
// applies to.
fn check_kind(chamber: Chamber, standing: StandingOrders, motion: Motion) -> Subject? {
  claim if succeeds { precedence.has_precedence(motion, result, chamber.floor) }
  claim if succeeds { precedence.respects_closure(motion, result, chamber.floor) }
  claim if succeeds and result is some(subject) {
    chamber.floor.last() is some(item)
      and precedence.is_latest_subject(motion, subject, item.questions)
  }

  rulings.check_quorum(chamber, standing, motion)
  subject = precedence.find_subject(chamber.floor, motion)
  precedence.check_rank(chamber.floor, subject, motion)
  precedence.check_closure(chamber.floor, subject, motion)
  if subject is some(target) and motion.effect.value is :amend {
    amending.check_amendable(chamber.floor[chamber.floor.size - 1], target, motion)
  }

  if motion.effect.value is :take_up(set_aside_by) {
    order = motion.effect.order

    // With the floor clear, nothing else can bring the business back while this is pending.
    if chamber.pending() is some(pending) { fail refusal(:business_pending(pending), order) }
    if not chamber.shelf.any(each => set_aside_by.has(each.by.motion.name)) {
      fail refusal(:not_set_aside(set_aside_by), order)
    }
  }

  subject
}

// Checks that a motion could take effect with these words, whether they were moved or amended so.
fn check_words(chamber: Chamber, question: Question, order: Str) {
  if question.motion.takes_words() and words.says_nothing(question.words) {
    is_new = question.number > chamber.motions_admitted
    fail refusal(if is_new { :has_no_words } else { :leaves_no_words(question.number) }, order)
  }

  effect = question.motion.effect
  if effect.value is :set_aside(:date) {
    if not (shelf.date_in(question.words) is some(date) and date.is_after(chamber.today())) {
      fail Refusal { reason: :no_later_date, authority: [order, effect.order] }
    }
  }

  if effect.value is :take_up(set_aside_by) {
    if shelf.find(chamber.shelf, question.words, set_aside_by) is none {
      fail refusal(:not_set_aside(set_aside_by), order)
    }
  }
}

// This comes late, so that the chair seldom calls for a seconder to a motion that's no good.
fn check_seconder(question: Question) {
  some(order) = question.motion.needs_seconder else return
  seconder = question.seconder else fail refusal(:no_seconder, order)
  if seconder == question.mover { fail refusal(:seconded_by_mover, order) }
}

// The orders under which a motion of this kind is admitted.
pub fn authority_for(motion: Motion) -> Authority {
  var cited: Authority = [motion.effect.order, motion.rank.order]
  if motion.applies_to is some(names) { cited.push(names.order) }
  cited
}
