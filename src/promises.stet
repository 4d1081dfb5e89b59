// The terms in which `Chamber.apply` states the rules. `was` is the chamber before an event, and
// `now` is the chamber after it.
import time { Date }
import ./admission
import ./amendment { Span }
import ./business { Business, Question }
import ./chamber { Chamber, Decision, Entry }
import ./journal { PastVote }
import ./orders { Motion, OrderNumber, StandingOrders, Until }
import ./precedence
import ./record { Correction, Event, Proposal, Vote }
import ./repeats { Likeness }
import ./respacing
import ./rulings { Refusal }
import ./shelf { Shelved }
import ./voting { Headcount, Tally }
import ./words { Word }

// The motion had precedence, no closure barred it, and it's now the pending question, in the words
// that were moved. If it's an amendment, it strikes just the words that its mover named, in the
// question it applies to.
pub spec fn is_rightly_admitted(was: Chamber, now: Chamber, proposal: Proposal) -> Bool {
  item = now.floor.last() else return false
  question = item.questions.last() else return false
  admission.is_as_moved(question, proposal, was)
    and now.motions_admitted == question.number
    and precedence.has_precedence(question.motion, question.subject, was.floor)
    and precedence.respects_closure(question.motion, question.subject, was.floor)
}

// The motion had the quorum and the seconder that the orders ask of it.
pub spec fn is_supported(was: Chamber, standing: StandingOrders, proposal: Proposal) -> Bool {
  is_seconded =
    proposal.seconder is some(member) and member != proposal.mover and was.present.has(member)
  was.present.has(proposal.mover)
    and (has_quorum(was, standing) or proposal.motion.needs_no_quorum is not none)
    and (is_seconded or proposal.motion.needs_seconder is none)
}

// The member is present, and the pending question is open to debate.
pub spec fn may_speak(was: Chamber, standing: StandingOrders, member: Str) -> Bool {
  item = was.floor.last() else return false
  question = item.questions.last() else return false
  was.is_sitting
    and was.present.has(member)
    and (has_quorum(was, standing) or question.motion.needs_no_quorum is not none)
    and question.motion.bars_debate is none
    and question.debate_closed_by is none
}

// The member is present and moved this motion, which has the clause and the quorum that it needs.
spec fn may_correct(
  was: Chamber,
  standing: StandingOrders,
  member: Str,
  question: Question,
) -> Bool {
  was.present.has(member)
    and member == question.mover
    and question.motion.mover_may_correct is not none
    and (has_quorum(was, standing) or question.motion.needs_no_quorum is not none)
}

// The new words are at just the place that the member named, in the motion that she named.
pub spec fn is_as_corrected(before: Business, after: Business, correction: Correction) -> Bool {
  question = before.questions[0]
  question.number == correction.number and any span: Span {
    correction.place.names(span, question.motion.frame, question.words)
      and business.is_corrected(before.questions, after.questions, span, correction.words)
  }
}

// A motion has been corrected by its own mover, and no other business has changed. The minutes are
// given the correction, and the motion as it now stands.
pub spec fn is_rightly_corrected(
  was: Chamber,
  now: Chamber,
  standing: StandingOrders,
  correction: Correction,
  entries: [Entry],
) -> Bool {
  [:corrected(minuted, read_out)] = entries else return false
  minuted == correction
    and now.shelf == was.shelf
    and now.floor.size == was.floor.size
    and any at, item in was.floor {
      may_correct(was, standing, correction.member, item.questions[0])
        and is_as_corrected(item, now.floor[at], correction)
        and read_out == now.floor[at].questions[0]
        and every other in 0..was.floor.size { other == at or now.floor[other] == was.floor[other] }
    }
}

// The new question is on top of its subject's business, or is business of its own. Nothing else
// that's pending or set aside has changed.
pub spec fn only_adds_question(was: Chamber, now: Chamber) -> Bool {
  item = now.floor.last() else return false
  question = item.questions.last() else return false
  if now.shelf != was.shelf { return false }
  if question.subject is none {
    return item.questions.size == 1 and now.floor == was.floor + [item]
  }

  before = was.floor.last() else return false
  replaces_current(was, now) and lacks_only_top(item, before)
}

// The vote was on the pending question just as it stood, among those present, and its own threshold
// decided it.
pub spec fn is_rightly_put(
  was: Chamber,
  standing: StandingOrders,
  vote: Vote,
  put: Decision,
) -> Bool {
  item = was.floor.last() else return false
  headcount = Headcount { present: was.present.count(), seats: standing.seats }
  tally = vote.tally else Tally { ayes: was.present.count(), noes: 0 }
  item.questions.last() == put.question
    and (vote.on is none or vote.on == put.question.number)
    and put.tally == vote.tally
    and put.headcount == headcount
    and tally.ayes + tally.noes + tally.abstentions <= headcount.present
    and (has_quorum(was, standing) or put.question.motion.needs_no_quorum is not none)
    and rulings.is_rightly_decided(put.question.motion, tally, headcount, put.is_carried)
}

// Those present are just those whom the record has brought in, and hasn't sent away.
pub spec fn keeps_roll(was: Chamber, now: Chamber, event: Event) -> Bool {
  before = was.present.count()
  match event {
    :opens(_, members) => now.is_sitting
      and now.present.count() == members.size
      and every member: Text { now.present.has(member) == members.has(member) }
    :closes => not now.is_sitting and now.present.count() == 0
    :arrives(member) => now.is_sitting and now.present.count() == before + 1 and every other: Text {
      now.present.has(other) == (other == member or was.present.has(other))
    }
    :leaves(member) => now.is_sitting and now.present.count() == before - 1 and every other: Text {
      now.present.has(other) == (other != member and was.present.has(other))
    }
    :moves(_) | :corrects(_) | :speaks(_) => now.is_sitting and identical(now.present, was.present)
    :votes(_) => if now.is_sitting {
      identical(now.present, was.present)
    } else {
      now.present.count() == 0
    }
  }
}

// The business that the current item interrupted is as it was.
pub spec fn keeps_interrupted(was: Chamber, now: Chamber) -> Bool {
  was.floor.size <= now.floor.size + 1
    and every at in 0..was.floor.size - 1 { now.floor[at] == was.floor[at] }
}

// Only the business that's being dealt with may differ.
spec fn replaces_current(was: Chamber, now: Chamber) -> Bool {
  now.floor.size == was.floor.size and keeps_interrupted(was, now) and now.shelf == was.shelf
}

// `now` is `was` without its top question, and with not a word changed.
pub spec fn lacks_only_top(was: Business, now: Business) -> Bool {
  now.questions == was.questions[..was.questions.size - 1]
}

pub spec fn is_amended(was: Chamber, now: Chamber) -> Bool {
  before = was.floor.last() else return false
  after = now.floor.last() else return false
  now.floor.size == was.floor.size
    and keeps_interrupted(was, now)
    and business.is_amended(before.questions, after.questions)
}

spec fn is_due(shelved: Shelved, now: Chamber) -> Bool {
  match shelved.returns {
    :on_date(date) => now.date is some(today) and not today.is_before(date)
    :after_sitting(sitting) => now.sittings_opened > sitting
    :when_taken_up => false
  }
}

spec fn has_quorum(now: Chamber, standing: StandingOrders) -> Bool {
  some(quorum) = standing.quorum else return true
  now.present.count() >= quorum.value
}

// The chamber has just this business pending and set aside. But if it would be sitting idle with a
// quorum, the first item that's due has come back.
pub spec fn is_left_with(
  now: Chamber,
  standing: StandingOrders,
  floor: [Business],
  shelf: [Shelved],
) -> Bool {
  is_idle = floor.size == 0 and now.is_sitting and has_quorum(now, standing)
  if is_idle and shelf.find_where(each => is_due(each, now)) is some(at) {
    return now.floor == [shelf[at].business] and now.shelf == shelf.without(at)
  }

  now.floor == floor and now.shelf == shelf
}

spec fn stands_over(item: Business) -> Bool {
  item.questions.first() is some(root) and root.motion.effect.value is :resolve
}

// What would be a resolution stands over with all that's on it, and the rest of the floor lapses.
pub spec fn only_lapses(was: Chamber, now: Chamber) -> Bool {
  now.floor == was.floor.filter(item => stands_over(item)) and now.shelf == was.shelf
}

// `now` is the floor `was`, less the current business's questions from this position up.
spec fn is_cut_at(was: [Business], now: [Business], position: Int) -> Bool {
  item = was.last() else return false
  beneath = was[..was.size - 1]
  if position == 0 { return now == beneath }
  rest = now.last() else return false
  0 < position < item.questions.size
    and now[..now.size - 1] == beneath
    and rest.questions == item.questions[..position]
}

spec fn only_removes_from(
  was: Chamber,
  now: Chamber,
  standing: StandingOrders,
  position: Int,
) -> Bool {
  if was.floor.size == 0 { return false }
  if position == 0 {
    return is_left_with(now, standing, was.floor[..was.floor.size - 1], was.shelf)
  }

  is_cut_at(was.floor, now.floor, position) and now.shelf == was.shelf
}

spec fn only_closes_debate(was: Business, now: Business, from: Int, order: OrderNumber) -> Bool {
  now.questions.size == was.questions.size - 1 and every at, question in now.questions {
    before = was.questions[at]
    question == if at < from { before } else { Question { ..before, debate_closed_by: order } }
  }
}

spec fn only_adjourns(was: Chamber, now: Chamber) -> Bool {
  item = was.floor.last() else return false
  beneath = was.floor[..was.floor.size - 1].filter(each => stands_over(each))
  if now.shelf != was.shelf { return false }
  if item.questions.size == 1 or not stands_over(item) { return now.floor == beneath }
  rest = now.floor.last() else return false
  now.floor == beneath + [rest] and lacks_only_top(item, rest)
}

// A postponement is until the date in the words that were carried, or until this sitting is over.
spec fn returns_as_moved(shelved: Shelved, until: Until, was: Chamber) -> Bool {
  match (until, shelved.returns) {
    (:date, :on_date(date)) => shelved.by.words is [word] and Date.parse(word.text) == date
    (:next_sitting, :after_sitting(sitting)) => sitting == was.sittings_opened
    (:taken_up, :when_taken_up) => true
    else => false
  }
}

// The question names this business, and is the kind of motion that can bring it back.
pub spec fn takes_up(question: Question, shelved: Shelved) -> Bool {
  question.motion.effect.value is :take_up(set_aside_by)
    and set_aside_by.has(shelved.by.motion.name)
    and question.words is [word]
    and shelved.business.questions.first() is some(root)
    and word.text.to_int() == root.number
}

spec fn names(question: Question, number: Int) -> Bool {
  question.motion.effect.value is :reconsider(_)
    and question.words is [word]
    and word.text.to_int() == number
}

// The vote stands, and the question is a motion to reconsider it.
spec fn reconsiders(question: Question, vote: PastVote) -> Bool {
  not vote.is_annulled and names(question, vote.question.number)
}

// `now` is the floor `was` with the vote's question on top, as it was put but open to debate. Its
// subject, if it has one, is just beneath it, in the words that it had then. They're both read out.
spec fn only_restores(
  vote: PastVote,
  was: [Business],
  now: [Business],
  read_out: [Question],
) -> Bool {
  item = now.last() else return false
  top = item.questions.last() else return false
  if top != (Question { ..vote.question, subject: top.subject, debate_closed_by: none }) {
    return false
  }

  some(subject) = vote.question.subject
    else return top.subject is none
      and item.questions == [top]
      and now == was + [item]
      and read_out == [top]

  before = was.last() else return false
  earlier = vote.subject_words else return false
  at = before.questions.size - 1
  restored = Question { ..before.questions[at], words: earlier.value }
  restored.number == subject.number
    and top.subject is some(placed)
    and placed.position == at
    and placed.number == subject.number
    and item.questions == before.questions[..at] + [restored, top]
    and now == was[..was.size - 1] + [item]
    and read_out == [restored, top]
}

// The pending question is gone, and if it was carried it has had its effect. All other business,
// whether it's pending or set aside, is as it was. `entries` is what's minuted after the vote.
pub spec fn is_rightly_disposed_of(
  was: Chamber,
  now: Chamber,
  standing: StandingOrders,
  is_carried: Bool,
  entries: [Entry],
) -> Bool {
  item = was.floor.last() else return false
  question = item.questions.last() else return false
  top = item.questions.size - 1
  is_adjourned = is_carried and question.motion.effect.value is :adjourn
  if now.is_sitting == is_adjourned { return false }
  if not is_carried { return only_removes_from(was, now, standing, top) }

  match question.motion.effect.value {
    :amend => is_amended(was, now) and now.shelf == was.shelf
    :resolve => entries.first() is some(:resolved(adopted))
      and adopted == question
      and only_removes_from(was, now, standing, top)
    :nothing => only_removes_from(was, now, standing, top)
    :drop =>
      question.subject is some(subject) and only_removes_from(was, now, standing, subject.position)
    :close_debate => question.subject is some(subject)
      and replaces_current(was, now)
      and now.floor.last() is some(rest)
      and only_closes_debate(item, rest, subject.position, question.motion.effect.order)
    :reconsider(_) => top == 0
      and now.shelf == was.shelf
      and entries.first() is some(:annulled(read_out, _))
      and any at, vote in was.journal.votes {
        reconsiders(question, vote)
          and journal.annuls(was.journal.votes, now.journal.votes, at)
          and only_restores(vote, was.floor[..was.floor.size - 1], now.floor, read_out)
      }
    :adjourn => only_adjourns(was, now)
    :set_aside(until) => entries.first() is some(:shelved(shelved))
      and lacks_only_top(item, shelved.business)
      and shelved.by == question
      and returns_as_moved(shelved, until, was)
      and is_left_with(now, standing, was.floor[..was.floor.size - 1], was.shelf + [shelved])
    :take_up(_) => now.floor.last() is some(returned)
      and is_cut_at(was.floor, now.floor[..now.floor.size - 1], top)
      and any at, shelved in was.shelf {
        takes_up(question, shelved)
          and shelved.business == returned
          and now.shelf == was.shelf.without(at)
      }
  }
}

// A resolution is the question that was just carried. An amended question is the subject of the
// amendment that was just carried, as it now stands.
pub spec fn is_earned(now: Chamber, entries: [Entry], entry: Entry) -> Bool {
  if entry is not :resolved(_) | :amended(_) { return true }
  some(:decided(put)) = entries.first() else return false
  put.is_carried and match entry {
    :resolved(adopted) => put.question.motion.effect.value is :resolve and adopted == put.question
    :amended(amended) => put.question.motion.effect.value is :amend
      and put.question.subject is some(subject)
      and now.floor.last() is some(item)
      and item.questions.get(subject.position) == amended
    else => false
  }
}

spec fn days_since(vote: PastVote, now: Chamber) -> Int {
  today = now.date else return 0
  Int(today.day_number()) - vote.date.day_number()
}

// The vote stands, and was taken within the days for which this motion isn't renewable.
pub spec fn is_binding(vote: PastVote, was: Chamber, motion: Motion) -> Bool {
  motion.not_renewable_days is some(limit)
    and not vote.is_annulled
    and days_since(vote, was) < limit.value
}

pub spec fn repeats_nothing(was: Chamber, motion: Motion, likenesses: [Likeness]) -> Bool {
  every vote in was.journal.votes {
    not (is_binding(vote, was, motion) and journal.bars_any(vote, likenesses))
  }
}

pub spec fn repeats_nothing_undecided(was: Chamber, question: Question) -> Bool {
  question.motion.not_renewable_days is none
    or question.motion.effect.value is not :resolve
    or has_no_twin(was, question.motion, question.words, question.number)
}

// No other resolution that's pending, waiting or set aside has these words.
pub spec fn has_no_twin(was: Chamber, motion: Motion, wording: [Word], own_number: Size?) -> Bool {
  (every item in was.floor { not is_twin(item.questions[0], motion, wording, own_number) })
    and every shelved in was.shelf {
      not is_twin(shelved.business.questions[0], motion, wording, own_number)
    }
}

// The other is a second resolution, which is recognized as the same or is so word for word.
spec fn is_twin(other: Question, motion: Motion, wording: [Word], own_number: Size?) -> Bool {
  is_copy = other.motion == motion and other.words == wording
  other.number != own_number
    and other.motion.effect.value is :resolve
    and (is_copy
      or repeats.of_resolution(other.motion, other.words) == repeats.of_resolution(motion, wording))
}

// The question was business of its own, of the same kind and in the very same words.
pub spec fn is_word_for_word(question: Question, proposal: Proposal) -> Bool {
  question.subject is none
    and question.motion == proposal.motion
    and question.words == proposal.words
}

// Nothing is pending, or else the vote's subject is, and reads as the vote left it.
spec fn has_place_for(vote: PastVote, was: Chamber) -> Bool {
  some(subject) = vote.question.subject else return was.floor.size == 0
  item = was.floor.last() else return false
  pending = item.questions.last() else return false
  before = vote.subject_words?.value else return false
  left = match vote.question.change {
    some(change) if vote.is_carried => before[..change.span.at]
      + respacing.in_place_of(change.span.struck, vote.question.words)
      + before[change.span.at + change.span.struck.size..]
    else => before
  }

  pending.number == subject.number and words.printed(pending.words) == words.printed(left)
}

// If this is a motion to reconsider, none of the six grounds for refusing it holds.
pub spec fn may_reconsider(was: Chamber, question: Question) -> Bool {
  :reconsider(kinds) = question.motion.effect.value else return true
  any vote in was.journal.votes {
    reconsiders(question, vote)
      and not was.journal.reconsidered.has(vote.question.number)
      and kinds.has(vote.question.motion.name)
      and not (question.motion.within_days is some(limit) and days_since(vote, was) > limit.value)
      and has_place_for(vote, was)
  }
}

// If this motion were carried, it would give the numbered one back some earlier words.
pub spec fn would_restore(was: Chamber, question: Question, number: Size) -> Bool {
  question.motion.effect.value is :reconsider(_)
    and question.words is [word]
    and word.text.to_int() is some(named)
    and was.journal.find(named) is some(at)
    and was.journal.votes.get(at) is some(vote)
    and vote.question.subject?.number == number
}

// Every earlier vote is as it was, unless a motion to reconsider it has just been carried.
pub spec fn keeps_votes(was: Chamber, now: Chamber, entries: [Entry]) -> Bool {
  every at, vote in was.journal.votes {
    now.journal.votes.get(at) == vote
      or (entries.first() is some(:decided(put))
        and put.is_carried
        and reconsiders(put.question, vote))
  }
}

spec fn may_be_looked_back_on(motion: Motion, standing: StandingOrders) -> Bool {
  motion.effect.value is :resolve
    or (motion.effect.value is :amend and any _, other in standing.motions {
      other.not_renewable_days is not none or other.effect.value is :reconsider(_)
    })
}

// The journal gains the vote on the pending question if it may be needed, and otherwise nothing.
pub spec fn records_vote(
  was: Chamber,
  now: Chamber,
  standing: StandingOrders,
  put: Decision,
) -> Bool {
  (before, after) = (was.journal.votes, now.journal.votes)
  if not may_be_looked_back_on(put.question.motion, standing) { return after.size == before.size }
  vote = after.last() else return false
  item = was.floor.last() else return false
  after.size == before.size + 1
    and vote.question == put.question
    and vote.is_carried == put.is_carried
    and vote.date == was.date
    and not vote.is_annulled
    and match put.question.subject {
      some(subject) if put.question.change is not none => vote.subject_words is some(kept)
        and item.questions.get(subject.position)?.words == kept.value
      else => true
    }
}

// A motion's reconsideration counts as decided once it's been put, whichever way the vote went.
pub spec fn records_reconsideration(was: Chamber, now: Chamber, put: Decision) -> Bool {
  every number: Int {
    now.journal.reconsidered.has(number)
      == (was.journal.reconsidered.has(number) or names(put.question, number))
  }
}

// What was set aside either still is, or is now the business before the chamber, unchanged.
pub spec fn keeps_shelf(was: Chamber, now: Chamber) -> Bool {
  every shelved in was.shelf {
    now.shelf.has(shelved) or now.floor.last() == shelved.business
  }
}

// Nothing leaves the shelf before it's due, unless a motion to take it up has just been carried.
pub spec fn returns_nothing_early(was: Chamber, now: Chamber, entries: [Entry]) -> Bool {
  every shelved in was.shelf {
    now.shelf.has(shelved)
      or is_due(shelved, now)
      or (entries.first() is some(:decided(put))
        and put.is_carried
        and takes_up(put.question, shelved))
  }
}

// What's due depends on the date and the count of sittings, so only an opening may move those on.
pub spec fn keeps_calendar(was: Chamber, now: Chamber, event: Event) -> Bool {
  :opens(date, _) =
    event else return now.date == was.date and now.sittings_opened == was.sittings_opened
  not was.is_sitting and now.date == date and now.sittings_opened == was.sittings_opened + 1
}

// A chamber that's sitting with a quorum is never idle while postponed business is due.
pub spec fn leaves_nothing_due(now: Chamber, standing: StandingOrders) -> Bool {
  is_idle = now.is_sitting and now.floor.size == 0 and has_quorum(now, standing)
  not is_idle or every shelved in now.shelf { not is_due(shelved, now) }
}

// A refusal cites the order that lays down the rule it rests on, and no other.
pub spec fn is_rightly_cited(
  was: Chamber,
  standing: StandingOrders,
  event: Event,
  refusal: Refusal,
) -> Bool {
  if refusal.reason is :no_quorum(_, _) {
    return not has_quorum(was, standing) and cites(refusal, standing.quorum?.order)
  }

  if event is :moves(proposal) { return cites_rule_for_motion(was, proposal.motion, refusal) }
  if event is :corrects(correction) {
    return any item in was.floor {
      any question in item.questions {
        question.number == correction.number and cites_rule_for_correction(question.motion, refusal)
      }
    }
  }

  item = was.floor.last() else return false
  question = item.questions.last() else return false
  motion = question.motion
  match (event, refusal.reason) {
    (:speaks(_), :not_debatable(_)) => cites(refusal, motion.bars_debate)
    (:speaks(_), :debate_closed(_)) => cites(refusal, question.debate_closed_by)
    (:votes(_), :needs_casting_vote) => cites(refusal, motion.has_casting_vote?.order)
    (:votes(_), :no_casting_vote) => match motion.has_casting_vote {
      some(rule) if motion.threshold.value.is_simple_majority() => cites(refusal, rule.order)
      else => cites(refusal, motion.threshold.order)
    }
    else => false
  }
}

spec fn cites(refusal: Refusal, order: OrderNumber?) -> Bool {
  refusal.authority is [cited] and cited == order
}

spec fn cites_rule_for_correction(motion: Motion, refusal: Refusal) -> Bool {
  match refusal.reason {
    :not_correctable(_) => motion.mover_may_correct is none and cites(refusal, motion.effect.order)
    :not_its_mover(_)
      | :unplaced(_, _)
      | :changes_nothing(_)
      | :leaves_no_words(_)
      | :business_pending(_)
      | :already_being_amended(_) => cites(refusal, motion.mover_may_correct)
    :repeats(_, _, _) | :repeats_undecided(_) => cites(refusal, motion.not_renewable_days?.order)
    else => false
  }
}

spec fn cites_rule_for_motion(was: Chamber, motion: Motion, refusal: Refusal) -> Bool {
  match refusal.reason {
    :outranked(pending) => refusal.authority == [motion.rank.order, pending.motion.rank.order]
      and pending.motion.rank.value >= motion.rank.value
      and any item in was.floor { item.questions.has(pending) }
    :nothing_to_apply_to(_) => cites(refusal, motion.applies_to?.order)
    :too_deep(_) => cites(refusal, motion.max_degree?.order)
    :debate_closed(_) => cites(refusal, motion.barred_by_closure)
    :repeats(_, _, _) | :repeats_undecided(_) => cites(refusal, motion.not_renewable_days?.order)
    :too_old(_, _) => cites(refusal, motion.within_days?.order)
    :no_seconder | :seconded_by_mover => cites(refusal, motion.needs_seconder)

    // The second is the postponement's own order, which differs if this is an amendment to it.
    :no_later_date => refusal.authority is [first, _] and first == motion.effect.order

    // These follow from what the motion would do.
    :already_being_amended(_)
      | :unplaced(_, _)
      | :changes_nothing(_)
      | :has_no_words
      | :leaves_no_words(_)
      | :business_pending(_)
      | :already_reconsidered(_)
      | :no_vote_to_reopen
      | :not_pending(_)
      | :amended_since(_)
      | :not_set_aside(_) => cites(refusal, motion.effect.order)
    :no_quorum(_, _)
      | :not_correctable(_)
      | :not_its_mover(_)
      | :not_debatable(_)
      | :needs_casting_vote
      | :no_casting_vote => false
  }
}
