// How a vote is taken, and what follows from it.
part of promises

// The vote was on the pending question just as it stood, among those present, and its own threshold
// decided it.
pub spec fn is_rightly_put(
  was: Chamber,
  standing: StandingOrders,
  vote: Vote,
  put: Decision,
) -> Bool {
  item = was.floor.last() else return false
  headcount = Headcount { present: was.present.count(), seats: standing.seats }
  tally = vote.tally else Tally { ayes: was.present.count(), noes: 0 }
  item.questions.last() == put.question
    and (vote.on is none or vote.on == put.question.number)
    and put.tally == vote.tally
    and put.headcount == headcount
    and tally.ayes + tally.noes + tally.abstentions <= headcount.present
    and (has_quorum(was, standing) or put.question.motion.needs_no_quorum is not none)
    and rulings.is_rightly_decided(put.question.motion, tally, headcount, put.is_carried)
}

// The pending question is gone, and if it was carried it has had its effect. All other business,
// whether it's pending or set aside, is as it was. `entries` is what's minuted after the vote.
pub spec fn is_rightly_disposed_of(
  was: Chamber,
  now: Chamber,
  standing: StandingOrders,
  is_carried: Bool,
  entries: [Entry],
) -> Bool {
  item = was.floor.last() else return false
  question = item.questions.last() else return false
  top = item.questions.size - 1
  is_adjourned = is_carried and question.motion.effect.value is :adjourn
  if now.is_sitting == is_adjourned { return false }
  if not is_carried { return only_removes_from(was, now, standing, top) }

  match question.motion.effect.value {
    :amend => is_amended(was, now) and now.shelf == was.shelf
    :resolve => entries.first() is some(:resolved(adopted))
      and adopted == question
      and only_removes_from(was, now, standing, top)
    :nothing => only_removes_from(was, now, standing, top)
    :drop =>
      question.subject is some(subject) and only_removes_from(was, now, standing, subject.position)
    :close_debate => question.subject is some(subject)
      and replaces_current(was, now)
      and now.floor.last() is some(rest)
      and only_closes_debate(item, rest, subject.position, question.motion.effect.order)
    :reconsider(_) => top == 0
      and now.shelf == was.shelf
      and entries.first() is some(:annulled(read_out, _))
      and any at, vote in was.journal.votes {
        reconsiders(question, vote)
          and journal.annuls(was.journal.votes, now.journal.votes, at)
          and only_restores(vote, was.floor[..was.floor.size - 1], now.floor, read_out)
      }
    :adjourn => only_adjourns(was, now)
    :set_aside(until) => entries.first() is some(:shelved(shelved))
      and lacks_only_top(item, shelved.business)
      and shelved.by == question
      and returns_as_moved(shelved, until, was)
      and is_left_with(now, standing, was.floor[..was.floor.size - 1], was.shelf + [shelved])
    :take_up(_) => now.floor.last() is some(returned)
      and is_cut_at(was.floor, now.floor[..now.floor.size - 1], top)
      and any at, shelved in was.shelf {
        takes_up(question, shelved)
          and shelved.business == returned
          and now.shelf == was.shelf.without(at)
      }
  }
}

spec fn only_removes_from(
  was: Chamber,
  now: Chamber,
  standing: StandingOrders,
  position: Int,
) -> Bool {
  if was.floor.size == 0 { return false }
  if position == 0 {
    return is_left_with(now, standing, was.floor[..was.floor.size - 1], was.shelf)
  }

  is_cut_at(was.floor, now.floor, position) and now.shelf == was.shelf
}

pub spec fn is_amended(was: Chamber, now: Chamber) -> Bool {
  before = was.floor.last() else return false
  after = now.floor.last() else return false
  now.floor.size == was.floor.size
    and keeps_interrupted(was, now)
    and business.is_amended(before.questions, after.questions)
}

spec fn only_closes_debate(was: Business, now: Business, from: Int, order: OrderNumber) -> Bool {
  now.questions.size == was.questions.size - 1 and every at, question in now.questions {
    before = was.questions[at]
    question == if at < from { before } else { Question { ..before, debate_closed_by: order } }
  }
}

spec fn only_adjourns(was: Chamber, now: Chamber) -> Bool {
  item = was.floor.last() else return false
  beneath = was.floor[..was.floor.size - 1].filter(each => stands_over(each))
  if now.shelf != was.shelf { return false }
  if item.questions.size == 1 or not stands_over(item) { return now.floor == beneath }
  rest = now.floor.last() else return false
  now.floor == beneath + [rest] and lacks_only_top(item, rest)
}

// A resolution is the question that was just carried. An amended question is the subject of the
// amendment that was just carried, as it now stands.
pub spec fn is_earned(now: Chamber, entries: [Entry], entry: Entry) -> Bool {
  if entry is not :resolved(_) | :amended(_) { return true }
  some(:decided(put)) = entries.first() else return false
  put.is_carried and match entry {
    :resolved(adopted) => put.question.motion.effect.value is :resolve and adopted == put.question
    :amended(amended) => put.question.motion.effect.value is :amend
      and put.question.subject is some(subject)
      and now.floor.last() is some(item)
      and item.questions.get(subject.position) == amended
    else => false
  }
}
