// The terms in which `Chamber.apply` states the rules. `was` is the chamber before an event, and
// `now` is the chamber after it. Each group of those claims has a part in promises/, and this file
// has the terms for comparing floors, which several share.
part promises/refusals
part promises/sittings
part promises/motions
part promises/votes
part promises/corrections
part promises/set_aside
part promises/repeats
part promises/past_votes

import time { Date }
import ./admission
import ./amendment { Span }
import ./business { Business, Question }
import ./chamber { Chamber, Decision, Entry }
import ./journal { PastVote }
import ./orders { Motion, OrderNumber, StandingOrders, Until }
import ./precedence
import ./record { Correction, Event, Proposal, Vote }
import ./repeats { Likeness }
import ./respacing
import ./rulings { Refusal }
import ./shelf { Shelved }
import ./voting { Headcount, Tally }
import ./words { Word }

// The business that the current item interrupted is as it was.
pub spec fn keeps_interrupted(was: Chamber, now: Chamber) -> Bool {
  was.floor.size <= now.floor.size + 1
    and every at in 0..was.floor.size - 1 { now.floor[at] == was.floor[at] }
}

// Only the business that's being dealt with may differ.
spec fn replaces_current(was: Chamber, now: Chamber) -> Bool {
  now.floor.size == was.floor.size and keeps_interrupted(was, now) and now.shelf == was.shelf
}

// `now` is `was` without its top question, and with not a word changed.
pub spec fn lacks_only_top(was: Business, now: Business) -> Bool {
  now.questions == was.questions[..was.questions.size - 1]
}

// `now` is the floor `was`, less the current business's questions from this position up.
spec fn is_cut_at(was: [Business], now: [Business], position: Int) -> Bool {
  item = was.last() else return false
  beneath = was[..was.size - 1]
  if position == 0 { return now == beneath }
  rest = now.last() else return false
  0 < position < item.questions.size
    and now[..now.size - 1] == beneath
    and rest.questions == item.questions[..position]
}
