// Who is present and who may speak, and what opening or closing a sitting does.
part of promises

// Those present are just those whom the record has brought in, and hasn't sent away.
pub spec fn keeps_roll(was: Chamber, now: Chamber, event: Event) -> Bool {
  before = was.present.count()
  match event {
    :opens(_, members) => now.is_sitting
      and now.present.count() == members.size
      and every member: Text { now.present.has(member) == members.has(member) }
    :closes => not now.is_sitting and now.present.count() == 0
    :arrives(member) => now.is_sitting and now.present.count() == before + 1 and every other: Text {
      now.present.has(other) == (other == member or was.present.has(other))
    }
    :leaves(member) => now.is_sitting and now.present.count() == before - 1 and every other: Text {
      now.present.has(other) == (other != member and was.present.has(other))
    }
    :moves(_) | :corrects(_) | :speaks(_) => now.is_sitting and identical(now.present, was.present)
    :votes(_) => if now.is_sitting {
      identical(now.present, was.present)
    } else {
      now.present.count() == 0
    }
  }
}

spec fn has_quorum(now: Chamber, standing: StandingOrders) -> Bool {
  some(quorum) = standing.quorum else return true
  now.present.count() >= quorum.value
}

// What's due depends on the date and the count of sittings, so only an opening may move those on.
pub spec fn keeps_calendar(was: Chamber, now: Chamber, event: Event) -> Bool {
  :opens(date, _) =
    event else return now.date == was.date and now.sittings_opened == was.sittings_opened
  not was.is_sitting and now.date == date and now.sittings_opened == was.sittings_opened + 1
}

// The member is present, and the pending question is open to debate.
pub spec fn may_speak(was: Chamber, standing: StandingOrders, member: Str) -> Bool {
  item = was.floor.last() else return false
  question = item.questions.last() else return false
  was.is_sitting
    and was.present.has(member)
    and (has_quorum(was, standing) or question.motion.needs_no_quorum is not none)
    and question.motion.bars_debate is none
    and question.debate_closed_by is none
}

// What would be a resolution stands over with all that's on it, and the rest of the floor lapses.
pub spec fn only_lapses(was: Chamber, now: Chamber) -> Bool {
  now.floor == was.floor.filter(item => stands_over(item)) and now.shelf == was.shelf
}

spec fn stands_over(item: Business) -> Bool {
  item.questions.first() is some(root) and root.motion.effect.value is :resolve
}
