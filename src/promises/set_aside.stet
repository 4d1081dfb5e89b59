// How business is set aside, and when it comes back.
part of promises

// What was set aside either still is, or is now the business before the chamber, unchanged.
pub spec fn keeps_shelf(was: Chamber, now: Chamber) -> Bool {
  every shelved in was.shelf {
    now.shelf.has(shelved) or now.floor.last() == shelved.business
  }
}

// A chamber that's sitting with a quorum is never idle while postponed business is due.
pub spec fn leaves_nothing_due(now: Chamber, standing: StandingOrders) -> Bool {
  is_idle = now.is_sitting and now.floor.size == 0 and has_quorum(now, standing)
  not is_idle or every shelved in now.shelf { not is_due(shelved, now) }
}

// Nothing leaves the shelf before it's due, unless a motion to take it up has just been carried.
pub spec fn returns_nothing_early(was: Chamber, now: Chamber, entries: [Entry]) -> Bool {
  every shelved in was.shelf {
    now.shelf.has(shelved)
      or is_due(shelved, now)
      or (entries.first() is some(:decided(put))
        and put.is_carried
        and takes_up(put.question, shelved))
  }
}

// The chamber has just this business pending and set aside. But if it would be sitting idle with a
// quorum, the first item that's due has come back.
pub spec fn is_left_with(
  now: Chamber,
  standing: StandingOrders,
  floor: [Business],
  shelf: [Shelved],
) -> Bool {
  is_idle = floor.size == 0 and now.is_sitting and has_quorum(now, standing)
  if is_idle and shelf.find_where(each => is_due(each, now)) is some(at) {
    return now.floor == [shelf[at].business] and now.shelf == shelf.without(at)
  }

  now.floor == floor and now.shelf == shelf
}

spec fn is_due(shelved: Shelved, now: Chamber) -> Bool {
  match shelved.returns {
    :on_date(date) => now.date is some(today) and not today.is_before(date)
    :after_sitting(sitting) => now.sittings_opened > sitting
    :when_taken_up => false
  }
}

// A postponement is until the date in the words that were carried, or until this sitting is over.
spec fn returns_as_moved(shelved: Shelved, until: Until, was: Chamber) -> Bool {
  match (until, shelved.returns) {
    (:date, :on_date(date)) => shelved.by.words is [word] and Date.parse(word.text) == date
    (:next_sitting, :after_sitting(sitting)) => sitting == was.sittings_opened
    (:taken_up, :when_taken_up) => true
    else => false
  }
}

// The question names this business, and is the kind of motion that can bring it back.
pub spec fn takes_up(question: Question, shelved: Shelved) -> Bool {
  question.motion.effect.value is :take_up(set_aside_by)
    and set_aside_by.has(shelved.by.motion.name)
    and question.words is [word]
    and shelved.business.questions.first() is some(root)
    and word.text.to_int() == root.number
}
