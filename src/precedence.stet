// Rules on which question a motion applies to, and whether it may interrupt those that are pending.
import ./business { Business, Question, Subject }
import ./orders { Motion }
import ./rulings { Refusal, refusal }

// A motion with a subject is one that can apply to it, and outranks every question above it. Any
// other motion outranks every question that's pending.
pub spec fn has_precedence(motion: Motion, subject: Subject?, floor: [Business]) -> Bool {
  some(target) = subject
    else return motion.applies_to is none and every item in floor {
      every pending in item.questions { pending.motion.rank.value < motion.rank.value }
    }

  item = floor.last() else return false
  stack = item.questions
  target.position < stack.size
    and motion.applies_to is some(names)
    and names.value.has(stack[target.position].motion.name)
    and every at in target.position + 1..stack.size {
      stack[at].motion.rank.value < motion.rank.value
    }
}

// If closure bars the motion, debate is open on its subject and on every question above that. For
// business of its own, it's open on every question that's pending.
pub spec fn respects_closure(motion: Motion, subject: Subject?, floor: [Business]) -> Bool {
  if motion.barred_by_closure is none { return true }
  some(target) = subject else return every item in floor { is_open_from(item, 0) }
  floor.last() is some(item) and is_open_from(item, target.position)
}

// Debate is open on the questions from this position up.
spec fn is_open_from(item: Business, position: Size) -> Bool {
  every at in position..item.questions.size { item.questions[at].debate_closed_by is none }
}

// The motion is on the latest question that it can apply to.
pub spec fn is_latest_subject(motion: Motion, subject: Subject, stack: [Question]) -> Bool {
  some(names) = motion.applies_to else return false
  subject.position < stack.size
    and subject.number == stack[subject.position].number
    and every at in subject.position + 1..stack.size { not names.value.has(stack[at].motion.name) }
}

// A motion can only apply to a question in the business that's being dealt with, and not to
// business which that has interrupted.
pub fn find_subject(floor: [Business], motion: Motion) -> Subject? {
  names = try motion.applies_to
  item = floor.last() else fail refusal(:nothing_to_apply_to(none), names.order)
  position =
    item.find_subject(motion) else fail refusal(:nothing_to_apply_to(item.top()), names.order)
  Subject { position, number: item.questions[position].number }
}

pub fn check_rank(floor: [Business], subject: Subject?, motion: Motion) {
  some(pending) = obstacle(floor, subject, motion.rank.value) else return
  fail Refusal {
    reason: :outranked(pending),
    authority: [motion.rank.order, pending.motion.rank.order],
  }
}

// Finds a pending question that a motion would interrupt and doesn't outrank. A motion with a
// subject interrupts the questions above its subject, and any other interrupts them all.
fn obstacle(floor: [Business], subject: Subject?, rank: Size) -> Question? {
  if subject is some(target) {
    above = floor[floor.size - 1].questions[target.position + 1..]
    return above.last_where(question => question.motion.rank.value >= rank)
  }

  for item in reverse floor {
    if item.questions.last_where(question => question.motion.rank.value >= rank) is some(found) {
      return found
    }
  }

  none
}

// A motion with a subject is barred by a closure on that or above it, and any other by a closure on
// anything that's pending.
pub fn check_closure(floor: [Business], subject: Subject?, motion: Motion) {
  some(order) = motion.barred_by_closure else return
  if subject is some(target) {
    return check_open(floor[floor.size - 1].questions[target.position..], order)
  }

  for item in reverse floor { check_open(item.questions, order) }
}

fn check_open(questions: [Question], order: Str) {
  for question in reverse questions {
    if question.debate_closed_by is not none {
      fail refusal(:debate_closed(question.number), order)
    }
  }
}
