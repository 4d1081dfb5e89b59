// The rulings that only an amendment needs.
import ./amendment { Place }
import ./business { Business, Change, Question, Subject }
import ./orders { Motion }
import ./rulings { refusal }
import ./words

pub fn check_amendable(item: Business, subject: Subject, motion: Motion) {
  // Carrying a second amendment to the same words would move them from under the first.
  if item.questions[subject.position + 1..].last_where(each => each.change is not none)
      is some(rival) {
    fail refusal(:already_being_amended(rival.number), motion.effect.order)
  }

  if motion.max_degree is some(limit) and item.degree(subject.position) >= limit.value {
    fail refusal(:too_deep(limit.value), limit.order)
  }
}

pub fn find_change(item: Business, subject: Subject, motion: Motion, place: Place) -> Change {
  target = item.questions[subject.position]
  span = place.find(target.motion.frame, target.words) catch unplaced {
    fail refusal(:unplaced(subject.number, unplaced), motion.effect.order)
  }

  Change { place, frame: target.motion.frame, span }
}

// Follows an amendment down through the amendments beneath it, as if all were carried, and returns
// each question as they would leave it, nearest first. Each has to go on making a difference.
pub fn amended_to_the_end(item: Business, amendment: Question) -> List<Question> {
  var questions = List<Question>()
  loop {
    current = questions.last() else amendment
    amended = item.as_amended(current) else return questions
    subject = current.subject else panic("every amendment has a subject")
    if words.are_printed_alike(amended.words, item.questions[subject.position].words) {
      fail refusal(:changes_nothing(amended.number), amendment.motion.effect.order)
    }

    questions.push(amended)
  }
}

// An amendment may strike all the words that one beneath it would put in. That turns a `strike`
// with an `insert` into a plain `strike`, which is fine. It leaves an `insert` or an `add` changing
// nothing, which `amended_to_the_end` refuses. But a `substitute` would be put to the chamber as
// "substituting “”", so that's refused here.
pub fn check_no_substitute_is_emptied(amended: [Question], order: Str) {
  for question in amended {
    if question.change?.place == Place.whole and question.words.is_empty() {
      fail refusal(:leaves_no_words(question.number), order)
    }
  }
}
