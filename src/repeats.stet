// What makes one motion a repeat of another, and when that's refused. Words are compared as they're
// printed, except that ' and ’ are one mark.
import ./business { Business, Question }
import ./chamber { Chamber }
import ./marks
import ./orders { Cited, Motion }
import ./phrases
import ./promises
import ./rulings { refusal }
import ./words { Word }

// This may be long, so the journal and its index share it.
type Printed = Frozen<Text>

fn compared(text: Str) -> Printed { Frozen.of(marks.with_plain_apostrophes(text)) }

// A motion repeats an earlier one if it has a likeness that the vote on that one bars.
pub type Likeness =
  | resolution(question: Printed)
  | amendment(question: Printed)  // This question names its subject.
  | outcome(subject: Size, wording: Printed)

pub fn of_resolution(motion: Motion, wording: [Word]) -> Likeness {
  :resolution(compared(phrases.filled(motion, wording)))
}

// An amendment comes with the words that it would amend.
pub fn likenesses(question: Question, subject_words: [Word]?) -> List<Likeness> {
  (some(subject), some(change), some(wording)) = (question.subject, question.change, subject_words)
    else return [of_resolution(question.motion, question.words)]
  amended = change.span.replace(wording, question.words)
  [
    :amendment(compared(phrases.question(question))),
    :outcome(subject.number, compared(words.join(amended))),
  ]
}

// A vote bars the same motion, except that a carried amendment bars going back on it.
pub fn barred_by_vote(
  question: Question,
  subject_words: [Word]?,
  is_carried: Bool,
) -> List<Likeness> {
  if is_carried and question.subject is some(subject) and subject_words is some(wording) {
    return [:outcome(subject.number, compared(words.join(wording)))]
  }

  likenesses(question, subject_words)
}

// Refuses these words if the motion is `not renewable`, and they've been decided or await a
// decision. A motion that's being corrected gives its `own_number`, since it can't repeat itself.
pub fn check_resolution(
  chamber: Chamber,
  motion: Motion,
  wording: [Word],
  own_number: Size? = none,
) {
  some(limit) = motion.not_renewable_days else return
  check_votes(chamber, [of_resolution(motion, wording)], limit)
  if undecided_twins(chamber, motion, wording, own_number).min() is some(number) {
    fail refusal(:repeats_undecided(number), limit.order)
  }
}

// Refuses an amendment to a question in this business, if it's `not renewable` and a vote bars it.
pub fn check_amendment(chamber: Chamber, item: Business, amendment: Question) {
  some(limit) = amendment.motion.not_renewable_days else return
  check_votes(chamber, likenesses(amendment, item.words_amended_by(amendment)), limit)
}

fn check_votes(chamber: Chamber, sought: [Likeness], days: Cited<Size>) {
  position = chamber.journal.find_repeated(sought) else return
  vote = chamber.journal.votes[position]
  if vote.days_old(chamber.today()) < days.value {
    fail refusal(:repeats(vote.question.number, vote.is_carried, vote.date), days.order)
  }
}

// The numbers of the other `resolve` motions in these words that are pending, waiting or set aside.
fn undecided_twins(
  chamber: Chamber,
  motion: Motion,
  wording: [Word],
  own_number: Size?,
) -> List<Size> {
  claim if result.is_empty() { promises.has_no_twin(chamber, motion, wording, own_number) }

  likeness = of_resolution(motion, wording)
  var numbers = List<Size>()
  for item in chamber.floor {
    other = item.root()
    if item.is_substantive()
        and other.number != own_number
        and of_resolution(other.motion, other.words) == likeness {
      numbers.push(other.number)
    }
  }

  for shelved in chamber.shelf {
    if shelved.bars == likeness { numbers.push(shelved.business.root().number) }
  }

  numbers
}
