// What makes one motion a repeat of another. Words are compared as they're printed, except that '
// and ’ are one mark.
import ./business { Question }
import ./marks
import ./phrases
import ./words { Word }

// This may be long, so the journal and its index share it.
type Printed = Frozen<Text>

fn compared(text: Str) -> Printed { Frozen.of(marks.with_plain_apostrophes(text)) }

// A motion repeats an earlier one if it has a likeness that the vote on that one bars.
pub type Likeness =
  | resolution(question: Printed)
  | amendment(question: Printed)  // This question names its subject.
  | outcome(subject: Size, wording: Printed)

pub fn of_resolution(question: Question) -> Likeness {
  :resolution(compared(phrases.question(question)))
}

// `subject_words` are those that the question would amend, if it's an amendment.
pub fn likenesses(question: Question, subject_words: [Word]) -> List<Likeness> {
  (some(subject), some(change)) =
    (question.subject, question.change) else return [of_resolution(question)]
  amended = change.span.replace(subject_words, question.words)
  [
    :amendment(compared(phrases.question(question))),
    :outcome(subject.number, compared(words.join(amended))),
  ]
}

// A vote bars the same motion, except that a carried amendment bars going back on it.
pub fn barred_by_vote(
  question: Question,
  subject_words: [Word],
  is_carried: Bool,
) -> List<Likeness> {
  if is_carried and question.subject is some(subject) {
    return [:outcome(subject.number, compared(words.join(subject_words)))]
  }

  likenesses(question, subject_words)
}
