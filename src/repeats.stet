// What makes one motion a repeat of another. Words are compared as they're printed.
import ./business { Question }
import ./phrases

// A motion repeats an earlier one if it has a likeness that the vote on that one bars.
pub type Likeness = question(Text)

pub fn likenesses(question: Question) -> List<Likeness> { [:question(phrases.question(question))] }
