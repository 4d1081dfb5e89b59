// Puts questions and rulings into English.
import ./amendment { Place, Quote, Unplaced }
import ./business { Business, Question }
import ./orders { Motion }
import ./record { Proposal }
import ./rulings { Reason }
import ./shelf { Shelved }
import ./voting { Headcount, Tally, Threshold }
import ./words { Word }

pub fn label(question: Question) -> Text { "{question.number} ({question.motion.title})" }

// The question as the chair puts it.
pub fn question(question: Question) -> Text {
  if question.change is some(change) and question.subject is some(subject) {
    return "That motion {subject.number} be amended by {edit_phrase(change.place, question.words)}."
  }

  filled(question.motion, question.words)
}

pub fn proposal(proposal: Proposal) -> Text {
  some(place) = proposal.place else return filled(proposal.motion, proposal.words)
  "That the wording be amended by {edit_phrase(place, proposal.words)}."
}

pub fn filled(motion: Motion, wording: [Word]) -> Text {
  motion.question.replace(orders.blank, words.join(wording))
}

pub fn edit_phrase(place: Place, inserted: [Word]) -> Text {
  new = quoted(inserted)
  match place {
    :instead_of(quote) if inserted.is_empty() => "striking {chosen(quote)}"
    :instead_of(quote) => "striking {chosen(quote)} and inserting {new}"
    :after(quote) => "inserting {new} after {chosen(quote)}"
    :before(quote) => "inserting {new} before {chosen(quote)}"
    :at_end => "adding {new} at the end"
    :whole => "substituting {new}"
  }
}

fn quoted(wording: [Word]) -> Text { "“{words.join(wording)}”" }

fn chosen(quote: Quote) -> Text {
  some(which) = quote.which else return quoted(quote.words)
  "the {amendment.ordinal_text(which)} {quoted(quote.words)}"
}

pub fn list(questions: [Question]) -> Text {
  questions.map(each => "motion {label(each)}").join(" and ")
}

// Such as "Motion 1 (main motion), with motion 2 (amendment) pending,".
pub fn item(item: Business) -> Text {
  root = "Motion {label(item.root())}"
  if item.questions.size == 1 { return root }
  "{root}, with {list(item.questions[1..])} pending,"
}

pub fn until(shelved: Shelved) -> Text {
  match shelved.returns {
    :on_date(date) => "postponed until {date}"
    :after_sitting(_) => "postponed to the next sitting"
    :when_taken_up => "set aside by motion {label(shelved.by)} until it's taken up"
  }
}

pub fn tally(tally: Tally?) -> Text {
  some(count) = tally else return "no objection"
  var text = "{count.ayes} for, {count.noes} against"
  if count.abstentions > 0 { text.add(", {count.abstentions} abstaining") }
  if count.casting is some(side) {
    text.add(", and the chair's casting vote {if side is :aye { "for" } else { "against" }}")
  }

  text
}

pub fn requirement(threshold: Threshold, headcount: Headcount) -> Text {
  out_of = match threshold.base {
    :votes => return threshold.text()
    :present => headcount.present
    :seats => headcount.seats
  }

  "{threshold.text()}, which is {threshold.ayes_needed(out_of)} of {out_of}"
}

pub fn reason(reason: Reason) -> Text {
  match reason {
    :no_quorum(present, needed) => "a quorum is {needed}, and the number present is {present}"
    :outranked(pending) => "it doesn't outrank motion {label(pending)}, which is pending"
    :nothing_to_apply_to(none) => "no question is pending for it to apply to"
    :nothing_to_apply_to(some(pending)) => "it doesn't apply to motion {label(pending)}"
    :already_being_amended(number) => "motion {number}, an amendment, has to be decided first"
    :too_deep(degree) => "amendments may only be stacked {degree} deep"
    :unplaced(number, missing) => unplaced(number, missing)
    :changes_nothing(number) => "the result would be no change to motion {number}"
    :has_no_words => "it has no words"
    :leaves_no_words(number) => "it would leave motion {number} with no words"
    :no_later_date => "a postponement has to name a later date than today, written as YYYY-MM-DD"
    :business_pending(pending) => "motion {label(pending)} has to be disposed of first"
    :not_set_aside(by) => "it names no business that's set aside by `{by.join("` or `")}`"
    :repeats(number, was_carried, date) => "it repeats motion {number}, which was {if was_carried { "carried" } else { "lost" }} on {date}"
    :repeats_undecided(number) => "it repeats motion {number}, which hasn't been decided"
    :already_reconsidered(number) => "reconsideration of motion {number} has already been decided"
    :no_vote_to_reopen => "it names no vote that it can reopen"
    :too_old(number, date) => "the vote on motion {number}, on {date}, is too old to reopen"
    :not_pending(number) => "motion {number} isn't the pending question"
    :amended_since(number) => "motion {number} has been amended since"
    :not_correctable(number) => "motion {number} can't be corrected"
    :not_its_mover(number) => "only its mover may correct motion {number}"
    :no_seconder => "it has no seconder"
    :seconded_by_mover => "a member can't second their own motion"
    :not_debatable(number) => "motion {number} is decided without debate"
    :debate_closed(number) => "debate on motion {number} has been closed"
    :needs_casting_vote => "the votes are equal, so the chair has to give a casting vote"
    :no_casting_vote => "the chair has no casting vote on this count"
  }
}

fn unplaced(number: Size, missing: Unplaced) -> Text {
  wording = "the words of motion {number} that are open to amendment"
  if missing.quote.which is none and missing.count > 1 {
    return "{wording} have {quoted(missing.quote.words)} {missing.count} times, and it doesn't say which"
  }

  "{chosen(missing.quote)} isn't in {wording}"
}
