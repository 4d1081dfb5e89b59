// Rules on whether a member can correct the words of a motion.
import ./business { Business, Question }
import ./chamber { Chamber }
import ./orders { StandingOrders }
import ./record { Correction }
import ./reopening
import ./repeats
import ./rulings { refusal }
import ./words

// Returns the business that has the motion as the correction leaves it, or fails with a Refusal.
pub fn admit(
  chamber: Chamber,
  standing: StandingOrders,
  item: Business,
  correction: Correction,
) -> Business {
  position = item.find(correction.number) else panic("the motion is in this business")
  question = item.questions[position]
  number = question.number
  rulings.check_quorum(chamber, standing, question.motion)
  order = question.motion.mover_may_correct
    else fail refusal(:not_correctable(number), question.motion.effect.order)
  if correction.member != question.mover { fail refusal(:not_its_mover(number), order) }
  if position > 0 {
    panic("the orders' reader only lets a `resolve` motion be corrected")
  }

  span = correction.place.find(question.motion.frame, question.words) catch unplaced {
    fail refusal(:unplaced(number, unplaced), order)
  }

  // With no blank, there's nowhere for new words to go.
  wording = span.replace(question.words, correction.words)
  if words.are_printed_alike(wording, question.words) or not question.motion.takes_words() {
    fail refusal(:changes_nothing(number), order)
  }

  if words.says_nothing(wording) { fail refusal(:leaves_no_words(number), order) }

  // Reopening an amendment brings back its subject's earlier words, slip and all.
  if reopening.find_pending(chamber, number) is some(pending) {
    fail refusal(:business_pending(pending), order)
  }

  corrected = item.as_corrected(span, correction.words) catch disturbed {
    fail refusal(:already_being_amended(disturbed.amendment), order)
  }

  if item.find_amendment_to_root() is some(at)
      and is_barred(chamber, corrected, at)
      and not is_barred(chamber, item, at) {
    fail refusal(:already_being_amended(item.questions[at].number), order)
  }

  if corrected.questions[1..].any(each => leaves_root_no_words(corrected, each)) {
    fail refusal(:leaves_no_words(number), order)
  }

  // Otherwise a barred motion could be moved with a slip in it, and then put right.
  repeats.check_resolution(chamber, question.motion, corrected.root().words, own_number: number)
  corrected
}

// Whether the amendment at this position would be refused as a repeat, if it were moved now.
fn is_barred(chamber: Chamber, item: Business, position: Size) -> Bool {
  repeats.check_amendment(chamber, item, item.questions[position]) catch _ { return true }
  false
}

// Whether carrying this question, and the amendments beneath it, would leave the first no words.
fn leaves_root_no_words(item: Business, question: Question) -> Bool {
  var current = copy question
  while item.as_amended(current) is some(amended) { current = amended }
  current.subject is none and words.says_nothing(current.words)
}
