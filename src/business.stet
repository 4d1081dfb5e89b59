// One item of business: the motion that began it, and the motions that have been stacked on that.
import ./amendment { Place, Span }
import ./frame { Frame }
import ./orders { Motion, OrderNumber }
import ./record { Member }
import ./respacing
import ./words { Word }

// The question that a motion applies to: where it is in the stack, and its number in the minutes.
pub data Subject { position: Size, number: Size }

// The frame is its subject's.
pub data Change { place: Place, frame: Frozen<Frame>, span: Span }

// A motion that's before the chamber. `words` is the part that an amendment can change, which for
// an amendment is what it would put into its subject.
pub data Question {
  number: Size,
  motion: Frozen<Motion>,
  mover: Member,
  seconder: Member?,
  words: List<Word>,
  subject: Subject? = none,
  change: Change? = none,
  debate_closed_by: OrderNumber? = none,
}

// The last of the questions is the one that's decided first.
pub type Business { pub readonly questions: List<Question> }
  claim @questions.size > 0

  // However the business has been interrupted, every amendment would still change just the words
  // that it names.
  claim every at in 0..@questions.size { can_stand(@questions[at], @questions, at) }

// Whether the question can stand at this position, which has to be above its subject. If it's an
// amendment, the words that it strikes have to be at the place that it names in its subject, and no
// other amendment may come between the two.
pub spec fn can_stand(question: Question, stack: [Question], at: Int) -> Bool {
  if (question.change is not none) != (question.motion.effect.value is :amend) { return false }
  some(subject) = question.subject else return question.change is none
  if not (subject.position < at <= stack.size) { return false }
  if subject.number != stack[subject.position].number { return false }
  some(change) = question.change else return true
  change.span.fits(stack[subject.position].words)
    and change.frame == stack[subject.position].motion.frame
    and change.place.names(change.span, change.frame, stack[subject.position].words)
    and every between in subject.position + 1..at { stack[between].change is none }
}

// Whether the question could stand on a subject with these words, which an amendment has to have.
pub spec fn suits(question: Question, subject_words: [Word]?) -> Bool {
  if (question.change is not none) != (question.motion.effect.value is :amend) { return false }
  some(change) = question.change else return true
  question.subject is not none
    and subject_words is some(wording)
    and change.span.fits(wording)
    and change.place.names(change.span, change.frame, wording)
}

// The amendment on top of `was` is gone, and its words are in place of those that it struck. Every
// other word and every other question is as it was.
pub spec fn is_amended(was: [Question], now: [Question]) -> Bool {
  top = was.last() else return false
  some(subject) = top.subject else return false
  some(change) = top.change else return false
  if not (subject.position < now.size and now.size == was.size - 1) { return false }
  wording = was[subject.position].words
  end = change.span.at + change.span.struck.size
  end <= wording.size
    and wording[change.span.at..end] == change.span.struck
    and now[subject.position].words
      == wording[..change.span.at]
        + respacing.in_place_of(change.span.struck, top.words)
        + wording[end..]
    and now[subject.position]
      == Question { ..was[subject.position], words: now[subject.position].words }
    and every at in 0..now.size { at == subject.position or now[at] == was[at] }
}

// The first question has these words in place of the span. Every other word is as it was, and so is
// every other question, except that an amendment to the first has kept up with its place.
pub spec fn is_corrected(was: [Question], now: [Question], span: Span, inserted: [Word]) -> Bool {
  if not (0 < was.size and now.size == was.size) { return false }
  wording = was[0].words
  end = span.at + span.struck.size
  end <= wording.size
    and wording[span.at..end] == span.struck
    and now[0].words
      == wording[..span.at] + respacing.in_place_of(span.struck, inserted) + wording[end..]
    and now[0] == Question { ..was[0], words: now[0].words }
    and every at in 1..was.size { keeps_place(was[at], now[at], span, inserted) }
}

spec fn keeps_place(was: Question, now: Question, span: Span, inserted: [Word]) -> Bool {
  some(before) = was.change else return now == was
  if was.subject?.position != 0 { return now == was }
  now == Question { ..was, change: now.change }
    and now.change is some(after)
    and after.place == before.place
    and before.place.is_kept(before.span, after.span, span, inserted)
}

// The text on either side of the amended place is printed as it was, to the last mark and space.
spec fn prints_the_rest_alike(was: [Question], now: [Question]) -> Bool {
  top = was.last() else return false
  (some(subject), some(change)) = (top.subject, top.change) else return false
  if not (subject.position < now.size < was.size) { return false }
  wording = was[subject.position].words
  end = change.span.at + change.span.struck.size
  if end > wording.size { return false }
  (before, after) = (wording[..change.span.at], wording[end..])
  middle = respacing.in_place_of(change.span.struck, top.words)
  words.is_printed_as(wording, before, change.span.struck, after)
    and words.is_printed_as(now[subject.position].words, before, middle, after)
    and words.printed(middle) == words.printed(top.words)
}

pub proof fn amending_spares_the_printed_text(was: [Question], now: [Question]) {
  require is_amended(was, now)
  claim prints_the_rest_alike(was, now)

  top = was.last() else return
  (some(subject), some(change)) = (top.subject, top.change) else return
  wording = was[subject.position].words
  (before, after) = (wording[..change.span.at], wording[change.span.at + change.span.struck.size..])

  // The old wording and the new are made of the same two outer phrases.
  words.prints_in_three(wording, before, change.span.struck, after)

  // Only the middle one differs.
  middle = respacing.in_place_of(change.span.struck, top.words)
  words.prints_in_three(now[subject.position].words, before, middle, after)
}

pub fn Business.new(take question: Question) -> Business {
  proved require can_stand(question, [], 0)

  Business { questions: [question] }
}

pub fn Business.root(self) -> read Question { @questions[0] }

pub fn Business.top(self) -> read Question { @questions[@questions.size - 1] }

pub fn Business.is_substantive(self) -> Bool { @root().motion.effect.value is :resolve }

pub fn Business.find(self, number: Size) -> Size? {
  @questions.find_where(question => question.number == number)
}

// The position of the latest question that this motion can apply to.
pub fn Business.find_subject(self, motion: Motion) -> Size? {
  @questions.find_last_where(question => motion.can_apply_to(question.motion))
}

// There's at most one, since no amendment can come between another and its subject.
pub fn Business.find_amendment_to_root(self) -> Size? {
  @questions.find_where(each => each.change is not none and each.subject?.position == 0)
}

// How many amendments deep a question is: 1 for an amendment, 2 for an amendment to that.
pub fn Business.degree(self, position: Size) -> Int {
  var degree = 0, at = position
  while @questions[at].change is not none and @questions[at].subject is some(subject) {
    degree += 1
    at = subject.position
  }

  degree
}

// The words that this question would amend, if it's an amendment.
pub fn Business.words_amended_by(self, question: Question) -> [Word]? {
  if question.change is none { return none }
  @questions[(try question.subject).position].words[..]
}

// If this is an amendment, returns its subject as that would be if it were carried.
pub fn Business.as_amended(self, question: Question) -> Question? {
  change = try question.change
  subject = @questions[(try question.subject).position]
  Question { ..subject, words: change.span.replace(subject.words, question.words) }
}

// A correction would take away the place that this pending amendment names.
pub data Disturbed { amendment: Size }

// The business with these words in place of a span of the motion that began it. An amendment to
// that motion keeps to the place that it names.
pub fn Business.as_corrected(self, span: Span, inserted: [Word]) -> Business {
  require span.fits(@root().words)
  claim if succeeds { is_corrected(@questions, result.questions, span, inserted) }

  wording = @root().words
  var questions = copy @questions
  questions[0].words = span.replace(wording, inserted)
  if @find_amendment_to_root() is some(at) and @questions[at].change is some(change) {
    found = change.place.follow(change.span, change.frame, wording, span, inserted)
      else fail Disturbed { amendment: @questions[at].number }
    questions[at].change = Change { ..change, span: found }
  }

  Business { questions }
}

pub fn Business.push(edit self, take question: Question) {
  proved require can_stand(question, @questions, @questions.size)

  @questions.push(question)
}

// Puts a decided amendment back on its subject, which is on top, and gives that its earlier words.
pub fn Business.restore(edit self, take amendment: Question, take subject_words: List<Word>) {
  require amendment.subject?.number == @top().number
  require amendment.change?.frame == @top().motion.frame
  proved require suits(amendment, subject_words)

  // The subject may itself have been reopened, and stand lower in the stack than it did.
  position = @questions.size - 1
  amendment.subject = Subject { position, number: @top().number }
  @questions[position].words = subject_words
  @questions.push(amendment)
}

// Removes the questions from this position up. The first can only go with the whole business.
pub fn Business.remove_from(edit self, position: Size) {
  require position >= 1

  @questions.truncate(position)
}

pub fn Business.close_debate_from(edit self, position: Size, order: Str) {
  claim @questions.size == (old @questions).size and every at, question in @questions {
    was = (old @questions)[at]
    question == if at < position { was } else { Question { ..was, debate_closed_by: order } }
  }

  for at in position..@questions.size { @questions[at].debate_closed_by = order }
}

// Makes the change that the top question proposes, and removes that question. Returns its subject.
pub fn Business.adopt_amendment(edit self) -> Question {
  claim is_amended(old @questions, @questions)

  top = @questions.remove(@questions.size - 1)
  (some(subject), some(change)) = (top.subject, top.change) else panic("it isn't an amendment")
  edit wording = @questions[subject.position].words
  wording = change.span.replace(wording, top.words)
  @questions[subject.position]
}
