// The state of the chamber, and what each event does to it.
import time { Date }
import ./admission
import ./business { Business, Question }
import ./corrections
import ./journal { Journal, PastVote }
import ./orders { OrderNumber, StandingOrders, Until }
import ./promises
import ./record { Correction, Event, Member, Proposal, Vote }
import ./repeats
import ./roll { Roll }
import ./rulings { Refusal }
import ./shelf { Return, Shelved }
import ./voting { Headcount, Tally }
import ./words

// The question exactly as it was put. With no tally, nobody objected to it.
pub data Decision { question: Question, tally: Tally?, headcount: Headcount, is_carried: Bool }

// Something for the minutes.
pub type Entry =
  | opened(Date, List<Member>)
  | closed(unfinished: List<Business>, lapsed: List<Business>)
  | arrived(Member)
  | left(Member)
  | admitted(Question)
  | corrected(Correction, now: Question)
  | spoke(Member, on: Size)
  | decided(Decision)
  | amended(Question)
  | resolved(Question)
  | shelved(Shelved)
  | returned(Business, OrderNumber)
  | annulled(List<Question>, OrderNumber)  // The last is reopened, and follows any subject it has.
  | debate_closed(List<Question>, OrderNumber)
  | dropped(List<Question>, OrderNumber)

// The record says something that can't have happened, so there's nothing for the chair to rule on.
pub data Impossible { message: Text }

pub type Chamber {
  pub readonly date: Date? = none,  // This is the latest sitting's, even once that has closed.
  pub readonly is_sitting: Bool = false,
  pub readonly present: Roll = Roll.new(),
  pub readonly floor: List<Business> = [],  // Each item has interrupted the one before it.
  pub readonly shelf: List<Shelved> = [],   // This is in the order that it was set aside.
  pub readonly journal: Journal = Journal.new(),
  pub readonly sittings_opened: Size = 0,
  pub readonly motions_admitted: Size = 0,
}

pub fn Chamber.new() -> Chamber { Chamber {} }

pub fn Chamber.pending(self) -> read Question? { (try @floor.last()).top() }

pub fn Chamber.today(self) -> Date { @date else panic("a sitting has opened") }

pub fn Chamber.has_quorum(self, standing: StandingOrders) -> Bool {
  @present.count() >= (standing.quorum?.value else 0)
}

// Fails with a Refusal if the event is out of order.
pub fn Chamber.apply(edit self, standing: StandingOrders, event: Event) -> List<Entry> {
  // ---- Refusals ----

  // An event that's ruled out of order changes nothing.
  claim if fails { identical(self, old self) }

  // The ruling cites the order that it rests on.
  claim if fails Refusal(refusal) {
    promises.is_rightly_cited(old self, standing, event, refusal)
  }

  // ---- Sittings and speeches ----

  // Quorums and thresholds are worked out from a true roll, and days from a true calendar.
  claim if succeeds { promises.keeps_roll(old self, self, event) }
  claim if succeeds { promises.keeps_calendar(old self, self, event) }

  // A member who's present may speak just when the pending question is open to debate.
  claim if event is :speaks(member) { succeeds == promises.may_speak(old self, standing, member) }

  // Comings, goings and speeches change no business, and nor does the opening of a sitting.
  claim if succeeds and event is :opens(_, _) | :arrives(_) | :leaves(_) | :speaks(_) {
    promises.is_left_with(self, standing, old @floor, old @shelf)
  }

  claim if succeeds and event is :closes { promises.only_lapses(old self, self) }

  // ---- Motions ----

  // A motion is only admitted if it has precedence, and then it's pending just as it was moved.
  claim if succeeds and event is :moves(proposal) {
    promises.is_rightly_admitted(old self, self, proposal)
      and promises.is_supported(old self, standing, proposal)
      and promises.only_adds_question(old self, self)
  }

  // No number is given twice, since a vote or a motion to take up names its business by one.
  claim if event is not :moves(_) { @motions_admitted == old @motions_admitted }

  // ---- Votes ----

  // A vote is on the exact wording then pending, and is decided by that motion's threshold.
  claim if succeeds and event is :votes(vote) {
    result.first() is some(:decided(put)) and promises.is_rightly_put(old self, standing, vote, put)
  }

  // A vote has the effect that the orders give its motion, and no other. So a defeat changes no
  // wording, an amendment only what it names, and a postponement none.
  claim if succeeds and event is :votes(_) and result.first() is some(:decided(put)) {
    promises.is_rightly_disposed_of(old self, self, standing, put.is_carried, result[1..])
  }

  // The minutes are given no resolution and no amended wording, other than one that was just
  // carried.
  claim if succeeds {
    every entry in result { promises.is_earned(self, result, entry) }
  }

  // What the chair is told will follow a vote is what does follow.
  claim if succeeds and event is :votes(_) and result.first() is some(:decided(put)) {
    if (old self).foresee(standing, put.is_carried) returns (future, foreseen) {
      identical(future, self) and foreseen == result[1..]
    }
  }

  // ---- Corrections ----

  // Only its mover can correct a motion. Just the words that she names change, and it's minuted.
  claim if succeeds and event is :corrects(correction) {
    promises.is_rightly_corrected(old self, self, standing, correction, result)
  }

  // The minutes are given no correction that wasn't made.
  claim if succeeds and event is not :corrects(_) {
    every entry in result { entry is not :corrected(_, _) }
  }

  // A correction doesn't get a motion past a `not renewable`, whether a vote bars its new words or
  // they await a decision.
  claim if succeeds and result.first() is some(:corrected(_, question)) {
    promises.repeats_nothing(old self, question.motion, repeats.likenesses(question, none))
  }

  claim if succeeds and result.first() is some(:corrected(_, question)) {
    promises.repeats_nothing_undecided(old self, question)
  }

  // No correction is made that a pending or waiting motion to reconsider would undo.
  claim if succeeds and event is :corrects(correction) {
    every item in old @floor {
      not promises.would_restore(old self, item.questions[0], correction.number)
    }
  }

  // ---- Business that's set aside ----

  // It's never lost or altered, and comes back when it's due and no sooner.
  claim promises.keeps_shelf(old self, self)
  claim if succeeds { promises.leaves_nothing_due(self, standing) }
  claim if succeeds { promises.returns_nothing_early(old self, self, result) }

  // ---- Repeats ----

  // No motion gets past a `not renewable` that bars it.
  claim if succeeds and event is :moves(proposal) {
    promises.pending_repeats_no_vote(old self, self, proposal.motion)
  }

  // However repeats are recognized, a resolution that's been decided can't just be moved again.
  claim if succeeds and event is :moves(proposal) and proposal.motion.effect.value is :resolve {
    every vote in (old @journal).votes {
      not (promises.is_binding(vote, old self, proposal.motion)
        and promises.is_word_for_word(vote.question, proposal))
    }
  }

  // A `not renewable` motion isn't moved in words that await a decision.
  claim if succeeds and event is :moves(_) {
    @pending() is some(question) and promises.repeats_nothing_undecided(old self, question)
  }

  // ---- Past votes and reconsideration ----

  // The journal is a true record of the votes.
  claim if event is not :votes(_) { identical(@journal, old @journal) }
  claim if succeeds and event is :votes(_) and result.first() is some(:decided(put)) {
    promises.records_vote(old self, self, standing, put)
      and promises.records_reconsideration(old self, self, put)
  }

  // A vote stands until a motion to reconsider it is carried.
  claim if succeeds { promises.keeps_votes(old self, self, result) }

  // A motion to reconsider is only admitted if it names a vote that it can reopen.
  claim if succeeds and event is :moves(_) {
    @pending() is some(question) and promises.may_reconsider(old self, question)
  }

  if not @is_sitting and event is not :opens(_, _) {
    fail Impossible { message: "no sitting is open" }
  }

  entries = match event {
    :opens(date, present) => @open(standing, date, present)
    :closes => @close()
    :arrives(member) => @arrive(standing, member)
    :leaves(member) => @leave(member)
    :moves(proposal) => @move(standing, proposal)
    :corrects(correction) => @correct(standing, correction)
    :speaks(member) => @speak(standing, member)
    :votes(vote) => @vote(standing, vote)
  }

  entries + @call_due_business(standing)
}

// The chamber as it would be once the pending question was decided, and what that would do.
pub fn Chamber.foresee(self, standing: StandingOrders, is_carried: Bool) -> (Chamber, List<Entry>) {
  require not @floor.is_empty()

  var future = copy self
  entries = future.dispose(standing, is_carried) + future.call_due_business(standing)
  (future, entries)
}

// Postponed business comes back by itself, as soon as the chamber is free to deal with it.
fn Chamber.call_due_business(edit self, standing: StandingOrders) -> List<Entry> {
  if not (@is_sitting and @floor.is_empty() and @has_quorum(standing)) { return [] }
  today = @today()
  position = @shelf.find_where(each => each.is_due(today, @sittings_opened)) else return []
  [@bring_back(position, @shelf[position].by.motion.effect.order)]
}

fn Chamber.bring_back(edit self, position: Size, take order: OrderNumber) -> Entry {
  item = @shelf.remove(position).business
  @floor.push(item)
  :returned(item, order)
}

fn Chamber.open(edit self, standing: StandingOrders, date: Date, present: [Member]) -> List<Entry> {
  if @is_sitting {
    fail Impossible { message: "the last sitting hasn't closed" }
  }

  if @date is some(last) and date.is_before(last) {
    fail Impossible { message: "this sitting is dated before the last one, on {last}" }
  }

  var roll = Roll.new()
  for member in present {
    check_can_enter(roll, member, standing)
    roll.add(member)
  }

  @date = date
  @is_sitting = true
  @sittings_opened += 1
  @present = roll
  [:opened(date, present)]
}

fn check_can_enter(present: Roll, member: Str, standing: StandingOrders) {
  if present.find(member) is some(first) {
    fail Impossible { message: "{first} is already present" }
  }

  if present.count() >= standing.seats {
    fail Impossible { message: "there's no seat for {member}: all {standing.seats} are taken" }
  }
}

fn Chamber.check_present(self, member: Str) {
  if not @present.has(member) { fail Impossible { message: "{member} isn't present" } }
}

// Motions that would be resolutions stay pending. The rest, such as a recess, were about this
// sitting.
fn Chamber.close(edit self) -> List<Entry> {
  claim promises.only_lapses(old self, self)

  lapsed = @floor.filter(item => not item.is_substantive())
  @floor.retain(item => item.is_substantive())
  @is_sitting = false
  @present = Roll.new()
  [:closed(@floor, lapsed)]
}

fn Chamber.arrive(edit self, standing: StandingOrders, member: Str) -> List<Entry> {
  check_can_enter(@present, member, standing)
  @present.add(member)
  [:arrived(member)]
}

fn Chamber.leave(edit self, member: Str) -> List<Entry> {
  @check_present(member)
  @present.remove(member)
  [:left(member)]
}

fn Chamber.move(edit self, standing: StandingOrders, proposal: Proposal) -> List<Entry> {
  // These two are steps toward the same claims on `apply`. The prover doesn't find those proofs
  // while it has every other kind of event to consider as well.
  claim if fails Refusal(refusal) {
    promises.is_rightly_cited(old self, standing, :moves(proposal), refusal)
  }

  claim if succeeds {
    promises.pending_repeats_no_vote(old self, self, proposal.motion)
  }

  @check_present(proposal.mover)
  if proposal.seconder is some(seconder) { @check_present(seconder) }
  question = admission.admit(self, standing, proposal)
  if question.subject is none {
    @floor.push(Business.new(question))
  } else {
    @floor[@floor.size - 1].push(question)
  }

  @motions_admitted = question.number
  [:admitted(question)]
}

fn Chamber.correct(edit self, standing: StandingOrders, correction: Correction) -> List<Entry> {
  @check_present(correction.member)
  number = correction.number
  at = @floor.find_where(item => item.find(number) is not none) else fail Impossible {
    message: "motion {number} isn't the pending question, or waiting beneath it",
  }

  @floor[at] = corrections.admit(self, standing, @floor[at], correction)
  [:corrected(correction, @floor[at].root())]
}

fn Chamber.speak(self, standing: StandingOrders, member: Str) -> List<Entry> {
  @check_present(member)
  question = @pending() else fail Impossible { message: "there's no question to speak on" }
  rulings.check_debate(self, standing, question)
  [:spoke(member, question.number)]
}

fn Chamber.vote(edit self, standing: StandingOrders, vote: Vote) -> List<Entry> {
  decision = @count(standing, vote)
  [:decided(decision)] + @dispose(standing, decision.is_carried)
}

fn Chamber.count(self, standing: StandingOrders, vote: Vote) -> Decision {
  question = @pending() else fail Impossible { message: "there's no question to vote on" }
  if vote.on is some(number) and number != question.number {
    fail Impossible { message: "the question is on motion {question.number}, not motion {number}" }
  }

  headcount = Headcount { present: @present.count(), seats: standing.seats }
  tally = vote.tally else Tally { ayes: headcount.present, noes: 0 }
  counted = tally.ayes + tally.noes + tally.abstentions
  if counted > headcount.present {
    fail Impossible { message: "{counted} are counted, but only {headcount.present} are present" }
  }

  rulings.check_quorum(self, standing, question.motion)
  is_carried = rulings.is_carried(question.motion, tally, headcount)
  Decision { question, tally: vote.tally, headcount, is_carried }
}

// Removes the pending question, and gives it its effect if it was carried.
fn Chamber.dispose(edit self, standing: StandingOrders, is_carried: Bool) -> List<Entry> {
  top = @floor.size - 1
  question = copy @floor[top].top()
  order = question.motion.effect.order
  if standing.remembers(question.motion) {
    @journal.add(PastVote.new(@floor[top], @today(), is_carried))
  }

  if question.motion.effect.value is :reconsider(_) {
    @journal.note_reconsidered(number_named(question))
  }

  if is_carried and question.change is not none { return [:amended(@floor[top].adopt_amendment())] }
  @remove_from(@floor[top].questions.size - 1)
  if not is_carried { return [] }

  match question.motion.effect.value {
    :amend => panic("every amendment has a change to make")
    :resolve => [:resolved(question)]
    :set_aside(until) => [@set_aside(top, question, until)]
    :take_up(set_aside_by) => {
      position = shelf.find(@shelf, question.words, set_aside_by)
        else panic("business stays set aside while a motion to take it up is pending")
      [@bring_back(position, order)]
    }
    :reconsider(_) => [@reopen(top, question)]
    :close_debate => {
      position = subject_position(question)
      @floor[top].close_debate_from(position, order)
      [:debate_closed(@floor[top].questions[position..], order)]
    }
    :drop => {
      position = subject_position(question)
      dropped = copy @floor[top].questions[position..]
      @remove_from(position)
      [:dropped(dropped, order)]
    }
    :adjourn => @close()
    :nothing => []
  }
}

fn subject_position(question: Question) -> Size {
  question.subject?.position
    else panic("the orders' reader gives this motion something to apply to")
}

fn number_named(question: Question) -> Int {
  words.number_in(question.words) else panic("other words are ruled out of order")
}

// Annuls the vote that a motion to reconsider names, and puts its question before the chamber
// again.
fn Chamber.reopen(edit self, position: Size, by: Question) -> Entry {
  // A motion to reconsider is business of its own, so none of that is left.
  require position == @floor.size

  at = @journal.find(number_named(by))
    else panic("a vote stands while a motion to reconsider it is pending")
  @journal.annul(at)
  vote = @journal.votes[at]
  question = Question { ..vote.question, debate_closed_by: none }
  order = by.motion.effect.order
  if question.subject is none {
    @floor.push(Business.new(question))
    return :annulled([question], order)
  }

  edit item = @floor[@floor.size - 1]
  if words.join(item.top().words) != vote.wording_left() {
    panic("nothing changes an amendment's subject while a motion to reconsider it is pending")
  }

  earlier = vote.subject_words else panic("a vote on an amendment keeps its subject's words")
  item.restore(question, earlier.value)
  :annulled(item.questions.last_items(2), order)
}

// Removes the questions from this position up, in the business that's being dealt with.
fn Chamber.remove_from(edit self, position: Size) {
  if position == 0 { @floor.pop() } else { @floor[@floor.size - 1].remove_from(position) }
}

fn Chamber.set_aside(edit self, position: Size, by: Question, until: Until) -> Entry {
  // A motion to set business aside always has that business beneath it, so some of it is left.
  require position == @floor.size - 1

  returns: Return = match until {
    :date => :on_date(shelf.date_in(by.words) else panic("other words are ruled out of order"))
    :next_sitting => :after_sitting(@sittings_opened)
    :taken_up => :when_taken_up
  }

  shelved = Shelved.new(@floor.remove(position), by, returns)
  @shelf.push(shelved)
  :shelved(shelved)
}
