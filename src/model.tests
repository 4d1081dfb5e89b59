// A plain model of a sitting under any rulebook, which calls none of the program's code. It has one
// flat stack, and only looks for an amendment's place when it needs it.
import ./rulebook { Kind, Majority, Rulebook }

pub type Form = strike | before | after | add | substitute
pub data Change { form: Form, quote: List<Text>, which: Int? }

// `of` is the number of the motion that it applies to.
pub data Pending {
  kind: Kind,
  words: List<Text>,
  change: Change? = none,
  number: Int = 0,
  of: Int? = none,
  closed_by: Text? = none,
  mover: Text = "",
}

pub data SetAside { stack: List<Pending>, by: Pending, sitting: Int }

// A vote that stands. `before` and `after` are an amendment's subject without it and with it.
pub data Decided {
  motion: Pending,
  year: Int,
  is_carried: Bool,
  before: List<Text>,
  after: List<Text>,
}

pub data Count { ayes: Int, noes: Int, abstaining: Int = 0, is_chair_for: Bool? = none }

pub type Act =
  | opens(year: Int, present: List<Text>)
  | closes
  | arrives(Text)
  | leaves(Text)
  | speaks(Text)
  | moves(Pending, mover: Text, seconder: Text?)
  | corrects(Text, number: Int, Change, new: List<Text>)
  | votes(Count?, on: Int?)

// Some words of a ruling, and the orders that it cites.
pub data Ruling { says: Text, cites: List<Text> }

// A refusal lists every ground that the chair could give.
pub type Outcome =
  | impossible
  | lacks_on(pending: Int, refused_line: Int)
  | refused(List<Ruling>)
  | allowed

pub data Model {
  book: Rulebook,
  stack: List<Pending> = [],
  shelf: List<SetAside> = [],
  decided: List<Decided> = [],
  reconsidered: List<Text> = [],
  present: List<Text> = [],
  is_open: Bool = false,
  year: Int = 2027,
  sittings: Int = 0,
  motions: Int = 0,
  line: Int = 0,
  refused_line: Int? = none,  // This is the latest motion to be refused since the last vote.

  // These are what the minutes of the last event should have, if it was allowed.
  wordings: List<Text> = [],
  rulings: List<Ruling> = [],
}

pub fn spell(words: [Text]) -> Text {
  var text = words.join(" ").replace("( ", "(")
  for mark in [",", ".", ")"] { text = text.replace(" {mark}", mark) }
  text
}

fn sounds_alike(first: Str, second: Str) -> Bool {
  first.replace("'", "’") == second.replace("'", "’")
}

pub fn Change.chosen(self) -> Text {
  if @which is some(which) { ["1st ", "2nd ", "3rd "][which - 1] } else { "" }
}

// The question as the chair should put it.
pub fn Pending.question(self) -> Text {
  words = spell(@words)
  change = @change else return @kind.question(words)
  subject = @of.map(number => "motion {number}") else "the wording"
  "That {subject} be amended by {change.phrase(words)}."
}

fn Change.phrase(self, words: Str) -> Text {
  quote = "{if @which is none { "" } else { "the " }}{@chosen()}“{spell(@quote)}”"
  match @form {
    :strike if words.is_empty() => "striking {quote}"
    :strike => "striking {quote} and inserting “{words}”"
    :before | :after => "inserting “{words}” {@form.name} {quote}"
    :add => "adding “{words}” at the end"
    :substitute => "substituting “{words}”"
  }
}

// Every sitting is on the 9th of January.
pub fn date(year: Int) -> Text { "{year}-01-09" }

fn year_in(words: [Text]) -> Int? {
  [word] = words else return none
  (try word.strip_suffix("-01-09")).to_int()
}

fn ruling(says: Str, order: Str) -> Ruling { Ruling { says, cites: [order] } }

fn cuts_ellipsis(words: [Text], at: Int) -> Bool {
  run = words[..at].find_last_where(word => word != ".").map(last => last + 1) else 0
  behind = (at - run) % 3
  behind > 0 and words[at - behind..].first_items(3).join("") == "..."
}

fn Pending.quoted_at(self, change: Change) -> Int? {
  lead = if change.which is none { List<Text>() } else { copy @kind.lead }
  heard = lead + @words
  var found = List<Int>()
  for at in 0..heard.size - change.quote.size + 1 {
    if cuts_ellipsis(heard, at) or cuts_ellipsis(heard, at + change.quote.size) { continue }
    if sounds_alike(heard[at..at + change.quote.size].join(" "), change.quote.join(" ")) {
      found.push(at - lead.size)
    }
  }

  if change.which is none and found.size > 1 { return none }
  at = try found.get((change.which else 1) - 1)
  if at < 0 { none } else { at }
}

fn has_no_words(words: [Text]) -> Bool { words.all(word => word is "," | "." | "(" | ")") }

fn Pending.amended(self, change: Change, new: [Text]) -> List<Text>? {
  if change.form is :add { return @words + new }
  if change.form is :substitute { return new }
  size = change.quote.size
  at = try @quoted_at(change)
  middle = match change.form {
    :before => new + @words[at..at + size]
    :after => @words[at..at + size] + new
    else => copy new
  }

  @words[..at] + middle + @words[at + size..]
}

fn Model.at(self, number: Int?) -> Int {
  @stack.find_where(each => each.number == number) else panic("it's pending")
}

// Where the business that's being dealt with begins.
fn Model.start(self) -> Int { @stack.find_last_where(each => each.of is none) else 0 }

pub fn Model.subject_for(self, kind: Kind) -> Pending? {
  @stack[@start()..].last_where(each => kind.applies_to.has(each.kind.name))
}

fn Model.has_quorum(self) -> Bool { @present.size >= (@book.quorum else 0) }

fn Model.quorum_grounds(self, kind: Kind) -> List<Ruling> {
  if @has_quorum() or @book.order_for(kind, :no_quorum) is not none { return [] }
  [ruling("the number present is {@present.size}", "quorum")]
}

fn Model.degree(self, motion: Pending) -> Int {
  if motion.change is none { 0 } else { 1 + @degree(@stack[@at(motion.of)]) }
}

fn Model.find_shelved(self, motion: Pending) -> Int? {
  @shelf.find_where(each => {
    motion.words == ["{each.stack[0].number}"] and motion.kind.takes_from.has(each.by.kind.name)
  })
}

// What's wrong with a motion's words, or with those that it would leave beneath it.
fn Model.wording_grounds(self, motion: Pending, order: Str) -> List<Ruling> {
  if motion.change is some(change) {
    subject = @stack[@at(motion.of)]
    words = subject.amended(change, motion.words)
      else return [ruling("of motion {subject.number} that are open to amendment", order)]
    if words == subject.words {
      return [ruling("no change to motion {subject.number}.", order)]
    }

    return @wording_grounds(Pending { ..subject, words }, order)
  }

  var grounds = List<Ruling>()
  if motion.kind.has_blank and has_no_words(motion.words) {
    is_new = motion.number > @motions
    says = if is_new { "it has no words" } else { "leave motion {motion.number} with no words" }
    grounds.push(ruling(says, order))
  } else if motion.kind.does is :postpone and (year_in(motion.words) else 0) <= @year {
    grounds.push(Ruling { says: "a later date", cites: [order, "{motion.kind.name}.effect"] })
  }

  if motion.kind.does is :take_up and @find_shelved(motion) is none {
    grounds.push(ruling("names no business that's set aside", order))
  }

  grounds
}

// What stands in a motion's way, among the questions that are pending.
fn Model.pending_grounds(self, motion: Pending) -> List<Ruling> {
  kind = motion.kind
  subject_at = if motion.of is none { -1 } else { @at(motion.of) }
  var grounds = List<Ruling>()
  for at, other in @stack {
    if at > subject_at and other.kind.rank >= kind.rank {
      cites: List<Text> = ["{kind.name}.rank", "{other.kind.name}.rank"]
      grounds.push(Ruling { says: "doesn't outrank motion {other.number} ", cites })
    }

    if kind.does is :amend and at > subject_at and other.change is not none {
      grounds.push(ruling("motion {other.number}, an amendment, has to", "{kind.name}.effect"))
    }

    if kind.does is :take_up {
      grounds.push(ruling("has to be disposed of first", "{kind.name}.effect"))
    }
  }

  // Only the nearest closed question is named, and only if quorum and rank are no obstacle.
  is_outranked = @stack[subject_at + 1..].any(other => other.kind.rank >= kind.rank)
  if @book.order_for(kind, :closure) is some(order)
      and @stack[max(subject_at, 0)..].last_where(other => other.closed_by is not none)
        is some(closed)
      and not is_outranked
      and @quorum_grounds(kind).is_empty() {
    grounds.push(ruling("debate on motion {closed.number} has been closed", order))
  }

  if kind.max_degree is some(limit) and @degree(motion) > limit {
    grounds.push(ruling("stacked {limit} deep", "{kind.name}.degree"))
  }

  grounds
}

fn Model.days_since(self, year: Int) -> Int {
  var days = 0
  for each in year..@year {
    days += if each % 4 == 0 and (each % 100 != 0 or each % 400 == 0) { 366 } else { 365 }
  }

  days
}

// The words of an amendment's subject, without it and with it.
fn Model.before_and_after(self, motion: Pending) -> (List<Text>, List<Text>) {
  change = motion.change else return ([], [])
  subject = @stack[@at(motion.of)]
  (subject.words, subject.amended(change, motion.words) else panic("it has a place"))
}

fn Model.repeats(self, motion: Pending, past: Decided) -> Bool {
  if motion.kind.does != past.motion.kind.does or motion.of != past.motion.of { return false }
  is_same_question = sounds_alike(motion.question(), past.motion.question())
  if motion.kind.does is :resolve { return is_same_question }
  after = spell(@before_and_after(motion).1)
  if past.is_carried { return sounds_alike(after, spell(past.before)) }
  is_same_question or sounds_alike(after, spell(past.after))
}

fn Model.repeat_ground(self, motion: Pending) -> Ruling? {
  days = try motion.kind.not_renewable
  order = "{motion.kind.name}.renewal"
  past = @decided.last_where(each => @days_since(each.year) < days and @repeats(motion, each))
    else return ruling("it repeats motion {try @twin(motion)}, which hasn't been decided.", order)
  verdict = if past.is_carried { "carried" } else { "lost" }
  ruling("it repeats motion {past.motion.number}, which was {verdict} on {date(past.year)}.", order)
}

// The `resolve` motions that are pending, waiting or set aside.
pub fn Model.undecided(self) -> List<Pending> {
  (@stack + @shelf.flat_map(item => copy item.stack)).filter(each => each.kind.does is :resolve)
}

fn Model.twin(self, motion: Pending) -> Int? {
  if motion.kind.does is not :resolve { return none }
  @undecided()
    .filter(
      each => each.number != motion.number and sounds_alike(each.question(), motion.question())
    )
    .map(each => each.number)
    .min()
}

fn Model.find_decided(self, named: Str) -> Int? {
  @decided.find_where(each => "{each.motion.number}" == named)
}

// The first ground on which a motion of this kind can't reconsider the one that it names.
fn Model.reconsideration_ground(self, kind: Kind, named: Str) -> Ruling? {
  order = "{kind.name}.effect"
  if @reconsidered.has(named) {
    return ruling("reconsideration of motion {named} has already been decided.", order)
  }

  no_vote = ruling("it names no vote that it can reopen.", order)
  past = @decided[@find_decided(named) else return no_vote]
  if not kind.reopens.has(past.motion.kind.name) { return no_vote }
  if kind.within is some(days) and @days_since(past.year) > days {
    says = "the vote on motion {named}, on {date(past.year)}, is too old to reopen."
    return ruling(says, "{kind.name}.within")
  }

  some(subject) = past.motion.of
    else return ruling("{listed([try @stack.last()])} has to be disposed of first.", order)

  if @stack.last()?.number != subject {
    return ruling("motion {subject} isn't the pending question.", order)
  }

  left = if past.is_carried { past.after } else { past.before }
  if spell(@stack[@at(subject)].words) == spell(left) { return none }
  ruling("motion {subject} has been amended since.", order)
}

fn Model.history_ground(self, motion: Pending) -> Ruling? {
  if motion.kind.does is not :reconsider { return @repeat_ground(motion) }
  @reconsideration_ground(motion.kind, spell(motion.words))
}

// The nearest `substitute` that would have nothing to put in, if this motion were carried.
fn Model.emptied_substitute(self, motion: Pending) -> Int? {
  change = try motion.change
  if change.form is :substitute and motion.words.is_empty() { return motion.number }
  @emptied_substitute(Pending { ..@stack[@at(motion.of)], words: @before_and_after(motion).1 })
}

fn Model.move(edit self, moved: Pending, mover: Str, seconder: Text?) -> Outcome {
  if not [mover, seconder else mover].all(member => @present.has(member)) { return :impossible }
  kind = moved.kind
  motion = Pending { ..moved, number: @motions + 1, of: @subject_for(kind)?.number, mover }
  var grounds = @quorum_grounds(kind)
  if motion.of is none and not kind.applies_to.is_empty() {
    says = if @stack.is_empty() { "no question is pending" } else { "it doesn't apply to" }
    return :refused(grounds + [ruling(says, "{kind.name}.applies")])
  }

  grounds += @pending_grounds(motion) + @wording_grounds(motion, "{kind.name}.effect")
  if not grounds.is_empty() { return :refused(grounds) }
  if @history_ground(motion) is some(ground) { return :refused([ground]) }
  if @book.order_for(kind, :seconder) is some(order) {
    if seconder is none { return :refused([ruling("it has no seconder", order)]) }
    if seconder == mover { return :refused([ruling("second their own motion", order)]) }
  }

  if @emptied_substitute(motion) is some(number) {
    return :refused([ruling("leave motion {number} with no words", "{kind.name}.effect")])
  }

  @motions += 1
  @stack.push(motion)
  var cites: List<Text> = ["{kind.name}.effect", "{kind.name}.rank"]
  if motion.of is not none { cites.push("{kind.name}.applies") }
  @wordings.push(motion.question())
  @rulings.push(Ruling { says: "In order.", cites })
  :allowed
}

// Whether the words that an amendment quotes are still the same ones after a correction. To tell,
// the correction is also made to a copy in which each word is replaced by its position.
fn keeps_place(pending: Change, motion: Pending, change: Change, new: [Text]) -> Bool {
  if pending.form is :add | :substitute { return true }
  corrected = motion.amended(change, new) else panic("it has a place")
  was = motion.quoted_at(pending) else panic("it has a place")
  now = Pending { ..motion, words: corrected }.quoted_at(pending) else return false
  size = pending.quote.size

  tags = List.filled_by(motion.words.size, at => "{at}")
  quote = tags[motion.quoted_at(change) else 0..].first_items(change.quote.size)
  traced = Pending { ..motion, words: tags }.amended(
    Change { ..change, quote, which: none },
    new.map(_ => "new"),
  ) else panic("each tag appears once")
  if traced.find(tags[was]) is some(first) { return first == now }
  if traced.find(tags[was + size - 1]) is some(last) { return last == now + size - 1 }
  traced[now..now + size].all(tag => tag == "new")
    and (now == was or corrected.size - now == motion.words.size - was)
}

// Whether carrying this motion and the amendments beneath it would leave the numbered one no words.
fn Model.would_empty(self, motion: Pending, number: Int) -> Bool {
  if motion.change is none {
    return motion.number == number and has_no_words(motion.words)
  }

  @would_empty(Pending { ..@stack[@at(motion.of)], words: @before_and_after(motion).1 }, number)
}

// The first ground for refusing a correction.
fn Model.correction_ground(
  self,
  member: Str,
  motion: Pending,
  change: Change,
  new: [Text],
) -> Ruling? {
  (kind, number) = (motion.kind, motion.number)
  if @quorum_grounds(kind) is [ground] { return ground }
  if not kind.may_correct {
    return ruling("motion {number} can't be corrected.", "{kind.name}.effect")
  }

  order = "{kind.name}.correction"
  if member != motion.mover {
    return ruling("only its mover may correct motion {number}.", order)
  }

  words = motion.amended(change, new)
    else return ruling("of motion {number} that are open to amendment", order)
  if words == motion.words or not kind.has_blank {
    return ruling("no change to motion {number}.", order)
  }

  no_words = ruling("leave motion {number} with no words.", order)
  if has_no_words(words) { return no_words }
  for other in @stack {
    if other.kind.does is :reconsider
        and @find_decided(spell(other.words)) is some(at)
        and @decided[at].motion.of == number {
      return ruling("{listed([other])} has to be disposed of first.", order)
    }
  }

  var future = copy self
  future.stack[@at(number)].words = words
  for other in @stack {
    if other.of != number { continue }
    pending = other.change else continue
    if not keeps_place(pending, motion, change, new)
        or (@repeat_ground(other) is none and future.repeat_ground(other) is not none) {
      return ruling("motion {other.number}, an amendment, has to be decided first.", order)
    }
  }

  if @stack.any(other => future.would_empty(other, number)) { return no_words }
  @repeat_ground(Pending { ..motion, words })
}

fn Model.correct(edit self, member: Str, number: Int, change: Change, new: [Text]) -> Outcome {
  at = @stack.find_where(each => each.number == number) else return :impossible
  if not @present.has(member) { return :impossible }
  if @correction_ground(member, @stack[at], change, new) is some(ground) {
    return :refused([ground])
  }

  edit motion = @stack[at]
  motion.words = motion.amended(change, new) else panic("it has a place")
  says = "{member} corrected {listed([motion])} by {change.phrase(spell(new))}. In order."
  @rulings.push(ruling(says, "{motion.kind.name}.correction"))
  @wordings.push(motion.question())
  :allowed
}

fn Model.speak(self, member: Str) -> Outcome {
  top = @stack.last() else return :impossible
  if not @present.has(member) { return :impossible }
  var grounds = @quorum_grounds(top.kind)
  if @book.order_for(top.kind, :no_debate) is some(order) {
    grounds.push(ruling("motion {top.number} is decided without debate", order))
  }

  if top.closed_by is some(order) {
    grounds.push(ruling("debate on motion {top.number} has been closed", order))
  }

  if grounds.is_empty() { :allowed } else { :refused(grounds) }
}

fn Count.text(self) -> Text {
  var text = "{@ayes} for, {@noes} against"
  if @abstaining > 0 { text.add(", {@abstaining} abstaining") }
  if @is_chair_for == true { text.add(", and the chair's casting vote for") }
  if @is_chair_for == false { text.add(", and the chair's casting vote against") }
  text
}

fn Majority.is_met(self, ayes: Int, whole: Int) -> Bool {
  margin = ayes * @denominator - whole * @numerator
  ayes > 0 and (margin > 0 or (margin == 0 and @bound == "at least"))
}

// What the majority is a share of, unless that's the votes cast.
fn Model.whole(self, majority: Majority) -> Int? {
  match majority.base {
    "the seats" => @book.seats
    "those present" => @present.size
    else => none
  }
}

fn Model.requirement(self, majority: Majority) -> Text {
  whole = @whole(majority) else return majority.text()
  var fewest = 0
  while not majority.is_met(fewest, whole) { fewest += 1 }
  "{majority.text()}, which is {fewest} of {whole}"
}

fn Model.vote(edit self, counted: Count?, on: Int?) -> Outcome {
  top = copy @stack.last() else return :impossible
  count = counted else Count { ayes: @present.size, noes: 0 }
  if (on else top.number) != top.number { return :impossible }
  if count.ayes + count.noes + count.abstaining > @present.size { return :impossible }

  (majority, majority_order) = @book.majority(top.kind)
  is_simple = majority.is_simple()
  (has_casting_vote, order) = @book.setting(top.kind, :casting)
  casting_order = (if is_simple { order } else { none }) else majority_order
  is_for_chair = is_simple and has_casting_vote and count.ayes == count.noes and count.ayes > 0
  var grounds = @quorum_grounds(top.kind)
  if is_for_chair != (count.is_chair_for is not none) {
    says = if is_for_chair { "has to give a casting vote" } else { "has no casting vote" }
    grounds.push(ruling(says, casting_order))
  }

  if not grounds.is_empty() { return :refused(grounds) }
  has_majority = majority.is_met(count.ayes, @whole(majority) else (count.ayes + count.noes))
  is_carried = count.is_chair_for else has_majority
  @wordings.push(top.question())
  verdict = if is_carried { "Carried" } else { "Lost" }
  figures = counted.map(each => each.text()) else "no objection"
  @rulings.push(Ruling {
    says: "{verdict}: {figures}. It needed {@requirement(majority)}.",
    cites: if is_for_chair { [majority_order, casting_order] } else { [majority_order] },
  })

  if top.kind.does is :resolve | :amend {
    (before, after) = @before_and_after(top)
    @decided.push(Decided { motion: top, year: @year, is_carried, before, after })
  }

  if top.kind.does is :reconsider { @reconsidered.push(spell(top.words)) }
  @stack.pop()
  if is_carried { @carry_out(top) }
  :allowed
}

fn Model.carry_out(edit self, motion: Pending) {
  order = "{motion.kind.name}.effect"
  match motion.kind.does {
    :nothing => {}
    :resolve => @rulings.push(ruling("Motion {motion.number} was adopted", order))
    :amend => {
      at = @at(motion.of)
      change = motion.change else panic("every amendment has one")
      @stack[at].words = @stack[at].amended(change, motion.words) else panic("it's lost")
      @wordings.push(@stack[at].question())
    }
    :postpone | :defer | :shelve => {
      @shelf.push(SetAside { stack: @stack.split_off(@start()), by: motion, sitting: @sittings })
      says = match motion.kind.does {
        :postpone => "was postponed until {spell(motion.words)}."
        :defer => "was postponed to the next sitting."
        else => "was set aside by motion {motion.number} "
      }

      @rulings.push(ruling(says, order))
    }
    :take_up => @bring_back(@find_shelved(motion) else panic("it's still set aside"), order)
    :reconsider => {
      past = @decided.remove(@find_decided(spell(motion.words)) else panic("its vote stands"))
      @rulings.push(ruling("The vote on {listed([past.motion])} was annulled.", order))
      if past.motion.of is not none {
        at = @at(past.motion.of)
        @stack[at].words = past.before
        @wordings.push(@stack[at].question())
      }

      @stack.push(Pending { ..past.motion, closed_by: none })
      @wordings.push(past.motion.question())
    }
    :close => {
      for edit each in @stack[@at(motion.of)..] { each.closed_by = order }
      @rulings.push(ruling("Debate was closed on {listed(@stack[@at(motion.of)..])}.", order))
    }
    :drop => {
      dropped = @stack.split_off(@at(motion.of))
      @rulings.push(ruling("No decision will be taken on {listed(dropped)}.", order))
    }
    :adjourn => @close()
  }
}

fn listed(motions: [Pending]) -> Text {
  motions.map(each => "motion {each.number} ({each.kind.name} motion)").join(" and ")
}

fn Model.bring_back(edit self, at: Int, order: Str) {
  returned = @shelf.remove(at).stack
  @rulings.push(ruling("returned as it was left", order))
  @wordings += returned.map(each => each.question())
  @stack += returned
}

fn Model.close(edit self) {
  var kept = List<Pending>(), is_kept = false
  for motion in @stack {
    if motion.of is none { is_kept = motion.kind.does is :resolve }
    if is_kept { kept.push(motion) }
  }

  @stack = kept
  @present = []
  @is_open = false
}

fn Model.is_due(self, item: SetAside) -> Bool {
  match item.by.kind.does {
    :postpone => year_in(item.by.words) is some(year) and year <= @year
    :defer => item.sitting < @sittings
    else => false
  }
}

// É is the only accented letter in the names that are drawn.
fn repeats_a_member(names: [Text]) -> Bool {
  Set.of(names.map(name => name.replace("É", "é").lower_ascii())).size < names.size
}

fn Model.decide(edit self, act: Act) -> Outcome {
  if act is :votes(_, none) and @refused_line is some(line) and @stack.last() is some(top) {
    return :lacks_on(top.number, line)
  }

  if @is_open == (act is :opens(_, _)) { return :impossible }
  match act {
    :opens(year, present) => {
      if year < @year and @sittings > 0 { return :impossible }
      if present.size > @book.seats or repeats_a_member(present) { return :impossible }
      self = Model { ..self, year, present, is_open: true, sittings: @sittings + 1 }
    }
    :closes => @close()
    :arrives(member) => {
      if repeats_a_member(@present + [member]) or @present.size == @book.seats {
        return :impossible
      }

      @present.push(member)
    }
    :leaves(member) => @present.remove(@present.find(member) else return :impossible)
    :speaks(member) => return @speak(member)
    :moves(motion, mover, seconder) => return @move(motion, mover, seconder)
    :corrects(member, number, change, new) => return @correct(member, number, change, new)
    :votes(count, on) => return @vote(count, on)
  }

  :allowed
}

pub fn Model.play(edit self, act: Act) -> Outcome {
  @wordings.clear()
  @rulings.clear()
  @line += 1
  outcome = @decide(act)
  if act is :moves(_, _, _) and outcome is :refused(_) { @refused_line = @line }
  if act is :votes(_, _) and outcome is :allowed | :refused(_) { @refused_line = none }
  if @is_open and @stack.is_empty() and @has_quorum() {
    if @shelf.find_where(each => @is_due(each)) is some(at) {
      @bring_back(at, "{@shelf[at].by.kind.name}.effect")
    }
  }

  outcome
}

// The wordings that the chair should be given: the pending question, what an amendment would leave,
// the questions beneath, and those that are set aside.
pub fn Model.briefing(self) -> List<Text> {
  var wordings = @stack.reversed().map(each => each.question())
  if @is_open and @stack.last() is some(top) and top.change is not none {
    var future = copy self
    future.carry_out(top)
    wordings.insert(1, future.stack[@at(top.of)].question())
  }

  wordings + @shelf.flat_map(item => item.stack.map(each => each.question()))
}

// Whether a motion of this kind could be admitted, with the right words and a seconder.
pub fn Model.is_in_order(self, kind: Kind) -> Bool {
  var motion = Pending { kind, words: [], of: @subject_for(kind)?.number }
  if not @is_open or (motion.of is none) != kind.applies_to.is_empty() { return false }
  if kind.does is :amend {
    motion.change = Change { form: :add, quote: [], which: none }
  }

  if kind.does is :take_up and not @shelf.any(item => kind.takes_from.has(item.by.kind.name)) {
    return false
  }

  if not kind.has_blank and @repeat_ground(motion) is not none { return false }
  if kind.does is :reconsider {
    numbers = List.filled_by(@motions, at => "{at + 1}")
    if numbers.all(named => @reconsideration_ground(kind, named) is not none) { return false }
  }

  @quorum_grounds(kind).is_empty() and @pending_grounds(motion).is_empty()
}

// The lines that list the resolutions in force, run together.
pub fn Model.resolutions(self) -> Text {
  adopted = @decided.filter(each => each.motion.kind.does is :resolve and each.is_carried)
  if adopted.is_empty() { return "None." }
  adopted
    .map(each => {
      label = listed([each.motion]).trim_prefix("motion ")
      "Motion {label}, adopted {date(each.year)}: {each.motion.question()}"
    })
    .join(" ")
}
