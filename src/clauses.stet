// Reads the clauses that describe a motion, and makes a motion of them.
import ./frame { Frame }
import ./orders { Cited, Effect, Motion, OrderNumber }
import ./statements { Mistake, Statement }
import ./voting { Base, Bound, Fraction, Threshold }

// What the orders have said so far of one motion, or of every motion.
pub type Clauses {
  title: Cited<Text>? = none,
  question: Cited<Text>? = none,
  effect: Cited<Effect>? = none,
  rank: Cited<Size>? = none,
  threshold: Cited<Threshold>? = none,
  applies_to: Cited<List<Text>>? = none,
  max_degree: Cited<Size>? = none,
  not_renewable_days: Cited<Size>? = none,
  within_days: Cited<Size>? = none,
  mover_may_correct: Cited<Bool>? = none,
  needs_seconder: Cited<Bool>? = none,
  needs_no_quorum: Cited<Bool>? = none,
  has_casting_vote: Cited<Bool>? = none,
  ties_line: Int? = none,  // This is the line that says `ties go to the chair`.
  bars_debate: Cited<Bool>? = none,
  barred_by_closure: Cited<Bool>? = none,
}

pub fn Clauses.new() -> Clauses { Clauses {} }

// Reads a clause that may be given for every motion at once. Returns false if it isn't one.
pub fn Clauses.read_general(edit self, edit clause: Statement, order: OrderNumber) -> Bool {
  if clause.eat("carried by") {
    settle(edit @threshold, read_threshold(edit clause), clause, order)
  } else if eat_either(edit clause, "needs a seconder", "needs no seconder") is some(answer) {
    settle(edit @needs_seconder, answer, clause, order)
  } else if eat_either(edit clause, "needs no quorum", "needs a quorum") is some(answer) {
    settle(edit @needs_no_quorum, answer, clause, order)
  } else if eat_either(edit clause, "ties go to the chair", "no casting vote") is some(answer) {
    settle(edit @has_casting_vote, answer, clause, order)
    if answer { @ties_line = clause.line }
  } else if eat_either(edit clause, "not debatable", "debatable") is some(answer) {
    settle(edit @bars_debate, answer, clause, order)
  } else if eat_either(edit clause, "barred by closure", "survives closure") is some(answer) {
    settle(edit @barred_by_closure, answer, clause, order)
  } else {
    return false
  }

  true
}

pub fn Clauses.read(edit self, edit clause: Statement, order: OrderNumber) {
  if clause.eat("called") {
    settle(edit @title, clause.quotation("what the minutes call it"), clause, order)
  } else if clause.eat("question") {
    settle(edit @question, read_question(edit clause), clause, order)
  } else if clause.eat("effect") {
    settle(edit @effect, read_effect(edit clause), clause, order)
  } else if clause.eat("rank") {
    settle(edit @rank, clause.count("a number"), clause, order)
  } else if clause.eat("applies to") {
    settle(edit @applies_to, read_names(edit clause), clause, order)
  } else if clause.eat("up to degree") {
    settle(edit @max_degree, clause.count("a number"), clause, order)
  } else if clause.eat("not renewable for") {
    days = read_days(edit clause)
    if days == 0 {
      fail clause.mistake("`not renewable` has to be for at least 1 day")
    }

    settle(edit @not_renewable_days, days, clause, order)
  } else if clause.eat("within") {
    settle(edit @within_days, read_days(edit clause), clause, order)
  } else if clause.eat("mover may correct") {
    settle(edit @mover_may_correct, true, clause, order)
  } else if not @read_general(edit clause, order) {
    fail clause.expected("a clause about a motion, such as `rank` or `needs a seconder`")
  }
}

// Two orders can't settle the same point, since a ruling couldn't say which it rests on.
pub fn settle<T>(edit point: Cited<T>?, take value: T, clause: Statement, order: OrderNumber) {
  if point is some(earlier) {
    fail clause.mistake("order {earlier.order} has already settled this")
  }

  point = Cited { value, order }
}

fn eat_either(edit clause: Statement, yes: Str, no: Str) -> Bool? {
  if clause.eat(yes) { true } else if clause.eat(no) { false } else { none }
}

pub fn read_names(edit clause: Statement) -> List<Text> {
  var names: List<Text> = [clause.word("a motion's name")]
  while not clause.is_finished() { names.push(clause.word("a motion's name")) }
  names
}

fn read_days(edit clause: Statement) -> Size {
  days = clause.count("a number of days")
  if not clause.eat("day") { clause.keyword("days") }
  days
}

// A longer line of underscores is one blank, too.
fn read_question(edit clause: Statement) -> Text {
  var question = clause.quotation("the question")
  longer = "{orders.blank}_"
  while question.contains(longer) { question = question.replace(longer, orders.blank) }
  question
}

fn read_effect(edit clause: Statement) -> Effect {
  if clause.eat("resolve") { return :resolve }
  if clause.eat("amend") { return :amend }
  if clause.eat("postpone to a date") { return :set_aside(:date) }
  if clause.eat("postpone to the next sitting") { return :set_aside(:next_sitting) }
  if clause.eat("set aside") { return :set_aside(:taken_up) }
  if clause.eat("take up from") { return :take_up(read_names(edit clause)) }
  if clause.eat("reconsider") { return :reconsider(read_names(edit clause)) }
  if clause.eat("close debate") { return :close_debate }
  if clause.eat("drop") { return :drop }
  if clause.eat("adjourn") { return :adjourn }
  if clause.eat("none") { return :nothing }
  fail clause.expected(
    "`resolve`, `amend`, `postpone to a date`, `postpone to the next sitting`, `set aside`, "
      + "`take up from`, `reconsider`, `close debate`, `drop`, `adjourn` or `none`"
  )
}

fn read_threshold(edit clause: Statement) -> Threshold {
  bound = Bound.all.first_where(each => clause.eat(each.phrase))
    else fail clause.expected("`more than` or `at least`")
  share = clause.eat_parsed(parse_fraction)
    else fail clause.expected("a fraction above 0 and up to 1, such as 2/3")
  if bound is :more_than and share.numerator == share.denominator {
    fail clause.mistake("nothing could be carried by more than the whole")
  }

  clause.keyword("of")
  base = Base.all.first_where(each => clause.eat(each.phrase))
    else fail clause.expected("`the votes cast`, `those present` or `the seats`")
  Threshold { bound, share, base }
}

fn parse_fraction(text: Str) -> Fraction? {
  (above, below) = text.cut('/')
  numerator = try Size.of(try above.parse_digits(10))
  denominator = try Size.of(try (try below).parse_digits(10))
  if 1 <= numerator <= denominator { Fraction { numerator, denominator } } else { none }
}

// `general` fills in what the motion's own clauses leave out. `line` is where it's first named.
pub fn Clauses.motion(self, name: Str, line: Int, general: Clauses) -> Motion {
  effect = @effect else fail Mistake { line, message: "`{name}` has no `effect`" }
  if effect.value is :amend and @question is not none {
    fail Mistake { line, message: "`{name}` can't have a `question`: an amendment words its own" }
  }

  question = match @question {
    some(given) => copy given.value
    none if effect.value is :resolve | :amend => copy orders.blank
    none => fail Mistake { line, message: "`{name}` has no `question`" }
  }

  rank = @rank else fail Mistake { line, message: "`{name}` has no `rank`" }
  threshold = (@threshold else general.threshold)
    else fail Mistake { line, message: "no order says what `{name}` is `carried by`" }

  // The same clause under `every motion` just passes over such a motion.
  if @ties_line is some(ties_line) and not threshold.value.is_simple_majority() {
    fail Mistake {
      line: ties_line,
      message: "ties can't go to the chair on `{name}`, which is carried by {threshold.value.text()}",
    }
  }

  Motion {
    name,
    title: @title?.value else "{name} motion",
    question,
    frame: Frozen.of(Frame(question)),
    effect,
    rank,
    threshold,
    applies_to: @applies_to,
    max_degree: @max_degree,
    not_renewable_days: @not_renewable_days,
    within_days: @within_days,
    mover_may_correct: order_if_true(@mover_may_correct),
    needs_seconder: order_if_true(@needs_seconder else general.needs_seconder),
    needs_no_quorum: order_if_true(@needs_no_quorum else general.needs_no_quorum),
    has_casting_vote: @has_casting_vote else general.has_casting_vote,
    bars_debate: order_if_true(@bars_debate else general.bars_debate),
    barred_by_closure: order_if_true(@barred_by_closure else general.barred_by_closure),
  }
}

fn order_if_true(point: Cited<Bool>?) -> OrderNumber? {
  if point is some(cited) and cited.value { cited.order } else { none }
}
