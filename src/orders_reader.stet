// Reads a file of standing orders, and checks that they can be applied.
import ./clauses { Clauses, settle }
import ./orders { Cited, Motion, Order, OrderNumber, StandingOrders }
import ./statements { Mistake, Statement }

// What the clauses that follow are about.
type Heading = nothing | every_motion | motions(List<Text>)

data DraftMotion { line: Int, clauses: Clauses }

type Draft {
  orders: Map<OrderNumber, Order> = Map(),
  order: OrderNumber? = none,
  heading: Heading = :nothing,
  seats: Cited<Size>? = none,
  quorum: Cited<Size>? = none,
  general: Clauses = Clauses.new(),
  motions: Map<Text, DraftMotion> = Map(),
}

pub fn read(file: [u8]) -> StandingOrders {
  var lines = statements.split(file), draft = Draft {}
  if lines.is_empty() {
    fail Mistake { line: 1, message: "there are no standing orders here" }
  }

  lines[0].keyword("chamber")
  chamber = lines[0].quotation("the chamber's name")
  lines[0].finish()
  for edit statement in lines[1..] {
    draft.read(edit statement)
    statement.finish()
  }

  seats = draft.seats else fail lines[0].mistake("no order says how many `seats` the chamber has")
  var motions = Map<Text, Frozen<Motion>>()
  for name, each in draft.motions {
    motions[name] = Frozen.of(each.clauses.motion(name, each.line, draft.general))
  }

  for name, each in draft.motions {
    if defect(motions[name], motions) is some(message) {
      fail Mistake { line: each.line, message: "`{name}` {message}" }
    }
  }

  StandingOrders {
    chamber,
    seats: seats.value,
    quorum: draft.quorum,
    orders: draft.orders,
    motions,
  }
}

fn Draft.read(edit self, edit statement: Statement) {
  if statement.eat("order") { return @begin_order(edit statement) }
  order = copy @order else fail statement.expected("`order`")
  if statement.eat("says") {
    if @orders[order].says is not none { fail statement.mistake("this order already has its text") }
    @orders[order].says = statement.quotation("the order's text")
  } else if statement.eat("seats") {
    settle(edit @seats, statement.count("a number"), statement, order)
    @check_quorum(statement)
  } else if statement.eat("quorum") {
    settle(edit @quorum, statement.count("a number"), statement, order)
    @check_quorum(statement)
  } else if statement.eat("every motion") {
    @heading = :every_motion
  } else if statement.eat("motion") {
    names = clauses.read_names(edit statement)
    for name in names {
      _ = @motions.get_or_insert(name, DraftMotion { line: statement.line, clauses: Clauses.new() })
    }

    @heading = :motions(names)
  } else {
    @read_clause(edit statement, order)
  }
}

fn Draft.begin_order(edit self, edit statement: Statement) {
  number = statement.word("the order's number")
  if @orders.has(number) { fail statement.mistake("there's already an order {number}") }
  @orders[number] = Order { title: statement.quotation("the order's title") }
  @order = number
  @heading = :nothing
}

fn Draft.check_quorum(self, statement: Statement) {
  some(seats) = @seats else return
  if seats.value == 0 { fail statement.mistake("a chamber needs at least one seat") }
  if @quorum is some(quorum) and quorum.value > seats.value {
    fail statement.mistake("the quorum is more than the number of seats")
  }
}

fn Draft.read_clause(edit self, edit clause: Statement, order: OrderNumber) {
  match @heading {
    :nothing => fail clause.expected("`says`, `seats`, `quorum`, `motion` or `every motion`")
    :every_motion => if not @general.read_general(edit clause, order) {
      fail clause.expected("a clause that suits every motion, such as `needs a seconder`")
    }
    :motions(names) => {
      unread = copy clause
      for name in names {
        clause = unread
        @motions[name].clauses.read(edit clause, order)
      }
    }
  }
}

// Says why a sitting couldn't apply this motion.
fn defect(motion: Motion, motions: Map<Text, Frozen<Motion>>) -> Text? {
  if motion.question.count(orders.blank) > 1 { return "has more than one blank in its question" }
  if motion.max_degree is some(degree) {
    if motion.effect.value is not :amend { return "has a degree, but isn't an amendment" }
    if degree.value == 0 { return "could never be moved: degrees start at 1" }
  }

  if motion.not_renewable_days is not none and motion.effect.value is not :resolve | :amend {
    return "is `not renewable`, but its effect isn't `resolve` or `amend`"
  }

  if motion.within_days is not none and motion.effect.value is not :reconsider(_) {
    return "has a `within`, but its effect isn't `reconsider`"
  }

  if motion.mover_may_correct is not none and motion.effect.value is not :resolve {
    return "has `mover may correct`, but its effect isn't `resolve`"
  }

  if motion.effect.value is :set_aside(:date) | :take_up(_) | :reconsider(_)
      and not motion.takes_words() {
    return "needs a blank, {orders.blank}, in its question"
  }

  if motion.effect.value is :take_up(names) {
    for name in names {
      if not (motions.get(name) is some(other) and other.effect.value is :set_aside(_)) {
        return "takes up from `{name}`, but no such motion sets business aside"
      }
    }
  }

  if motion.effect.value is :reconsider(names) {
    for name in names {
      if not (motions.get(name) is some(other) and other.effect.value is :resolve | :amend) {
        return "reconsiders `{name}`, but no such motion has the effect `resolve` or `amend`"
      }
    }
  }

  subjects_defect(motion, motions)
}

fn subjects_defect(motion: Motion, motions: Map<Text, Frozen<Motion>>) -> Text? {
  effect = motion.effect.value
  some(names) = motion.applies_to else {
    needs_subject = effect is :amend | :set_aside(_) | :close_debate | :drop
    return if needs_subject { "has to say what it `applies to`" } else { none }
  }

  if effect is :resolve | :take_up(_) | :reconsider(_) {
    return "is business of its own, and can't apply to another"
  }

  for name in names.value {
    subject = motions.get(name) else return "applies to `{name}`, but there's no such motion"
    if effect is :amend and not subject.takes_words() {
      return "applies to `{name}`, which has no blank to amend"
    }

    if effect is :amend and subject.effect.value is :take_up(_) {
      return "applies to `{name}`, but a motion to take up business can't be amended"
    }

    if effect is :amend and subject.effect.value is :reconsider(_) {
      return "applies to `{name}`, but a motion to reconsider can't be amended"
    }

    if effect is :set_aside(_) and subject.effect.value is not :resolve {
      return "applies to `{name}`, but only a motion whose effect is `resolve` can be set aside"
    }
  }

  none
}
