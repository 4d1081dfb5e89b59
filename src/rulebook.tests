// Draws good standing orders as plain values, and writes them out. Each clause has an order to
// itself, numbered as in `m3.rank` or `every.seconder`, so a citation shows which clause it means.
import random { Rng }

pub table Does | clause: Str {
  resolve      | "resolve"
  amend        | "amend"
  postpone     | "postpone to a date"
  defer        | "postpone to the next sitting"
  shelve       | "set aside"
  take_up      | "take up from"
  reconsider   | "reconsider"
  close        | "close debate"
  drop         | "drop"
  adjourn      | "adjourn"
  nothing      | "none"
}

pub table Switch | on: Str                | off: Str {
  seconder       | "needs a seconder"     | "needs no seconder"
  no_quorum      | "needs no quorum"      | "needs a quorum"
  casting        | "ties go to the chair" | "no casting vote"
  no_debate      | "not debatable"        | "debatable"
  closure        | "barred by closure"    | "survives closure"
}

pub data Majority { bound: Text, numerator: Int, denominator: Int, base: Text }

pub fn Majority.text(self) -> Text { "{@bound} {@numerator}/{@denominator} of {@base}" }

pub fn Majority.is_simple(self) -> Bool {
  ["more than 1/2 of the votes cast", "more than 2/4 of the votes cast"].has(@text())
}

// The clauses that may be given for one motion, or for every motion.
pub data Terms { majority: Majority?, switches: Map<Switch, Bool> }

pub data Kind {
  name: Text,
  verb: Text,  // This is in its question, and several kinds may share it.
  does: Does,
  rank: Int,
  has_blank: Bool,
  blank_size: Int,
  lead: List<Text>,  // These fixed words come just before the blank, and members may quote them.
  terms: Terms,
  applies_to: List<Text> = [],
  takes_from: List<Text> = [],
  reopens: List<Text> = [],
  max_degree: Int? = none,
  not_renewable: Int? = none,
  within: Int? = none,
  may_correct: Bool = false,
}

pub fn Kind.question(self, blank: Str) -> Text {
  if @has_blank { "Do {@verb}: {(@lead + [blank]).join(" ")}!" } else { "Do {@verb}!" }
}

pub data Rulebook { seats: Int, quorum: Int?, general: Terms, kinds: List<Kind> }

// Whether the switch is on for this kind of motion, and the order that says so, if any does.
pub fn Rulebook.setting(self, kind: Kind, switch: Switch) -> (Bool, Text?) {
  if kind.terms.switches.get(switch) is some(is_on) { return (is_on, "{kind.name}.{switch.name}") }
  if @general.switches.get(switch) is some(is_on) { return (is_on, "every.{switch.name}") }
  (false, none)
}

// The order that turns the switch on for this kind of motion.
pub fn Rulebook.order_for(self, kind: Kind, switch: Switch) -> Text? {
  (is_on, order) = @setting(kind, switch)
  if is_on { order } else { none }
}

pub fn Rulebook.majority(self, kind: Kind) -> (Majority, Text) {
  if kind.terms.majority is some(own) { return (own, "{kind.name}.majority") }
  (@general.majority else panic("one is always drawn"), "every.majority")
}

pub fn pick<T: Copy>(edit rng: Rng, choices: [T]) -> T { choices[rng.below(choices.size)] }

fn draw_majority(edit rng: Rng) -> Majority {
  (numerator, denominator) = pick(edit rng, [(1, 2), (1, 2), (2, 4), (1, 3), (2, 3), (1, 1)])
  Majority {
    bound: if numerator < denominator and rng.below(3) > 0 { "more than" } else { "at least" },
    numerator,
    denominator,
    base: pick(edit rng, ["the votes cast", "the votes cast", "those present", "the seats"]),
  }
}

fn draw_switches(edit rng: Rng) -> Map<Switch, Bool> {
  var switches = Map<Switch, Bool>()
  for switch in Switch.all {
    if rng.below(2) == 0 { switches[switch] = rng.below(2) == 0 }
  }

  switches
}

// Sittings are whole years apart, so most of these are at the very edge of some gap between two.
fn draw_days(edit rng: Rng) -> Int { pick(edit rng, [1, 1, 365, 366, 367, 731, 732, 5000]) }

const leads: List<List<Text>> = [[], [], ["a"], ["a", "b"]]

fn draw_kind(edit rng: Rng, name: Str, does: Does) -> Kind {
  majority: Majority? = if rng.below(3) == 0 { draw_majority(edit rng) } else { none }
  Kind {
    name,
    verb: if rng.below(2) == 0 { name } else { "it" },
    does,
    rank: rng.below(7),
    has_blank: name == "m0"
      or does is :amend | :postpone | :take_up | :reconsider
      or rng.below(2) == 0,
    blank_size: rng.between(3, 9),
    lead: if does is :amend { [] } else { pick(edit rng, leads) },
    terms: Terms { majority, switches: draw_switches(edit rng) },
    max_degree: if does is :amend and rng.below(2) == 0 { rng.between(1, 3) } else { none },
    within: if does is :reconsider and rng.below(3) > 0 { draw_days(edit rng) - 1 } else { none },
    may_correct: does is :resolve and rng.below(4) > 0,
  }
}

fn can_apply(does: Does, to: Kind) -> Bool {
  match does {
    :resolve | :take_up | :reconsider => false
    :amend => to.has_blank and to.does is not :take_up | :reconsider
    :postpone | :defer | :shelve => to.does is :resolve
    :close | :drop | :adjourn | :nothing => true
  }
}

// Most of these motions' names, and at least one if there are any.
fn draw_names(edit rng: Rng, kinds: [Kind]) -> List<Text> {
  var names = List<Text>()
  for kind in kinds {
    if names.is_empty() or rng.below(3) > 0 { names.push(kind.name) }
  }

  names
}

// There's a motion with each effect, and a few more. But some orders have no reconsideration, and
// some let every motion be renewed.
pub fn draw_rulebook(edit rng: Rng) -> Rulebook {
  var kinds = List<Kind>()
  for at, does in Does.all[..] + [Does.resolve, :amend, pick(edit rng, Does.all)] {
    kinds.push(draw_kind(edit rng, "m{at}", does))
  }

  if rng.below(4) == 0 { kinds.retain(kind => kind.does is not :reconsider) }
  bars_repeats = rng.below(3) > 0
  drawn = copy kinds
  for edit kind in kinds {
    if bars_repeats and kind.does is :resolve | :amend and rng.below(4) > 0 {
      kind.not_renewable = draw_days(edit rng)
    }

    if kind.does is :reconsider {
      kind.reopens = draw_names(edit rng, drawn.filter(each => each.does is :resolve | :amend))
    } else if kind.does is :take_up {
      sources = drawn.filter(each => each.does is :postpone | :defer | :shelve)
      kind.takes_from = draw_names(edit rng, sources.reversed())
    } else if kind.does is not :adjourn | :nothing or rng.below(2) == 0 {
      kind.applies_to = draw_names(edit rng, drawn.filter(each => can_apply(kind.does, each)))
    }
  }

  // A motion may only be given a casting vote by name if it takes a simple majority.
  majority = draw_majority(edit rng)
  for edit kind in kinds {
    if kind.terms.switches.get(:casting) == true
        and not (kind.terms.majority else majority).is_simple() {
      _ = kind.terms.switches.swap_remove(:casting)
    }
  }

  seats = rng.between(3, 6)
  Rulebook {
    seats,
    quorum: if rng.below(4) > 0 { rng.between(2, seats - 1) } else { none },
    general: Terms { majority, switches: draw_switches(edit rng) },
    kinds,
  }
}

// Each clause, with the last part of its order's number.
fn Terms.clauses(self) -> List<(Text, Text)> {
  var clauses = List<(Text, Text)>()
  if @majority is some(majority) { clauses.push(("majority", "carried by {majority.text()}")) }
  for switch, is_on in @switches {
    clauses.push((switch.name, if is_on { switch.on } else { switch.off }))
  }

  clauses
}

fn Kind.clauses(self) -> List<(Text, Text)> {
  var clauses = @terms.clauses()
  clauses.push(("effect", "effect {@does.clause} {(@takes_from + @reopens).join(", ")}"))
  clauses.push(("rank", "rank {@rank}"))
  if @does is not :amend {
    clauses.push(("question", "question \"{@question("_".repeat(@blank_size))}\""))
  }

  if not @applies_to.is_empty() {
    clauses.push(("applies", "applies to {@applies_to.join(", ")}"))
  }

  if @max_degree is some(degree) { clauses.push(("degree", "up to degree {degree}")) }
  if @not_renewable is some(days) { clauses.push(("renewal", "not renewable for {days} days")) }
  if @within is some(days) { clauses.push(("within", "within {days} days")) }
  if @may_correct { clauses.push(("correction", "mover may correct")) }
  clauses
}

// The file of standing orders, in which they may stand in any sequence.
pub fn Rulebook.text(self, edit rng: Rng) -> Text {
  var orders: List<Text> = ["order seats \"X\"\nseats {@seats}"]
  if @quorum is some(quorum) { orders.push("order quorum \"X\"\nquorum {quorum}") }
  for (topic, clause) in @general.clauses() {
    orders.push("order every.{topic} \"X\"\nevery motion\n{clause}")
  }

  for kind in @kinds {
    for (topic, clause) in kind.clauses() {
      orders.push("order {kind.name}.{topic} \"X\"\nmotion {kind.name}\n{clause}")
    }
  }

  rng.shuffle(edit orders)
  "chamber \"Test\"\n{orders.join("\n")}"
}
