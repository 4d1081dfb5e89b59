import random
import ./rulebook
import ./rulings
import ./sample_orders { skerry }
import ./voting { Headcount, Tally }

const preamble = """
  chamber "Test"
  order 1 "Rules"
  seats 5
  every motion
  carried by more than 1/2 of the votes cast
  motion main
  effect resolve
  rank 1
  """

// The added lines begin at line 9.
fn complaint(added: Str) -> Text {
  _ = read("{preamble}\n{added}") catch mistake { return "{mistake.line}: {mistake.message}" }
  "nothing"
}

test "a motion's rules may be spread over several orders" {
  standing = read(skerry)
  expect standing.seats == 9 and standing.quorum == Cited { value: 5, order: "1" }
  amend = standing.motions["amend"]
  expect amend.effect.order == "6" and amend.max_degree == Cited { value: 2, order: "6(a)" }
  expect amend.needs_seconder == "2" and amend.has_casting_vote == Cited { value: true, order: "4" }
}

test "one clause may be about several motions" {
  standing = read("{preamble}\nmotion a, b\neffect resolve\nrank 2")
  expect standing.motions["a"].rank.value == 2 and standing.motions["b"].rank.value == 2
}

test "good orders are accepted, and each rule keeps the order that lays it down" (seed: u64) {
  var rng = random.new(seed)
  book = rulebook.draw_rulebook(edit rng)
  standing = read(book.text(edit rng))
  expect standing.seats == book.seats and standing.quorum?.value == book.quorum
  for kind in book.kinds {
    motion = standing.motions[kind.name]
    expect motion.effect.order == "{kind.name}.effect"
    expect motion.rank.value == kind.rank and motion.rank.order == "{kind.name}.rank"
    (majority, order) = book.majority(kind)
    expect motion.threshold.value.text() == majority.text() and motion.threshold.order == order
    expect motion.needs_seconder == book.order_for(kind, :seconder)
    expect motion.needs_no_quorum == book.order_for(kind, :no_quorum)
    casting = motion.has_casting_vote
    expect (casting?.value else false, casting?.order) == book.setting(kind, :casting)
    expect motion.bars_debate == book.order_for(kind, :no_debate)
    expect motion.barred_by_closure == book.order_for(kind, :closure)
  }
}

test "a casting vote that's given by name either decides a tie, or is a mistake" (seed: u64) {
  var rng = random.new(seed)
  var book = rulebook.draw_rulebook(edit rng)
  at = rng.below(book.kinds.size)
  book.kinds[at].terms.switches[:casting] = true
  kind = book.kinds[at]
  text = book.text(edit rng)
  standing = read(text) catch mistake {
    expect not book.majority(kind).0.is_simple()
    expect text.lines()[mistake.line - 2..mistake.line]
      == ["motion {kind.name}", "ties go to the chair"]
    return
  }

  tie = Tally { ayes: 1, noes: 1, casting: :aye }
  expect rulings.is_carried(standing.motions[kind.name], tie, Headcount {
    present: 2,
    seats: book.seats,
  })
}

test "a mistake in the layout of the orders is reported with its line" {
  expect read("") fails Mistake { line: 1, .. }
  expect read("chamber \"A\"\nseats 3") fails Mistake { line: 2, .. }
  expect read("chamber \"A\"\norder 1 \"B\"") fails Mistake { line: 1, .. }
  expect complaint("order 1 \"Again\"") == "9: there's already an order 1"
  expect complaint("order 2 \"B\"\nrank 2").starts_with("10: expected `says`")
  expect complaint("every motion\nrank 2").starts_with("10: expected a clause that suits")
  expect complaint("not debatable at all") == "9: expected the end of the line, but found `at`"
  expect complaint("says \"a\"\nsays \"b\"") == "10: this order already has its text"
  expect complaint("quorum 6") == "9: the quorum is more than the number of seats"
}

test "orders are refused if a sitting couldn't apply one of their motions" {
  amend = "motion amend\neffect amend\nrank 2"
  expect complaint("{amend}\napplies to main") == "nothing"
  expect complaint(amend) == "9: `amend` has to say what it `applies to`"
  expect complaint("{amend}\napplies to mian").contains("there's no such motion")
  expect complaint("{amend}\napplies to main\nup to degree 0").contains("degrees start at 1")
  expect complaint("question \"That.\"\n{amend}\napplies to main").contains("no blank to amend")
  expect complaint("question \"___ and ___\"").contains("more than one blank")
  expect complaint("up to degree 1").contains("isn't an amendment")
  expect complaint("applies to main").contains("business of its own")
}

test "a casting vote is judged by the threshold that its motion ends up with" {
  ties = "ties go to the chair"
  later = "order 2 \"B\"\nmotion main\ncarried by"
  expect complaint("{ties}\n{later} more than 2/4 of the votes cast") == "nothing"
  expect complaint("{ties}\n{later} more than 1/2 of those present")
    == "9: ties can't go to the chair on `main`, which is carried by more than 1/2 of those present"

  two_thirds = "motion b\neffect resolve\nrank 2\ncarried by at least 2/3 of the votes cast"
  expect complaint("{two_thirds}\nmotion main, b\n{ties}")
    .starts_with("14: ties can't go to the chair on `b`")
  expect complaint("{two_thirds}\nevery motion\n{ties}") == "nothing"
  expect complaint("{two_thirds}\nno casting vote") == "nothing"
}

test "orders are refused if a motion would strand business, or part an amendment from it" {
  table = "motion table\neffect set aside\nrank 2\nquestion \"Table it.\"\napplies to main"
  take_up = "motion take-up\nrank 1\nquestion \"Take up ___.\"\neffect take up from"
  amend = "motion amend\neffect amend\nrank 2\napplies to main"
  expect complaint("{table}\n{take_up} table") == "nothing"
  expect complaint("{table}\n{take_up} main").contains("no such motion sets business aside")
  expect complaint("{table}, amend\n{amend}").contains("can be set aside")
  expect complaint("{table}\n{take_up} table\n{amend}, take-up").contains("can't be amended")
  expect complaint(table.replace("set aside", "postpone to a date")).contains("needs a blank")
}

test "`not renewable` takes 1 day or more, under a motion that can be repeated" {
  days = each("1 day", "1 days", "2 day", "180 days")
  expect complaint("not renewable for {days}") == "nothing"
  expect complaint("not renewable for 0 days") == "9: `not renewable` has to be for at least 1 day"
  expect complaint("not renewable for -1 days").starts_with("9: expected a number of days")
  expect complaint("not renewable for 6 months") == "9: expected `days`, but found `months`"
  expect complaint("not renewable for 1 day\nnot renewable for 2 days").contains("already settled")
  expect complaint("every motion\nnot renewable for 1 day").starts_with("10: expected a clause")
  expect complaint("motion b\neffect none\nrank 2\nquestion \"B.\"\nnot renewable for 1 day")
    .starts_with("9: `b` is `not renewable`, but")
}

test "`effect reconsider` and `within` are mistakes wherever they couldn't be applied" {
  reconsider = "motion again\nrank 2\nquestion \"Reopen ___.\"\neffect reconsider main"
  amend = "motion amend\neffect amend\nrank 3\napplies to main"
  expect complaint("{reconsider}\n{each("", "within 0 days", "within 1 day")}") == "nothing"
  expect complaint("{reconsider}, {each("again", "mian")}").starts_with("9: `again` reconsiders `")
  expect complaint(reconsider.trim_suffix("main")).starts_with("12: expected a motion's name")
  expect complaint(reconsider.replace("___", "it")).contains("needs a blank")
  expect complaint("{reconsider}\napplies to main").contains("business of its own")
  expect complaint("{reconsider}\n{amend}, again").contains("can't be amended")
  expect complaint("{reconsider}\nnot renewable for 1 day").contains("is `not renewable`, but")
  expect complaint("{reconsider}\nwithin 30") == "13: expected `days`, but the line ends"
  expect complaint("{reconsider}\nwithin 1 day\nwithin 2 days").contains("already settled")
  expect complaint("{reconsider}\nevery motion\nwithin 1 day").starts_with("14: expected a clause")
  expect complaint("within 1 day") == "6: `main` has a `within`, but its effect isn't `reconsider`"
}

test "`mover may correct` only goes under a `resolve` motion" {
  clause = "mover may correct"
  expect read("{preamble}\norder 2 \"B\"\nmotion main\n{clause}").motions["main"].mover_may_correct
    == "2"
  expect read(preamble).motions["main"].mover_may_correct is none
  expect complaint("{clause}\n{clause}") == "10: order 1 has already settled this"
  expect complaint("every motion\n{clause}").starts_with("10: expected a clause that suits")
  expect complaint("order 2 \"B\"\n{clause}").starts_with("10: expected `says`")
  expect complaint("motion amend\neffect amend\nrank 2\napplies to main\n{clause}")
    == "9: `amend` has `mover may correct`, but its effect isn't `resolve`"
}
