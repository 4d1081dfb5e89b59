// A sitting relies on the reader to refuse orders that it couldn't apply. So this draws strange
// orders, keeps all that the reader accepts, and holds a sitting under them.
import random { Rng }
import ./briefing
import ./business { Business }
import ./chamber { Chamber, Entry }
import ./minutes
import ./orders { StandingOrders }
import ./orders_reader
import ./page { Page }
import ./proceedings { Step }
import ./rulebook { pick }
import ./rulings { Refusal }
import ./trial { Trial }

const effects: List<Text> = [
  "resolve",
  "amend",
  "amend",
  "postpone to a date",
  "postpone to the next sitting",
  "set aside",
  "take up from ?",
  "reconsider ?",
  "close debate",
  "drop",
  "adjourn",
  "none",
]

const options: List<Text> = [
  "needs no quorum",
  "not debatable",
  "barred by closure",
  "ties go to the chair",
]

fn draw_orders(edit rng: Rng) -> StandingOrders {
  var names: List<Text> = ["main"]
  var text = """
    chamber "Test"
    order 0 "Main"
    seats 3
    quorum 2
    every motion
    carried by more than 1/2 of the votes cast
    motion main
    effect resolve
    rank 1
    """

  for attempt in 1..40 {
    name = "m{attempt}"
    effect = pick(edit rng, effects).replace("?", pick(edit rng, names))
    var added = "\norder {attempt} \"X\"\nmotion {name}\neffect {effect}\nrank {rng.below(9)}"
    added.add("\n{pick(edit rng, options)}")
    if rng.below(6) == 0 {
      added.add(pick(edit rng, ["\nnot renewable for 400 days", "\nwithin 400 days"]))
    }

    if effect != "amend" {
      added.add("\nquestion \"{pick(edit rng, ["Do ___.", "Do it."])}\"")
    }

    if rng.below(4) > 0 {
      added.add(
        "\napplies to {pick(edit rng, names)}, {pick(edit rng, ["main", name, names[names.size - 1]])}"
      )
    }

    _ = orders_reader.read(text + added) catch _ { continue }
    text.add(added)
    names.push(name)
  }

  orders_reader.read(text)
}

fn draw_line(edit rng: Rng, sitting: Trial) -> Text {
  if not sitting.chamber.is_sitting {
    return "sitting {2026 + sitting.chamber.sittings_opened}-01-09, present Ada, Ben"
  }

  choice = rng.below(40)
  if choice == 0 {
    return pick(edit rng, ["sitting closes", "Ben leaves", "Ada speaks"])
  }

  if choice == 1 { return "Ben arrives" }
  if choice < 10 { return "vote {rng.below(3)} for, {rng.below(2)} against" }

  name = pick(edit rng, sitting.standing.motions.keys())
  motion = sitting.standing.motions[name]
  var choices: List<Text> = ["a b", "a", "{2027 + sitting.chamber.sittings_opened}-01-09"]
  if sitting.chamber.shelf.last() is some(last) { choices.push("{last.business.root().number}") }
  if sitting.chamber.journal.votes.last() is some(last) { choices.push("{last.question.number}") }
  wording = "\"{pick(edit rng, choices)}\""
  details = if motion.effect.value is :amend {
    pick(edit rng, ["add {wording}", "strike 1st {wording}", "substitute {wording}"])
  } else if motion.takes_words() {
    wording
  } else {
    ""
  }

  "Ada moves {name} {details}"
}

fn numbers(items: [Business]) -> List<Size> {
  items.flat_map(item => item.questions.map(each => each.number))
}

fn disposed_of(entry: Entry) -> List<Size> {
  match entry {
    :decided(decision) => [decision.question.number]
    :dropped(questions, _) => questions.map(each => each.number)
    :closed(_, lapsed) => numbers(lapsed)
    else => []
  }
}

test "under any orders, every motion is pending, set aside or minuted as disposed of" (seed: u64) {
  var rng = random.new(seed), disposed = List<Size>()
  var sitting = Trial { standing: draw_orders(edit rng), chamber: Chamber.new() }
  for _ in 0..150 {
    line = draw_line(edit rng, sitting)
    entries = sitting.play(line) catch e {
      if e is Refusal(refusal) {
        expect refusal.authority.all(order => sitting.standing.orders.has(order))
      }

      continue
    }

    disposed.append(entries.flat_map(entry => disposed_of(entry)))
    if entries is [_, :annulled([.., reopened], _)] {
      disposed.remove(disposed.find(reopened.number) else panic("it had been decided"))
    }

    chamber = sitting.chamber
    live = numbers(chamber.floor) + numbers(chamber.shelf.map(each => copy each.business))
    expect (live + disposed).sorted() == List.filled_by(chamber.motions_admitted, at => at + 1)

    var page = Page()
    minutes.write(edit page, sitting.standing, [Step.allowed(entries)])
    briefing.write(edit page, sitting.standing, chamber)
  }
}
