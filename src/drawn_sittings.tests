// Holds long random sittings under drawn orders, in both the program and the model.
import random { Rng }
import unicode
import ./briefing
import ./business { Business }
import ./minutes
import ./model { Act, Change, Count, Form, Model, Pending, Ruling, date, spell }
import ./orders { StandingOrders }
import ./orders_reader
import ./page { Page }
import ./printed { CitedText }
import ./proceedings { Proceedings }
import ./record
import ./resolutions
import ./rulebook { Kind, pick }
import ./statements
import ./words

const members: List<Text> = ["Ada", "Ben", "Cy", "Di", "Éva", "Eva", "Gus"]

// The clerk sometimes types a name in other capitals.
fn draw_name(edit rng: Rng) -> Text {
  name = pick(edit rng, members)
  match rng.below(4) {
    0 => unicode.lower(name)
    1 => unicode.upper(name)
    else => name
  }
}

// This is nearly always someone who's present.
fn draw_member(edit rng: Rng, state: Model) -> Text {
  if not state.present.is_empty() and rng.below(40) > 0 { return pick(edit rng, state.present) }
  draw_name(edit rng)
}

fn draw_phrase(edit rng: Rng, max_parts: Int) -> List<Text> {
  parts: List<Text> = [
    "a", "a", "b", "b", "A", "ab", "a's", "a’s", "a ,", "b .", "( a )", "( b ) ,",
  ]
  List
    .filled_by(rng.between(1, max_parts), _ => pick(edit rng, parts))
    .flat_map(part => part.words().map(word => copy word))
}

// The same words, as another member might type them.
fn retype(edit rng: Rng, wording: [Text]) -> List<Text> {
  (from, to) = pick(edit rng, [("'", "'"), ("'", "’"), ("’", "'")])
  wording.map(word => word.replace(from, to))
}

// Words that usually suit this kind of motion.
fn draw_wording(edit rng: Rng, state: Model, kind: Kind, max_parts: Int) -> List<Text> {
  if rng.below(10) == 0 { return draw_phrase(edit rng, max_parts) }
  if rng.below(30) == 0 { return ["."] }
  if kind.does is :postpone { return [date(state.year + rng.below(4))] }
  if kind.does is :take_up and not state.shelf.is_empty() {
    return ["{pick(edit rng, pick(edit rng, state.shelf).stack.first_items(2)).number}"]
  }

  if kind.does is :reconsider {
    is_recent = not state.decided.is_empty() and rng.below(4) > 0
    if not is_recent { return ["{rng.between(0, state.motions)}"] }
    return ["{pick(edit rng, state.decided.last_items(3)).motion.number}"]
  }

  draw_phrase(edit rng, max_parts)
}

// A motion that has been decided, or one that gives a wording which an amendment's vote was about.
fn draw_renewal(edit rng: Rng, state: Model, kind: Kind) -> Pending? {
  of = state.subject_for(kind)?.number
  earlier = state.decided.filter(each => {
    each.motion.kind.does == kind.does
      and each.motion.kind.has_blank == kind.has_blank
      and each.motion.of == of
  })

  if earlier.is_empty() or rng.below(3) > 0 { return none }
  past = pick(edit rng, earlier)
  wording = retype(edit rng, pick(edit rng, [past.before, past.after]))
  if wording.is_empty() or rng.below(2) == 0 {
    return Pending { kind, words: retype(edit rng, past.motion.words), change: past.motion.change }
  }

  Pending { kind, words: wording, change: Change { form: :substitute, quote: [], which: none } }
}

// The words of a `resolve` motion that awaits a decision, now and then.
fn draw_undecided(edit rng: Rng, state: Model) -> List<Text>? {
  undecided = state.undecided().filter(each => each.kind.has_blank)
  if undecided.is_empty() or rng.below(5) > 0 { return none }
  retype(edit rng, pick(edit rng, undecided).words)
}

fn draw_change(edit rng: Rng, state: Model, subject: Pending) -> (Change, List<Text>) {
  is_quoted = not subject.words.is_empty() and rng.below(8) > 0
  source = if is_quoted { retype(edit rng, subject.words) } else { draw_phrase(edit rng, 1) }
  quote = copy source[rng.below(source.size)..].first_items(rng.between(1, 3))
  form = pick(edit rng, Form.all[..] + [Form.strike, :strike])
  which: Int? = if rng.below(2) == 0 { none } else { pick(edit rng, [1, 1, 2, 2, 3]) }
  new: List<Text> = match rng.below(6) {
    0 if form is :strike => []
    1 => [","] + draw_phrase(edit rng, 1)
    else => draw_wording(edit rng, state, subject.kind, 2)
  }

  (Change { form, quote, which }, new)
}

fn draw_amendment(edit rng: Rng, state: Model, kind: Kind) -> Pending {
  subject = state.subject_for(kind) else Pending { kind, words: [] }
  (change, new) = draw_change(edit rng, state, subject)
  Pending { kind, words: new, change }
}

// Most are by the mover of a `resolve` motion, and some give a wording that another has had.
fn draw_correction(edit rng: Rng, state: Model) -> Act {
  likely = state.stack.filter(each => each.kind.does is :resolve)
  motion = if not likely.is_empty() and rng.below(6) > 0 {
    pick(edit rng, likely)
  } else {
    number = rng.between(max(state.motions - 3, 0), state.motions + 1)
    state.stack.first_where(each => each.number == number)
      else Pending { kind: state.book.kinds[0], words: [], number }
  }

  is_by_mover = state.present.has(motion.mover) and rng.below(8) > 0
  member = if is_by_mover { copy motion.mover } else { draw_member(edit rng, state) }
  earlier = state.decided
    .flat_map(each => [each.motion.words, each.before])
    .filter(wording => not wording.is_empty())
  whole = Change { form: :substitute, quote: [], which: none }
  if draw_undecided(edit rng, state) is some(wording) and wording != motion.words {
    return :corrects(member, motion.number, whole, wording)
  }

  if not earlier.is_empty() and rng.below(4) == 0 {
    return :corrects(member, motion.number, whole, retype(edit rng, pick(edit rng, earlier)))
  }

  (change, new) = draw_change(edit rng, state, motion)
  :corrects(member, motion.number, change, new)
}

fn draw_motion(edit rng: Rng, state: Model) -> Act {
  // Most are of a kind that has a chance, or little would ever be stacked up.
  likely = state.book.kinds.filter(kind => match state.stack.is_empty() {
    _ if kind.does is :reconsider => state.is_in_order(kind)
    true => kind.does is :resolve | :take_up
    false => state.subject_for(kind) is not none and (kind.does is :amend or state.motions % 2 == 0)
  })

  kind =
    pick(edit rng, if likely.is_empty() or rng.below(3) == 0 { state.book.kinds } else { likely })
  motion = if draw_renewal(edit rng, state, kind) is some(renewed) {
    renewed
  } else if kind.does is :amend {
    draw_amendment(edit rng, state, kind)
  } else if kind.does is :resolve
      and kind.has_blank
      and draw_undecided(edit rng, state) is some(wording) {
    Pending { kind, words: wording }
  } else {
    Pending {
      kind,
      words: if kind.has_blank { draw_wording(edit rng, state, kind, 5) } else { [] },
    }
  }

  mover = draw_member(edit rng, state)
  :moves(motion, mover, if rng.below(10) == 0 { none } else { draw_member(edit rng, state) })
}

fn draw_vote(edit rng: Rng, state: Model) -> Act {
  // Most votes that have to name their motion do, or little would ever be decided.
  on: Int? = if state.refused_line is not none and rng.below(5) > 0 {
    state.stack.last()?.number
  } else if rng.below(4) == 0 {
    state.motions - min(state.motions, rng.below(2))
  } else {
    none
  }

  if rng.below(3) == 0 { return :votes(none, on) }
  ayes = rng.between(0, state.present.size)
  others = state.present.size - ayes
  noes = if rng.below(3) == 0 { min(ayes, others) } else { rng.between(0, others) }
  has_chair = rng.below(if ayes == noes { 2 } else { 12 }) == 0
  is_chair_for: Bool? = if has_chair { rng.below(2) == 0 } else { none }
  :votes(Count { ayes, noes, abstaining: rng.below(5) / 4, is_chair_for }, on)
}

fn draw_act(edit rng: Rng, state: Model) -> Act {
  choice = rng.below(70)
  if choice == 0 or (not state.is_open and choice < 60) {
    var present = rng.sample(members, pick(edit rng, [0, 1, 2, 3, 3, 4, 4, 5, 6, 7]))
    if rng.below(4) == 0 {
      present.insert(rng.between(0, present.size), draw_name(edit rng))
    }

    return :opens(state.year + pick(edit rng, [-1, 0, 0, 1, 1, 1, 2]), present)
  }

  match choice {
    1..=2 => :closes
    3..=4 => :leaves(draw_member(edit rng, state))
    5..=10 => :arrives(draw_name(edit rng))
    11..=14 => :speaks(draw_member(edit rng, state))
    15..=28 => draw_vote(edit rng, state)
    29..=38 => draw_correction(edit rng, state)
    else => draw_motion(edit rng, state)
  }
}

fn details(wording: [Text], form: Change?) -> Text {
  new = if wording.is_empty() { "" } else { "\"{spell(wording)}\"" }
  change = form else return new
  quote = "{change.chosen()}\"{spell(change.quote)}\""
  match change.form {
    :strike => "strike {quote}{if new.is_empty() { "" } else { ", insert {new}" }}"
    :before | :after => "insert {new} {change.form.name} {quote}"
    :add | :substitute => "{change.form.name} {new}"
  }
}

fn count_text(count: Count) -> Text {
  chair = match count.is_chair_for {
    some(is_for) => if is_for { ", chair for" } else { ", chair against" }
    none => ""
  }

  "{count.ayes} for, {count.noes} against, {count.abstaining} abstaining{chair}"
}

// The line that the clerk would add to her record.
fn record_line(act: Act) -> Text {
  match act {
    :opens(year, present) => "sitting {date(year)}, present {present.join(", ")}"
    :closes => "sitting closes"
    :arrives(member) => "{member} arrives"
    :leaves(member) => "{member} leaves"
    :speaks(member) => "{member} speaks"
    :moves(motion, mover, seconder) =>
      "{mover} moves {motion.kind.name} {details(motion.words, motion.change)}"
        + (seconder.map(member => ", seconded by {member}") else "")
    :corrects(member, number, change, new) => "{member} corrects {number}, {details(new, change)}"
    :votes(count, on) => "vote {on.map(number => "on {number}, ") else ""}"
      + (count.map(each => count_text(each)) else "without objection")
  }
}

// A question's number and words, and the order that has closed its debate.
type Summary = List<(Int, Text, Text?)>

fn summary(items: [Business]) -> Summary {
  items
    .flat_map(item => copy item.questions)
    .map(each => (Int(each.number), words.join(each.words), each.debate_closed_by))
}

fn model_summary(stack: [Pending]) -> Summary {
  stack.map(each => (each.number, spell(each.words), each.closed_by))
}

fn agrees(given: CitedText, expected: Ruling) -> Bool {
  given.text.contains(expected.says) and given.cites == Set.of(expected.cites).keys()
}

fn play_in_both(standing: StandingOrders, edit history: Proceedings, edit state: Model, act: Act) {
  expected = state.play(act)
  event = record.read_event(statements.split(record_line(act)).remove(0), standing)
  history.add(standing, event, state.line) catch mistake {
    expect mistake.line == state.line
    expect match expected {
      :lacks_on(pending, line) => mistake.message.contains("motion {pending} (line {line} was out")
      else => expected is :impossible
    }

    return
  }

  step = history.steps.last() else panic("one was just added")
  var page = Page()
  minutes.write(edit page, standing, [step])
  rulings = printed.rulings(page)
  if step is :refused(_, _, _) {
    expect expected is :refused(grounds)
      and rulings is [given]
      and grounds.any(each => agrees(given, each))
    if act is :moves(motion, _, _) { expect printed.wordings(page) == [motion.question()] }
    return
  }

  expect expected is :allowed
  expect printed.wordings(page) == state.wordings
  expect rulings.size == state.rulings.size
  for at, given in rulings { expect agrees(given, state.rulings[at]) }
}

test "under any orders, long sittings agree with the model" (seed: u64) {
  var rng = random.new(seed)
  var state = Model { book: rulebook.draw_rulebook(edit rng) }
  var history = Proceedings()
  standing = orders_reader.read(state.book.text(edit rng))
  for _ in 0..350 {
    play_in_both(standing, edit history, edit state, draw_act(edit rng, state))
    chamber = history.chamber
    expect summary(chamber.floor) == model_summary(state.stack)
    expect chamber.shelf.map(each => summary([each.business]))
      == state.shelf.map(each => model_summary(each.stack))

    var page = Page()
    briefing.write(edit page, standing, chamber)
    expect printed.wordings(page) == state.briefing()
    in_order = state.book.kinds.filter(kind => state.is_in_order(kind)).map(kind => copy kind.name)
    expect printed.motions_in_order(page) == Set.of(in_order)
  }

  listed = resolutions.list(standing, history.chamber.journal).lines()
  expect listed[2..].map(line => line.trim()).join(" ") == state.resolutions()
}
