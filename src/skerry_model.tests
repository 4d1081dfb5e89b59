// Compares long random sittings with a plain model of the example's orders. The model has one flat
// stack, works on strings, and calls none of the program's code.
import random { Rng }
import ./trial { Trial }
import ./words

table Kind  | rank: Int {
  main      | 1
  drop      | 2
  amend     | 3
  postpone  | 5
  close     | 6
  table     | 7
  privilege | 8
}

// An amendment strikes the one word `struck` from motion number `of`.
data Pending {
  number: Int,
  kind: Kind,
  words: List<Text>,
  of: Int = 0,
  struck: Text = "",
  is_closed: Bool = false,
}

data Model {
  stack: List<Pending> = [],
  tabled: List<List<Pending>> = [],
  postponed: List<(Int, List<Pending>)> = [],
  year: Int = 2027,
  count: Int = 0,
}

table applies(kind: Kind, to: Kind) -> Bool {
  :amend          | :main or :privilege or :amend or :postpone => true
  :close          | :main or :privilege or :amend or :postpone or :drop => true
  :postpone       | :main or :privilege => true
  :table or :drop | :main               => true
  _               | _                   => false
}

fn Model.at(self, number: Int) -> Int {
  @stack.find_where(each => each.number == number) else panic("it's pending")
}

// Where the business that's being dealt with begins.
fn Model.start(self) -> Int {
  @stack.find_last_where(each => each.kind is :main | :privilege) else 0
}

fn with_change(wording: [Text], change: Pending) -> List<Text> {
  wording.flat_map(word => if word == change.struck { copy change.words } else { [word] })
}

fn Model.allows_amendment(self, change: Pending, degree: Int) -> Bool {
  subject = @stack[@at(change.of)]
  amended = with_change(subject.words, change)
  if degree > 2 or subject.words.count(word => word == change.struck) != 1 { return false }
  if amended == subject.words { return false }
  match subject.kind {
    :amend => @allows_amendment(Pending { ..subject, words: amended }, degree + 1)
    :postpone => amended is [date] and year_of(date) > @year
    else => not amended.is_empty()
  }
}

fn year_of(date: Str) -> Int { date.trim_suffix("-01-09").to_int() else 0 }

fn Model.move(edit self, kind: Kind, wording: [Text], struck: Str) -> Bool {
  var motion = Pending { number: @count + 1, kind, words: wording, struck }, interrupted = 0
  if kind is not :main | :privilege {
    at = @stack.find_last_where(each => applies(kind, each.kind)) else return false
    if at < @start() { return false }
    if kind is not :table and @stack[at..].any(each => each.is_closed) { return false }
    motion.of = @stack[at].number
    interrupted = at + 1
  }

  if @stack[interrupted..].any(each => each.kind.rank >= kind.rank) { return false }
  if kind is :amend and not @allows_amendment(motion, 1) { return false }
  if kind is :postpone and year_of(wording[0]) <= @year { return false }
  @count += 1
  @stack.push(motion)
  true
}

fn Model.vote(edit self, ayes: Int) {
  motion = @stack.remove(@stack.size - 1)
  if ayes < (if motion.kind is :close { 5 } else { 4 }) { return }
  match motion.kind {
    :main | :privilege => {}
    :amend => @stack[@at(motion.of)].words = with_change(@stack[@at(motion.of)].words, motion)
    :drop => @stack.truncate(@at(motion.of))
    :close => for edit each in @stack[@at(motion.of)..] { each.is_closed = true }
    :table => @tabled.push(@stack.split_off(@start()))
    :postpone => @postponed.push((year_of(motion.words[0]), @stack.split_off(@start())))
  }
}

fn Model.call_postponed(edit self) {
  if @stack.is_empty() and @postponed.find_where(each => each.0 <= @year) is some(at) {
    @stack = @postponed.remove(at).1
  }
}

fn draw_words(edit rng: Rng, count: Int, year: Int) -> List<Text> {
  List.filled_by(count, _ => match rng.below(6) {
    0 => "{year + rng.below(3)}-01-09"
    else => ["a", "b", "c", "d"][rng.below(4)]
  })
}

fn try_motion(edit sitting: Trial, edit model: Model, edit rng: Rng) {
  kind: Kind = if rng.below(2) == 0 { :amend } else { Kind.all[rng.below(Kind.all.size)] }
  wording: List<Text> = match kind {
    :main | :privilege => draw_words(edit rng, 1 + rng.below(4), model.year)
    :amend => draw_words(edit rng, rng.below(3), model.year)
    :postpone => ["{model.year + rng.below(3)}-01-09"]
    else => []
  }

  struck = draw_words(edit rng, 1, model.year).remove(0)
  quoted = if wording.is_empty() { "" } else { "\"{wording.join(" ")}\"" }
  details = match kind {
    :amend => "strike \"{struck}\" {if wording.is_empty() { "" } else { "insert {quoted}" }}"
    else => quoted
  }

  if model.move(kind, wording, struck) {
    sitting.move("{kind.name} {details}")
  } else {
    _ = sitting.refuse_motion("{kind.name} {details}")
  }
}

test "under the example's orders, long sittings agree with the smaller model" (seed: u64) {
  var sitting = Trial(), model = Model {}, rng = random.new(seed)
  for _ in 0..200 {
    choice = rng.below(20)
    if choice == 0 {
      model.year += 1
      sitting.play("sitting closes")
      sitting.play("sitting {model.year}-01-09, present Ada, Ben, Cy, Di, Ed, Flo, Gus")
    } else if choice < 3 and model.stack.is_empty() and not model.tabled.is_empty() {
      model.stack = model.tabled.remove(rng.below(model.tabled.size))
      model.count += 1
      sitting.carry("take-up {model.stack[0].number}")
    } else if choice < 7 and model.stack.last() is some(top) {
      ayes = 3 + rng.below(3)
      expect sitting.play("vote {ayes} for, {7 - ayes} against") is [:decided(put), ..]
        and words.join(put.question.words) == top.words.join(" ")
      model.vote(ayes)
    } else {
      try_motion(edit sitting, edit model, edit rng)
    }

    model.call_postponed()
    expect sitting.stack() == model.stack.map(each => "{each.number} {each.words.join(" ")}")
    expect sitting.chamber.shelf.size == model.tabled.size + model.postponed.size
  }
}
