// Runs lines of a record through a chamber, for the tests of several modules.
import ./chamber { Chamber, Entry, Impossible }
import ./orders { StandingOrders }
import ./orders_reader
import ./phrases
import ./record
import ./rulings { Reason, Refusal }
import ./sample_orders { skerry }
import ./statements
import ./words

const everyone = "Ada, Ben, Cy, Di, Ed, Flo, Gus"

pub data Trial { standing: StandingOrders, chamber: Chamber }

// Opens a sitting of seven members under the example's orders, with any that are added to them.
pub fn Trial.new(added_orders: Str = "") -> Trial {
  standing = orders_reader.read(concat([skerry, added_orders]))
  var trial = Trial { standing, chamber: Chamber.new() }
  trial.play("sitting 2027-01-09, present {everyone}")
  trial
}

pub fn Trial.play(edit self, text: Str) -> ignorable List<Entry> {
  var entries = List<Entry>()
  for line in statements.split(text) {
    entries.append(@chamber.apply(@standing, record.read_event(line, @standing)))
  }

  entries
}

fn moving(motion: Str) -> Text { "Ada moves {motion}, seconded by Ben" }

pub fn Trial.move(edit self, motion: Str) { @play(moving(motion)) }

pub fn Trial.defeat(edit self, motion: Str) {
  @move(motion)
  @play("vote 3 for, 4 against")
}

// Closes the sitting, and opens another.
pub fn Trial.meet_on(edit self, date: Str, present: Str = everyone) {
  @play("sitting closes\nsitting {date}, present {present}")
}

pub fn Trial.carry(edit self, motion: Str) -> ignorable List<Entry> {
  @move(motion)
  @play("vote without objection")
}

// Expects a line to be refused and to change nothing. Returns why, and under which orders.
pub fn Trial.refuse(edit self, text: Str) -> (Reason, Text) {
  before = copy @chamber
  @play(text) catch Refusal { reason, authority } {
    expect @chamber == before
    return (reason, authority.join(" "))
  }

  panic("it was in order")
}

pub fn Trial.refuse_motion(edit self, motion: Str) -> (Reason, Text) { @refuse(moving(motion)) }

// Expects a line to be refused, and gives the ruling as it's minuted.
pub fn Trial.ruling_on(edit self, text: Str) -> Text {
  (reason, authority) = @refuse(text)
  "{phrases.reason(reason)} [{authority}]"
}

pub fn Trial.ruling_on_motion(edit self, motion: Str) -> Text { @ruling_on(moving(motion)) }

// Expects a line to be impossible, and says why.
pub fn Trial.reject(edit self, text: Str) -> Text {
  @play(text) catch Impossible { message } { return message }
  panic("it was possible")
}

// The number and words of each pending question, from the bottom of the stack.
pub fn Trial.stack(self) -> List<Text> {
  @chamber.floor.flat_map(
    item => item.questions.map(each => "{each.number} {words.join(each.words)}")
  )
}

pub fn with_main_motion(text: Str, added_orders: Str = "") -> Trial {
  var sitting = Trial(added_orders)
  sitting.move("main \"{text}\"")
  sitting
}

pub const quay_and_pier = "Pay £500 for the quay and the pier."
pub const grant = `main "Pay £500 for the quay."`
pub const raise = `amend strike "£500", insert "£900"`

pub fn with_grant_moved(added_orders: Str = "") -> Trial {
  var sitting = Trial(added_orders)
  sitting.move(grant)
  sitting
}

// The grant is motion 1, motion 2 would amend it, and motion 3 would amend that.
pub fn with_amended_amendment(added_orders: Str = "") -> Trial {
  var sitting = with_grant_moved(added_orders)
  sitting.move(`amend strike "£500", insert "£700 a year"`)
  sitting.move(`amend strike "year", insert "month"`)
  sitting
}

// Moves a motion that has this question. It may be corrected, and amended by `alter`.
pub fn with_question(question: Str, blank: Str) -> Trial {
  var sitting = Trial("""
    order G "Grants"
    motion grant
    question "{question}"
    effect resolve
    rank 1
    mover may correct
    motion alter
    effect amend
    rank 2
    applies to grant, alter
    """)
  sitting.move("grant \"{blank}\"")
  sitting
}
