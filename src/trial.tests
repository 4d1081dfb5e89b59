// Runs lines of a record through a chamber, for the tests of several modules.
import ./chamber { Chamber, Entry, Impossible }
import ./orders { StandingOrders }
import ./orders_reader
import ./phrases
import ./record
import ./rulings { Reason, Refusal }
import ./sample_orders { skerry }
import ./statements
import ./words

pub data Trial { standing: StandingOrders, chamber: Chamber }

// Opens a sitting of seven members under the example's orders, with any that are added to them.
pub fn Trial.new(added_orders: Str = "") -> Trial {
  standing = orders_reader.read(concat([skerry, added_orders]))
  var trial = Trial { standing, chamber: Chamber.new() }
  trial.play("sitting 2027-01-09, present Ada, Ben, Cy, Di, Ed, Flo, Gus")
  trial
}

pub fn Trial.play(edit self, text: Str) -> ignorable List<Entry> {
  var entries = List<Entry>()
  for line in statements.split(text) {
    entries.append(@chamber.apply(@standing, record.read_event(line, @standing)))
  }

  entries
}

pub fn Trial.move(edit self, motion: Str) { @play("Ada moves {motion}, seconded by Ben") }

pub fn Trial.defeat(edit self, motion: Str) {
  @move(motion)
  @play("vote 3 for, 4 against")
}

// Closes the sitting, and opens another with the same members.
pub fn Trial.meet_on(edit self, date: Str) {
  @play("sitting closes\nsitting {date}, present Ada, Ben, Cy, Di, Ed, Flo, Gus")
}

pub fn Trial.carry(edit self, motion: Str) -> ignorable List<Entry> {
  @move(motion)
  @play("vote without objection")
}

// Expects a line to be refused and to change nothing. Returns why, and under which orders.
pub fn Trial.refuse(edit self, text: Str) -> (Reason, Text) {
  before = copy @chamber
  @play(text) catch Refusal { reason, authority } {
    expect @chamber == before
    return (reason, authority.join(" "))
  }

  panic("it was in order")
}

pub fn Trial.refuse_motion(edit self, motion: Str) -> (Reason, Text) {
  @refuse("Ada moves {motion}, seconded by Ben")
}

// Expects a motion to be refused, and gives the ruling as it's minuted.
pub fn Trial.ruling_on(edit self, motion: Str) -> Text {
  (reason, authority) = @refuse_motion(motion)
  "{phrases.reason(reason)} [{authority}]"
}

// Expects a line to be impossible, and says why.
pub fn Trial.reject(edit self, text: Str) -> Text {
  @play(text) catch Impossible { message } { return message }
  panic("it was possible")
}

// The number and words of each pending question, from the bottom of the stack.
pub fn Trial.stack(self) -> List<Text> {
  @chamber.floor.flat_map(
    item => item.questions.map(each => "{each.number} {words.join(each.words)}")
  )
}
