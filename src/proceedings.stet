// Runs a whole record through the chamber, and keeps what came of each event.
import ./chamber { Chamber, Entry, Impossible }
import ./orders { StandingOrders }
import ./phrases
import ./record { Event, Vote }
import ./rulings { Refusal }
import ./statements { Mistake }

pub type Step = allowed(List<Entry>) | refused(Event, Refusal, line: Int)

pub data Proceedings { steps: List<Step>, chamber: Chamber }

pub fn Proceedings.new() -> Proceedings { Proceedings { steps: [], chamber: Chamber.new() } }

pub fn run(standing: StandingOrders, file: [u8]) -> Proceedings {
  var history = Proceedings.new()
  for statement in statements.split(file) {
    history.add(standing, record.read_event(statement, standing), statement.line)
  }

  history
}

spec fn is_vote(step: Step) -> Bool {
  step is :allowed([:decided(_), ..]) | :refused(:votes(_), _, _)
}

spec fn is_refused_motion(step: Step) -> Bool { step is :refused(:moves(_), _, _) }

spec fn has_refusal_since_vote(steps: [Step]) -> Bool {
  any at, step in steps {
    is_refused_motion(step) and every later in at + 1..steps.size { not is_vote(steps[later]) }
  }
}

// Applies the event that's on this line of the record, or fails with a Mistake.
pub fn Proceedings.add(edit self, standing: StandingOrders, event: Event, line: Int) {
  // The first vote after a refused motion names the motion that it's on.
  claim if succeeds and event is :votes(vote) and has_refusal_since_vote(old @steps) {
    (old @chamber).pending() is some(question) and vote.on == question.number
  }

  // The steps are a true history of the votes and of the motions that were refused.
  claim if succeeds {
    @steps.last() is some(step)
      and @steps == old @steps + [step]
      and is_vote(step) == (event is :votes(_))
      and is_refused_motion(step)
        == (event is :moves(_) and @chamber.motions_admitted == (old @chamber).motions_admitted)
  }

  // A refusal is only remembered in the steps, and changes nothing in the chamber.
  claim if succeeds and @steps.last() is some(:refused(_, _, _)) {
    identical(@chamber, old @chamber)
  }

  // A vote with no `on` may have been meant for a motion that was refused.
  refused_motion = if event is :votes(Vote { on: none, .. }) {
    refusal_since_vote(@steps)
  } else {
    none
  }

  if refused_motion is not none and @chamber.pending() is some(question) {
    message = "a vote after a refused motion has to say `on`, "
      + "and the question is on motion {question.number}"
    fail Mistake { line, message: message + hint(refused_motion) }
  }

  step = Step.allowed(@chamber.apply(standing, event)) catch e {
    match e {
      Refusal(refusal) => Step.refused(event, refusal, line)
      Impossible { message } => fail Mistake {
        line,
        message: message + hint(refused_motion else @steps.last()),
      }
    }
  }

  @steps.push(step)
}

// The latest motion to be refused, unless a vote has been recorded since.
fn refusal_since_vote(steps: [Step]) -> read Step? {
  for step in reverse steps {
    if step is :refused(:moves(_), _, _) { return step }
    if step is :allowed([:decided(_), ..]) | :refused(:votes(_), _, _) { return none }
  }

  none
}

// A record often goes wrong because the clerk expected an earlier event to be in order.
fn hint(earlier: read Step?) -> Text {
  some(:refused(_, refusal, line)) = earlier else return ""
  " (line {line} was out of order: {phrases.reason(refusal.reason)})"
}

// The steps from the opening of the last sitting on.
pub fn Proceedings.latest_sitting(self) -> [Step] {
  @steps[@steps.find_last_where(step => step is :allowed([:opened(_, _), ..])) else 0..]
}
