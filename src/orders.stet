// A chamber's standing orders. Each rule keeps the number of the order that lays it down, so that a
// ruling can cite it.
import ./frame { Frame }
import ./voting { Threshold }

// Such as "12" or "4(b)".
pub type OrderNumber = Text

pub data Order { title: Text, says: Text? = none }
pub data Cited<T> { value: T, order: OrderNumber }

// What a motion does when it's carried.
pub type Effect =
  | resolve
  | amend
  | set_aside(Until)
  | take_up(set_aside_by: List<Text>)
  | reconsider(kinds: List<Text>)
  | close_debate
  | drop
  | adjourn
  | nothing

pub type Until = date | next_sitting | taken_up

// The part of a question that the mover supplies, and that amendments can change.
pub const blank = "___"

// A kind of motion. A field that holds an optional order is a rule that applies if it's there.
pub data Motion {
  name: Text,
  title: Text,
  question: Text,
  frame: Frozen<Frame>,  // An amendment's has no words, so only those that it would insert count.
  effect: Cited<Effect>,
  rank: Cited<Size>,
  threshold: Cited<Threshold>,
  applies_to: Cited<List<Text>>?,  // Without this, the motion is business of its own.
  max_degree: Cited<Size>?,
  not_renewable_days: Cited<Size>?,
  within_days: Cited<Size>?,
  mover_may_correct: OrderNumber?,
  needs_seconder: OrderNumber?,
  needs_no_quorum: OrderNumber?,
  has_casting_vote: Cited<Bool>?,  // A ruling may also rest on an order that denies it.
  bars_debate: OrderNumber?,
  barred_by_closure: OrderNumber?,
}

pub data StandingOrders {
  chamber: Text,
  seats: Size,
  quorum: Cited<Size>?,
  orders: Map<OrderNumber, Order>,
  motions: Map<Text, Frozen<Motion>>,
}

// Whether votes on this kind of motion have to be remembered. One on an amendment costs a copy of
// its subject, so it's only kept under orders that can look back on it.
pub fn StandingOrders.remembers(self, motion: Motion) -> Bool {
  match motion.effect.value {
    :resolve => true
    :amend => @motions.any((_, each) => {
      each.not_renewable_days is not none or each.effect.value is :reconsider(_)
    })
    else => false
  }
}

pub fn Motion.takes_words(self) -> Bool { @question.contains(blank) }

pub fn Motion.can_apply_to(self, other: Motion) -> Bool {
  @applies_to is some(names) and names.value.has(other.name)
}
