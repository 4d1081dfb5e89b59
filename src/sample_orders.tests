// Standing orders that the tests of several modules use.

pub const skerry: [u8] = embed "../examples/skerry.orders"

// Each of these is one order, under the number that it's given, to add after some others.

pub fn repeats_order(number: Str, kinds: Str = "main, amend") -> Text {
  """
    order {number} "Repeats"
      motion {kinds}
        not renewable for 180 days
    """
}

pub fn reconsideration_order(number: Str) -> Text {
  """
    order {number} "Reconsideration"
      motion reconsider
        question "That the vote on motion ___ be reconsidered."
        effect reconsider main, amend
        rank 9
    """
}

pub fn slips_order(number: Str, kind: Str = "main") -> Text {
  """
    order {number} "Slips"
      motion {kind}
        mover may correct
    """
}

// Order R bars repeats, and order E allows reconsideration.
pub const looking_back = "{repeats_order("R")}\n{reconsideration_order("E")}"
