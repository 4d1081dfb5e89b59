import ./orders
import ./splitting

const motion = "That the quay and the pier be repaired."

pub fn quote(text: Str, which: Ordinal? = none) -> Quote {
  Quote { words: splitting.split(text), which }
}

fn amended(place: Place, inserted: Str) -> Text {
  wording = splitting.split(motion)
  words.join(place.find(Frame(orders.blank), wording).replace(wording, splitting.split(inserted)))
}

test "each kind of place changes the words that it names" {
  expect amended(:instead_of(quote("repaired")), "sold") == "That the quay and the pier be sold."
  expect amended(:instead_of(quote("and the pier")), "") == "That the quay be repaired."
  expect amended(:after(quote("quay")), ", the slip")
    == "That the quay, the slip and the pier be repaired."
  expect amended(:before(quote(".")), "at once")
    == "That the quay and the pier be repaired at once."
  expect amended(:at_end, "Work begins in May.") == "{motion} Work begins in May."
  expect amended(:whole, "That nothing be done.") == "That nothing be done."
}

test "words that appear twice have to be chosen between" {
  expect amended(:instead_of(quote("the")), "a") fails Unplaced { count: 2, .. }
  expect amended(:instead_of(quote("the", 2)), "a") == "That the quay and a pier be repaired."
  expect amended(:instead_of(quote("the", 3)), "a") fails Unplaced { count: 2, .. }
}

test "words that aren't there have no place" {
  expect amended(:after(quote("repair")), "soon") fails Unplaced { count: 0, .. }
}

expect [1, 2, 3, 4, 11, 12, 21, 113].map(n => ordinal_text(n)).join(" ")
  == "1st 2nd 3rd 4th 11th 12th 21st 113th"
