// Business that has been set aside, and when it comes back.
import time { Date }
import ./business { Business, Question }
import ./repeats { Likeness }
import ./words { Word }

// Sittings are counted from 1.
pub type Return = on_date(Date) | after_sitting(Size) | when_taken_up

// `by` is the motion that set it aside.
pub type Shelved {
  pub readonly business: Business,
  pub readonly by: Question,
  pub readonly returns: Return,
  // This saves printing all that's set aside whenever a motion is moved.
  pub readonly bars: Likeness,
}
  claim @bars == repeats.of_resolution(@business.root().motion, @business.root().words)

pub fn Shelved.new(take business: Business, take by: Question, returns: Return) -> Shelved {
  bars = repeats.of_resolution(business.root().motion, business.root().words)
  Shelved { business, by, returns, bars }
}

pub fn Shelved.is_due(self, today: Date, sitting: Size) -> Bool {
  match @returns {
    :on_date(date) => not today.is_before(date)
    :after_sitting(earlier) => sitting > earlier
    :when_taken_up => false
  }
}

// The date that the words of a postponement name.
pub fn date_in(wording: [Word]) -> Date? {
  [word] = wording else return none
  Date.parse(word.text)
}

// Finds the business that the words name by its number, if one of these motions set it aside.
pub fn find(shelf: [Shelved], wording: [Word], set_aside_by: [Text]) -> Size? {
  number = try words.number_in(wording)
  shelf.find_where(each => {
    each.business.root().number == number and set_aside_by.has(each.by.motion.name)
  })
}
