// Decides a vote by a threshold, such as "at least 2/3 of those present". Nothing is rounded.

pub table Bound | phrase: Str {
  more_than     | "more than"
  at_least      | "at least"
}

pub table Base | phrase: Str {
  votes        | "the votes cast"
  present      | "those present"
  seats        | "the seats"
}

pub data Fraction { numerator: Size, denominator: Size } where 1 <= numerator <= denominator
pub data Threshold { bound: Bound, share: Fraction, base: Base }

// What a threshold may be a share of, besides the votes cast.
pub data Headcount { present: Size, seats: Size }

pub type Side = aye | no

// `casting` is the chair's casting vote, which isn't among the ayes or the noes.
pub data Tally { ayes: Size, noes: Size, abstentions: Size = 0, casting: Side? = none }

pub fn Threshold.text(self) -> Text {
  "{@bound.phrase} {@share.numerator}/{@share.denominator} of {@base.phrase}"
}

spec fn reaches(threshold: Threshold, ayes: Int, out_of: Int) -> Bool {
  got = ayes * threshold.share.denominator
  asked = out_of * threshold.share.numerator
  ayes > 0 and (got > asked or (got == asked and threshold.bound is :at_least))
}

pub spec fn meets(threshold: Threshold, tally: Tally, headcount: Headcount) -> Bool {
  match threshold.base {
    :votes => reaches(threshold, tally.ayes, tally.ayes + tally.noes)
    :present => reaches(threshold, tally.ayes, headcount.present)
    :seats => reaches(threshold, tally.ayes, headcount.seats)
  }
}

// The fewest ayes that meet the threshold when its base is this many. That's never 0.
pub fn Threshold.ayes_needed(self, out_of: Int) -> Int {
  require out_of >= 0
  claim every ayes: Int { (ayes >= result) == reaches(self, ayes, out_of) }

  product = i128(out_of) * @share.numerator
  Int(match @bound {
    :more_than => product / @share.denominator + 1
    :at_least => max((product + @share.denominator - 1) / @share.denominator, 1)
  })
}

pub fn Threshold.is_met(self, tally: Tally, headcount: Headcount) -> Bool {
  claim result == meets(self, tally, headcount)

  out_of = match @base {
    :votes => tally.ayes + tally.noes
    :present => headcount.present
    :seats => headcount.seats
  }

  tally.ayes >= @ayes_needed(out_of)
}

// A member can't defeat a motion by coming over to its side.
pub proof fn support_never_hurts(
  threshold: Threshold,
  was: Tally,
  now: Tally,
  headcount: Headcount,
) {
  require now.ayes >= was.ayes and now.noes <= was.noes
  claim if threshold.is_met(was, headcount) { threshold.is_met(now, headcount) }
}

// A tie only leaves a question open if it takes a simple majority of the votes cast.
pub fn Threshold.is_simple_majority(self) -> Bool {
  @bound is :more_than and @base is :votes and 2 * @share.numerator == @share.denominator
}

pub fn Tally.is_tied(self) -> Bool { @ayes == @noes and @ayes > 0 }
