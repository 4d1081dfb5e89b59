const headcount = Headcount { present: 8, seats: 12 }

fn carries(bound: Bound, share: (Size, Size), base: Base, ayes: Size, noes: Size) -> Bool {
  threshold = Threshold {
    bound,
    share: Fraction { numerator: share.0, denominator: share.1 },
    base,
  }

  threshold.is_met(Tally { ayes, noes }, headcount)
}

test "a vote exactly on the threshold is enough for `at least`, and not for `more than`" {
  expect not carries(:more_than, (1, 2), :votes, 4, 4)
  expect carries(:more_than, (1, 2), :votes, 4, 3)
  expect carries(:at_least, (2, 3), :votes, 4, 2)
  expect not carries(:at_least, (2, 3), :votes, 5, 3)
  expect not carries(:more_than, (2, 3), :votes, 4, 2)
}

test "those who don't vote count only when the base includes them" {
  expect carries(:more_than, (1, 2), :votes, 1, 0)
  expect not carries(:more_than, (1, 2), :present, 4, 0)
  expect carries(:more_than, (1, 2), :present, 5, 3)
  expect not carries(:more_than, (1, 2), :seats, 6, 0)
  expect carries(:more_than, (1, 2), :seats, 7, 1)
}

test "nothing is carried if nobody votes for it" {
  expect not carries(each(Bound.all), (2, 3), each(Base.all), 0, 0)
}

test "the largest counts and fractions don't overflow a threshold" {
  large = 1 << 56
  expect carries(:at_least, (large - 1, large), :votes, large - 1, 1)
  expect not carries(:more_than, (large - 1, large), :votes, large - 1, 1)
}
