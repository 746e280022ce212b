test "a family holds every division that has the traits, once, and no other" {
  divisor = each(2, 7, 12, 99)
  traits = Traits {
    dividend_digits: each(2, 3, 4, 5),
    divisor_digits: digits.length(divisor),
    remainder: each(none, false, true),
    zero_in_quotient: each(none, false, true),
  }

  var expected = List<Division>()
  for dividend in 2 * divisor..10.pow(traits.dividend_digits) {
    problem = Division { dividend, divisor }
    if traits.admit(problem) { expected.push(problem) }
  }

  family = Family { traits, divisor }
  expect List.filled_by(family.size(), index => family.member(index)) == expected
}

test "there's a family for each divisor but 1 and 10" {
  short = families(Traits { dividend_digits: 3, divisor_digits: 1 })
  long = families(Traits { dividend_digits: 3, divisor_digits: 2 })
  expect short.map(family => family.divisor) == [2, 3, 4, 5, 6, 7, 8, 9]
  expect (long.size, long[0].divisor, long[88].divisor) == (89, 11, 99)
}
