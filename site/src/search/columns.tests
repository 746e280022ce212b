fn members(found: [Family]) -> List<(Int, Int)> {
  found.flat_map(family => List.filled_by(family.size(), index => family.member(index))).sorted()
}

// The slow way, which tries every two numbers of these lengths.
fn numbers_where(
  top_digits: Int,
  bottom_digits: Int,
  holds: fn(Int, Int) -> Bool,
) -> List<(Int, Int)> {
  var found = List<(Int, Int)>()
  for top in 10.pow(top_digits - 1)..10.pow(top_digits) {
    for bottom in 10.pow(bottom_digits - 1)..10.pow(bottom_digits) {
      if holds(top, bottom) { found.push((top, bottom)) }
    }
  }

  found
}

test "the families hold every addition that has the traits, once, and no other" {
  (top_digits, bottom_digits) = each((1, 1), (2, 1), (1, 2), (2, 2), (3, 2), (4, 1))
  traits = addition.Traits { top_digits, bottom_digits, carries: each(none, 0, 1, 2, 3, 4) }
  expect members(additions(traits)) == numbers_where(top_digits, bottom_digits, (top, bottom) => {
    traits.admit(addition.Addition { top, bottom })
  })
}

test "the families hold every subtraction that has the traits, once, and no other" {
  (top_digits, bottom_digits) = each((1, 1), (2, 1), (1, 2), (2, 2), (3, 2), (4, 1))
  traits = subtraction.Traits {
    top_digits,
    bottom_digits,
    borrows: each(none, 0, 1, 2, 3),
    across_zero: each(none, false, true),
  }

  expect members(subtractions(traits))
    == numbers_where(top_digits, bottom_digits, (top, bottom) => {
      top > bottom and traits.admit(subtraction.Subtraction { top, bottom })
    })
}

test "the longest numbers are all counted" {
  sums = additions(addition.Traits { top_digits: 6, bottom_digits: 6 })
  expect sums.sum(family => family.size()) == 900_000 * 900_000
  expect sums.sum(family => family.doubles()) == 900_000
  differences = subtractions(subtraction.Traits { top_digits: 6, bottom_digits: 6 })
  expect differences.sum(family => family.size()) == 900_000 * 899_999 / 2
}
