// Shows that a family's tally agrees with the working of each problem in it.
part of columns

spec fn have_lengths(numbers: Numbers, top_digits: Length, bottom_digits: Length) -> Bool {
  digits.has_length(numbers.0, top_digits) and digits.has_length(numbers.1, bottom_digits)
}

// What has happened in the numbers' first few columns.
spec fn tally_of(numbers: Numbers, width: Int, after: pure fn(Tally, Pair) -> Tally) -> Tally {
  if width <= 0 { return Tally {} }
  after(tally_of(numbers, width - 1, after), pair_at(numbers, width - 1))
}

// Whether all that the family allows is in one of the `longer` families, if `pairs` has its next
// column.
spec fn Family.splits_into(
  self,
  longer: [Family],
  pairs: [Pair],
  after: pure fn(Tally, Pair) -> Tally,
) -> Bool {
  every numbers: Numbers {
    pair = pair_at(numbers, @columns.size)
    if @allows(numbers) and pairs.has(pair) {
      any family in longer {
        family.columns.size == @columns.size + 1
          and family.allows(numbers)
          and family.tally == after(@tally, pair)
      }
    }
  }
}

proof fn tallies_a_sum(problem: addition.Addition) {
  spec width = max(digits.length(problem.top), digits.length(problem.bottom))
  spec tally = tally_of((problem.top, problem.bottom), width, after_adding)
  claim tally.regroupings == problem.carries()

  tallies_carries(problem, width)
  has_no_more_digits(problem.top, width)     // Nothing is left of the top,
  has_no_more_digits(problem.bottom, width)  // or of the bottom.
}

proof fn tallies_a_difference(problem: subtraction.Subtraction) {
  spec width = max(digits.length(problem.top), digits.length(problem.bottom))
  spec tally = tally_of((problem.top, problem.bottom), width, after_subtracting)
  claim tally.owed == 0 and tally.has_difference and tally.regroupings == problem.borrows()
  claim tally.has_crossed_zero == problem.borrows_across_zero()

  tallies_borrows(problem, width)
  tallies_zeros(problem, width)
  has_no_more_digits(problem.top, width)     // Nothing is left of the top,
  has_no_more_digits(problem.bottom, width)  // or of the bottom.
}

proof fn has_no_more_digits(number: Whole, width: Length) {
  require digits.length(number) <= width
  claim digits.down_to(number, width) == 0
}

// This and the next follow the invariants of the written methods, a column at a time.
proof fn tallies_carries(problem: addition.Addition, width: Int) {
  require 0 <= width <= digits.most_digits

  spec tally = tally_of((problem.top, problem.bottom), width, after_adding)
  spec top = digits.down_to(problem.top, width)
  spec bottom = digits.down_to(problem.bottom, width)
  claim 0 <= tally.owed <= 1 and 0 <= tally.regroupings <= width
  claim 9 * tally.regroupings + addition.traded(top, bottom, tally.owed)
    == addition.traded(problem.top, problem.bottom, 0)

  if width > 0 {
    tallies_carries(problem, width - 1)
    digits.moves_a_place_left(problem.top, width - 1)
    digits.moves_a_place_left(problem.bottom, width - 1)  // The two numbers keep in step.
  }
}

proof fn tallies_borrows(problem: subtraction.Subtraction, width: Int) {
  require 0 <= width <= digits.most_digits

  spec tally = tally_of((problem.top, problem.bottom), width, after_subtracting)
  spec top = digits.down_to(problem.top, width)
  spec bottom = digits.down_to(problem.bottom, width)
  claim 0 <= tally.owed <= 1 and 0 <= tally.regroupings <= width
  claim top >= bottom + tally.owed and (tally.has_difference or top > bottom)
  claim 9 * tally.regroupings + subtraction.traded(top, bottom, tally.owed)
    == subtraction.traded(problem.top, problem.bottom, 0)

  if width > 0 {
    tallies_borrows(problem, width - 1)
    digits.moves_a_place_left(problem.top, width - 1)
    digits.moves_a_place_left(problem.bottom, width - 1)  // The two numbers keep in step.
  }
}

proof fn tallies_zeros(problem: subtraction.Subtraction, width: Int) {
  require 0 <= width <= digits.most_digits

  spec tally = tally_of((problem.top, problem.bottom), width, after_subtracting)
  claim (tally.owed == 1) == problem.must_lend(width)
  claim tally.has_crossed_zero == any place in 0..width {
    digits.at(problem.top, place) == 0 and problem.must_lend(place)
  }

  if width > 0 {
    tallies_borrows(problem, width - 1)
    tallies_zeros(problem, width - 1)
    lends_to_a_small_digit(problem, width - 1)
    prove digits.down_to(problem.top, width - 1) % 10 == digits.at(problem.top, width - 1)

    prove digits.down_to(problem.bottom, width - 1) % 10 == digits.at(problem.bottom, width - 1)
  }
}

proof fn lends_to_a_small_digit(problem: subtraction.Subtraction, place: Int) {
  require 0 <= place < digits.most_digits

  spec left = digits.at(problem.top, place) - Int(problem.must_lend(place))
  claim problem.must_lend(place + 1) == (left < digits.at(problem.bottom, place)) by { cases place }
}
