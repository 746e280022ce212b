// Constructs additions and subtractions a column at a time, from the ones leftward.
//
// Problems that carry or borrow in the same columns make a family. Within one, each column's pair
// of digits can be chosen without regard to the others. So a family can be counted by multiplying,
// and any member can be built directly, however rare its traits are.
import ../arithmetic/addition
import ../arithmetic/digits { Digit, Length, Whole }
import ../arithmetic/subtraction

part proofs/columns

data Pair { top: Digit, bottom: Digit }

// What has happened in the columns so far.
data Tally {
  // The carry or the borrow that the next column has to deal with.
  owed: Int = 0,
  regroupings: Int = 0,
  has_crossed_zero: Bool = false,
  has_difference: Bool = false,
}

pub type Family { columns: List<Frozen<List<Pair>>> = [], tally: Tally = Tally {} }

// A top and a bottom number.
pub type Numbers = (Whole, Whole)

spec fn pair_at(numbers: Numbers, place: Int) -> Pair {
  Pair { top: digits.down_to(numbers.0, place) % 10, bottom: digits.down_to(numbers.1, place) % 10 }
}

// Whether each of the family's columns allows the digits that the numbers have there.
spec fn Family.allows(self, numbers: Numbers) -> Bool {
  every place, pairs in @columns { pairs.has(pair_at(numbers, place)) }
}

pub spec fn Family.has(self, numbers: Numbers) -> Bool {
  @allows(numbers)
    and digits.down_to(numbers.0, @columns.size) == 0
    and digits.down_to(numbers.1, @columns.size) == 0
}

pub spec fn Family.index_of(self, numbers: Numbers) -> Int { @index_within(@columns.size, numbers) }

// The index that the numbers would have, if the family had only its first few columns.
spec fn Family.index_within(self, width: Int, numbers: Numbers) -> Int {
  claim result >= 0

  if not (0 < width <= @columns.size) { return 0 }
  pairs = @columns[width - 1]
  @index_within(width - 1, numbers) * pairs.size + (pairs.find(pair_at(numbers, width - 1)) else 0)
}

pub fn additions(traits: addition.Traits) -> List<Family> {
  claim every problem: addition.Addition {
    if traits.admit(problem) {
      any family in result { family.has((problem.top, problem.bottom)) }
    }
  } by {
    tallies_a_sum(problem)
  }

  families(traits.top_digits, traits.bottom_digits, after_adding).filter(family => {
    traits.carries is none or traits.carries == family.tally.regroupings
  })
}

fn after_adding(tally: Tally, pair: Pair) -> Tally {
  column = addition.add_column(pair.top, pair.bottom, tally.owed)
  Tally { owed: column.carry, regroupings: tally.regroupings + column.carry }
}

pub fn subtractions(traits: subtraction.Traits) -> List<Family> {
  claim every problem: subtraction.Subtraction {
    if traits.admit(problem) {
      any family in result { family.has((problem.top, problem.bottom)) }
    }
  } by {
    tallies_a_difference(problem)
  }

  families(traits.top_digits, traits.bottom_digits, after_subtracting).filter(family => {
    tally = family.tally
    is_positive = tally.owed == 0 and tally.has_difference
    is_positive
      and (traits.borrows is none or traits.borrows == tally.regroupings)
      and (traits.across_zero is none or traits.across_zero == tally.has_crossed_zero)
  })
}

fn after_subtracting(tally: Tally, pair: Pair) -> Tally {
  column = subtraction.subtract_column(pair.top, pair.bottom, tally.owed)
  Tally {
    owed: column.borrowed,
    regroupings: tally.regroupings + column.borrowed,
    has_crossed_zero: tally.has_crossed_zero or column.is_crossed_zero(),
    has_difference: tally.has_difference or pair.top != pair.bottom,
  }
}

// Each two numbers of these lengths are in just one of the families.
fn families(
  top_digits: Length,
  bottom_digits: Length,
  after: pure fn(Tally, Pair) -> Tally,
) -> List<Family> {
  claim every numbers: Numbers {
    if have_lengths(numbers, top_digits, bottom_digits) {
      any family in result {
        family.has(numbers)
          and family.tally == tally_of(numbers, max(top_digits, bottom_digits), after)
      }
    }
  }

  var found: List<Family> = [Family {}]
  for place in 0..max(top_digits, bottom_digits) {
    invariant every numbers: Numbers {
      if have_lengths(numbers, top_digits, bottom_digits) {
        any family in found {
          family.columns.size == place
            and family.allows(numbers)
            and family.tally == tally_of(numbers, place, after)
        }
      }
    }

    pairs = digits_at(place, top_digits).flat_map(top => {
      digits_at(place, bottom_digits).map(bottom => Pair { top, bottom })
    })

    prove every numbers: Numbers {
      if have_lengths(numbers, top_digits, bottom_digits) { pairs.has(pair_at(numbers, place)) }
    }

    found = extend_each(found, pairs, after)
  }

  found
}

// A number doesn't start with zero, and has only zeros to the left of its start.
fn digits_at(place: Int, length: Length) -> List<Digit> {
  claim every number: Whole {
    if 0 <= place < digits.most_digits and digits.has_length(number, length) {
      result.has(digits.down_to(number, place) % 10)
    }
  }

  if place >= length { return [0] }
  if place == length - 1 { [1, 2, 3, 4, 5, 6, 7, 8, 9] } else { [0, 1, 2, 3, 4, 5, 6, 7, 8, 9] }
}

fn extend_each(
  shorter: [Family],
  pairs: [Pair],
  after: pure fn(Tally, Pair) -> Tally,
) -> List<Family> {
  claim every family in shorter { family.splits_into(result, pairs, after) }

  var longer = List<Family>()
  for family in shorter { longer += family.extended(pairs, after) }

  longer
}

// Adds a column, and splits the family by what happens in it.
fn Family.extended(self, pairs: [Pair], after: pure fn(Tally, Pair) -> Tally) -> List<Family> {
  claim @splits_into(result, pairs, after)

  var groups = Map<Tally, List<Pair>>()
  for at, pair in pairs {
    invariant every done in pairs[..at] {
      groups.get(after(@tally, done)) is some(group) and group.has(done)
    }

    groups.get_or_insert(after(@tally, pair), []).push(pair)
  }

  groups.map((tally, group) => Family { columns: @columns + [Frozen.of(group)], tally })
}

pub fn Family.size(self) -> Int {
  claim result >= 0
  claim every numbers: Numbers {
    if @has(numbers) { @index_of(numbers) < result }
  }

  @count_where(_ => true)
}

// How many members have the same number twice, as in 46 + 46.
pub fn Family.doubles(self) -> Int { @count_where(pair => pair.top == pair.bottom) }

pub fn Family.has_equal_lengths(self) -> Bool {
  @columns[@columns.size - 1].all(pair => pair.top > 0 and pair.bottom > 0)
}

fn Family.count_where(self, holds: pure fn(Pair) -> Bool) -> Int {
  spec counts_all = every pair: Pair { holds(pair) }
  claim result >= 0
  claim every numbers: Numbers {
    if counts_all and @allows(numbers) { @index_of(numbers) < result }
  }

  var count = 1
  for place, pairs in @columns {
    invariant every numbers: Numbers {
      if counts_all and @allows(numbers) { @index_within(place, numbers) < count }
    }

    count *= pairs.count(holds)
  }

  count
}

// The top and bottom numbers of a member, for an index below `size`.
pub fn Family.member(self, index: Int) -> (Int, Int) {
  claim every numbers: Numbers {
    if @has(numbers) and @index_of(numbers) == index { result == numbers }
  }

  var top = 0, bottom = 0, rest = index
  for place, pairs in reverse @columns {
    invariant every numbers: Numbers {
      if @has(numbers) and @index_of(numbers) == index {
        rest == @index_within(place, numbers)
          and top == digits.down_to(numbers.0, place)
          and bottom == digits.down_to(numbers.1, place)
      }
    }

    pair = pairs[rest % pairs.size]
    rest /= pairs.size
    top = top * 10 + pair.top
    bottom = bottom * 10 + pair.bottom
  }

  (top, bottom)
}
