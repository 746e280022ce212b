// Constructs additions and subtractions a column at a time, from the ones leftward.
//
// Problems that carry or borrow in the same columns make a family. Within one, each column's pair
// of digits can be chosen without regard to the others. So a family can be counted by multiplying,
// and any member can be built directly, however rare its traits are.
import ../arithmetic/addition
import ../arithmetic/digits { Digit, Length }
import ../arithmetic/subtraction

data Pair { top: Digit, bottom: Digit }

// What has happened in the columns so far.
data Tally {
  // The carry or the borrow that the next column has to deal with.
  owed: Int = 0,
  regroupings: Int = 0,
  has_crossed_zero: Bool = false,
  has_difference: Bool = false,
}

pub type Family { columns: List<Frozen<List<Pair>>> = [], tally: Tally = Tally {} }

pub fn additions(traits: addition.Traits) -> List<Family> {
  families(traits.top_digits, traits.bottom_digits, after_adding).filter(family => {
    traits.carries is none or traits.carries == family.tally.regroupings
  })
}

fn after_adding(tally: Tally, pair: Pair) -> Tally {
  column = addition.add_column(pair.top, pair.bottom, tally.owed)
  Tally { owed: column.carry, regroupings: tally.regroupings + column.carry }
}

pub fn subtractions(traits: subtraction.Traits) -> List<Family> {
  families(traits.top_digits, traits.bottom_digits, after_subtracting).filter(family => {
    tally = family.tally
    is_positive = tally.owed == 0 and tally.has_difference
    is_positive
      and (traits.borrows is none or traits.borrows == tally.regroupings)
      and (traits.across_zero is none or traits.across_zero == tally.has_crossed_zero)
  })
}

fn after_subtracting(tally: Tally, pair: Pair) -> Tally {
  column = subtraction.subtract_column(pair.top, pair.bottom, tally.owed)
  Tally {
    owed: column.borrowed,
    regroupings: tally.regroupings + column.borrowed,
    has_crossed_zero: tally.has_crossed_zero or column.is_crossed_zero(),
    has_difference: tally.has_difference or pair.top != pair.bottom,
  }
}

// Each two numbers of these lengths are in just one of the families.
fn families(
  top_digits: Length,
  bottom_digits: Length,
  after: fn(Tally, Pair) -> Tally,
) -> List<Family> {
  var found: List<Family> = [Family {}]
  for place in 0..max(top_digits, bottom_digits) {
    pairs = digits_at(place, top_digits).flat_map(top => {
      digits_at(place, bottom_digits).map(bottom => Pair { top, bottom })
    })

    found = found.flat_map(family => family.extended(pairs, after))
  }

  found
}

// A number doesn't start with zero, and has only zeros to the left of its start.
fn digits_at(place: Int, length: Length) -> List<Digit> {
  if place >= length { return [0] }
  if place == length - 1 { [1, 2, 3, 4, 5, 6, 7, 8, 9] } else { [0, 1, 2, 3, 4, 5, 6, 7, 8, 9] }
}

// Adds a column, and splits the family by what happens in it.
fn Family.extended(self, pairs: [Pair], after: fn(Tally, Pair) -> Tally) -> List<Family> {
  var groups = Map<Tally, List<Pair>>()
  for pair in pairs { groups.get_or_insert(after(@tally, pair), []).push(pair) }
  groups.map((tally, group) => Family { columns: @columns + [Frozen.of(group)], tally })
}

pub fn Family.size(self) -> Int { @count_where(_ => true) }

// How many members have the same number twice, as in 46 + 46.
pub fn Family.doubles(self) -> Int { @count_where(pair => pair.top == pair.bottom) }

pub fn Family.has_equal_lengths(self) -> Bool {
  @columns[@columns.size - 1].all(pair => pair.top > 0 and pair.bottom > 0)
}

fn Family.count_where(self, holds: fn(Pair) -> Bool) -> Int {
  var count = 1
  for pairs in @columns { count *= pairs.count(holds) }
  count
}

// The top and bottom numbers of a member, for an index below `size`.
pub fn Family.member(self, index: Int) -> (Int, Int) {
  var top = 0, bottom = 0, rest = index
  for pairs in reverse @columns {
    pair = pairs[rest % pairs.size]
    rest /= pairs.size
    top = top * 10 + pair.top
    bottom = bottom * 10 + pair.bottom
  }

  (top, bottom)
}
