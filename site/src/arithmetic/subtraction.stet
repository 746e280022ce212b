// Column subtraction by borrowing, and the traits that a block can ask for.
import json { Json }
import ./digits { Digit, Length, Whole }

pub data Subtraction is Json { top: Whole, bottom: Whole } where top > bottom > 0

pub type Borrow = Int where 0 <= it <= 1

// The digit `top` gives `lent` to the column on its right, and takes `borrowed` tens from the left.
pub data Column { top: Digit, lent: Borrow, borrowed: Borrow, digit: Digit }

pub fn subtract_column(top: Digit, bottom: Digit, lent: Borrow) -> Column {
  claim result.regrouped() - bottom == result.digit

  borrowed = if top - lent < bottom { 1 } else { 0 }
  Column { top, lent, borrowed, digit: top - lent + 10 * borrowed - bottom }
}

// What the top digit becomes, once it has lent and borrowed.
pub fn Column.regrouped(self) -> Int { @top - @lent + 10 * @borrowed }

// A zero has nothing to lend, so the borrow has to pass across it.
pub fn Column.is_crossed_zero(self) -> Bool { @top == 0 and @lent == 1 }

// The number that's written under the line.
spec fn written(columns: [Column]) -> Int {
  ones = columns.first() else return 0
  ones.digit + 10 * written(columns[1..])
}

// The working, with a column for each of the top number's digits, from the ones leftward.
pub fn Subtraction.columns(self) -> List<Column> {
  claim written(result) == @top - @bottom

  columns_from(@top, @bottom, 0)
}

fn columns_from(top: Whole, bottom: Whole, lent: Borrow) -> List<Column> {
  proved require top >= bottom + lent
  claim written(result) == top - bottom - lent
  claim 9 * result.count(column => column.borrowed == 1)
    == digits.total(bottom) + digits.total(top - bottom - lent) + lent - digits.total(top)

  if top == 0 { return [] }
  ones = subtract_column(top % 10, bottom % 10, lent)
  [ones] + columns_from(top / 10, bottom / 10, ones.borrowed)
}

pub fn Subtraction.borrows(self) -> Int {
  // There's a borrow wherever adding the answer back would carry.
  claim 9 * result == digits.total(@bottom) + digits.total(@top - @bottom) - digits.total(@top)

  @columns().count(column => column.borrowed == 1)
}

pub fn Subtraction.borrows_across_zero(self) -> Bool {
  @columns().any(column => column.is_crossed_zero())
}

pub type Borrows = Int where 0 <= it < digits.most_digits

// A trait that's none is left to chance.
pub data Traits is Json {
  top_digits: Length,
  bottom_digits: Length,
  borrows: Borrows? = none,
  across_zero: Bool? = none,
}

pub fn Traits.admit(self, problem: Subtraction) -> Bool {
  digits.length(problem.top) == @top_digits
    and digits.length(problem.bottom) == @bottom_digits
    and (@borrows is none or @borrows == problem.borrows())
    and (@across_zero is none or @across_zero == problem.borrows_across_zero())
}
