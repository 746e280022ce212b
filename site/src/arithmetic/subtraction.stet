// Column subtraction by borrowing, and the traits that a block can ask for.
import json { Json }
import ./digits { Digit, Length, Whole }

pub data Subtraction is Json { top: Whole, bottom: Whole } where top > bottom > 0

pub type Borrow = Int where 0 <= it <= 1

// The digit `top` gives `lent` to the column on its right, and takes `borrowed` tens from the left.
pub data Column { top: Digit, lent: Borrow, borrowed: Borrow, digit: Digit }

pub fn subtract_column(top: Digit, bottom: Digit, lent: Borrow) -> Column {
  claim result.regrouped() - bottom == result.digit

  borrowed = if top - lent < bottom { 1 } else { 0 }
  Column { top, lent, borrowed, digit: top - lent + 10 * borrowed - bottom }
}

// What the top digit becomes, once it has lent and borrowed.
pub fn Column.regrouped(self) -> Int { @top - @lent + 10 * @borrowed }

// A zero has nothing to lend, so the borrow has to pass across it.
pub fn Column.is_crossed_zero(self) -> Bool { @top == 0 and @lent == 1 }

// The number that's written under the line.
spec fn written(columns: [Column]) -> Int {
  leftmost = columns.last() else return 0
  leftmost.digit * digits.place_value(columns.size - 1) + written(columns[..columns.size - 1])
}

// Each borrow trades one for ten, which adds nine to the top's digits. This is all that's gained.
pub spec fn traded(top: Int, bottom: Int, lent: Int) -> Int {
  digits.total(bottom) + digits.total(top - bottom - lent) + lent - digits.total(top)
}

// A digit has to lend if what's to its right is too small to take the bottom number's from.
pub spec fn Subtraction.must_lend(self, place: Int) -> Bool {
  digits.right_of(@top, place) < digits.right_of(@bottom, place)
}

spec fn Subtraction.has_column(self, place: Int, column: Column) -> Bool {
  column.top == digits.at(@top, place)
    and (column.lent == 1) == @must_lend(place)
    and (column.borrowed == 1) == @must_lend(place + 1)
    and column.digit == digits.at(@top - @bottom, place)
}

// The working, with a column for each of the top number's digits, from the ones leftward.
pub fn Subtraction.columns(self) -> List<Column> {
  claim written(result) == @top - @bottom
  claim 9 * result.count(column => column.borrowed == 1) == traded(@top, @bottom, 0)
  claim result.size == digits.length(@top)
  claim every place, column in result { @has_column(place, column) }

  var done = List<Column>()
  var top: Whole = @top, bottom: Whole = @bottom, lent: Borrow = 0
  while top > 0 {
    invariant top >= bottom + lent
    invariant written(done) + (top - bottom - lent) * digits.place_value(done.size)
      == @top - @bottom
    invariant 9 * done.count(column => column.borrowed == 1) + traded(top, bottom, lent)
      == traded(@top, @bottom, 0)
    invariant done.size <= digits.length(@top)
    invariant top == @top / digits.place_value(done.size)
    invariant bottom == @bottom / digits.place_value(done.size)
    invariant (lent == 1) == @must_lend(done.size)
    invariant every place, column in done { @has_column(place, column) }

    next = subtract_column(top % 10, bottom % 10, lent)
    prove @has_column(done.size, next) by { cases done.size }
    done.push(next)
    (top, bottom, lent) = (top / 10, bottom / 10, next.borrowed)
  }

  done
}

pub fn Subtraction.borrows(self) -> Int {
  claim 9 * result == traded(@top, @bottom, 0)

  @columns().count(column => column.borrowed == 1)
}

spec fn Subtraction.has_zero_that_lends(self) -> Bool {
  any place in 0..digits.most_digits { digits.at(@top, place) == 0 and @must_lend(place) }
}

pub fn Subtraction.borrows_across_zero(self) -> Bool {
  claim result == @has_zero_that_lends()

  @columns().any(column => column.is_crossed_zero())
}

pub type Borrows = Int where 0 <= it < digits.most_digits

// A trait that's none is left to chance.
pub data Traits is Json {
  top_digits: Length,
  bottom_digits: Length,
  borrows: Borrows? = none,
  across_zero: Bool? = none,
}

// What the traits mean, said without the written method.
pub spec fn Traits.describe(self, problem: Subtraction) -> Bool {
  digits.has_length(problem.top, @top_digits)
    and digits.has_length(problem.bottom, @bottom_digits)
    and (@across_zero is none or @across_zero == problem.has_zero_that_lends())
    and if @borrows is some(count) { 9 * count == traded(problem.top, problem.bottom, 0) }
}

pub fn Traits.admit(self, problem: Subtraction) -> Bool {
  claim result == @describe(problem)

  digits.length(problem.top) == @top_digits
    and digits.length(problem.bottom) == @bottom_digits
    and (@borrows is none or @borrows == problem.borrows())
    and (@across_zero is none or @across_zero == problem.borrows_across_zero())
}
