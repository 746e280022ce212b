// Column addition: the written method, and the traits that a block can ask for.
import json { Json }
import ./digits { Digit, Length, Whole }

pub data Addition is Json { top: Whole, bottom: Whole } where top > 0 and bottom > 0

pub type Carry = Int where 0 <= it <= 1

// `digit` goes under the line, and `carry` goes to the next column.
pub data Column { digit: Digit, carry: Carry }

pub fn add_column(top: Digit, bottom: Digit, carried: Carry) -> Column {
  total = top + bottom + carried
  Column { digit: total % 10, carry: total / 10 }
}

// The number that's written under the line.
spec fn written(columns: [Column]) -> Int {
  leftmost = columns.last() else return 0
  leftmost.digit * digits.place_value(columns.size - 1) + written(columns[..columns.size - 1])
}

// Each carry trades ten for one, so the answer's digits add up to nine less. This is all that's
// lost.
pub spec fn traded(top: Int, bottom: Int, carried: Int) -> Int {
  digits.total(top) + digits.total(bottom) + carried - digits.total(top + bottom + carried)
}

// A place gets a carry if what's to its right adds up to too much to stay there.
spec fn Addition.carries_into(self, place: Int) -> Bool {
  digits.right_of(@top, place) + digits.right_of(@bottom, place) >= digits.place_value(place)
}

spec fn Addition.has_column(self, place: Int, column: Column) -> Bool {
  column.digit == digits.at(@top + @bottom, place)
    and (column.carry == 1) == @carries_into(place + 1)
}

// The working, from the ones column leftward. A last carry gets a column of its own.
pub fn Addition.columns(self) -> List<Column> {
  claim written(result) == @top + @bottom
  claim 9 * result.count(column => column.carry == 1) == traded(@top, @bottom, 0)
  claim result.size <= digits.most_digits + 1
  claim every place, column in result { @has_column(place, column) }

  var done = List<Column>()
  var top: Whole = @top, bottom: Whole = @bottom, carried: Carry = 0
  while top + bottom + carried > 0 {
    invariant written(done) + (top + bottom + carried) * digits.place_value(done.size)
      == @top + @bottom
    invariant 9 * done.count(column => column.carry == 1) + traded(top, bottom, carried)
      == traded(@top, @bottom, 0)
    invariant done.size <= digits.most_digits + 1
    invariant top == @top / digits.place_value(done.size)
    invariant bottom == @bottom / digits.place_value(done.size)
    invariant (carried == 1) == @carries_into(done.size)
    invariant every place, column in done { @has_column(place, column) }

    decreases 2 * (top + bottom) + carried

    next = add_column(top % 10, bottom % 10, carried)
    prove @has_column(done.size, next) by { cases done.size }
    done.push(next)
    (top, bottom, carried) = (top / 10, bottom / 10, next.carry)
  }

  done
}

pub fn Addition.carries(self) -> Int {
  claim 9 * result == traded(@top, @bottom, 0)

  @columns().count(column => column.carry == 1)
}

pub type Carries = Int where 0 <= it <= digits.most_digits

// If `carries` is none, any number of them will do.
pub data Traits is Json { top_digits: Length, bottom_digits: Length, carries: Carries? = none }

// What the traits mean, said without the written method.
pub spec fn Traits.describe(self, problem: Addition) -> Bool {
  digits.has_length(problem.top, @top_digits)
    and digits.has_length(problem.bottom, @bottom_digits)
    and if @carries is some(count) { 9 * count == traded(problem.top, problem.bottom, 0) }
}

pub fn Traits.admit(self, problem: Addition) -> Bool {
  claim result == @describe(problem)

  digits.length(problem.top) == @top_digits
    and digits.length(problem.bottom) == @bottom_digits
    and (@carries is none or @carries == problem.carries())
}
