// Column addition: the written method, and the traits that a block can ask for.
import json { Json }
import ./digits { Digit, Length, Whole }

pub data Addition is Json { top: Whole, bottom: Whole } where top > 0 and bottom > 0

pub type Carry = Int where 0 <= it <= 1

// `digit` goes under the line, and `carry` goes to the next column.
pub data Column { digit: Digit, carry: Carry }

pub fn add_column(top: Digit, bottom: Digit, carried: Carry) -> Column {
  total = top + bottom + carried
  Column { digit: total % 10, carry: total / 10 }
}

// The number that's written under the line.
spec fn written(columns: [Column]) -> Int {
  ones = columns.first() else return 0
  ones.digit + 10 * written(columns[1..])
}

// The working, from the ones column leftward. A last carry gets a column of its own.
pub fn Addition.columns(self) -> List<Column> {
  claim written(result) == @top + @bottom

  columns_from(@top, @bottom, 0)
}

fn columns_from(top: Whole, bottom: Whole, carried: Carry) -> List<Column> {
  claim written(result) == top + bottom + carried
  claim 9 * result.count(column => column.carry == 1)
    == digits.total(top) + digits.total(bottom) + carried - digits.total(top + bottom + carried)

  if top + bottom + carried == 0 { return [] }
  ones = add_column(top % 10, bottom % 10, carried)
  [ones] + columns_from(top / 10, bottom / 10, ones.carry)
}

pub fn Addition.carries(self) -> Int {
  // Each carry trades ten for one, so the answer's digits add up to nine less.
  claim 9 * result == digits.total(@top) + digits.total(@bottom) - digits.total(@top + @bottom)

  @columns().count(column => column.carry == 1)
}

pub type Carries = Int where 0 <= it <= digits.most_digits

// If `carries` is none, any number of them will do.
pub data Traits is Json { top_digits: Length, bottom_digits: Length, carries: Carries? = none }

pub fn Traits.admit(self, problem: Addition) -> Bool {
  digits.length(problem.top) == @top_digits
    and digits.length(problem.bottom) == @bottom_digits
    and (@carries is none or @carries == problem.carries())
}
