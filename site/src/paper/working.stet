// Writes out a solution as it would be done by hand. The key shows these marks, and the pupil's
// sheet leaves room for them.
import ../arithmetic/addition { Addition }
import ../arithmetic/digits { Whole }
import ../arithmetic/division { Division }
import ../arithmetic/problem { Problem }
import ../arithmetic/subtraction { Subtraction }
import ./fraction_working
import ./marks { Area, Mark, area, stay_in, write, write_number }

// No whole-number problem's working goes outside these squares.
pub const frame = Area { left: -8, top: -2, right: 8, bottom: 11 }

pub spec fn frame_for(solved: Problem) -> Area {
  if solved is :fractions(_) { fraction_working.frame } else { frame }
}

pub fn of(solved: Problem) -> List<Mark> {
  claim result.size > 0 and stay_in(result, frame_for(solved))

  match solved {
    :addition(numbers) => of_addition(numbers)
    :subtraction(numbers) => of_subtraction(numbers)
    :division(numbers) => of_division(numbers)
    :fractions(numbers) => fraction_working.of(numbers)
  }
}

// The numbers are in rows 0 and 1 with their ones in column -1, so the problems in a block line up
// whatever is written above them.
fn stacked(top: Whole, sign: Str, bottom: Whole) -> List<Mark> {
  claim result.size > 0 and stay_in(result, frame)

  width = digits.length(max(top, bottom)) + 1
  var written = write_number(top, 0, 0, :given)
  written.push(write(sign, area(-width, 1), :given))
  written += write_number(bottom, 0, 1, :given)
  written.push(Mark { shape: :underline, area: area(-width, 1, width), ink: :given })
  written
}

fn of_addition(numbers: Addition) -> List<Mark> {
  claim result.size > 0 and stay_in(result, frame)

  var written = stacked(numbers.top, "+", numbers.bottom)
  for place, column in numbers.columns() {
    written.push(write("{column.digit}", area(-1 - place, 2), :answer))
    if column.carry == 1 { written.push(write("1", area(-2 - place, -1), :note)) }
  }

  written
}

fn of_subtraction(numbers: Subtraction) -> List<Mark> {
  claim result.size > 0 and stay_in(result, frame)

  var written = stacked(numbers.top, "−", numbers.bottom)
  columns = numbers.columns()
  for place, column in columns {
    written += regrouping(column, -1 - place)
    is_leading_zero = columns[place..].all(it => it.digit == 0)
    if not is_leading_zero {
      written.push(write("{column.digit}", area(-1 - place, 2), :answer))
    }
  }

  written
}

// Crosses out a digit, and writes its new value above it. A zero that has to lend becomes 10 first.
fn regrouping(column: subtraction.Column, x: Int) -> List<Mark> {
  claim if -digits.most_digits <= x < 0 { stay_in(result, frame) }

  var values = List<Int>(), written = List<Mark>()
  if column.is_crossed_zero() { values.push(10) }
  if column.regrouped() != column.top { values.push(column.regrouped()) }
  for height, value in values {
    written.push(Mark { shape: :strike, area: area(x, -height), ink: :note })
    written.push(write("{value}", area(x, -height - 1), :note))
  }

  written
}

// The dividend starts at column 0 of row 0, and each step takes two rows below it.
fn of_division(numbers: Division) -> List<Mark> {
  claim result.size > 0 and stay_in(result, frame)

  dividend = digits.of(numbers.dividend)
  var written = write_number(numbers.divisor, 0, 0, :given)
  written.push(Mark { shape: :bracket, area: area(0, 0, dividend.size), ink: :given })
  written += write_number(numbers.dividend, dividend.size, 0, :given)

  steps = numbers.steps()
  for at, step in steps {
    (end, row) = (dividend.size - steps.size + at + 1, 2 * at + 1)
    written += division_step(step, end, row)
    brought_down = dividend.get(end) else break
    written.push(Mark { shape: :arrow, area: area(end, 1, height: row), ink: :note })
    written.push(write("{brought_down}", area(end, row + 1), :step))
  }

  written + remainder(steps[steps.size - 1].left, dividend.size)
}

fn division_step(step: division.Step, end: Int, row: Int) -> List<Mark> {
  claim if step.part < 1000 and 1 <= end <= 5 and 1 <= row <= 9 { stay_in(result, frame) }

  width = digits.length(step.part)
  var written = write_number(step.digit, end, -1, :answer)
  written.push(write("−", area(end - width - 1, row), :step))
  written += write_number(step.product, end, row, :step)
  written.push(Mark { shape: :underline, area: area(end - width, row, width), ink: :step })
  written + write_number(step.left, end, row + 1, :step)
}

fn remainder(left: Size, start: Int) -> List<Mark> {
  claim if left < 100 and 0 <= start <= 5 { stay_in(result, frame) }

  if left == 0 { return [] }
  end = start + 1 + digits.length(left)
  [write("R", area(start, -1), :answer)] + write_number(left, end, -1, :answer)
}
