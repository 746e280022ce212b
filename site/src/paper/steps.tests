// Compares every mark of a whole-number problem's key with a plain model. The model works each
// square out from the question alone, and uses none of the written methods.
import ../arithmetic/addition { Addition }
import ../arithmetic/division { Division }
import ../arithmetic/problem { Problem }
import ../arithmetic/subtraction { Subtraction }
import ./marks { Area, Ink, Mark, Shape }
import ./working

type Model { all: List<Mark> = [] }

fn Model.draw(edit self, shape: Shape, x: Int, y: Int, ink: Ink, width: Int = 1, height: Int = 1) {
  @all.push(Mark {
    shape,
    area: Area { left: x, top: y, right: x + width, bottom: y + height },
    ink,
  })
}

// Writes a character in each square, with the last in column `x`.
fn Model.spell(edit self, text: Str, x: Int, y: Int, ink: Ink) {
  for at in 0..text.size {
    @draw(:text(text[at..at + 1]), x - text.size + 1 + at, y, ink)
  }
}

fn Model.expect_key_of(self, solved: Problem) {
  written = working.of(solved)
  expect (solved, @all.filter(mark => not written.has(mark))) == (solved, [])
  expect (solved, written.filter(mark => not @all.has(mark))) == (solved, [])
  expect written.size == @all.size
}

fn in_columns(top: Int, sign: Str, bottom: Int, answer: Int) -> Model {
  width = 1 + max("{top}".size, "{bottom}".size)
  var model = Model {}
  model.spell("{top}", -1, 0, :given)
  model.spell("{bottom}", -1, 1, :given)
  model.draw(:text(sign), -width, 1, :given)
  model.draw(:underline, -width, 1, :given, width: width)
  model.spell("{answer}", -1, 2, :answer)
  model
}

fn expect_addition(numbers: Addition) {
  Addition { top, bottom } = numbers
  var model = in_columns(top, "+", bottom, top + bottom)
  for place in 1..=6 {
    unit = 10.pow(place)
    if top % unit + bottom % unit >= unit { model.spell("1", -1 - place, -1, :note) }
  }

  model.expect_key_of(:addition(numbers))
}

fn expect_subtraction(numbers: Subtraction) {
  Subtraction { top, bottom } = numbers
  var model = in_columns(top, "−", bottom, top - bottom)
  for place in 0..6 {
    (unit, x) = (10.pow(place), -1 - place)
    digit = top / unit % 10

    // What the digit has to become, for its column to give the answer's digit.
    needed = bottom / unit % 10 + (top - bottom) / unit % 10
    if needed == digit { continue }
    model.draw(:strike, x, 0, :note)
    if digit == 0 and needed == 9 {
      model.draw(:text("10"), x, -1, :note)
      model.draw(:strike, x, -1, :note)
      model.draw(:text("9"), x, -2, :note)
    } else {
      model.draw(:text("{needed}"), x, -1, :note)
    }
  }

  model.expect_key_of(:subtraction(numbers))
}

fn expect_division(numbers: Division) {
  Division { dividend, divisor } = numbers
  (length, rounds) = ("{dividend}".size, "{dividend / divisor}".size)
  var model = Model {}
  model.spell("{divisor}", -1, 0, :given)
  model.spell("{dividend}", length - 1, 0, :given)
  model.draw(:bracket, 0, 0, :given, width: length)
  remainder = if dividend % divisor == 0 { "" } else { "R{dividend % divisor}" }
  model.spell("{dividend / divisor}{remainder}", length - 1 + remainder.size, -1, :answer)
  for round in 0..rounds {
    (x, y) = (length - rounds + round, 1 + 2 * round)
    so_far = dividend / 10.pow(length - 1 - x)
    (product, left) = (so_far / divisor % 10 * divisor, so_far % divisor)
    width = "{product + left}".size
    model.draw(:text("−"), x - width, y, :step)
    model.spell("{product}", x, y, :step)
    model.draw(:underline, x - width + 1, y, :step, width: width)
    model.spell("{left}", x, y + 1, :step)
    if round + 1 < rounds {
      model.draw(:arrow, x + 1, 1, :note, height: y)
      model.spell("{dividend}"[x + 1..x + 2], x + 1, y + 1, :step)
    }
  }

  model.expect_key_of(:division(numbers))
}

test "a sum's key has each carry, and nothing else" (numbers: Addition) { expect_addition(numbers) }

test "a difference's key has each regrouped digit, and nothing else" (numbers: Subtraction) {
  expect_subtraction(numbers)
}

test "a long division's key has each product and what it leaves" (numbers: Division) {
  expect_division(numbers)
}

// Generated numbers seldom have runs of zeros or nines, so these are all that have only 0, 1 and 9.
fn awkward_numbers(most_digits: Int) -> List<Int> {
  var found: List<Int> = [0]
  for _ in 0..most_digits {
    found = found.flat_map(it => [10 * it, 10 * it + 1, 10 * it + 9])
  }

  found.filter(it => it > 0)
}

test "carries and borrows are written right through runs of nines and zeros" {
  other = each(1, 9, 91, 909, 10_001, 99_999, 190_910, 999_999)
  for number in awkward_numbers(6) {
    expect_addition(Addition { top: number, bottom: other })
    if number != other {
      expect_subtraction(Subtraction { top: max(number, other), bottom: min(number, other) })
    }
  }
}

test "long division is written right when the quotient has runs of nines and zeros" {
  divisor = each(2, 9, 10, 11, 99)
  left = each(0, 1, divisor - 1)
  for quotient in awkward_numbers(5) {
    dividend = quotient * divisor + left
    if dividend <= 99_999 { expect_division(Division { dividend, divisor }) }
  }
}
