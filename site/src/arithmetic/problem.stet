// The four kinds of problem, and the recipes that ask for them.
import json { Json }
import ./addition { Addition }
import ./division { Division }
import ./fractions { Calculation }
import ./subtraction { Subtraction }

pub type Problem =
  | addition(Addition)
  | subtraction(Subtraction)
  | division(Division)
  | fractions(Calculation)

pub Problem is Json

// A kind of problem, and the traits that it has to have.
pub type Recipe =
  | addition(addition.Traits)
  | subtraction(subtraction.Traits)
  | division(division.Traits)
  | fractions(fractions.Traits)

pub Recipe is Json

pub fn Recipe.admits(self, problem: Problem) -> Bool {
  claim never panics
  claim terminates
  claim result == match (self, problem) {
    (:addition(traits), :addition(numbers)) => traits.describe(numbers)
    (:subtraction(traits), :subtraction(numbers)) => traits.describe(numbers)
    (:division(traits), :division(numbers)) => traits.describe(numbers)
    (:fractions(traits), :fractions(numbers)) => traits.describe(numbers)
    else => false
  }

  match (self, problem) {
    (:addition(traits), :addition(numbers)) => traits.admit(numbers)
    (:subtraction(traits), :subtraction(numbers)) => traits.admit(numbers)
    (:division(traits), :division(numbers)) => traits.admit(numbers)
    (:fractions(traits), :fractions(numbers)) => traits.admit(numbers)
    else => false
  }
}

// The problems that a block has to choose from: all that have its traits, but for the few that are
// never made.
pub spec fn Recipe.can_make(self, problem: Problem) -> Bool {
  @admits(problem) and match problem {
    :addition(_) | :subtraction(_) => true
    :division(it) => it.divisor != 10 and it.dividend / it.divisor > 1
    :fractions(Calculation { left, operation, right }) => {
      (operation is :add | :subtract and left.bottom == right.bottom)
        or (fractions.is_in_lowest_terms(left.top, left.bottom)
          and fractions.is_in_lowest_terms(right.top, right.bottom))
    }
  }
}

pub fn Problem.is_worth_asking(self) -> Bool {
  claim every recipe: Recipe { recipe.can_make(self) == (recipe.admits(self) and result) }

  match self {
    :addition(_) | :subtraction(_) => true
    :division(it) => it.divisor != 10 and it.dividend >= 2 * it.divisor
    :fractions(it) => it.looks_natural()
  }
}

// Whether a card can set this problem's traits. None offers a dividend of one digit.
pub fn Problem.fits_a_card(self) -> Bool {
  if self is :division(it) { it.dividend >= division.smallest_card_dividend } else { true }
}

// Only a sum or a product can be turned round.
spec fn Problem.turned_round(self) -> Problem {
  match self {
    :addition(it) => :addition(Addition { top: it.bottom, bottom: it.top })
    :fractions(it) if it.operation is :add | :multiply =>
      :fractions(Calculation { left: it.right, operation: it.operation, right: it.left })
    else => self
  }
}

// To a pupil who has done 27 + 58, 58 + 27 is the same problem again.
pub fn Problem.repeats(self, other: Problem) -> Bool {
  claim result == (other == self or other == @turned_round())

  match (self, other) {
    (:addition(a), :addition(b)) => a == b or (a.top == b.bottom and a.bottom == b.top)
    (:fractions(a), :fractions(b)) if a.operation is :add | :multiply => {
      a == b or (a.operation == b.operation and a.left == b.right and a.right == b.left)
    }
    else => self == other
  }
}

pub spec fn are_different(problems: [Problem]) -> Bool {
  every later in 0..problems.size {
    every earlier in 0..later { not problems[earlier].repeats(problems[later]) }
  }
}

// The problem on one line, as in "503 − 278".
pub fn Problem.question(self) -> Text {
  match self {
    :addition(it) => "{it.top} + {it.bottom}"
    :subtraction(it) => "{it.top} − {it.bottom}"
    :division(it) => "{it.dividend} ÷ {it.divisor}"
    :fractions(Calculation { left, operation, right }) => {
      "{left.top}/{left.bottom} {operation.sign} {right.top}/{right.bottom}"
    }
  }
}
