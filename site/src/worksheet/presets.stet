// The blocks that a teacher can start from.
import ../arithmetic/addition
import ../arithmetic/division
import ../arithmetic/fractions
import ../arithmetic/problem { Recipe }
import ../arithmetic/subtraction

pub table Kind | label: Str      | sign: Str | count: Int {
  addition     | "Addition"      | "+"       | 6
  subtraction  | "Subtraction"   | "−"       | 6
  division     | "Long division" | "÷"       | 6
  fractions    | "Fractions"     | "½"       | 4
}

pub table kind_of(recipe: Recipe) -> Kind {
  :addition(_)    => :addition
  :subtraction(_) => :subtraction
  :division(_)    => :division
  :fractions(_)   => :fractions
}

pub fn Kind.recipe(self) -> Recipe {
  match self {
    :addition => :addition(addition.Traits { top_digits: 3, bottom_digits: 3, carries: 2 })
    :subtraction =>
      :subtraction(subtraction.Traits { top_digits: 3, bottom_digits: 3, across_zero: true })
    :division =>
      :division(division.Traits { dividend_digits: 3, divisor_digits: 1, remainder: false })
    :fractions => :fractions(fractions.Traits {
      operation: :add,
      largest_denominator: 8,
      denominators: :unrelated,
    })
  }
}
