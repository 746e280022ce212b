// The blocks that a teacher can start from.
import random
import ../arithmetic/addition
import ../arithmetic/division
import ../arithmetic/fractions
import ../arithmetic/problem { Recipe }
import ../arithmetic/subtraction
import ../paper/pages { Squares }
import ../paper/room
import ../paper/working
import ../search/pool { Pool }
import ./block { Count }

pub table Kind | label: Str      | sign: Str | count: Int {
  addition     | "Addition"      | "+"       | 6
  subtraction  | "Subtraction"   | "−"       | 6
  division     | "Long division" | "÷"       | 6
  fractions    | "Fractions"     | "½"       | 4
}

pub table kind_of(recipe: Recipe) -> Kind {
  :addition(_)    => :addition
  :subtraction(_) => :subtraction
  :division(_)    => :division
  :fractions(_)   => :fractions
}

pub fn Kind.recipe(self) -> Recipe {
  match self {
    :addition => :addition(addition.Traits { top_digits: 3, bottom_digits: 3, carries: 2 })
    :subtraction =>
      :subtraction(subtraction.Traits { top_digits: 3, bottom_digits: 3, across_zero: true })
    :division =>
      :division(division.Traits { dividend_digits: 3, divisor_digits: 1, remainder: false })
    :fractions => :fractions(fractions.Traits {
      operation: :add,
      largest_denominator: 8,
      denominators: :unrelated,
    })
  }
}

// A block of 6 that fits five across would leave one problem alone on a row. Where five fit, a new
// block's problems are all as wide as each other, so any of them can be measured.
pub fn starting_count(recipe: Recipe, squares: Squares) -> Count {
  var rng = random.new(0)
  usual = kind_of(recipe).count
  specimen = Pool(recipe).draw(edit rng, _ => true) else return usual
  needed = room.around(working.of(specimen)) else panic("every working has marks")
  if usual == 6 and pages.fit_across(needed, squares.across) == 5 { 5 } else { usual }
}

// Things that classes often find hard.
pub table Trouble    | label: Str                   | example: Str {
  carry_chain        | "Carry after carry"          | "4997 + 8"
  uneven_lengths     | "Lining up the columns"      | "3462 + 57"
  first_borrowing    | "A first borrow"             | "52 − 27"
  across_zeros       | "Borrowing across two zeros" | "5002 − 7"
  remainders         | "Remainders"                 | "587 ÷ 4"
  zero_in_quotient   | "A zero in the quotient"     | "8240 ÷ 8"
  long_divisors      | "Two-digit divisors"         | "1035 ÷ 23"
  simplifying        | "Simplifying the answer"     | "1/8 + 3/8"
  mixed_numbers      | "Mixed-number answers"       | "2/3 + 5/6"
  dividing_fractions | "Dividing by a fraction"     | "3/4 ÷ 2/5"
}

pub fn Trouble.recipe(self) -> Recipe {
  long_sum = addition.Traits { top_digits: 4, bottom_digits: 1 }
  exact = division.Traits { dividend_digits: 4, divisor_digits: 1, remainder: false }
  twelfths = fractions.Traits { operation: :add, largest_denominator: 12 }
  match self {
    :carry_chain => :addition(addition.Traits { ..long_sum, carries: 3 })
    :uneven_lengths => :addition(addition.Traits { ..long_sum, bottom_digits: 2 })
    :first_borrowing =>
      :subtraction(subtraction.Traits { top_digits: 2, bottom_digits: 2, borrows: 1 })
    :across_zeros => :subtraction(subtraction.Traits {
      top_digits: 4,
      bottom_digits: 1,
      borrows: 3,
      across_zero: true,
    })
    :remainders => :division(division.Traits { ..exact, dividend_digits: 3, remainder: true })
    :zero_in_quotient => :division(division.Traits { ..exact, zero_in_quotient: true })
    :long_divisors => :division(division.Traits { ..exact, divisor_digits: 2 })
    :simplifying =>
      :fractions(fractions.Traits { ..twelfths, denominators: :same, simplifying: true })
    :mixed_numbers =>
      :fractions(fractions.Traits { ..twelfths, denominators: :related, over_one: true })
    :dividing_fractions =>
      :fractions(fractions.Traits { operation: :divide, largest_denominator: 8 })
  }
}
