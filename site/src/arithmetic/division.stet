// Long division: the written method, and the traits that a block can ask for.
import json { Json }
import ./digits { Digit }

// The lengths that a card offers.
pub const fewest_dividend_digits = 2
pub const most_dividend_digits = 5
pub const most_divisor_digits = 2

// The numbers that have those lengths, which are the ones that can be typed.
pub const smallest_card_dividend = 10
pub const largest_dividend = 99_999
pub const largest_divisor = 99

claim smallest_card_dividend == digits.place_value(fewest_dividend_digits - 1)
claim largest_dividend == digits.place_value(most_dividend_digits) - 1
claim largest_divisor == digits.place_value(most_divisor_digits) - 1

pub type Dividend = Int where 0 <= it <= largest_dividend
pub type Divisor = Int where 2 <= it <= largest_divisor

pub data Division is Json { dividend: Dividend, divisor: Divisor } where dividend >= divisor

// One round of "divide, multiply, subtract". The divisor goes into `part` `digit` times, which uses
// up `product` and leaves `left`.
pub data Step { part: Size, digit: Digit, product: Size, left: Size } where part - product == left

// The number that's written above the bar.
spec fn written(steps: [Step]) -> Int {
  last = steps.last() else return 0
  10 * written(steps[..steps.size - 1]) + last.digit
}

// Each step divides the dividend's digits down to its own place. Its part is what the digits before
// that one left over, with that one brought down.
spec fn are_steps_of(steps: [Step], dividend: Int, divisor: Divisor) -> Bool {
  every at, step in steps {
    so_far = digits.down_to(dividend, steps.size - 1 - at)
    step.part == so_far / 10 % divisor * 10 + so_far % 10 and step.left == so_far % divisor
  }
}

// The working, with a step for each digit of the quotient.
pub fn Division.steps(self) -> List<Step> {
  claim result.size > 0 and result[0].digit > 0
  claim written(result) * @divisor + result[result.size - 1].left == @dividend
  claim are_steps_of(result, @dividend, @divisor)
  claim result.size <= digits.length(@dividend)
  claim every step in result {
    step.product == step.digit * @divisor and step.left < @divisor
  }

  steps_for(@dividend, @divisor)
}

// Divides all but the last digit, and then brings that one down.
fn steps_for(dividend: Dividend, divisor: Divisor) -> List<Step> {
  proved require dividend >= divisor
  claim result.size > 0 and result[0].digit > 0
  claim written(result) * divisor + result[result.size - 1].left == dividend
  claim are_steps_of(result, dividend, divisor)
  claim result.size <= digits.length(dividend)
  claim every step in result { step.product == step.digit * divisor and step.left < divisor }

  if dividend / 10 < divisor { return [divide_part(dividend, divisor)] }
  earlier = steps_for(dividend / 10, divisor)
  earlier + [divide_part(earlier[earlier.size - 1].left * 10 + dividend % 10, divisor)]
}

fn divide_part(part: Size, divisor: Divisor) -> Step {
  digit = part / divisor
  Step { part, digit, product: digit * divisor, left: part % divisor }
}

pub fn Division.has_remainder(self) -> Bool { @dividend % @divisor != 0 }

pub fn Division.has_zero_in_quotient(self) -> Bool { digits.has_zero(@dividend / @divisor) }

pub type DividendLength = Int where fewest_dividend_digits <= it <= most_dividend_digits
pub type DivisorLength = Int where 1 <= it <= most_divisor_digits

// A trait that's none is left to chance.
pub data Traits is Json {
  dividend_digits: DividendLength,
  divisor_digits: DivisorLength,
  remainder: Bool? = none,
  zero_in_quotient: Bool? = none,
}

// What the traits mean, said without the code that tests for them.
pub spec fn Traits.describe(self, problem: Division) -> Bool {
  quotient = problem.dividend / problem.divisor
  has_zero = any place in 0..most_dividend_digits {
    digits.place_value(place) <= quotient and digits.at(quotient, place) == 0
  }

  digits.has_length(problem.dividend, @dividend_digits)
    and digits.has_length(problem.divisor, @divisor_digits)
    and (@remainder is none or @remainder == (quotient * problem.divisor < problem.dividend))
    and (@zero_in_quotient is none or @zero_in_quotient == has_zero)
}

pub fn Traits.admit(self, problem: Division) -> Bool {
  claim result == @describe(problem)

  digits.length(problem.dividend) == @dividend_digits
    and digits.length(problem.divisor) == @divisor_digits
    and (@remainder is none or @remainder == problem.has_remainder())
    and (@zero_in_quotient is none or @zero_in_quotient == problem.has_zero_in_quotient())
}
