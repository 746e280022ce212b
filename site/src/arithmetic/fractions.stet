// The four operations on proper fractions, and the traits that a block can ask for.
import json { Json }

pub const largest_denominator = 12

pub type Denominator = Int where 2 <= it <= largest_denominator

pub data Proper is Json { top: Int, bottom: Denominator } where 0 < top < bottom

pub data Fraction { top: Int, bottom: Int } where top > 0 and bottom > 0

// `top` is 0 for a whole number.
pub data Mixed { whole: Int, top: Int, bottom: Int } where whole >= 0 and 0 <= top < bottom

pub table Operation | sign: Str | verb: Str {
  add               | "+"       | "Add"
  subtract          | "−"       | "Subtract"
  multiply          | "×"       | "Multiply"
  divide            | "÷"       | "Divide"
}

pub Operation is Json

pub data Calculation is Json { left: Proper, operation: Operation, right: Proper }
  where operation != :subtract or left.exceeds(right)

pub fn Proper.exceeds(self, other: Proper) -> Bool { @top * other.bottom > other.top * @bottom }

spec fn Calculation.is_least_common_denominator(self, common: Int) -> Bool {
  common > 0
    and common % @left.bottom == 0
    and common % @right.bottom == 0
    and every less in 1..common { less % @left.bottom != 0 or less % @right.bottom != 0 }
}

// Both fractions, over their least common denominator.
pub fn Calculation.over_common_denominator(self) -> (Fraction, Fraction) {
  claim result.0.bottom == result.1.bottom
  claim @is_least_common_denominator(result.0.bottom)
  claim result.0.top * @left.bottom == @left.top * result.0.bottom
  claim result.1.top * @right.bottom == @right.top * result.1.bottom

  shared = @left.bottom.gcd(@right.bottom)
  (@left.scaled(@right.bottom / shared), @right.scaled(@left.bottom / shared))
}

fn Proper.scaled(self, factor: Int) -> Fraction {
  Fraction { top: @top * factor, bottom: @bottom * factor }
}

// Whether top / bottom is the exact answer, by cross-multiplying.
spec fn is_answer(problem: Calculation, top: Int, bottom: Int) -> Bool {
  (a, b) = (problem.left.top, problem.left.bottom)
  (c, d) = (problem.right.top, problem.right.bottom)
  match problem.operation {
    :add => top * (b * d) == (a * d + c * b) * bottom
    :subtract => top * (b * d) == (a * d - c * b) * bottom
    :multiply => top * (b * d) == a * c * bottom
    :divide => top * (b * c) == a * d * bottom
  }
}

// The answer as it first comes out, before it's simplified.
pub fn Calculation.unsimplified(self) -> Fraction {
  claim is_answer(self, result.top, result.bottom)
  claim result.top < 1000 and result.bottom < 1000
  claim match @operation {
    :add | :subtract => @is_least_common_denominator(result.bottom)
    :multiply => result.bottom == @left.bottom * @right.bottom
    :divide => result.bottom == @left.bottom * @right.top
  }

  (left, right) = @over_common_denominator()
  match @operation {
    :add => Fraction { top: left.top + right.top, bottom: left.bottom }
    :subtract => Fraction { top: left.top - right.top, bottom: left.bottom }
    :multiply => Fraction { top: @left.top * @right.top, bottom: @left.bottom * @right.bottom }
    :divide => Fraction { top: @left.top * @right.bottom, bottom: @left.bottom * @right.top }
  }
}

pub spec fn is_in_lowest_terms(top: Int, bottom: Int) -> Bool {
  every factor in 2..=bottom { top % factor != 0 or bottom % factor != 0 }
}

proof fn factors_multiply(number: Int, first: Int, second: Int) {
  require number > 0 and first > 0 and second > 0 and number % first == 0
  claim if number / first % second == 0 { number % (first * second) == 0 }
}

pub fn Fraction.simplified(self) -> Fraction {
  claim result.top * @bottom == @top * result.bottom
  claim is_in_lowest_terms(result.top, result.bottom)
  claim result.top <= @top and result.bottom <= @bottom
  claim (result == self) == is_in_lowest_terms(@top, @bottom)

  shared = @top.gcd(@bottom)

  // A factor that was left in both would make a common divisor greater than the greatest.
  prove every factor in 2..=@bottom / shared {
    @top / shared % factor != 0 or @bottom / shared % factor != 0
  } by {
    factors_multiply(@top, shared, factor)     // Their product would divide the top,
    factors_multiply(@bottom, shared, factor)  // and the bottom too,
    prove shared % (shared * factor) != 0      // but it doesn't divide the greatest.
  }

  Fraction { top: @top / shared, bottom: @bottom / shared }
}

pub fn Calculation.answer(self) -> Mixed {
  claim is_answer(self, result.whole * result.bottom + result.top, result.bottom)
  claim is_in_lowest_terms(result.whole * result.bottom + result.top, result.bottom)
  claim result.bottom < 1000

  Fraction { top, bottom } = @unsimplified().simplified()
  Mixed { whole: top / bottom, top: top % bottom, bottom }
}

// Denominators are related if one is a multiple of the other, so that only one has to change.
pub type Denominators = same | related | unrelated
pub Denominators is Json

pub fn Calculation.denominators(self) -> Denominators {
  claim (result == :same) == (@left.bottom == @right.bottom)
  claim (result == :unrelated)
    == (@left.bottom % @right.bottom != 0 and @right.bottom % @left.bottom != 0)

  (smaller, larger) = (min(@left.bottom, @right.bottom), max(@left.bottom, @right.bottom))
  if smaller == larger { :same } else if larger % smaller == 0 { :related } else { :unrelated }
}

spec fn Calculation.comes_out_in_lowest_terms(self) -> Bool {
  is_in_lowest_terms(@unsimplified().top, @unsimplified().bottom)
}

pub fn Calculation.needs_simplifying(self) -> Bool {
  claim result == not @comes_out_in_lowest_terms()

  fraction = @unsimplified()
  fraction.simplified() != fraction
}

// This looks only at the question. A difference or a product of proper fractions is under one.
spec fn Calculation.makes_more_than_one(self) -> Bool {
  (a, b, c, d) = (@left.top, @left.bottom, @right.top, @right.bottom)
  match @operation {
    :add => a * d + c * b > b * d
    :subtract | :multiply => false
    :divide => a * d > c * b
  }
}

pub fn Calculation.is_over_one(self) -> Bool {
  claim result == @makes_more_than_one()

  fraction = @unsimplified()
  fraction.top > fraction.bottom
}

// A textbook asks for 2/8 + 3/8, but writes 2/8 as 1/4 unless it's counting eighths.
pub fn Calculation.looks_natural(self) -> Bool {
  (@operation is :add | :subtract and @left.bottom == @right.bottom)
    or (@left.is_simplest() and @right.is_simplest())
}

fn Proper.is_simplest(self) -> Bool {
  claim result == is_in_lowest_terms(@top, @bottom)

  @top.gcd(@bottom) == 1
}

// A trait that's none is left to chance.
pub data Traits is Json {
  operation: Operation,
  largest_denominator: Denominator,
  denominators: Denominators? = none,
  simplifying: Bool? = none,
  over_one: Bool? = none,
}

// What the traits mean. `denominators` and `unsimplified` have claims that fix their results.
pub spec fn Traits.describe(self, problem: Calculation) -> Bool {
  problem.operation == @operation
    and problem.left.bottom <= @largest_denominator
    and problem.right.bottom <= @largest_denominator
    and (@denominators is none or @denominators == problem.denominators())
    and (@simplifying is none or @simplifying == not problem.comes_out_in_lowest_terms())
    and (@over_one is none or @over_one == problem.makes_more_than_one())
}

pub fn Traits.admit(self, problem: Calculation) -> Bool {
  claim result == @describe(problem)

  problem.operation == @operation
    and max(problem.left.bottom, problem.right.bottom) <= @largest_denominator
    and (@denominators is none or @denominators == problem.denominators())
    and (@simplifying is none or @simplifying == problem.needs_simplifying())
    and (@over_one is none or @over_one == problem.is_over_one())
}
