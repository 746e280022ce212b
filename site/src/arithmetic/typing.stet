// Reads a problem that the teacher has typed.
import ./addition { Addition }
import ./digits
import ./division { Division }
import ./fractions { Calculation, Operation, Proper }
import ./problem { Problem }
import ./subtraction { Subtraction }

const division_limits = "Long division takes a dividend of {division.fewest_dividend_digits} to "
  + "{division.most_dividend_digits} digits, and a divisor of 1 or {division.most_divisor_digits}."

pub table Mistake   | reason: Str {
  unreadable        | "Type two whole numbers or two fractions, as in 503 − 278 or 1/2 + 1/4."
  one_of_each       | "Use two whole numbers or two fractions, and not one of each."
  zero              | "A problem can’t have the number 0."
  too_long          | "A number can have up to {digits.most_digits} digits."
  whole_product     | "Only fractions can be multiplied here."
  not_positive      | "The first number has to be larger than the one that’s taken away."
  by_one            | "A problem can’t divide by 1."
  below_divisor     | "The dividend can’t be smaller than the divisor."
  division_lengths  | division_limits
  improper          | "A fraction’s top has to be smaller than its bottom."
  large_denominator | "Denominators go up to {fractions.largest_denominator}."
}

type Number = whole(Size) | fraction(top: Size, bottom: Size)

// A word processor puts these in for a hyphen.
const en_dash = "\u{2013}"
const em_dash = "\u{2014}"

// A slash divides too, but it's also in fractions.
const signs: List<(Text, Operation)> = [
  ("+", :add),
  ("-", :subtract),
  ("−", :subtract),
  (en_dash, :subtract),
  (em_dash, :subtract),
  ("×", :multiply),
  ("x", :multiply),
  ("*", :multiply),
  ("÷", :divide),
]

spec fn is_sign(word: [u8], operation: Operation) -> Bool {
  match operation {
    :add => word == "+"
    :subtract => word == "-" or word == "−" or word == en_dash or word == em_dash
    :multiply => word == "×" or word == "x" or word == "*"
    :divide => word == "÷" or word == "/"
  }
}

spec fn are_sides(question: Str, before: Str, operation: Operation, after: Str) -> Bool {
  end = question.size - after.size
  before.size <= end
    and question.bytes[..before.size] == before.bytes
    and is_sign(question.bytes[before.size..end], operation)
    and question.bytes[end..] == after.bytes
}

spec fn is_numeral(word: [u8], value: Int) -> Bool {
  word == signed_decimal(value) or word == decimal_with_commas(value)
}

spec fn is_number(word: [u8], meant: Number) -> Bool {
  match meant {
    :whole(value) => is_numeral(word, value)
    :fraction(top, bottom) => any at in 0..word.size {
      word[at] == '/' and is_numeral(word[..at], top) and is_numeral(word[at + 1..], bottom)
    }
  }
}

spec fn parts_of(meant: Problem) -> (Number, Operation, Number) {
  match meant {
    :addition(it) => (:whole(it.top), :add, :whole(it.bottom))
    :subtraction(it) => (:whole(it.top), :subtract, :whole(it.bottom))
    :division(it) => (:whole(it.dividend), :divide, :whole(it.divisor))
    :fractions(Calculation { left, operation, right }) =>
      (:fraction(left.top, left.bottom), operation, :fraction(right.top, right.bottom))
  }
}

// Whether it's the problem's first number, its sign and its second number, with only spaces
// between.
spec fn is_question(question: Str, meant: Problem) -> Bool {
  (left, operation, right) = parts_of(meant)
  any before: Str, after: Str {
    are_sides(question, before, operation, after)
      and is_number(before.trim().bytes, left)
      and is_number(after.trim().bytes, right)
  }
}

pub fn parse(text: Str) -> Problem {
  claim if succeeds {
    is_question(with_plain_spaces(text).trim().trim_suffix("="), result) and result.fits_a_card()
  }

  plain = with_plain_spaces(text)
  (before, operation, after) = split(plain.trim().trim_suffix("=")) else fail Mistake.unreadable
  left = number(before.trim()) else fail Mistake.unreadable
  right = number(after.trim()) else fail Mistake.unreadable
  match (left, right) {
    (:whole(first), :whole(second)) => of_wholes(first, operation, second)
    (:fraction(a, b), :fraction(c, d)) => of_fractions(proper(a, b), operation, proper(c, d))
    else => fail Mistake.one_of_each
  }
}

// Pasted text may have no-break spaces, narrow ones or thin ones.
fn with_plain_spaces(text: Str) -> Text {
  text.replace("\u{a0}", " ").replace("\u{202f}", " ").replace("\u{2009}", " ")
}

// What's before the sign, and what's after it.
fn split(question: Str) -> (Str, Operation, Str)? {
  claim if result is some((before, operation, after)) {
    are_sides(question, before, operation, after)
  }

  for (sign, operation) in signs {
    if question.cut_text(sign) is (before, some(after)) { return (before, operation, after) }
  }

  // If there's a second slash, the first is in a fraction.
  first = try question.bytes.find('/')
  at = if question.bytes[first + 1..].find('/') is some(gap) { first + 1 + gap } else { first }
  (question[..at], :divide, question[at + 1..])
}

fn number(word: Str) -> Number? {
  claim if result is some(it) { is_number(word.bytes, it) }

  (top, some(bottom)) = word.cut('/') else return :whole(try whole(word))
  :fraction(try whole(top), try whole(bottom))
}

// A number counts only if it's written back the same, so 4,99 and 0,503 aren't guessed at.
fn whole(word: Str) -> Size? {
  claim if result is some(it) { is_numeral(word.bytes, it) }

  value = try Size.of(try word.replace(",", "").to_int())
  if word == "{value}" or word == value.with_commas() { value } else { none }
}

fn of_wholes(left: Size, operation: Operation, right: Size) -> Problem {
  claim if succeeds { parts_of(result) == (:whole(left), operation, :whole(right)) }

  if min(left, right) == 0 { fail Mistake.zero }
  if max(left, right) > digits.largest_whole { fail Mistake.too_long }
  match operation {
    :add => :addition(Addition { top: left, bottom: right })
    :subtract => {
      if left <= right { fail Mistake.not_positive }
      :subtraction(Subtraction { top: left, bottom: right })
    }
    :multiply => fail Mistake.whole_product
    :divide => {
      if right == 1 { fail Mistake.by_one }
      if left < right { fail Mistake.below_divisor }
      fits = division.smallest_card_dividend <= left <= division.largest_dividend
        and right <= division.largest_divisor
      if not fits { fail Mistake.division_lengths }
      :division(Division { dividend: left, divisor: right })
    }
  }
}

fn proper(top: Size, bottom: Size) -> Proper {
  if min(top, bottom) == 0 { fail Mistake.zero }
  if top >= bottom { fail Mistake.improper }
  if bottom > fractions.largest_denominator { fail Mistake.large_denominator }
  Proper { top, bottom }
}

fn of_fractions(left: Proper, operation: Operation, right: Proper) -> Problem {
  if operation == :subtract and not left.exceeds(right) { fail Mistake.not_positive }
  :fractions(Calculation { left, operation, right })
}
