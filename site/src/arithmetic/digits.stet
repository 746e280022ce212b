// Whole numbers as they're written.

pub const most_digits = 6
pub const largest_whole = 999_999

claim largest_whole == place_value(most_digits) - 1

pub type Length = Int where 1 <= it <= most_digits
pub type Digit = Int where 0 <= it <= 9
pub type Whole = Int where 0 <= it <= largest_whole

pub table length(number: Whole) -> Length {
  0..=9           => 1
  10..=99         => 2
  100..=999       => 3
  1000..=9999     => 4
  10_000..=99_999 => 5
  else            => 6
}

// The digits from left to right.
pub fn of(number: Size) -> List<Digit> {
  claim if number <= largest_whole { result.size == length(number) }

  if number < 10 { [number] } else { of(number / 10) + [number % 10] }
}

pub fn has_zero(number: Size) -> Bool {
  claim result == is_written_with_zero(number)

  var rest = number
  while rest >= 10 and rest % 10 != 0 { rest /= 10 }
  rest % 10 == 0
}

pub spec fn place_value(place: Int) -> Int {
  claim result >= 1

  if place <= 0 { 1 } else { 10 * place_value(place - 1) }
}

// Place 0 is the ones, and place 1 is the tens.
pub spec fn at(number: Int, place: Int) -> Int { number / place_value(place) % 10 }

// The number that the digits to the right of a place make.
pub spec fn right_of(number: Int, place: Int) -> Int { number % place_value(place) }

// The number that the digits make from the left as far as a place.
pub spec fn down_to(number: Int, place: Int) -> Int {
  claim if number >= 0 { 0 <= result <= number }

  if place <= 0 { number } else { down_to(number / 10, place - 1) }
}

pub proof fn moves_a_place_left(number: Int, place: Int) {
  require place >= 0
  claim down_to(number, place + 1) == down_to(number, place) / 10
}

pub spec fn has_length(number: Int, count: Int) -> Bool {
  place_value(count - 1) <= number < place_value(count)
}

pub spec fn is_written_with_zero(number: Int) -> Bool {
  number % 10 == 0 or (number >= 10 and is_written_with_zero(number / 10))
}

// The sum of a number's digits, by which the claims count carries and borrows a second way.
pub spec fn total(number: Int) -> Int {
  if number <= 0 { 0 } else { number % 10 + total(number / 10) }
}

test "digits agree with how a number prints" (number: Whole) {
  expect of(number).map(digit => "{digit}").join("") == "{number}"
  expect length(number) == "{number}".size
  expect has_zero(number) == "{number}".has('0')
}
