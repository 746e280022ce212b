import ../search/plain

fn outcome(text: Str) -> Text {
  parse(text).question() catch mistake { "{mistake.name}" }
}

test "each sign is read, with or without spaces, commas and an equals sign" {
  for (text, question) in [
    ("503-278", "503 − 278"),
    (" 503 − 278= ", "503 − 278"),
    ("4,997 + 8 =", "4997 + 8"),
    ("999,999+999999", "999999 + 999999"),
    ("824 / 4", "824 ÷ 4"),
    ("12/4", "12 ÷ 4"),
    ("125 ÷ 10", "125 ÷ 10"),
    ("10 ÷ 10", "10 ÷ 10"),
    ("99,999/99", "99999 ÷ 99"),
    ("2/4 + 1/3", "2/4 + 1/3"),
    ("1/2-1/3", "1/2 − 1/3"),
    ("1/2x11/12", "1/2 × 11/12"),
    ("1/2 * 1/3", "1/2 × 1/3"),
    ("1/2 × 1/3", "1/2 × 1/3"),
    ("3/4 / 2/5", "3/4 ÷ 2/5"),
    ("3/4/2/5=", "3/4 ÷ 2/5"),
  ] {
    expect outcome(text) == question
  }
}

test "a problem that no card could ask for is refused, with its reason" {
  for (text, mistake) in [
    ("12 × 4", "whole_product"),
    ("278 − 503", "not_positive"),
    ("7 − 7", "not_positive"),
    ("1/3 - 1/2", "not_positive"),
    ("2/4 - 1/2", "not_positive"),
    ("5 + 0", "zero"),
    ("50 ÷ 0", "zero"),
    ("0/4 + 1/2", "zero"),
    ("1/2 + 1/0", "zero"),
    ("1234567 + 1", "too_long"),
    ("1 + 1,000,000", "too_long"),
    ("15 ÷ 90", "below_divisor"),
    ("1/2", "below_divisor"),
    ("9 ÷ 3", "division_lengths"),
    ("100000 ÷ 3", "division_lengths"),
    ("500 ÷ 100", "division_lengths"),
    ("50 ÷ 1", "by_one"),
    ("5/4 + 1/2", "improper"),
    ("1/2 ÷ 4/4", "improper"),
    ("1/13 + 1/2", "large_denominator"),
    ("2 + 1/2", "one_of_each"),
    ("1/2/3", "one_of_each"),
  ] {
    expect (text, outcome(text)) == (text, mistake)
  }
}

test "nothing is guessed at" {
  for text in [
    "", " ", "=", "503", "503 −", "− 278", "4,99 + 8", "4997, + 8", "1234,567 + 8", "0,503 + 8",
    "007 + 8", "1.5 + 2", "1e3 + 2", "1 + 2 + 3", "-1 + 2", "5 + -2", "5 - +2", "1 000 + 5",
    "1 1/12 + 1/4", "1 / 2 + 1/4", "1/2/3/4/5", "5 + 2 = 7", "5 + 2 ==", "٥ + ٢",
    "18446744073709551621 + 1",
  ] {
    expect (text, outcome(text)) == (text, "unreadable")
  }
}

test "a pasted problem is refused for the same reasons as a typed one" {
  expect outcome("278 \u{2013} 503") == "not_positive"
  space = each(" ", "\u{a0}", "\u{202f}", "\u{2009}")
  for text in ["5 003 \u{2013} 278", "1 1/12 + 1/4"] {
    expect outcome(text.replace(" ", space)) == "unreadable"
  }
}

test "any problem that a card could ask for is read back, however it's spelled" (
  wanted: Problem,
  spaces: [Bool; 4],
  has_commas: Bool,
  has_equals: Bool,
) {
  [left, sign, right] = wanted.question().words().list() else panic("it's three words")
  [a, b, c, d] = spaces.map(it => if it { " " } else { "" }) else panic("there are four")
  [first, second] = [left, right].map(it => {
    if has_commas and it.to_int() is some(value) { value.with_commas() } else { Text(it) }
  }) else panic("there are two")

  is_too_short = wanted is :division(it) and it.dividend < 10
  for spelling in ["++", "−−", "−-", "××", "×x", "×*", "÷÷", "÷/"] {
    typed_sign = spelling.strip_prefix(sign) else continue
    text = "{a}{first}{b}{typed_sign}{c}{second}{d}{if has_equals { "=" } else { "" }}"
    expect outcome(text) == if is_too_short { "division_lengths" } else { wanted.question() }
  }
}

test "every fraction problem is read back" {
  for it in plain.calculations(each(Operation.all)) {
    expect parse(Problem.fractions(it).question()) == :fractions(it)
  }
}

const pieces = ["1", "2", "12", "503", "0", "/", "/", " ", ",", ".", "+", "-", "x", "÷", "="]
type Piece = Int where 0 <= it <= 14

// Each run of digits, which a comma doesn't end.
fn numbers_in(text: Str) -> List<Text> {
  var spaced = ""
  for byte in text.bytes {
    if byte != ',' {
      spaced.push(if byte.is_digit() { byte } else { ' ' })
    }
  }

  spaced.words().list().map(it => Text(it))
}

test "a slip of the finger is refused, or read with just the numbers that it has" (
  wanted: Problem,
  slip: Piece,
) {
  question = wanted.question()
  for at in 0..=question.size {
    if not question.is_boundary(at) { continue }
    text = "{question[..at]}{pieces[slip]}{question[at..]}"
    found = parse(text) catch _ { continue }
    expect numbers_in(found.question()) == numbers_in(text)
  }
}

test "a very long text is refused at once" {
  expect outcome(each("/", "1", "1+", "1,").repeat(500_000)) == "unreadable"
}

const dashes = ["-", "−", "\u{2013}", "\u{2014}"]
const spaces_alike = [" ", "\u{a0}", "\u{202f}", "\u{2009}"]
type Look = Int where 0 <= it <= 3

// The slip may be anywhere, so this covers what's refused, and why, as well as what's read.
test "text is read the same, whichever dash or space stands in each place" (
  wanted: Problem,
  slip: Piece,
  looks: [Look; 8],
) {
  question = " {wanted.question().replace("−", "-")} = "
  for at in 0..=question.size {
    if not question.is_boundary(at) { continue }
    typed = "{question[..at]}{pieces[slip]}{question[at..]}"
    var pasted = ""
    for char in typed.chars {
      look = looks[pasted.char_count() % looks.size]
      match char {
        '-' => pasted.add(dashes[look])
        ' ' => pasted.add(spaces_alike[look])
        else => pasted.push_char(char)
      }
    }

    expect (pasted, outcome(pasted)) == (pasted, outcome(typed))
  }
}
