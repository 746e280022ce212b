import ../arithmetic/fractions { Calculation, Operation, Proper }

// Draws the marks with three characters to a square. A slash follows a number that's crossed out.
fn drawn(solved: Problem) -> List<Text> {
  all = of(solved)
  left = all.map(mark => mark.area.left).min() else 0
  rows = Set.of(all.map(mark => mark.area.top).sorted())
  var lines = List<Text>()
  for row in rows {
    squares = List.filled_by(12, x => square(all, area(left + x, row)))
    lines.push("|{squares.join("")}".trim())
  }

  lines
}

fn square(all: [Mark], place: marks.Area) -> Text {
  here = all.filter(mark => mark.area == place)
  texts(here).join("").pad_start(2)
    + if here.any(mark => mark.shape == :strike) { "/" } else { " " }
}

fn texts(all: [Mark]) -> List<Text> {
  all.filter_map(mark => if mark.shape is :text(text) { some(copy text) } else { none })
}

test "carries are written above the next column" {
  expect drawn(:addition(Addition { top: 918, bottom: 256 })).join("\n") == """
    | 1     1
    |    9  1  8
    | +  2  5  6
    | 1  1  7  4
    """
}

test "a zero that lends is rewritten twice, and the answer has no leading zero" {
  expect drawn(:subtraction(Subtraction { top: 3035, bottom: 2781 })).join("\n") == """
    |       9
    |    2 10/13
    |    3/ 0/ 3/ 5
    | −  2  7  8  1
    |       2  5  4
    """
}

test "long division brings down each digit, and writes the remainder" {
  expect drawn(:division(Division { dividend: 4750, divisor: 23 })).join("\n") == """
    |          2  0  6  R  1  2
    | 2  3  4  7  5  0
    |    −  4  6
    |          1  5
    |       −     0
    |          1  5  0
    |       −  1  3  8
    |             1  2
    """
}

fn chain(a: Int, b: Int, operation: Operation, c: Int, d: Int) -> Text {
  (left, right) = (Proper { top: a, bottom: b }, Proper { top: c, bottom: d })
  all = of(:fractions(Calculation { left, operation, right }))
  all
    .map(mark => if mark.shape is :text(text) { copy text } else { "/" })
    .join(" ")
    .replace(" / ", "/")
}

test "a fraction's working has just the steps that it needs" {
  expect chain(1, 5, :add, 2, 5) == "1/5 + 2/5 = 3/5"
  expect chain(1, 4, :add, 3, 4) == "1/4 + 3/4 = 4/4 = 1"
  expect chain(2, 3, :add, 5, 6) == "2/3 + 5/6 = 4/6 + 5/6 = 9/6 = 3/2 = 1 1/2"
  expect chain(3, 4, :subtract, 1, 6) == "3/4 − 1/6 = 9/12 − 2/12 = 7/12"
  expect chain(2, 3, :multiply, 9, 10) == "2/3 × 9/10 = 2×9/3×10 = 18/30 = 3/5"
  expect chain(3, 4, :divide, 2, 5) == "3/4 ÷ 2/5 = 3/4 × 5/2 = 15/8 = 1 7/8"
}

// Works the answer out directly, with none of the written methods.
fn plain_answer(solved: Problem) -> Text {
  match solved {
    :addition(it) => "{it.top + it.bottom}"
    :subtraction(it) => "{it.top - it.bottom}"
    :division(it) if it.dividend % it.divisor == 0 => "{it.dividend / it.divisor}"
    :division(it) => "{it.dividend / it.divisor}R{it.dividend % it.divisor}"
    :fractions(it) => {
      (a, b, c, d) = (it.left.top, it.left.bottom, it.right.top, it.right.bottom)
      match it.operation {
        :add => plain_mixed(a * d + c * b, b * d)
        :subtract => plain_mixed(a * d - c * b, b * d)
        :multiply => plain_mixed(a * c, b * d)
        :divide => plain_mixed(a * d, b * c)
      }
    }
  }
}

fn plain_mixed(top: Int, bottom: Int) -> Text {
  shared = top.gcd(bottom)
  whole = if top >= bottom { "{top / bottom}" } else { "" }
  if top % bottom == 0 { whole } else { "{whole}{top % bottom / shared}{bottom / shared}" }
}

test "the answer that's written, read from the left, is the plain answer" (solved: Problem) {
  answer = of(solved).filter(mark => mark.ink == :answer)
  expect texts(answer.sorted_by(mark => (mark.area.left, mark.area.top))).join("")
    == plain_answer(solved)
}

test "no two numbers are written in one square" (solved: Problem) {
  places =
    of(solved).filter(mark => mark.shape is :text(_)).map(mark => (mark.area.left, mark.area.top))
  expect Set.of(places).size == places.size
}
