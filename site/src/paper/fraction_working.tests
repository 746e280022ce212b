// Reads a fraction's working back as a pupil would, by where its marks are.
import ../arithmetic/fractions { Operation }
import ../search/plain

// What's between two equals signs. Each term is like "3", "+", "1/2" or "2×9/3×10".
data Link { terms: List<Text> = [], inks: Set<Ink> = Set() }

fn text_of(mark: Mark) -> Text {
  match mark.shape {
    :text(text) => text
    :fraction_bar => "/"
    else => panic("a fraction's working has no other shapes")
  }
}

fn read_chain(written: [Mark]) -> List<Link> {
  var links: List<Link> = [Link {}], end = 0
  for left in Set.of(written.map(mark => mark.area.left).sorted()) {
    stack = written.filter(it => it.area.left == left).sorted_by(it => it.area.top + it.area.bottom)
    rows = stack.map(it => (it.area.top, it.area.bottom))
    expect rows == [(0, 2)] or rows == [(0, 1), (0, 2), (1, 2)]

    // Terms neither overlap nor leave a gap, and a square has at most two characters.
    expect left == end
    end = stack[0].area.right
    expect stack.all(it => it.area.right == end and text_of(it).char_count() <= 2 * (end - left))

    term = stack.map(text_of).join("")
    last = links.size - 1
    for mark in stack { links[last].inks.add(mark.ink) }
    if term == "=" { links.push(Link {}) } else { links[last].terms.push(term) }
  }

  links
}

fn product_in(text: Str) -> Int {
  var product = 1
  for factor in text.split_text("×") { product *= factor.to_int() else panic("not a number") }
  product
}

// A top and a bottom, which needn't be in lowest terms.
fn value_of(terms: [Text]) -> (Int, Int) {
  if terms is [only] {
    (top, bottom) = only.cut('/')
    return (product_in(top), product_in(bottom else "1"))
  }

  (a, b) = value_of(terms[..1])
  (c, d) = value_of(terms[terms.size - 1..])
  match terms {
    [_, _] | [_, "+", _] => (a * d + c * b, b * d)
    [_, "−", _] => (a * d - c * b, b * d)
    [_, "×", _] => (a * c, b * d)
    [_, "÷", _] => (a * d, b * c)
    else => panic("not a calculation")
  }
}

fn simplest_form(top: Int, bottom: Int) -> List<Text> {
  shared = top.gcd(bottom)
  var terms = List<Text>()
  if top >= bottom { terms.push("{top / bottom}") }
  if top % bottom > 0 { terms.push("{top % bottom / shared}/{bottom / shared}") }
  terms
}

// The question as it's rewritten, and the answer as it first comes out.
fn first_steps(asked: Calculation) -> List<List<Text>> {
  (a, b, c, d) = (asked.left.top, asked.left.bottom, asked.right.top, asked.right.bottom)
  var common: Int = b
  while common % d != 0 { common += b }
  (x, y) = (a * common / b, c * common / d)
  match asked.operation {
    :add => [["{x}/{common}", "+", "{y}/{common}"], ["{x + y}/{common}"]]
    :subtract => [["{x}/{common}", "−", "{y}/{common}"], ["{x - y}/{common}"]]
    :multiply => [["{a}×{c}/{b}×{d}"], ["{a * c}/{b * d}"]]
    :divide => [["{a}/{b}", "×", "{d}/{c}"], ["{a * d}/{b * c}"]]
  }
}

fn expect_chain(asked: Calculation) {
  Calculation { left, operation, right } = asked
  question: List<Text> = [
    "{left.top}/{left.bottom}",
    "{operation.sign}",
    "{right.top}/{right.bottom}",
  ]
  (top, bottom) = value_of(question)
  links = read_chain(of(asked))

  // Whatever the steps are, no equals sign is false, and only the question is given away.
  for at, link in links {
    value = value_of(link.terms)
    expect (asked, value.0 * bottom) == (asked, top * value.1)
    ink: Ink = if at == 0 { :given } else if at == links.size - 1 { :answer } else { :step }
    expect link.inks == Set.of([ink])
  }

  // Every step is there, in order, unless it would only say the same again.
  lowest: List<Text> = ["{top / top.gcd(bottom)}/{bottom / top.gcd(bottom)}"]
  var steps: List<List<Text>> = [question]
  steps += first_steps(asked)
  if top % bottom > 0 { steps.push(lowest) }
  steps.push(simplest_form(top, bottom))
  steps.dedup()
  expect links.map(link => link.terms) == steps
}

test "every fraction problem's chain is true, and has each step that it needs" {
  for asked in plain.calculations(each(Operation.all)) { expect_chain(asked) }
}
