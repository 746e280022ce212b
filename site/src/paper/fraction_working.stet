// Writes a fraction problem as one chain of equal things, with only the steps that it needs.
import ../arithmetic/fractions { Calculation }
import ./marks { Ink, Mark, area, write }

type Term = sign(Text) | whole(Int) | fraction(top: Text, bottom: Text)

fn fraction(top: Int, bottom: Int) -> Term { :fraction("{top}", "{bottom}") }

pub fn of(calculation: Calculation) -> List<Mark> {
  Calculation { left, operation, right } = calculation
  var chain = Chain {}
  chain.add(
    [
      fraction(left.top, left.bottom),
      :sign(operation.sign),
      fraction(right.top, right.bottom),
      :sign("="),
    ],
    :given,
  )
  steps = preparation(calculation) + results(calculation)
  for step in steps[..steps.size - 1] { chain.add(step + [Term.sign("=")], :step) }
  chain.add(steps[steps.size - 1], :answer)
  chain.written
}

// The step that rewrites the problem so that it can be worked out, if it needs one.
fn preparation(calculation: Calculation) -> List<List<Term>> {
  Calculation { left, operation, right } = calculation
  match operation {
    :multiply => [[:fraction("{left.top}×{right.top}", "{left.bottom}×{right.bottom}")]]
    :divide => [[fraction(left.top, left.bottom), :sign("×"), fraction(right.bottom, right.top)]]
    :add | :subtract => {
      if left.bottom == right.bottom { return [] }
      (first, second) = calculation.over_common_denominator()
      [
        [
          fraction(first.top, first.bottom),
          :sign(operation.sign),
          fraction(second.top, second.bottom),
        ],
      ]
    }
  }
}

// The result as it comes out, then in lowest terms, and then as a whole or mixed number.
fn results(calculation: Calculation) -> List<List<Term>> {
  first = calculation.unsimplified()
  lowest = first.simplified()
  answer = calculation.answer()
  var steps: List<List<Term>> = [[fraction(first.top, first.bottom)]]
  if answer.top == 0 {
    steps.push([:whole(answer.whole)])
    return steps
  }

  if lowest != first { steps.push([fraction(lowest.top, lowest.bottom)]) }
  if answer.whole > 0 {
    steps.push([:whole(answer.whole), fraction(answer.top, answer.bottom)])
  }

  steps
}

// A line of terms, two squares high, that has reached the column `end`.
type Chain { written: List<Mark> = [], end: Int = 0 }

fn Chain.add(edit self, terms: [Term], ink: Ink) {
  for term in terms {
    place = area(@end, 0, term.width(), 2)
    match term {
      :sign(sign) => @written.push(write(sign, place, ink))
      :whole(number) => @written.push(write("{number}", place, ink))
      :fraction(top, bottom) => {
        @written.push(write(top, area(@end, 0, place.width()), ink))
        @written.push(Mark { shape: :fraction_bar, area: place, ink })
        @written.push(write(bottom, area(@end, 1, place.width()), ink))
      }
    }

    @end = place.right
  }
}

// In a fraction, two characters share a square.
fn Term.width(self) -> Int {
  match self {
    :sign(_) | :whole(_) => 1
    :fraction(top, bottom) => max(top.char_count(), bottom.char_count()).ceil_div(2)
  }
}
