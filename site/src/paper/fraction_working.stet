// Writes a fraction problem as one chain of equal things, with only the steps that it needs.
import ../arithmetic/fractions { Calculation }
import ./marks { Area, Ink, Mark, area, stay_in, write }

type Term = sign(Text) | whole(Int) | fraction(top: Text, bottom: Text)

fn fraction(top: Int, bottom: Int) -> Term {
  claim if 0 <= top < 100 and 0 <= bottom < 100 { result.width() <= 1 }
  claim if 0 <= top < 10_000 and 0 <= bottom < 10_000 { result.width() <= 2 }

  :fraction("{top}", "{bottom}")
}

// How many squares some steps take, with an equals sign after each.
spec fn width_of(steps: [List<Term>]) -> Int {
  steps.sum(step => step.sum(term => term.width()) + 1)
}

// No chain goes outside these squares.
pub const frame = Area { left: 0, top: 0, right: 20, bottom: 2 }

pub fn of(calculation: Calculation) -> List<Mark> {
  claim result.size > 0 and stay_in(result, frame)

  Calculation { left, operation, right } = calculation
  var chain = Chain {}
  chain.add(
    [
      fraction(left.top, left.bottom),
      :sign(operation.sign),
      fraction(right.top, right.bottom),
      :sign("="),
    ],
    :given,
  )
  steps = preparation(calculation) + results(calculation)
  for at, step in steps[..steps.size - 1] {
    invariant chain.written.size > 0 and chain.end <= 4 + width_of(steps[..at])

    chain.add(step + [Term.sign("=")], :step)
  }

  chain.add(steps[steps.size - 1], :answer)
  chain.written
}

// The step that rewrites the problem so that it can be worked out, if it needs one.
fn preparation(calculation: Calculation) -> List<List<Term>> {
  claim width_of(result) <= 6

  Calculation { left, operation, right } = calculation
  match operation {
    :multiply => [[:fraction("{left.top}×{right.top}", "{left.bottom}×{right.bottom}")]]
    :divide => [[fraction(left.top, left.bottom), :sign("×"), fraction(right.bottom, right.top)]]
    :add | :subtract => {
      if left.bottom == right.bottom { return [] }
      (first, second) = calculation.over_common_denominator()
      [
        [
          fraction(first.top, first.bottom),
          :sign(operation.sign),
          fraction(second.top, second.bottom),
        ],
      ]
    }
  }
}

// The result as it comes out, then in lowest terms, and then as a whole or mixed number.
fn results(calculation: Calculation) -> List<List<Term>> {
  claim result.size > 0 and width_of(result) <= 10

  first = calculation.unsimplified()
  lowest = first.simplified()
  answer = calculation.answer()
  var steps: List<List<Term>> = [[fraction(first.top, first.bottom)]]
  if answer.top == 0 {
    steps.push([:whole(answer.whole)])
    return steps
  }

  if lowest != first { steps.push([fraction(lowest.top, lowest.bottom)]) }
  if answer.whole > 0 {
    steps.push([:whole(answer.whole), fraction(answer.top, answer.bottom)])
  }

  steps
}

// A line of terms, two squares high, that has reached the column `end`.
type Chain { written: List<Mark> = [], end: Int = 0 }
  claim @end >= 0 and stay_in(@written, Area { ..frame, right: @end })

fn Chain.add(edit self, terms: [Term], ink: Ink) {
  claim @end == old @end + terms.sum(term => term.width())
  claim @written.size >= old @written.size + terms.size

  for term in terms {
    place = area(@end, 0, term.width(), 2)
    match term {
      :sign(sign) => @written.push(write(sign, place, ink))
      :whole(number) => @written.push(write("{number}", place, ink))
      :fraction(top, bottom) => {
        @written.push(write(top, area(@end, 0, place.width()), ink))
        @written.push(Mark { shape: :fraction_bar, area: place, ink })
        @written.push(write(bottom, area(@end, 1, place.width()), ink))
      }
    }

    @end = place.right
  }
}

// In a fraction, two characters share a square.
fn Term.width(self) -> Int {
  claim result >= 0
  claim never panics

  match self {
    :sign(_) | :whole(_) => 1
    :fraction(top, bottom) => max(top.char_count(), bottom.char_count()).ceil_div(2)
  }
}
