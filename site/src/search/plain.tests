// Lists a small recipe's problems the slow way, by trying every number, for tests to compare with.
import ../arithmetic/addition { Addition }
import ../arithmetic/division { Division }
import ../arithmetic/fractions { Calculation, Operation, Proper }
import ../arithmetic/problem { Problem, Recipe }
import ../arithmetic/subtraction { Subtraction }

pub fn problems_for(recipe: Recipe) -> List<Problem> {
  candidates: List<Problem> = match recipe {
    :addition(traits) => pairs(traits.top_digits, traits.bottom_digits)
      .map(((top, bottom)) => Problem.addition(Addition { top, bottom }))
    :subtraction(traits) => pairs(traits.top_digits, traits.bottom_digits)
      .filter(((top, bottom)) => top > bottom)
      .map(((top, bottom)) => Problem.subtraction(Subtraction { top, bottom }))
    :division(traits) => pairs(traits.dividend_digits, traits.divisor_digits)
      .filter(((dividend, divisor)) => divisor != 1 and divisor != 10 and dividend / divisor > 1)
      .map(((dividend, divisor)) => Problem.division(Division { dividend, divisor }))
    :fractions(traits) =>
      calculations(traits.operation).filter(is_asked).map(it => Problem.fractions(it))
  }

  candidates.filter(it => recipe.admits(it))
}

fn pairs(first_digits: Int, second_digits: Int) -> List<(Int, Int)> {
  var found = List<(Int, Int)>()
  for first in 10.pow(first_digits - 1)..10.pow(first_digits) {
    for second in 10.pow(second_digits - 1)..10.pow(second_digits) { found.push((first, second)) }
  }

  found
}

// All that there are, even those that are never made.
pub fn calculations(operation: Operation) -> List<Calculation> {
  var all = List<Proper>()
  for bottom in 2..=12 {
    for top in 1..bottom { all.push(Proper { top, bottom }) }
  }

  all.flat_map(left => {
    rights = all.filter(it => operation != :subtract or left.exceeds(it))
    rights.map(right => Calculation { left, operation, right })
  })
}

fn is_asked(calculation: Calculation) -> Bool {
  Calculation { left, operation, right } = calculation
  if operation is :add | :subtract and left.bottom == right.bottom { return true }
  [left, right].all(it => [2, 3, 5].all(prime => it.top % prime != 0 or it.bottom % prime != 0))
}
