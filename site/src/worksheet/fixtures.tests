// The recipes, problems and worksheets that several tests start from.
import ../arithmetic/addition
import ../arithmetic/division
import ../arithmetic/fractions
import ../arithmetic/problem { Problem, Recipe }
import ../arithmetic/subtraction
import ./sheet { Sheet }
import ./worksheet { Worksheet }

pub fn sums(top_digits: Int, bottom_digits: Int, carries: Int? = none) -> Recipe {
  :addition(addition.Traits { top_digits, bottom_digits, carries })
}

// There are 45 of these, and the 25 carrying facts are among them.
pub const any_facts = sums(1, 1)
pub const carrying_facts = sums(1, 1, carries: 1)
pub const no_such_sum = sums(1, 1, carries: 2)

// There are 36 of these.
pub const small_differences =
  Recipe.subtraction(subtraction.Traits { top_digits: 1, bottom_digits: 1 })

pub const exact_divisions =
  Recipe.division(division.Traits { dividend_digits: 3, divisor_digits: 1, remainder: false })

// These pools are small and overlap, and their problems can be turned round. So blocks often run
// short and compete, and often have problems in common with each other or with a file.
pub const small_recipes: List<Recipe> = [
  any_facts,
  carrying_facts,
  :fractions(fractions.Traits { operation: :multiply, largest_denominator: 4 }),
]

// Problems to type in those blocks. Some repeat each other, and one is never dealt.
pub const texts = ["8+7", "7+8", "9+9", "6+5", "1+2", "1/2x1/3", "1/3x1/2", "2/4x1/3", "3/4x3/4"]

// A place in `small_recipes`, or among any other three, and a place in `texts`.
pub type Pick = Int where 0 <= it <= 2
pub type Which = Int where 0 <= it <= 8

pub fn two_blocks_in_two_versions() -> Worksheet {
  var made = Worksheet()
  for recipe in [exact_divisions, carrying_facts] { _ = made.add_block(recipe, 5, 1) }
  made.add_version(1)
  made
}

// The worksheet has a function like this, which the models mustn't borrow.
pub fn dealt_on(sheets: [Sheet]) -> List<Problem> {
  sheets.flat_map(sheet => sheet.entries.map(entry => entry.problem))
}

pub fn count_different(problems: [Problem]) -> Int {
  var different = List<Problem>()
  for it in problems {
    if not different.any(other => other.repeats(it)) { different.push(it) }
  }

  different.size
}
