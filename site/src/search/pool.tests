import ../arithmetic/division
import ../arithmetic/problem_set { ProblemSet }
import ./plain

fn draw_up_to(count: Int, recipe: Recipe, seed: Int) -> List<Problem> {
  pool = Pool(recipe)
  var rng = random.new(seed), drawn = List<Problem>()
  while drawn.size < count {
    fresh = pool.draw(edit rng, it => not drawn.any(other => other.repeats(it))) else break
    drawn.push(fresh)
  }

  drawn
}

test "a pool gives only what its recipe admits, and as many as it says" (
  recipe: Recipe,
  seed: u32,
) {
  drawn = draw_up_to(40, recipe, seed)
  expect drawn.all(it => recipe.admits(it))
  expect drawn.size == min(40, Pool(recipe).variety())
}

test "25 one-digit sums carry, if turning one round doesn't make another" {
  recipe = Recipe.addition(addition.Traits { top_digits: 1, bottom_digits: 1, carries: 1 })
  expect Pool(recipe).variety() == 25
  expect draw_up_to(99, recipe, 1).size == 25
}

test "a small pool of fractions is drawn to the last one" {
  recipe = Recipe.fractions(fractions.Traits { operation: :subtract, largest_denominator: 4 })
  expect draw_up_to(99, recipe, 1).map(it => it.question()).sorted() == [
    "1/2 − 1/3", "1/2 − 1/4", "1/3 − 1/4", "2/3 − 1/2", "2/3 − 1/3", "2/3 − 1/4",
    "2/4 − 1/4", "3/4 − 1/2", "3/4 − 1/3", "3/4 − 1/4", "3/4 − 2/3", "3/4 − 2/4",
  ]
}

test "rare traits are found at once" {
  // The top number is one of 100000 to 900008, with four zeros in the middle.
  traits = subtraction.Traits { top_digits: 6, bottom_digits: 1, borrows: 5, across_zero: true }
  expect Pool(:subtraction(traits)).variety() == 9 * 45
}

test "traits that contradict each other give an empty pool" {
  traits = subtraction.Traits { top_digits: 6, bottom_digits: 6, borrows: 1, across_zero: true }
  expect draw_up_to(1, :subtraction(traits), 1).is_empty()
}

fn expect_plain_list(recipe: Recipe) {
  (pool, expected) = (Pool(recipe), plain.problems_for(recipe))
  expect pool.size() == expected.size
  expect Set.of(List.filled_by(pool.size(), index => pool.member(index))) == Set.of(expected)

  var seen = ProblemSet([]), different = 0
  for it in expected {
    if not seen.has(it) { different += 1 }
    seen.add(it)
  }

  expect pool.variety() == different
}

test "a pool of sums has those that trying every number finds, and counts them" {
  expect_plain_list(:addition(addition.Traits {
    top_digits: each(1, 2),
    bottom_digits: each(1, 2),
    carries: each(none, 0, 1, 2),
  }))
}

test "a pool of differences has those that trying every number finds" {
  expect_plain_list(:subtraction(subtraction.Traits {
    top_digits: each(1, 2, 3),
    bottom_digits: 1,
    borrows: each(none, 0, 2),
    across_zero: each(none, false, true),
  }))
}

test "a pool of long divisions has those that trying every number finds" {
  (dividend_digits, divisor_digits) = each((2, 1), (2, 2), (3, 1))
  expect_plain_list(:division(division.Traits {
    dividend_digits,
    divisor_digits,
    remainder: each(none, false, true),
    zero_in_quotient: each(none, false, true),
  }))
}

test "a pool of fractions has those that trying every pair finds" (traits: fractions.Traits) {
  expect_plain_list(:fractions(traits))
}
