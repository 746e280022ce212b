import ../arithmetic/typing
import ../search/plain
import ./fixtures { count_different }
import ./presets { Kind }
import ./wording

test "each trait shows just one choice as the present one" {
  for before in traits_of(each(Kind.all).recipe()).flat_map(it => it.choices) {
    for it in traits_of(before.recipe) {
      expect it.choices.count(offered => offered.recipe == before.recipe) == 1
    }
  }
}

// Makes a choice for each trait in turn.
fn after(kind: Kind, labels: [Str]) -> Text {
  var recipe = kind.recipe()
  for at, label in labels {
    offered = traits_of(recipe)[at].choices
    recipe = (offered.first_where(it => it.label == label) else panic("not offered")).recipe
  }

  wording.summary(recipe)
}

test "each choice sets the trait that it names" {
  expect after(:addition, ["4", "2", "1"]) == "4-digit + 2-digit, 1 carry"
  expect after(:addition, ["2", "5", "Any"]) == "2-digit + 5-digit"
  expect after(:subtraction, ["5", "2", "0", "Never"])
    == "5-digit − 2-digit, no borrows, not across zero"
  expect after(:division, ["4", "2", "Always", "Never"])
    == "4-digit ÷ 2-digit, with a remainder, no zero in the quotient"
  expect after(:fractions, ["÷", "Related", "10", "Always", "Never"])
    == "Divide, related denominators up to 10, needs simplifying, answer at most 1"
}

test "a subtraction's bottom number is never the longer" {
  expect after(:subtraction, ["2"]).starts_with("2-digit − 2-digit")
  expect after(:subtraction, ["2", "6"]).starts_with("6-digit − 6-digit")
}

test "a typed problem gives all of its traits" {
  for (text, traits) in [
    ("503-278", "3-digit − 3-digit, 2 borrows, borrowing across zero"),
    ("9-2", "1-digit − 1-digit, no borrows, not across zero"),
    ("4,997 + 8 =", "4-digit + 1-digit, 3 carries"),
    ("824 / 4", "3-digit ÷ 1-digit, no remainder, zero in the quotient"),
    ("125 ÷ 10", "3-digit ÷ 2-digit, with a remainder, no zero in the quotient"),
    ("1/2 + 1/4", "Add, related denominators up to 10, no simplifying, answer at most 1"),
    ("3/4 / 2/5", "Divide, unrelated denominators up to 6, no simplifying, answer over 1"),
    ("2/4 + 1/3", "Add, unrelated denominators up to 12, needs simplifying, answer at most 1"),
  ] {
    expect wording.summary(recipe_like(typing.parse(text))) == traits
  }
}

test "a card shows a choice other than Any for each of a problem's traits" (model: Problem) {
  if not model.fits_a_card() { return }
  recipe = recipe_like(model)
  expect recipe.admits(model)
  for it in traits_of(recipe) {
    expect it.choices.count(offered => offered.recipe == recipe and offered.label != "Any") == 1
  }
}

test "fractions get the smallest limit that admits them and gives 15 problems, or else 12" (
  model: Calculation,
) {
  :fractions(found) = recipe_like(:fractions(model)) else panic("it's of fractions")
  smallest = [4, 6, 8, 10].first_where(limit => {
    recipe = Recipe.fractions(fractions.Traits { ..found, largest_denominator: limit })
    max(model.left.bottom, model.right.bottom) <= limit
      and count_different(plain.problems_for(recipe)) >= 15
  })

  expect found.largest_denominator == (smallest else 12)
}
