import ./presets { Kind }
import ./wording

test "each trait shows just one choice as the present one" {
  for before in traits_of(each(Kind.all).recipe()).flat_map(it => it.choices) {
    for it in traits_of(before.recipe) {
      expect it.choices.count(offered => offered.recipe == before.recipe) == 1
    }
  }
}

// Makes a choice for each trait in turn.
fn after(kind: Kind, labels: [Str]) -> Text {
  var recipe = kind.recipe()
  for at, label in labels {
    offered = traits_of(recipe)[at].choices
    recipe = (offered.first_where(it => it.label == label) else panic("not offered")).recipe
  }

  wording.summary(recipe)
}

test "each choice sets the trait that it names" {
  expect after(:addition, ["4", "2", "1"]) == "4-digit + 2-digit, 1 carry"
  expect after(:addition, ["2", "5", "Any"]) == "2-digit + 5-digit"
  expect after(:subtraction, ["5", "2", "0", "Never"])
    == "5-digit − 2-digit, no borrows, not across zero"
  expect after(:division, ["4", "2", "Always", "Never"])
    == "4-digit ÷ 2-digit, with a remainder, no zero in the quotient"
  expect after(:fractions, ["÷", "Related", "10", "Always", "Never"])
    == "Divide, related denominators up to 10, needs simplifying, answer at most 1"
}

test "a subtraction's bottom number is never the longer" {
  expect after(:subtraction, ["2"]).starts_with("2-digit − 2-digit")
  expect after(:subtraction, ["2", "6"]).starts_with("6-digit − 6-digit")
}
