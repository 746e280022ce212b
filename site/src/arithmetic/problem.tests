fn sum(top: Int, bottom: Int) -> Problem { :addition(Addition { top, bottom }) }

fn unit_fractions(left: Int, operation: fractions.Operation, right: Int) -> Problem {
  :fractions(Calculation {
    left: fractions.Proper { top: 1, bottom: left },
    operation,
    right: fractions.Proper { top: 1, bottom: right },
  })
}

test "a sum or a product that's turned round is a repeat, but a quotient isn't" {
  expect sum(27, 58).repeats(sum(58, 27))
  expect not sum(27, 58).repeats(sum(28, 57))
  expect unit_fractions(2, :add, 3).repeats(unit_fractions(3, :add, 2))
  expect unit_fractions(2, :multiply, 3).repeats(unit_fractions(3, :multiply, 2))
  expect not unit_fractions(2, :add, 3).repeats(unit_fractions(3, :multiply, 2))
  expect not unit_fractions(2, :divide, 3).repeats(unit_fractions(3, :divide, 2))
}

test "a recipe admits only its own kind of problem" {
  recipe = Recipe.addition(addition.Traits { top_digits: 2, bottom_digits: 2 })
  expect recipe.admits(sum(58, 27))
  expect not recipe.admits(:subtraction(Subtraction { top: 58, bottom: 27 }))
}
