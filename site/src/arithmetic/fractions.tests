fn calculation(a: Int, b: Int, operation: Operation, c: Int, d: Int) -> Calculation {
  Calculation { left: Proper { top: a, bottom: b }, operation, right: Proper { top: c, bottom: d } }
}

test "the common denominator is the least one" (left: Proper, right: Proper) {
  common = Calculation { left, operation: :add, right }.over_common_denominator().0.bottom
  for smaller in 1..common {
    expect smaller % left.bottom != 0 or smaller % right.bottom != 0
  }
}

test "answers are mixed numbers in lowest terms" {
  expect calculation(3, 4, :add, 5, 6).answer() == Mixed { whole: 1, top: 7, bottom: 12 }
  expect calculation(5, 6, :subtract, 1, 3).answer() == Mixed { whole: 0, top: 1, bottom: 2 }
  expect calculation(2, 3, :multiply, 9, 10).answer() == Mixed { whole: 0, top: 3, bottom: 5 }
  expect calculation(3, 4, :divide, 1, 8).answer() == Mixed { whole: 6, top: 0, bottom: 1 }
}

test "an answer of exactly one needs simplifying, and isn't over one" {
  problem = calculation(1, 4, :add, 3, 4)
  expect problem.needs_simplifying() and not problem.is_over_one()
}

test "every trait has to hold" {
  traits = Traits {
    operation: :add,
    largest_denominator: 10,
    denominators: :related,
    simplifying: true,
    over_one: true,
  }

  expect traits.admit(calculation(2, 3, :add, 5, 6))
  expect not traits.admit(calculation(5, 6, :divide, 2, 3))
  expect not traits.admit(calculation(2, 3, :add, 7, 12))
  expect not traits.admit(calculation(5, 6, :add, 5, 6))
  expect not traits.admit(calculation(5, 6, :add, 7, 10))
  expect not traits.admit(calculation(1, 3, :add, 5, 6))
  expect not traits.admit(calculation(1, 3, :add, 1, 6))
}
