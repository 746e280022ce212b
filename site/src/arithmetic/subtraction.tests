test "503 - 278 is regrouped as 4 hundreds, 9 tens and 13 ones" {
  problem = Subtraction { top: 503, bottom: 278 }
  expect problem.columns().map(column => column.regrouped()) == [13, 9, 4]
  expect problem.columns().map(column => column.digit) == [5, 2, 2]
  expect problem.borrows() == 2
  expect problem.borrows_across_zero()
}

test "a zero is only crossed if it's asked to lend" {
  expect not Subtraction { top: 530, bottom: 218 }.borrows_across_zero()
  expect not Subtraction { top: 509, bottom: 278 }.borrows_across_zero()
  expect not Subtraction { top: 513, bottom: 278 }.borrows_across_zero()
  expect Subtraction { top: 100_000, bottom: 1 }.borrows_across_zero()
}

test "every trait has to hold" {
  traits = Traits { top_digits: 3, bottom_digits: 3, borrows: 2, across_zero: false }
  expect traits.admit(Subtraction { top: 513, bottom: 278 })
  expect not traits.admit(Subtraction { top: 503, bottom: 278 })
  expect not traits.admit(Subtraction { top: 519, bottom: 278 })
  expect not traits.admit(Subtraction { top: 513, bottom: 78 })
  expect not traits.admit(Subtraction { top: 1513, bottom: 278 })
}
