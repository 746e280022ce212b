test "478 + 256 carries from the ones and the tens" {
  problem = Addition { top: 478, bottom: 256 }
  expect problem.columns().map(column => (column.digit, column.carry)) == [(4, 1), (3, 1), (7, 0)]
  expect problem.carries() == 2
}

test "a carry can run through nines and out of the last column" {
  problem = Addition { top: 999_999, bottom: 1 }
  expect problem.columns().map(column => column.digit) == [0, 0, 0, 0, 0, 0, 1]
  expect problem.carries() == 6
}

test "traits ask for exact lengths and an exact number of carries" {
  traits = Traits { top_digits: 3, bottom_digits: 2, carries: 1 }
  expect traits.admit(Addition { top: 118, bottom: 25 })
  expect not traits.admit(Addition { top: 111, bottom: 25 })
  expect not traits.admit(Addition { top: 188, bottom: 25 })
  expect not traits.admit(Addition { top: 18, bottom: 25 })
  expect not traits.admit(Addition { top: 118, bottom: 125 })
  expect Traits { ..traits, carries: none }.admit(Addition { top: 188, bottom: 25 })
}
