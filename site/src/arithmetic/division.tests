fn worked(dividend: Dividend, divisor: Divisor) -> List<Text> {
  steps = Division { dividend, divisor }.steps()
  steps.map(step => "{step.digit}: {step.part}-{step.product}={step.left}")
}

test "a zero in the quotient has a step of its own" {
  expect worked(1227, 4) == ["3: 12-12=0", "0: 2-0=2", "6: 27-24=3"]
}

test "the first step takes as many digits as it needs" {
  expect worked(1035, 23) == ["4: 103-92=11", "5: 115-115=0"]
  expect worked(99, 99) == ["1: 99-99=0"]
}

test "every trait has to hold" {
  traits = Traits {
    dividend_digits: 3,
    divisor_digits: 1,
    remainder: false,
    zero_in_quotient: true,
  }

  expect traits.admit(Division { dividend: 824, divisor: 4 })
  expect traits.admit(Division { dividend: 840, divisor: 4 })
  expect not traits.admit(Division { dividend: 825, divisor: 4 })
  expect not traits.admit(Division { dividend: 844, divisor: 4 })
  expect not traits.admit(Division { dividend: 1224, divisor: 4 })
  expect not traits.admit(Division { dividend: 840, divisor: 12 })
}
