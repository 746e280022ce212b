// Shows that counting dividends by their quotients agrees with counting them one at a time.
part of dividends

proof fn count_only_grows(family: Family, low: Int, high: Int) {
  about family.allowed_below(low), family.allowed_below(high)
  claim if 0 <= low < high {
    family.allowed_below(low) + Int(family.allows(low)) <= family.allowed_below(high)
  }

  if 0 <= low < high - 1 { count_only_grows(family, low, high - 1) }
}

spec fn zero_free_below(limit: Int) -> Int {
  claim 0 <= result <= max(limit, 0)

  if limit <= 0 {
    0
  } else {
    zero_free_below(limit - 1) + Int(not digits.is_written_with_zero(limit - 1))
  }
}

// Each number without a zero starts nine more that are a digit longer.
proof fn counts_by_tens(limit: Int) {
  require limit >= 0
  claim zero_free_below(limit)
    == if limit <= 10 {
      max(limit - 1, 0)
    } else {
      9
        + 9 * zero_free_below(limit / 10)
        + if digits.is_written_with_zero(limit / 10) { 0 } else { max(limit % 10 - 1, 0) }
    }

  if limit > 0 { counts_by_tens(limit - 1) }
}

spec fn Family.quotient_count(self, limit: Int) -> Int {
  match @traits.zero_in_quotient {
    none => limit
    some(true) => limit - zero_free_below(limit)
    some(false) => zero_free_below(limit)
  }
}

spec fn Family.remainder_count(self, limit: Int) -> Int {
  match @traits.remainder {
    none => limit
    some(true) => max(limit - 1, 0)
    some(false) => min(limit, 1)
  }
}

// Every quotient that's allowed has the same number of remainders that are.
proof fn counts_by_quotients(family: Family, quotient: Int, left: Int) {
  require quotient >= 0 and 0 <= left <= family.divisor
  claim family.allowed_below(quotient * family.divisor + left)
    == family.quotient_count(quotient) * family.remainder_count(family.divisor)
      + if family.allows_quotient(quotient) { family.remainder_count(left) } else { 0 }
  decreases (quotient, left)

  if left > 0 {
    counts_by_quotients(family, quotient, left - 1)
  } else if quotient > 0 {
    counts_by_quotients(family, quotient - 1, family.divisor)
  }
}
