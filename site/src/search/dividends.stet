// Constructs long divisions. A dividend is a quotient times the divisor, plus a remainder, so those
// that have some traits are counted from the quotients and the remainders that do.
import ../arithmetic/digits
import ../arithmetic/division { Division, Divisor, Traits }

part proofs/dividends

// The problems that have these traits and this divisor.
pub type Family { traits: Traits, divisor: Divisor }

spec fn Family.end(self) -> Int { digits.place_value(@traits.dividend_digits) }
spec fn Family.start(self) -> Int { min(max(2 * @divisor, @end() / 10), @end()) }

spec fn Family.allows(self, dividend: Int) -> Bool {
  (@traits.remainder is none or @traits.remainder == (dividend % @divisor != 0))
    and @allows_quotient(dividend / @divisor)
}

spec fn Family.allows_quotient(self, quotient: Int) -> Bool {
  @traits.zero_in_quotient is none
    or @traits.zero_in_quotient == digits.is_written_with_zero(quotient)
}

pub spec fn Family.has(self, problem: Division) -> Bool {
  problem.divisor == @divisor
    and @start() <= problem.dividend < @end()
    and @allows(problem.dividend)
}

// Counts the dividends one at a time.
spec fn Family.allowed_below(self, limit: Int) -> Int {
  claim 0 <= result <= max(limit, 0)

  if limit <= 0 { 0 } else { @allowed_below(limit - 1) + Int(@allows(limit - 1)) }
}

pub spec fn Family.index_of(self, problem: Division) -> Int {
  @allowed_below(problem.dividend) - @allowed_below(@start())
}

// Dividing by 1 or 10 gives no practice, so they're left out.
pub fn families(traits: Traits) -> List<Family> {
  claim every problem: Division {
    if traits.admit(problem) and problem.divisor != 10 and problem.dividend >= 2 * problem.divisor {
      any family in result { family.has(problem) }
    }
  }

  (first, last) = if traits.divisor_digits == 1 { (2, 9) } else { (11, division.largest_divisor) }
  found = List.filled_by(last - first + 1, offset => Family { traits, divisor: first + offset })
  prove every problem: Division {
    if traits.admit(problem) and problem.divisor != 10 and problem.dividend >= 2 * problem.divisor {
      found[problem.divisor - first].has(problem)
    }
  }

  found
}

// The first dividend to consider, and the one after the last. A quotient is at least 2.
fn Family.bounds(self) -> (Int, Int) {
  claim result == (@start(), @end()) and 0 <= result.0 <= result.1 <= 100_000

  end = 10.pow(@traits.dividend_digits)
  ((2 * @divisor).clamp(end / 10, end), end)
}

pub fn Family.size(self) -> Int {
  claim result >= 0
  claim every problem: Division {
    if @has(problem) { 0 <= @index_of(problem) < result }
  }

  (start, end) = @bounds()
  @dividends_below(end) - @dividends_below(start)
}

// Finds a member by bisection, for an index below `size`.
pub fn Family.member(self, index: Int) -> Division {
  claim every problem: Division {
    if @has(problem) and @index_of(problem) == index { result == problem }
  }

  (start, end) = @bounds()
  position = @dividends_below(start) + index
  var low = start, high = end
  while high - low > 1 {
    invariant every problem: Division {
      if @has(problem) and @index_of(problem) == index { low <= problem.dividend < high }
    }

    middle = (low + high) / 2
    if @dividends_below(middle) <= position { low = middle } else { high = middle }
  }

  Division { dividend: low, divisor: @divisor }
}

fn Family.dividends_below(self, limit: Size) -> Int {
  claim result == @allowed_below(limit)

  proof counts_by_quotients(self, limit / @divisor, limit % @divisor)
  quotient = limit / @divisor
  wanted = @traits.zero_in_quotient
  is_suitable = wanted is none or wanted == digits.has_zero(quotient)
  with_this_quotient = if is_suitable { @remainders_below(limit % @divisor) } else { 0 }
  @quotients_below(quotient) * @remainders_below(@divisor) + with_this_quotient
}

fn Family.quotients_below(self, limit: Size) -> Int {
  claim result == @quotient_count(limit)

  count_suitable(@traits.zero_in_quotient, limit, limit - count_without_zero(limit))
}

fn Family.remainders_below(self, limit: Size) -> Int {
  claim result == @remainder_count(limit)

  count_suitable(@traits.remainder, limit, max(limit - 1, 0))
}

fn count_suitable(is_wanted: Bool?, total: Int, with_trait: Int) -> Int {
  match is_wanted {
    none => total
    some(true) => with_trait
    some(false) => total - with_trait
  }
}

// How many numbers below `limit` are written without a zero.
fn count_without_zero(limit: Size) -> Int {
  claim result == zero_free_below(limit)

  proof counts_by_tens(limit)
  if limit <= 10 { return max(limit - 1, 0) }
  in_last_ten = if digits.has_zero(limit / 10) { 0 } else { max(limit % 10 - 1, 0) }
  9 + 9 * count_without_zero(limit / 10) + in_last_ten
}
