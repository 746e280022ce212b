// Constructs long divisions. A dividend is a quotient times the divisor, plus a remainder, so those
// that have some traits are counted from the quotients and the remainders that do.
import ../arithmetic/digits
import ../arithmetic/division { Division, Divisor, Traits }

// The problems that have these traits and this divisor.
pub type Family { traits: Traits, divisor: Divisor }

// Dividing by 1 or 10 gives no practice, so they're left out.
pub fn families(traits: Traits) -> List<Family> {
  (first, last) = if traits.divisor_digits == 1 { (2, 9) } else { (11, 99) }
  List.filled_by(last - first + 1, offset => Family { traits, divisor: first + offset })
}

// The first dividend to consider, and the one after the last. A quotient is at least 2.
fn Family.bounds(self) -> (Int, Int) {
  end = 10.pow(@traits.dividend_digits)
  ((2 * @divisor).clamp(end / 10, end), end)
}

pub fn Family.size(self) -> Int {
  (start, end) = @bounds()
  @dividends_below(end) - @dividends_below(start)
}

// Finds a member by bisection, for an index below `size`.
pub fn Family.member(self, index: Int) -> Division {
  (start, end) = @bounds()
  position = @dividends_below(start) + index
  var low = start, high = end
  while high - low > 1 {
    middle = (low + high) / 2
    if @dividends_below(middle) <= position { low = middle } else { high = middle }
  }

  Division { dividend: low, divisor: @divisor }
}

fn Family.dividends_below(self, limit: Int) -> Int {
  quotient = limit / @divisor
  wanted = @traits.zero_in_quotient
  is_suitable = wanted is none or wanted == digits.has_zero(quotient)
  with_this_quotient = if is_suitable { @remainders_below(limit % @divisor) } else { 0 }
  @quotients_below(quotient) * @remainders_below(@divisor) + with_this_quotient
}

fn Family.quotients_below(self, limit: Int) -> Int {
  count_suitable(@traits.zero_in_quotient, limit, limit - count_without_zero(limit))
}

fn Family.remainders_below(self, limit: Int) -> Int {
  count_suitable(@traits.remainder, limit, max(limit - 1, 0))
}

fn count_suitable(is_wanted: Bool?, total: Int, with_trait: Int) -> Int {
  match is_wanted {
    none => total
    some(true) => with_trait
    some(false) => total - with_trait
  }
}

// How many numbers below `limit` are written without a zero.
fn count_without_zero(limit: Int) -> Int {
  if limit <= 10 { return max(limit - 1, 0) }
  in_last_ten = if digits.has_zero(limit / 10) { 0 } else { max(limit % 10 - 1, 0) }
  9 + 9 * count_without_zero(limit / 10) + in_last_ten
}
