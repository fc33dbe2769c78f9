// Division of whole numbers, to the nearest.

// Whether `rounded` is a whole number that's as near as can be to `numerator / denominator`.
pub spec fn is_rounded(rounded: Int, numerator: Int, denominator: Int) -> Bool {
  -denominator <= 2 * (rounded * denominator - numerator) <= denominator
}

// Returns `amount * part / whole`, with ties to even.
pub fn fraction_of(amount: Int, part: Int, whole: Int) -> Int {
  require 0 < part < whole
  claim min(amount, 0) <= result <= max(amount, 0)
  claim is_rounded(result, amount * part, whole)

  amount.mul_div(part, whole, :half_even) else panic("a fraction is no larger than the amount")
}
