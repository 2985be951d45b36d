// Divides whole numbers, and rounds to the nearest one. A half goes up, so −2.5 gives −2. Whole
// dollars go by another rule, which is in rounding.stet.

pub fn divide_half_up(amount: i128, divisor: i128) -> Int {
  require divisor > 0
  claim result == half_up(amount, divisor)

  Int(wide_divide_half_up(amount, divisor))
}

// This is for a quotient that may not fit in an Int.
pub fn wide_divide_half_up(amount: i128, divisor: i128) -> i128 {
  require divisor > 0
  claim result == half_up(amount, divisor)

  (2 * amount + divisor).floor_div(2 * divisor)
}

// The proofs need that again, in numbers that can't overflow.
pub spec fn half_up(amount: Int, divisor: Int) -> Int {
  opaque

  claim if divisor > 0 { -divisor < 2 * (result * divisor - amount) <= divisor }

  if divisor > 0 { (2 * amount + divisor).floor_div(2 * divisor) } else { 0 }
}
