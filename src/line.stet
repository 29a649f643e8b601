// Straight lines in whole numbers, from which every curve here is made.

// The height at x of the line from (x0, y0) to (x1, y1), rounded down.
pub fn height(x0: Int, y0: SafeInt, x1: Int, y1: SafeInt, x: Int) -> SafeInt {
  require x0 <= x <= x1, x0 < x1, y0 <= y1
  claim result == y0 + share(y1 - y0, x - x0, x1 - x0)
  claim y0 <= result <= y1
  claim if x == x1 { result == y1 }

  y0 + Int(i128(y1 - y0) * (i128(x) - i128(x0)) / (i128(x1) - i128(x0)))
}

// The first x at which that line's height is at least y.
pub fn first_at_height(x0: Int, y0: SafeInt, x1: Int, y1: SafeInt, y: SafeInt) -> Int {
  require x0 < x1, y0 < y <= y1
  claim x0 < result <= x1
  claim height(x0, y0, x1, y1, result - 1) < y <= height(x0, y0, x1, y1, result)

  Int(i128(x0) + (i128(y - y0) * (i128(x1) - i128(x0)) - 1) / i128(y1 - y0) + 1)
}

// The fraction part / whole of a total, rounded down.
pub spec fn share(total: Int, part: Int, whole: Int) -> Int {
  if whole > 0 { total * part / whole } else { 0 }
}

expect height(0, 10, 4, 20, 1) == 12
expect height(-4, -20, 0, -10, -3) == -18
expect height(Int.min_value(), 0, Int.max_value(), 1000, 0) == 500
expect first_at_height(0, 10, 4, 20, 15) == 2
expect first_at_height(0, 10, 4, 20, 16) == 3
expect first_at_height(Int.min_value(), 0, Int.max_value(), 1000, 500) == 0
