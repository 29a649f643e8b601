// Exact fractions, for the decisions that a rounded level could tip the wrong way at a tie.

// The bottom is a distance between two conditions, and the top is that times a setting.
pub data Fraction { top: i128, bottom: i128 }
  where -(1 << 96) <= top <= 1 << 96 and 0 < bottom < 1 << 64

// Whether two fractions differ by at most so many hundredths.
pub fn are_within(a: Fraction, b: Fraction, hundredths: Int) -> Bool {
  spec limit = hundredths * a.bottom * b.bottom
  claim result == (-limit <= (a.top * b.bottom - b.top * a.bottom) * 100 <= limit)

  // Those products could overflow. So this compares whole hundredths, and then what's left over.
  (a_whole, a_rest) = a.nearest_hundredths()
  (b_whole, b_rest) = b.nearest_hundredths()
  (a_part, b_part) = (a_rest * b.bottom, b_rest * a.bottom)
  (a_whole - b_whole, a_part) <= (i128(hundredths), b_part)
    and (b_whole - a_whole, b_part) <= (i128(hundredths), a_part)
}

// The nearest number of hundredths, and the remainder. Rounding to the nearest halves the largest
// remainder, which lets it be multiplied by any other bottom.
fn Fraction.nearest_hundredths(self) -> (i128, i128) {
  claim result.0 * @bottom + result.1 == @top * 100
  claim -@bottom <= result.1 * 2 < @bottom

  half = @bottom / 2
  shifted = @top * 100 + half
  (shifted.floor_div(@bottom), shifted.floor_mod(@bottom) - half)
}

expect are_within(Fraction { top: 1, bottom: 3 }, Fraction { top: -1, bottom: 6 }, 50)
expect not are_within(Fraction { top: 1, bottom: 3 }, Fraction { top: 0, bottom: 1 }, 33)
