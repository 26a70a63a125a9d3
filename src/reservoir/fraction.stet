// Exact fractions, for a product that has to be rounded only once.

pub data Fraction { numerator: i128, denominator: Int }

// An Int without its sign. The most negative Int's is too large for an Int.
pub type Magnitude = i128 where 0 <= it <= 1 << 63

// It's from 0 to the largest Int.
pub spec fn Fraction.is_in_range(self) -> Bool {
  @denominator > 0 and 0 <= @numerator <= @denominator * Int.max_value()
}

// `whole` is the nearest to the fraction, with a half going to the even one, or `limit` if that's
// less.
pub spec fn is_rounded(whole: Int, numerator: Int, denominator: Int, limit: Int) -> Bool {
  twice_error = 2 * (whole * denominator - numerator)
  allowed = if whole % 2 == 0 { denominator } else { denominator - 1 }

  0 <= whole <= limit and twice_error <= allowed and (whole == limit or -twice_error <= allowed)
}

// Rounds `self * factor / divisor` to the nearest whole number, but to no more than `limit`.
pub fn Fraction.scale_and_round(self, factor: Magnitude, divisor: i128, limit: Int) -> Int {
  proved require @is_in_range() and limit >= 0
  proved require 0 < 2 * divisor <= i128.max_value() and divisor % 2 == 0

  claim is_rounded(result, @numerator * factor, @denominator * divisor, limit)

  halves = @halves_times(factor)
  nearest = halves.div_round(2 * divisor, :half_even) else panic("the divisor is positive")
  rounded = Int(min(nearest, limit))
  proof halves_round_the_same(rounded, halves, @numerator * factor, @denominator, divisor, limit)
  rounded
}

// Multiplies by `factor`, and counts the product in halves. Anything beyond a whole number counts
// as one half, which rounds the same once it's divided by an even number.
fn Fraction.halves_times(self, factor: Magnitude) -> i128 {
  proved require @is_in_range()

  claim is_in_halves(result, @numerator * factor, @denominator)

  // The numerator times the factor may not fit in an i128, so this divides first.
  whole = Int(@numerator / @denominator)
  rest = @numerator % @denominator * factor
  product = i128(whole) * factor + rest / @denominator
  if rest % @denominator == 0 { 2 * product } else { 2 * product + 1 }
}

// An even number of halves is exact, and an odd one is less than a half away.
spec fn is_in_halves(halves: Int, numerator: Int, denominator: Int) -> Bool {
  halves >= 0
    and if halves % 2 == 0 {
      halves * denominator == 2 * numerator
    } else {
      (halves - 1) * denominator < 2 * numerator < (halves + 1) * denominator
    }
}

proof fn halves_round_the_same(
  whole: Int,
  halves: Int,
  numerator: Int,
  denominator: Int,
  divisor: Int,
  limit: Int,
) {
  require denominator > 0, divisor > 0, divisor % 2 == 0
  require is_in_halves(halves, numerator, denominator),
    is_rounded(whole, halves, 2 * divisor, limit)

  claim is_rounded(whole, numerator, denominator * divisor, limit)

  // The divisor is even, so the halfway marks below and above `whole` are whole numbers.
  halves_compare_the_same(halves, numerator, denominator, (2 * whole - 1) * (divisor / 2))
  halves_compare_the_same(halves, numerator, denominator, (2 * whole + 1) * (divisor / 2))
}

proof fn halves_compare_the_same(halves: Int, numerator: Int, denominator: Int, mark: Int) {
  require denominator > 0, is_in_halves(halves, numerator, denominator)

  claim (halves < 2 * mark) == (numerator < mark * denominator)
  claim (halves > 2 * mark) == (numerator > mark * denominator)
}
