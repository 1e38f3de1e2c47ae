// The current price, and prices that are measured from it.
import ./price { Price, ticks_per_dollar }

pub type Spot = Price where it > 0

// A percent has four decimals, as a price does.
pub type Percent = Price

pub const one_percent = ticks_per_dollar
pub const whole_spot = 100 * one_percent

// The answer is in ticks, and may be too large for a price.
pub fn percent_of(spot: Spot, percent: Percent) -> i128 {
  claim is_nearest(result, spot * percent, 100 * 10_000)

  rounded(i128(spot) * percent, whole_spot)
}

// Whether a whole number is the nearest to `top / bottom`, with a half going upward.
pub spec fn is_nearest(whole: Int, top: Int, bottom: Int) -> Bool {
  -bottom <= 2 * (top - whole * bottom) < bottom
}

fn rounded(top: i128, bottom: i128) -> i128 {
  require top >= 0 and bottom > 0

  (2 * top + bottom) / (2 * bottom)
}
