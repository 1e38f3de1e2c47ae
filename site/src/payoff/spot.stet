// The current price, and prices that are measured from it.
import ./price { ExactPrice, Price, ticks_per_dollar }

pub type Spot = Price where it > 0

// A percent has four decimals, as a price does.
pub type Percent = Price

pub const one_percent = ticks_per_dollar
pub const whole_spot = 100 * one_percent

// The answer is in ticks, and may be too large for a price.
pub fn percent_of(spot: Spot, percent: Percent) -> i128 {
  claim is_nearest(result, spot * percent, 100 * 10_000)

  rounded(i128(spot) * percent, whole_spot)
}

// How far a price is from the spot, in tenths of a percent. A half goes away from zero.
pub fn move_to(spot: Spot, price: ExactPrice) -> i128 {
  spec change = 1000 * (price.top - spot * price.bottom)
  claim if change >= 0 {
    is_nearest(result, change, spot * price.bottom)
  } else {
    is_nearest(-result, -change, spot * price.bottom)
  }

  start = price.bottom * spot
  size = rounded(1000 * (price.top - start).abs(), start)
  if price.top < start { -size } else { size }
}

// Whether a whole number is the nearest to `top / bottom`, with a half going upward.
pub spec fn is_nearest(whole: Int, top: Int, bottom: Int) -> Bool {
  -bottom <= 2 * (top - whole * bottom) < bottom
}

fn rounded(top: i128, bottom: i128) -> i128 {
  require top >= 0 and bottom > 0

  (2 * top + bottom) / (2 * bottom)
}
