// Prices and money are whole numbers of ticks, so no sum is ever rounded.

pub const ticks_per_dollar = 10_000

// Shorthand takes prices up to a tenth of this, which leaves room to look past the last strike.
pub const max_price = 10_000_000 * ticks_per_dollar

pub type Price = Int where 0 <= it <= max_price
pub type Money = i128

// A price of `top / bottom` ticks. A line can cross zero between two ticks, so the claims are about
// all of these prices, and not just the ones that can be typed.
pub data ExactPrice { top: i128, bottom: i128 } where top >= 0 and bottom > 0

pub fn ExactPrice.whole(price: Price) -> ExactPrice { ExactPrice { top: price, bottom: 1 } }

// Both ends count, and a range with no `to` goes on for ever.
pub spec fn is_within(price: ExactPrice, from: Price, to: Price?) -> Bool {
  from * price.bottom <= price.top and if to is some(end) { price.top <= end * price.bottom }
}
