import time
import ./price { ExactPrice, Money, Price, max_price }

pub const max_units = 1_000_000_000

pub type Kind = call | put | stock

// A number of shares, which is negative if the leg is sold.
pub type Units = Int where -max_units <= it <= max_units and it != 0

// What was paid in premiums, which is negative if they were received.
pub type Cost = Money where -i128(max_units) * max_price <= it <= i128(max_units) * max_price

// It's none if no date was given.
pub type Expiry = time.Date?

// For stock, `strike` is the price that it was dealt at.
pub data Leg { kind: Kind, units: Units, strike: Price, cost: Cost = 0, expiry: Expiry = none }

// The textbook definition of a leg's profit at expiry, which every claim comes back to. It's
// multiplied by the price's `bottom`, to keep it a whole number.
pub spec fn leg_profit(leg: Leg, price: ExactPrice) -> Int {
  above_strike = price.top - leg.strike * price.bottom
  worth = match leg.kind {
    :call => max(above_strike, 0)
    :put => max(-above_strike, 0)
    :stock => above_strike
  }

  leg.units * worth - leg.cost * price.bottom
}

pub spec fn profit(legs: [Leg], price: ExactPrice) -> Int {
  legs.sum(leg => leg_profit(leg, price))
}

pub fn Leg.is_option(self) -> Bool { @kind != :stock }

// What the leg gains for each tick that the price rises, just above `price`.
pub fn Leg.slope_above(self, price: Price) -> i128 {
  claim result
    == leg_profit(self, ExactPrice { top: price + 1, bottom: 1 })
      - leg_profit(self, ExactPrice.whole(price))

  match @kind {
    :call => if price >= @strike { @units } else { 0 }
    :put => if price < @strike { -@units } else { 0 }
    :stock => @units
  }
}

// Where the line that the leg follows just above `price` would be at a price of zero.
pub fn Leg.intercept_above(self, price: Price) -> Money { -@slope_above(price) * @strike - @cost }
