// Legs for the tests, with prices in whole dollars.
import time
import ./leg { Expiry, Kind, Leg, Units }
import ./price { Price, ticks_per_dollar }

pub const march: Expiry = time.Date.of(2027, 3, 19)
pub const june: Expiry = time.Date.of(2027, 6, 18)

pub fn dollars(amount: Int) -> Int { amount * ticks_per_dollar }

pub fn option(kind: Kind, units: Int, strike: Int, premium: Int = 0, on: Expiry = none) -> Leg {
  Leg { kind, units, strike: dollars(strike), cost: units * dollars(premium), expiry: on }
}
