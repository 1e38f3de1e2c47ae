// The current price, and prices that are measured from it.
import ./price { Price }

pub type Spot = Price where it > 0
