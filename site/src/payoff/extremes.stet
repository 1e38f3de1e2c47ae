// The best and the worst that a curve can do. Only its corners and its last slope are looked at, so
// the answers don't depend on what a graph has room for.
import ./curve { Curve, Stretch, curve_is_exact }
import ./leg { profit }
import ./price { ExactPrice, Money, Price, is_within }

part proofs/extremes

pub type Extreme = unlimited | limited(Money)

// The lowest profit at any price, which is negative for a loss.
pub fn worst(curve: Curve) -> Extreme {
  // The loss is called unlimited just when more calls and shares are sold than are bought.
  claim (result is :unlimited) == (net_upside(curve) < 0)

  // If a limit is given, no price does worse, and some price does just that.
  claim if result is :limited(least) {
    every price: ExactPrice { profit(curve.legs, price) >= least * price.bottom }
  }

  claim if result is :limited(least) {
    any price: Price { profit(curve.legs, ExactPrice.whole(price)) == least }
  }

  if curve.tail().slope < 0 { return :unlimited }
  lowest = curve.stretches.min_by(it => it.starting_profit()) else panic("a curve has a stretch")
  proof corner_is_exact(curve, lowest)
  proof never_below_corners(curve, lowest.starting_profit())
  :limited(lowest.starting_profit())
}

// The highest profit at any price, which is negative if the trade always loses.
pub fn best(curve: Curve) -> Extreme {
  claim (result is :unlimited) == (net_upside(curve) > 0)
  claim if result is :limited(most) {
    every price: ExactPrice { profit(curve.legs, price) <= most * price.bottom }
  }

  claim if result is :limited(most) {
    any price: Price { profit(curve.legs, ExactPrice.whole(price)) == most }
  }

  if curve.tail().slope > 0 { return :unlimited }
  highest = curve.stretches.max_by(it => it.starting_profit()) else panic("a curve has a stretch")
  proof corner_is_exact(curve, highest)
  proof never_above_corners(curve, highest.starting_profit())
  :limited(highest.starting_profit())
}

// The lowest and the highest profit from one price to another, with both ends counted.
pub fn between(curve: Curve, low: Price, high: Price) -> (Money, Money) {
  require low <= high

  claim every price: ExactPrice {
    if is_within(price, low, high) {
      result.0 * price.bottom <= profit(curve.legs, price) <= result.1 * price.bottom
    }
  }

  claim is_reached(curve, low, high, result.0) and is_reached(curve, low, high, result.1)

  corners = curve.stretches.map(it => it.from).filter(it => low < it < high)
  prices = [low, high] + corners
  profits = prices.map(price => curve.profit_at(price))
  (least, most) = (profits.min() else panic("it has ends"), profits.max() else panic("it has ends"))
  prove every price in prices { makes_between(curve, price, least, most) }

  prove every price: ExactPrice {
    if is_within(price, low, high) {
      least * price.bottom <= profit(curve.legs, price) <= most * price.bottom
    }
  } by {
    bounded_within(curve, low, high, price, least, most)
  }

  (least, most)
}

// Some price from `low` to `high` makes just this amount.
pub spec fn is_reached(curve: Curve, low: Price, high: Price, amount: Money) -> Bool {
  any price: Price {
    low <= price <= high and profit(curve.legs, ExactPrice.whole(price)) == amount
  }
}

// How many shares the legs amount to once the price is above every strike.
pub spec fn net_upside(curve: Curve) -> Int {
  curve.legs.sum(leg => if leg.kind == :put { 0 } else { leg.units })
}

// An unlimited loss is no false alarm: above the last strike, every rise costs at least as much
// again.
pub proof fn unlimited_loss_keeps_growing(curve: Curve, price: ExactPrice) {
  require worst(curve) is :unlimited and curve.tail().covers(price)

  spec corner = ExactPrice.whole(curve.tail().from)
  claim profit(curve.legs, price)
    <= profit(curve.legs, corner) * price.bottom - (price.top - corner.top * price.bottom)

  curve_is_exact(curve, price)
  curve_is_exact(curve, corner)
}
