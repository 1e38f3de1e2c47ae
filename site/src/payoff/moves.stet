// What a curve makes at expiry, if the price has moved from the spot.
import ./curve { Curve }
import ./extremes { Extreme, is_reached, net_upside }
import ./leg { profit }
import ./price { ExactPrice, Money, Price, is_within }
import ./spot { Spot, is_nearest, one_percent, percent_of }

const percents: List<Int> = [-20, -10, -5, -2, 0, 2, 5, 10, 20]

pub data Move { percent: Int, price: Price, profit: Money, rival_profit: Money? }

pub fn from_spot(spot: Spot, curve: Curve, rival: Curve?) -> List<Move> {
  claim result.map(it => it.percent) == [-20, -10, -5, -2, 0, 2, 5, 10, 20]
  claim every it in result { is_nearest(it.price, spot * (100 + it.percent), 100) }

  // Each profit is its curve's at the rounded price, which is the one that's shown.
  claim every it in result { it.profit == profit(curve.legs, ExactPrice.whole(it.price)) }
  claim every it in result {
    if rival is some(other) {
      it.rival_profit is some(made) and made == profit(other.legs, ExactPrice.whole(it.price))
    } else {
      it.rival_profit is none
    }
  }

  percents.map(percent => {
    price = price_after(spot, percent)
    Move { percent, price, profit: curve.profit_at(price), rival_profit: rival?.profit_at(price) }
  })
}

fn price_after(spot: Spot, percent: Int) -> Price {
  Price(percent_of(spot, (100 + percent) * one_percent))
}

// The best and the worst profit from the first move's price to the last's. `beyond` is the worst at
// any price, if that's a greater loss than any in the range.
pub data Outlook { low: Price, high: Price, best: Money, worst: Money, beyond: Extreme? }

pub fn outlook(spot: Spot, curve: Curve) -> Outlook {
  claim is_nearest(result.low, spot * 80, 100) and is_nearest(result.high, spot * 120, 100)

  // Some price in the range reaches the best, some reaches the worst, and none goes past either.
  claim is_reached(curve, result.low, result.high, result.best)
  claim is_reached(curve, result.low, result.high, result.worst)
  claim every price: ExactPrice {
    if is_within(price, result.low, result.high) {
      result.worst * price.bottom <= profit(curve.legs, price) <= result.best * price.bottom
    }
  }

  claim if result.beyond is some(loss) { loss == extremes.worst(curve) }
  claim if result.beyond is some(:limited(least)) { least < 0 and least < result.worst }

  // Nobody can lose more than they've been told, at any price.
  claim (result.beyond is some(:unlimited)) == (net_upside(curve) < 0)
  claim every price: ExactPrice {
    match result.beyond {
      none => profit(curve.legs, price) >= min(result.worst, 0) * price.bottom
      some(:limited(least)) => profit(curve.legs, price) >= least * price.bottom
      some(:unlimited) => true
    }
  }

  (low, high) = (price_after(spot, percents[0]), price_after(spot, percents[percents.size - 1]))
  (worst, best) = extremes.between(curve, low, high)
  anywhere = extremes.worst(curve)
  is_covered = anywhere is :limited(least) and least >= min(worst, 0)
  Outlook { low, high, best, worst, beyond: if is_covered { none } else { anywhere } }
}
