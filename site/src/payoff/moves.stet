// What a curve makes at expiry, if the price has moved from the spot.
import ./curve { Curve }
import ./leg { profit }
import ./price { ExactPrice, Money, Price }
import ./spot { Spot, is_nearest, one_percent, percent_of }

const percents: List<Int> = [-20, -10, -5, -2, 0, 2, 5, 10, 20]

pub data Move { percent: Int, price: Price, profit: Money, rival_profit: Money? }

pub fn from_spot(spot: Spot, curve: Curve, rival: Curve?) -> List<Move> {
  claim result.map(it => it.percent) == [-20, -10, -5, -2, 0, 2, 5, 10, 20]
  claim every it in result { is_nearest(it.price, spot * (100 + it.percent), 100) }

  // Each profit is its curve's at the rounded price, which is the one that's shown.
  claim every it in result { it.profit == profit(curve.legs, ExactPrice.whole(it.price)) }
  claim every it in result {
    if rival is some(other) {
      it.rival_profit is some(made) and made == profit(other.legs, ExactPrice.whole(it.price))
    } else {
      it.rival_profit is none
    }
  }

  percents.map(percent => {
    price = Price(percent_of(spot, (100 + percent) * one_percent))
    Move { percent, price, profit: curve.profit_at(price), rival_profit: rival?.profit_at(price) }
  })
}
