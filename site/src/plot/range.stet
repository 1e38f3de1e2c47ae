// Which prices a graph shows. No figure or warning depends on this.
import ../payoff/curve { Curve, Stretch, corners_are_strikes }
import ../payoff/levels
import ../payoff/price { ExactPrice, Money, Price, max_price }
import ../payoff/leg { profit }
import ../payoff/spot { Spot }

// A narrower graph would have fewer prices than it has grid lines.
const least_width = 20

pub data Range { low: Price, high: Price } where low < high

pub fn Range.width(self) -> Int { @high - @low }

pub fn Range.has(self, price: ExactPrice) -> Bool {
  @low * price.bottom <= price.top <= @high * price.bottom
}

// Shows every strike and the spot, with some room on each side. It takes in the break-evens too,
// but not one that's so far off that the strikes would be squeezed together.
pub fn fit(curves: [Curve], spot: Spot? = none) -> Range {
  claim if spot is some(price) { result.low <= price <= result.high }

  var marks: List<Int> = curves.flat_map(curve => curve.legs.map(leg => Int(leg.strike)))
  (lowest, highest) = (marks.min() else 0, marks.max() else 0)
  reach = max(3 * (highest - lowest), highest / 2)
  for span in curves.flat_map(curve => levels.break_evens(curve)) {
    price = span.from.top / span.from.bottom
    if span.is_point() and lowest - reach <= price <= highest + reach { marks.push(Int(price)) }
  }

  if spot is some(price) { marks.push(price) }
  (low, high) = (marks.min() else 0, marks.max() else 0)
  room = if low == high { high / 10 } else { (high - low) * 2 / 5 }
  between(low - max(room, least_width), high + max(room, least_width))
}

pub fn Range.can_narrow(self) -> Bool { @width() > least_width }

pub fn Range.can_widen(self) -> Bool { @high < max_price }

// Closes in on as much of `target` as is in view, or else on the middle.
pub fn Range.narrowed(self, target: Stretch?) -> Range {
  (from, to) = (max(target?.from else 0, @low), min(target?.to else @high, @high))
  middle = if from < to { (from + to) / 2 } else { (@low + @high) / 2 }
  low = (middle - @width() / 4).clamp(@low, @high - @width() / 2)
  between(low, low + @width() / 2)
}

// Prices stop at zero, so the room that can't be added below is added above.
pub fn Range.widened(self) -> Range {
  low = max(@low - @width() / 2, 0)
  between(low, low + 2 * @width())
}

fn between(low: Int, high: Int) -> Range {
  start = low.clamp(0, max_price - least_width)
  Range { low: start, high: high.clamp(start + least_width, max_price) }
}

pub data Point { price: Price, profit: Money }

// The ends of the visible curve and the corners between them, which straight lines then join.
pub fn Range.trace(self, curve: Curve) -> List<Point> {
  claim every it in result { it.profit == profit(curve.legs, ExactPrice.whole(it.price)) }

  // The points run from edge to edge, and no strike falls between two, so no corner is cut.
  claim result.size >= 2 and result[0].price == @low and result[result.size - 1].price == @high
  claim every i in 1..result.size { result[i - 1].price < result[i].price }
  claim every leg in curve.legs {
    if leg.is_option() and @low < leg.strike < @high {
      any it in result { it.price == leg.strike }
    }
  }

  proof corners_are_strikes(curve)
  corners = curve.stretches.map(it => it.from).filter(it => @low < it < @high)
  ([@low] + corners + [@high]).map(price => Point { price, profit: curve.profit_at(price) })
}
