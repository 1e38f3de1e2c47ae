// Things that can be read, but that may not be what was meant.
import time { Date }
import ../payoff/curve { Curve }
import ../shorthand/reading { Reading }

pub fn about(curve: Curve, read: Reading, today: Date) -> List<Text> {
  var found = List<Text>()
  if curve.expiry is some(date) and date < today {
    found.push(
      "This date has passed. A day goes before its month and a year after it, as in 19Mar27."
    )
  }

  unpriced = read.orders.filter(order => order.pricing is :missing).flat_map(order => order.legs)
  count = unpriced.count(leg => leg.expiry == curve.expiry)
  if count > 0 {
    found.push(
      "These figures leave out the premium of {count.with_noun("leg", "legs")}. Add one after an @."
    )
  }

  found
}
