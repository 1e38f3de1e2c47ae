part of curve

proof fn leg_follows_line(leg: Leg, from: Price, to: Price?, price: ExactPrice) {
  require is_straight(leg, from, to) and is_within(price, from, to)
  claim leg_profit(leg, price)
    == leg.slope_above(from) * price.top + leg.intercept_above(from) * price.bottom
}

proof fn legs_follow_line(legs: [Leg], from: Price, to: Price?, price: ExactPrice) {
  require is_within(price, from, to) and every leg in legs { is_straight(leg, from, to) }
  claim profit(legs, price)
    == legs.sum(leg => leg.slope_above(from)) * price.top
      + legs.sum(leg => leg.intercept_above(from)) * price.bottom

  if legs.last() is some(last) {
    leg_follows_line(last, from, to, price)
    legs_follow_line(legs[..legs.size - 1], from, to, price)
  }
}

proof fn line_is_profit(legs: [Leg], stretch: Stretch, price: ExactPrice) {
  require stretch.follows(legs) and stretch.covers(price)
  claim stretch.height(price) == profit(legs, price)

  legs_follow_line(legs, stretch.from, stretch.to, price)
}

proof fn chain_covers(stretches: [Stretch], price: ExactPrice, at: Int) {
  require is_chain(stretches) and 0 <= at < stretches.size
  require stretches[at].from * price.bottom <= price.top
  decreases stretches.size - at
  claim any stretch in stretches { stretch.covers(price) }

  if not stretches[at].covers(price) { chain_covers(stretches, price, at + 1) }
}

proof fn premiums_come_off(legs: [Leg], price: ExactPrice) {
  claim profit(legs, price)
    == profit(legs.map(for_free), price) - legs.sum(leg => Money(leg.cost)) * price.bottom

  if legs.last() is some(last) { premiums_come_off(legs[..legs.size - 1], price) }
}
