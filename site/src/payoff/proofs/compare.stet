part of compare

proof fn reversing_negates(legs: [Leg], price: ExactPrice) {
  claim profit(legs.map(reversed), price) == -profit(legs, price)

  if legs.last() is some(last) { reversing_negates(legs[..legs.size - 1], price) }
}

// A curve that's as high one tick above its last corner as it is there ends flat.
proof fn flat_has_no_slope(curve: Curve) {
  claim curve.tail().slope == 0 or any a: ExactPrice {
    any b: ExactPrice {
      a.bottom == 1 and b.bottom == 1 and profit(curve.legs, a) != profit(curve.legs, b)
    }
  }

  corner = ExactPrice.whole(curve.tail().from)
  beyond = ExactPrice { top: corner.top + 1, bottom: 1 }
  curve_is_exact(curve, corner)
  curve_is_exact(curve, beyond)
  prove curve.tail().covers(corner) and curve.tail().covers(beyond)
  prove profit(curve.legs, beyond) - profit(curve.legs, corner) == curve.tail().slope
}

proof fn rise_is_slope(curve: Curve, stretch: Stretch, price: Price) {
  require curve.stretches.has(stretch) and stretch.from <= price
  require if stretch.to is some(end) { price < end }
  claim rise(curve, price) == stretch.slope

  curve_is_exact(curve, ExactPrice.whole(price))
  curve_is_exact(curve, ExactPrice { top: price + 1, bottom: 1 })
}

proof fn flat_before(curve: Curve, at: Int, price: Price) {
  require 0 <= at < curve.stretches.size and price < curve.stretches[at].from
  require every i in 0..at { curve.stretches[i].slope == 0 }
  decreases at
  claim rise(curve, price) == 0

  if price < curve.stretches[at - 1].from {
    flat_before(curve, at - 1, price)
  } else {
    rise_is_slope(curve, curve.stretches[at - 1], price)
  }
}

proof fn slopes_part_on(date: Comparison, stretch: Stretch, price: Price) {
  require date.gap.stretches.first_where(it => it.slope != 0) == some(stretch)
  require if stretch.to is some(end) { price < end }
  claim (rise(date.first, price) != rise(date.second, price)) == (stretch.from <= price)

  if stretch.from <= price {
    rise_is_slope(date.gap, stretch, price)
  } else if date.gap.stretches.find_where(it => it.slope != 0) is some(at) {
    flat_before(date.gap, at, price)
  }
}
