part of compare

proof fn reversing_negates(legs: [Leg], price: ExactPrice) {
  claim profit(legs.map(reversed), price) == -profit(legs, price)

  if legs.last() is some(last) { reversing_negates(legs[..legs.size - 1], price) }
}

// A curve that's as high one tick above its last corner as it is there ends flat.
proof fn flat_has_no_slope(curve: Curve) {
  claim curve.tail().slope == 0 or any a: ExactPrice {
    any b: ExactPrice {
      a.bottom == 1 and b.bottom == 1 and profit(curve.legs, a) != profit(curve.legs, b)
    }
  }

  corner = ExactPrice.whole(curve.tail().from)
  beyond = ExactPrice { top: corner.top + 1, bottom: 1 }
  curve_is_exact(curve, corner)
  curve_is_exact(curve, beyond)
  prove curve.tail().covers(corner) and curve.tail().covers(beyond)
  prove profit(curve.legs, beyond) - profit(curve.legs, corner) == curve.tail().slope
}
