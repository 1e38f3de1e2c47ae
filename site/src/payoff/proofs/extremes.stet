part of extremes

proof fn corner_is_exact(curve: Curve, stretch: Stretch) {
  require curve.stretches.has(stretch)
  claim profit(curve.legs, ExactPrice.whole(stretch.from)) == stretch.starting_profit()

  curve_is_exact(curve, ExactPrice.whole(stretch.from))
}

// A stretch ends at the height where the next one starts.
proof fn stretches_meet(curve: Curve, at: Int) {
  require 0 <= at < curve.stretches.size - 1
  claim curve.stretches[at].profit_at(curve.stretches[at + 1].from)
    == curve.stretches[at + 1].starting_profit()

  corner = ExactPrice.whole(curve.stretches[at + 1].from)
  curve_is_exact(curve, corner)
}

// A straight line stays between the heights of its ends.
proof fn between_ends(stretch: Stretch, price: ExactPrice, level: Money) {
  require stretch.covers(price)
  claim if stretch.starting_profit() >= level and stays_up(stretch, level) {
    stretch.height(price) >= level * price.bottom
  }

  claim if stretch.starting_profit() <= level and stays_down(stretch, level) {
    stretch.height(price) <= level * price.bottom
  }
}

spec fn stays_up(stretch: Stretch, level: Money) -> Bool {
  if stretch.to is some(end) {
    stretch.slope * end + stretch.intercept >= level
  } else {
    stretch.slope >= 0
  }
}

spec fn stays_down(stretch: Stretch, level: Money) -> Bool {
  if stretch.to is some(end) {
    stretch.slope * end + stretch.intercept <= level
  } else {
    stretch.slope <= 0
  }
}

proof fn bounded_at(curve: Curve, price: ExactPrice, level: Money) {
  claim if curve.tail().slope >= 0
      and every it in curve.stretches { it.starting_profit() >= level } {
    profit(curve.legs, price) >= level * price.bottom
  }

  claim if curve.tail().slope <= 0
      and every it in curve.stretches { it.starting_profit() <= level } {
    profit(curve.legs, price) <= level * price.bottom
  }

  curve_is_exact(curve, price)
  if curve.stretches.find_where(it => it.covers(price)) is some(at) {
    if at < curve.stretches.size - 1 { stretches_meet(curve, at) }
    between_ends(curve.stretches[at], price, level)
  }
}

proof fn never_below_corners(curve: Curve, level: Money) {
  require curve.tail().slope >= 0 and every it in curve.stretches { it.starting_profit() >= level }
  claim every price: ExactPrice { profit(curve.legs, price) >= level * price.bottom } by {
    bounded_at(curve, price, level)
  }
}

proof fn never_above_corners(curve: Curve, level: Money) {
  require curve.tail().slope <= 0 and every it in curve.stretches { it.starting_profit() <= level }
  claim every price: ExactPrice { profit(curve.legs, price) <= level * price.bottom } by {
    bounded_at(curve, price, level)
  }
}

spec fn makes_between(curve: Curve, price: Price, least: Money, most: Money) -> Bool {
  least <= profit(curve.legs, ExactPrice.whole(price)) <= most
}

// The part of a stretch that's in the range is straight, and ends at corners or at the range's
// ends.
proof fn bounded_within(
  curve: Curve,
  low: Price,
  high: Price,
  price: ExactPrice,
  least: Money,
  most: Money,
) {
  require makes_between(curve, low, least, most) and makes_between(curve, high, least, most)
  require every it in curve.stretches {
    if low < it.from < high { makes_between(curve, it.from, least, most) }
  }

  claim if is_within(price, low, high) {
    least * price.bottom <= profit(curve.legs, price) <= most * price.bottom
  }

  curve_is_exact(curve, price)
  if is_within(price, low, high)
      and curve.stretches.find_where(it => it.covers(price)) is some(at) {
    stretch = curve.stretches[at]
    from: Price = max(stretch.from, low)
    to: Price = min(stretch.to else high, high)
    prove from <= to
    prove makes_between(curve, from, least, most)
    prove makes_between(curve, to, least, most)
    curve_is_exact(curve, ExactPrice.whole(from))
    curve_is_exact(curve, ExactPrice.whole(to))
    between_ends(Stretch { ..stretch, from, to }, price, least)
    between_ends(Stretch { ..stretch, from, to }, price, most)
  }
}
