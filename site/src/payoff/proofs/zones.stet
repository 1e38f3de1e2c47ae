part of zones

// The price is below the span at this index, if there's one there.
spec fn is_before(price: ExactPrice, spans: [Span], at: Int) -> Bool {
  if spans.get(at) is some(span) { is_below(price, span.from) }
}

spec fn are_break_evens(spans: [Span], curve: Curve) -> Bool {
  are_rising(spans)
    and every price: ExactPrice { is_among(price, spans) == (profit(curve.legs, price) == 0) }
}

spec fn have_same_sign(a: Int, b: Int) -> Bool { (a > 0 and b > 0) or (a < 0 and b < 0) }

spec fn has_no_zero(curve: Curve, above: ExactPrice, up_to: ExactPrice) -> Bool {
  every price: ExactPrice {
    if is_below(above, price) and is_at_most(price, up_to) { profit(curve.legs, price) != 0 }
  }
}

proof fn order_carries(a: ExactPrice, b: ExactPrice, c: ExactPrice) {
  require is_at_most(a, b) and is_at_most(b, c)
  claim is_at_most(a, c)
  claim if is_below(a, b) or is_below(b, c) { is_below(a, c) }
}

// A sum of legs is far inside 128 bits, so the price at which a line crosses zero can be written.
proof fn line_is_bounded(curve: Curve, stretch: Stretch) {
  require curve.stretches.has(stretch)
  claim stretch.slope > i128.min_value() and stretch.intercept > i128.min_value()

  sums_are_bounded(curve.legs, stretch.from)
}

proof fn sums_are_bounded(legs: [Leg], from: Price) {
  claim legs.sum(leg => leg.slope_above(from)) >= -max_units * legs.size
  claim legs.sum(leg => leg.intercept_above(from)) >= -2 * max_units * max_price * legs.size

  if legs.last() is some(last) { sums_are_bounded(legs[..legs.size - 1], from) }
}

proof fn root_is_between(stretch: Stretch, low: ExactPrice, root: ExactPrice, high: ExactPrice) {
  require is_at_most(low, high) and stretch.height(root) == 0
  require have_same_sign(stretch.height(low), -stretch.height(high))
  claim is_below(low, root) and is_below(root, high)

  height_is_distance(stretch, root, low)
  height_is_distance(stretch, root, high)
}

// A line's height is its slope times the distance from its root.
proof fn height_is_distance(stretch: Stretch, root: ExactPrice, price: ExactPrice) {
  require stretch.height(root) == 0
  claim if is_below(root, price) and stretch.height(price) != 0 {
    have_same_sign(stretch.slope, stretch.height(price))
  }

  claim if is_at_most(price, root) and stretch.height(price) != 0 {
    is_below(price, root) and have_same_sign(-stretch.slope, stretch.height(price))
  }

  prove stretch.height(price) * root.bottom
    == stretch.slope * (price.top * root.bottom - root.top * price.bottom)
}

// A line that starts on one side of zero can't get to the other without crossing it.
proof fn line_keeps_sign(curve: Curve, stretch: Stretch, price: ExactPrice) {
  require curve.stretches.has(stretch) and stretch.covers(price)

  spec corner = ExactPrice.whole(stretch.from)

  require profit(curve.legs, corner) != 0 and has_no_zero(curve, corner, price)

  claim have_same_sign(profit(curve.legs, corner), profit(curve.legs, price))

  curve_is_exact(curve, corner)
  if have_same_sign(stretch.height(corner), -stretch.height(price)) {
    line_is_bounded(curve, stretch)
    root = if stretch.slope > 0 {
      ExactPrice { top: -stretch.intercept, bottom: stretch.slope }
    } else {
      ExactPrice { top: stretch.intercept, bottom: -stretch.slope }
    }

    root_is_between(stretch, corner, root, price)
    if stretch.to is some(end) { order_carries(root, price, ExactPrice.whole(end)) }
    prove stretch.covers(root) and stretch.height(root) == 0
    curve_is_exact(curve, root)
  }
}

// Nor can a curve, since each of its stretches starts where the one before ends.
proof fn curve_keeps_sign(curve: Curve, at: Int, price: ExactPrice) {
  require 0 <= at < curve.stretches.size

  spec corner = ExactPrice.whole(curve.stretches[at].from)

  require is_at_most(corner, price)
  require profit(curve.legs, corner) != 0 and has_no_zero(curve, corner, price)
  decreases curve.stretches.size - at

  claim have_same_sign(profit(curve.legs, corner), profit(curve.legs, price))

  // The price is on this stretch, or else the sign carries on to the next corner.
  if curve.stretches[at].covers(price) {
    line_keeps_sign(curve, curve.stretches[at], price)
  } else {
    next = ExactPrice.whole(curve.stretches[at + 1].from)
    no_zero_splits(curve, corner, next, price)
    line_keeps_sign(curve, curve.stretches[at], next)
    curve_keeps_sign(curve, at + 1, price)
  }
}

proof fn no_zero_splits(curve: Curve, low: ExactPrice, middle: ExactPrice, high: ExactPrice) {
  require has_no_zero(curve, low, high) and is_below(low, middle) and is_at_most(middle, high)
  claim profit(curve.legs, middle) != 0
  claim has_no_zero(curve, low, middle) and has_no_zero(curve, middle, high)
}

proof fn line_leaves_zero(curve: Curve, stretch: Stretch, root: ExactPrice, price: ExactPrice) {
  require curve.stretches.has(stretch) and stretch.covers(root) and stretch.covers(price)
  require is_below(root, price) and profit(curve.legs, root) == 0 and profit(curve.legs, price) != 0
  claim have_same_sign(stretch.slope, profit(curve.legs, price))

  curve_is_exact(curve, root)
  height_is_distance(stretch, root, price)
}

// From one break-even to the next, the profit has the sign of the slope that it set out with.
proof fn curve_leaves_zero(curve: Curve, stretch: Stretch, root: ExactPrice, price: ExactPrice) {
  require curve.stretches.has(stretch) and stretch.covers(root)
  require if stretch.to is some(end) { root.top < end * root.bottom }
  require is_below(root, price)
    and profit(curve.legs, root) == 0
    and has_no_zero(curve, root, price)
  claim have_same_sign(stretch.slope, profit(curve.legs, price))

  // The price is on the root's own stretch, or else the sign is settled by that stretch's end.
  if stretch.covers(price) {
    line_leaves_zero(curve, stretch, root, price)
  } else if curve.stretches.find(stretch) is some(at) {
    next = ExactPrice.whole(curve.stretches[at + 1].from)
    no_zero_splits(curve, root, next, price)
    line_leaves_zero(curve, stretch, root, next)
    curve_keeps_sign(curve, at + 1, price)
  }
}

proof fn spans_are_ordered(spans: [Span], i: Int, j: Int) {
  require are_rising(spans) and 0 <= i < j < spans.size
  decreases j
  claim spans[i].to is some(end) and is_below(end, spans[j].from)

  if i < j - 1 { spans_are_ordered(spans, i, j - 1) }
}

// No span covers a price that's above the one before `at`, and below the one at `at`.
proof fn gap_is_clear(spans: [Span], at: Int, price: ExactPrice) {
  require are_rising(spans) and 0 <= at <= spans.size and is_before(price, spans, at)
  require if at > 0 { spans[at - 1].to is some(end) and is_below(end, price) }
  claim not is_among(price, spans)

  if spans.find_where(it => it.covers(price)) is some(i) {
    if i < at - 1 and spans[i].to is some(end) and spans[at - 1].to is some(later_end) {
      spans_are_ordered(spans, i, at - 1)
      order_carries(end, spans[at - 1].from, later_end)
    } else if i > at {
      spans_are_ordered(spans, at, i)
    }
  }
}

proof fn gap_has_no_zero(curve: Curve, spans: [Span], at: Int, low: ExactPrice, high: ExactPrice) {
  require are_break_evens(spans, curve) and 0 <= at <= spans.size and is_before(high, spans, at)
  require if at > 0 { spans[at - 1].to == some(low) }
  claim has_no_zero(curve, low, high)

  prove every price: ExactPrice {
    if is_below(low, price) and is_at_most(price, high) { not is_among(price, spans) }
  } by {
    gap_is_clear(spans, at, price)
  }
}

proof fn first_zone_is_true(curve: Curve, spans: [Span]) {
  require are_break_evens(spans, curve)

  spec zero = ExactPrice.whole(0)
  claim every price: ExactPrice {
    if is_before(price, spans, 0) {
      have_same_sign(profit(curve.legs, zero), profit(curve.legs, price))
    }
  } by {
    gap_has_no_zero(curve, spans, 0, zero, price)
    curve_keeps_sign(curve, 0, price)
  }
}

proof fn later_zone_is_true(
  curve: Curve,
  spans: [Span],
  at: Int,
  end: ExactPrice,
  stretch: Stretch,
) {
  require are_break_evens(spans, curve) and 0 <= at < spans.size and spans[at].to == some(end)
  require curve.stretches.has(stretch) and stretch.covers(end)
  require if stretch.to is some(corner) { end.top < corner * end.bottom }
  claim every price: ExactPrice {
    if is_below(end, price) and is_before(price, spans, at + 1) {
      have_same_sign(stretch.slope, profit(curve.legs, price))
    }
  } by {
    prove spans[at].covers(end)
    gap_has_no_zero(curve, spans, at + 1, end, price)
    curve_leaves_zero(curve, stretch, end, price)
  }
}
