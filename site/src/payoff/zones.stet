// Where a curve makes money and where it loses, which can change only at a break-even.
import ./curve { Curve, Stretch, curve_is_exact }
import ./leg { Leg, max_units, profit }
import ./levels { Span, are_rising, is_among, is_at_most, is_below }
import ./price { ExactPrice, Price, max_price }

part proofs/zones

// The prices strictly between two break-evens. An end is none where there's no break-even on that
// side.
pub data Zone { from: ExactPrice?, to: ExactPrice?, is_gain: Bool }

pub spec fn Zone.covers(self, price: ExactPrice) -> Bool {
  (if @from is some(low) { is_below(low, price) })
    and if @to is some(high) { is_below(price, high) }
}

pub fn of_curve(curve: Curve) -> List<Zone> {
  // No price is said to make money unless it does, or to lose unless it does.
  claim every zone in result { zone.is_true_of(curve) }

  // No price that makes or loses money is left out.
  claim every price: ExactPrice {
    profit(curve.legs, price) == 0 or any zone in result { zone.covers(price) }
  }

  spans = levels.break_evens(curve)
  var zones = List<Zone>()
  at_zero = curve.profit_at(0)
  proof first_zone_is_true(curve, spans)
  if at_zero != 0 {
    zones.push(Zone { from: none, to: spans.first()?.from, is_gain: at_zero > 0 })
  }

  for i, span in spans {
    invariant every price: ExactPrice {
      if profit(curve.legs, price) != 0 and is_before(price, spans, i) {
        any zone in zones { zone.covers(price) }
      }
    }

    if span.to is some(end) {
      stretch = curve.stretch_at(end)
      proof later_zone_is_true(curve, spans, i, end, stretch)
      zones.push(Zone { from: end, to: spans.get(i + 1)?.from, is_gain: stretch.slope > 0 })
    }
  }

  zones
}

pub spec fn Zone.is_true_of(self, curve: Curve) -> Bool {
  every price: ExactPrice {
    if @covers(price) {
      if @is_gain { profit(curve.legs, price) > 0 } else { profit(curve.legs, price) < 0 }
    }
  }
}
