// Whether two ways of writing a trade have the same payoff.
import ./curve { Curve, Stretch, curve_is_exact }
import ./extremes
import ./leg { Expiry, Leg, leg_profit, profit }
import ./price { ExactPrice, Money, Price, max_price, ticks_per_dollar }
import ./trade

part proofs/compare

pub type Verdict =
  | same
  // The first makes this much more than the second at every price. It makes less if it's negative.
  | shifted(Money)
  | different

pub type Comparison {
  pub readonly first: Curve,
  pub readonly second: Curve,
  pub readonly gap: Curve,
  pub readonly verdict: Verdict,
}
  // Only curves of one date are compared, and `gap` is the first less the second.
  claim @first.expiry == @second.expiry and is_difference(@gap, @first, @second)
  claim is_right(@verdict, @first.legs, @second.legs)

// One comparison for each expiry that either trade has.
pub fn compare(first: [Leg], second: [Leg]) -> List<Comparison> {
  claim every leg in first + second {
    any it in result { it.first.expiry == leg.expiry }
  }

  claim every it in result {
    it.first.legs == first.filter(leg => leg.expiry == it.first.expiry)
      and it.second.legs == second.filter(leg => leg.expiry == it.first.expiry)
      and is_right(it.verdict, it.first.legs, it.second.legs)
  }

  // No date comes twice, and none is made up.
  claim every j in 0..result.size {
    every i in 0..j { result[i].first.expiry != result[j].first.expiry }
  }

  claim every it in result {
    any leg in first + second { leg.expiry == it.first.expiry }
  }

  trade.expiries(first + second).map(expiry => compare_on(expiry, first, second))
}

fn compare_on(expiry: Expiry, first: [Leg], second: [Leg]) -> Comparison {
  (a, b) = (Curve(first, expiry), Curve(second, expiry))
  Comparison { first: a, second: b, gap: difference(a, b), verdict: judge(a, b) }
}

pub spec fn is_right(verdict: Verdict, first: [Leg], second: [Leg]) -> Bool {
  match verdict {
    :same => is_ahead_by(first, second, 0)
    :shifted(gap) => gap != 0 and is_ahead_by(first, second, gap)
    :different => every gap: Money { not is_ahead_by(first, second, gap) }
  }
}

pub spec fn is_ahead_by(first: [Leg], second: [Leg], gap: Money) -> Bool {
  every price: ExactPrice {
    profit(first, price) - profit(second, price) == gap * price.bottom
  }
}

pub spec fn is_difference(gap: Curve, first: Curve, second: Curve) -> Bool {
  every price: ExactPrice {
    profit(gap.legs, price) == profit(first.legs, price) - profit(second.legs, price)
  }
}

// The lowest stretch on which the two slopes differ, and an end of it at which the profits do.
pub fn Comparison.parting(self) -> (Stretch, Price) {
  require @verdict == :different

  spec stretch = result.0
  spec shown = ExactPrice.whole(result.1)
  claim every price: Price {
    if stretch.to is none or (stretch.to is some(end) and price < end) {
      (rise(@first, price) != rise(@second, price)) == (stretch.from <= price)
    }
  } by {
    slopes_part_on(self, result.0, price)
  }

  // There's no price above max_price to show, but no strike that can be typed comes near it.
  claim stretch.covers(shown)
  claim stretch.from == max_price or profit(@first.legs, shown) != profit(@second.legs, shown)

  sloping = @gap.stretches.first_where(it => it.slope != 0) else panic("the gap isn't flat")
  top: Price = sloping.to else min(sloping.from + ticks_per_dollar, max_price)
  price = if sloping.profit_at(top) != 0 { top } else { sloping.from }
  proof curve_is_exact(@gap, ExactPrice.whole(price))
  (sloping, price)
}

// What a curve gains as the price goes up by one tick.
pub spec fn rise(curve: Curve, price: Price) -> Int {
  profit(curve.legs, ExactPrice { top: price + 1, bottom: 1 })
    - profit(curve.legs, ExactPrice.whole(price))
}

// To buy the first and sell the second has a flat payoff just if the two have the same shape.
fn judge(first: Curve, second: Curve) -> Verdict {
  proved require first.expiry == second.expiry
  claim is_right(result, first.legs, second.legs)

  gap = difference(first, second)
  proof flat_has_no_slope(gap)
  match (extremes.worst(gap), extremes.best(gap)) {
    (:limited(0), :limited(0)) => :same
    (:limited(least), :limited(most)) if least == most => :shifted(least)
    else => :different
  }
}

fn difference(first: Curve, second: Curve) -> Curve {
  proved require first.expiry == second.expiry
  claim is_difference(result, first, second)

  legs = first.legs + second.legs.map(reversed)
  prove every price: ExactPrice {
    profit(legs, price) == profit(first.legs, price) - profit(second.legs, price)
  } by {
    reversing_negates(second.legs, price)
  }

  Curve(legs, first.expiry)
}

fn reversed(leg: Leg) -> Leg { Leg { ..leg, units: -leg.units, cost: -leg.cost } }
