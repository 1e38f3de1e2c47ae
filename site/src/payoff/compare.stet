// Whether two ways of writing a trade have the same payoff.
import ./curve { Curve, curve_is_exact }
import ./extremes
import ./leg { Expiry, Leg, leg_profit, profit }
import ./price { ExactPrice, Money, Price }
import ./trade

part proofs/compare

pub type Verdict =
  | same
  // The first makes this much more than the second at every price. It makes less if it's negative.
  | shifted(Money)
  | different

// `gap` is the first curve less the second.
pub data Comparison { first: Curve, second: Curve, gap: Curve, verdict: Verdict }

// One comparison for each expiry that either trade has.
pub fn compare(first: [Leg], second: [Leg]) -> List<Comparison> {
  claim every leg in first + second {
    any it in result { it.first.expiry == leg.expiry }
  }

  claim every it in result {
    it.first.legs == first.filter(leg => leg.expiry == it.first.expiry)
      and it.second.legs == second.filter(leg => leg.expiry == it.first.expiry)
      and is_right(it.verdict, it.first.legs, it.second.legs)
  }

  trade.expiries(first + second).map(expiry => compare_on(expiry, first, second))
}

fn compare_on(expiry: Expiry, first: [Leg], second: [Leg]) -> Comparison {
  (a, b) = (Curve(first, expiry), Curve(second, expiry))
  Comparison { first: a, second: b, gap: difference(a, b), verdict: judge(a, b) }
}

pub spec fn is_right(verdict: Verdict, first: [Leg], second: [Leg]) -> Bool {
  match verdict {
    :same => is_ahead_by(first, second, 0)
    :shifted(gap) => gap != 0 and is_ahead_by(first, second, gap)
    :different => every gap: Money { not is_ahead_by(first, second, gap) }
  }
}

pub spec fn is_ahead_by(first: [Leg], second: [Leg], gap: Money) -> Bool {
  every price: ExactPrice {
    profit(first, price) - profit(second, price) == gap * price.bottom
  }
}

// To buy the first and sell the second has a flat payoff just if the two have the same shape.
fn judge(first: Curve, second: Curve) -> Verdict {
  proved require first.expiry == second.expiry
  claim is_right(result, first.legs, second.legs)

  gap = difference(first, second)
  proof flat_has_no_slope(gap)
  match (extremes.worst(gap), extremes.best(gap)) {
    (:limited(0), :limited(0)) => :same
    (:limited(least), :limited(most)) if least == most => :shifted(least)
    else => :different
  }
}

fn difference(first: Curve, second: Curve) -> Curve {
  proved require first.expiry == second.expiry
  claim every price: ExactPrice {
    profit(result.legs, price) == profit(first.legs, price) - profit(second.legs, price)
  }

  prove every price: ExactPrice {
    profit(second.legs.map(reversed), price) == -profit(second.legs, price)
  } by {
    reversing_negates(second.legs, price)
  }

  Curve(first.legs + second.legs.map(reversed), first.expiry)
}

fn reversed(leg: Leg) -> Leg { Leg { ..leg, units: -leg.units, cost: -leg.cost } }
