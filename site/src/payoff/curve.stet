// The payoff of legs that expire together, as straight stretches that meet at the strikes.
import ./leg { Expiry, Leg, leg_profit, profit }
import ./price { ExactPrice, Money, Price, is_within }

part proofs/curve

// From one corner to the next, the profit is `slope * price + intercept`. The last stretch has no
// end.
pub data Stretch { from: Price, to: Price?, slope: i128, intercept: Money }

pub fn Stretch.profit_at(self, price: Price) -> Money { @slope * price + @intercept }

pub fn Stretch.starting_profit(self) -> Money { @profit_at(@from) }

pub spec fn Stretch.covers(self, price: ExactPrice) -> Bool { is_within(price, @from, @to) }

pub spec fn Stretch.height(self, price: ExactPrice) -> Int {
  @slope * price.top + @intercept * price.bottom
}

// The stretches run from zero upward, with no gap, no overlap and no end.
pub spec fn is_chain(stretches: [Stretch]) -> Bool {
  stretches.size > 0
    and stretches[0].from == 0
    and stretches[stretches.size - 1].to is none
    and every i in 1..stretches.size {
      stretches[i - 1].to == some(stretches[i].from) and stretches[i - 1].from < stretches[i].from
    }
}

// No option's strike is inside the stretch, and its line is the sum of the legs' lines.
pub spec fn Stretch.follows(self, legs: [Leg]) -> Bool {
  @slope == legs.sum(leg => leg.slope_above(@from))
    and @intercept == legs.sum(leg => leg.intercept_above(@from))
    and every leg in legs { is_straight(leg, @from, @to) }
}

pub spec fn is_straight(leg: Leg, from: Price, to: Price?) -> Bool {
  not leg.is_option() or leg.strike <= from or (to is some(end) and end <= leg.strike)
}

pub type Curve {
  pub readonly expiry: Expiry,
  pub readonly legs: List<Leg>,
  pub readonly stretches: List<Stretch>,
}
  // Legs with different expiry dates are never merged into one curve.
  claim every leg in @legs { leg.expiry == @expiry }
  claim is_chain(@stretches)
  claim every stretch in @stretches { stretch.follows(@legs) }

// The curve of those legs that have this expiry.
pub fn Curve.new(all_legs: [Leg], expiry: Expiry) -> Curve {
  claim result.expiry == expiry and result.legs == all_legs.filter(leg => leg.expiry == expiry)

  legs = all_legs.filter(leg => leg.expiry == expiry)
  var stretches = List<Stretch>()
  var from: Price = 0
  loop {
    invariant if stretches.is_empty() {
      from == 0
    } else {
      stretches[0].from == 0
        and stretches[stretches.size - 1].to == some(from)
        and stretches[stretches.size - 1].from < from
    }

    invariant every i in 1..stretches.size {
      stretches[i - 1].to == some(stretches[i].from) and stretches[i - 1].from < stretches[i].from
    }

    stretch = stretch_from(legs, from)
    stretches.push(stretch)
    from = stretch.to else break
  }

  Curve { expiry, legs, stretches }
}

fn stretch_from(legs: [Leg], from: Price) -> Stretch {
  claim result.from == from and result.follows(legs)
  claim if result.to is some(end) { from < end }

  Stretch {
    from,
    to: next_strike(legs, from),
    slope: legs.sum(leg => leg.slope_above(from)),
    intercept: legs.sum(leg => leg.intercept_above(from)),
  }
}

fn next_strike(legs: [Leg], above: Price) -> Price? {
  claim every leg in legs { is_straight(leg, above, result) }
  claim if result is some(strike) { above < strike }

  legs.filter(leg => leg.is_option() and leg.strike > above).min_by(leg => leg.strike)?.strike
}

pub fn Curve.has_option(self) -> Bool { @legs.any(leg => leg.is_option()) }

// The stretch above the highest strike.
pub fn Curve.tail(self) -> Stretch { @stretches[@stretches.size - 1] }

// At a corner, this is the stretch that starts there.
pub fn Curve.stretch_at(self, price: ExactPrice) -> Stretch {
  claim @stretches.has(result) and result.covers(price)
  claim if result.to is some(end) { price.top < end * price.bottom }

  @stretches.last_where(it => it.from * price.bottom <= price.top)
    else panic("the first starts at zero")
}

pub fn Curve.profit_at(self, price: Price) -> Money {
  claim result == profit(@legs, ExactPrice.whole(price))

  stretch = stretch_from(@legs, price)
  proof line_is_profit(@legs, stretch, ExactPrice.whole(price))
  stretch.profit_at(price)
}

// The legs that produce a stretch's slope. On a flat stretch, they cancel each other.
pub fn Curve.drivers(self, stretch: Stretch) -> List<Leg> {
  require @stretches.has(stretch)

  // They're just the legs whose own profit changes there, and together they make the whole slope.
  claim every leg in result { @legs.has(leg) }
  claim every leg in @legs { result.has(leg) == moves_above(leg, stretch.from) }
  claim result.sum(leg => leg.slope_above(stretch.from)) == stretch.slope

  @legs.filter(leg => leg.slope_above(stretch.from) != 0)
}

pub spec fn moves_above(leg: Leg, price: Price) -> Bool {
  leg_profit(leg, ExactPrice { top: price + 1, bottom: 1 })
    != leg_profit(leg, ExactPrice.whole(price))
}

// What was paid for all the legs, which is negative for a credit.
pub fn Curve.cost(self) -> Money {
  // At every price, it's just what the premiums take off the profit.
  claim every price: ExactPrice {
    profit(@legs, price) == profit(@legs.map(for_free), price) - result * price.bottom
  } by {
    premiums_come_off(@legs, price)
  }

  @legs.sum(leg => Money(leg.cost))
}

pub spec fn for_free(leg: Leg) -> Leg { Leg { ..leg, cost: 0 } }

// Every price is on some stretch, and there the stretch's line is the legs' true profit.
pub proof fn curve_is_exact(curve: Curve, price: ExactPrice) {
  claim any stretch in curve.stretches { stretch.covers(price) }
  claim every stretch in curve.stretches {
    if stretch.covers(price) { stretch.height(price) == profit(curve.legs, price) }
  }

  chain_covers(curve.stretches, price, 0)
  prove every stretch in curve.stretches {
    if stretch.covers(price) { stretch.height(price) == profit(curve.legs, price) }
  } by {
    line_is_profit(curve.legs, stretch, price)
  }
}

// The corners rise, and every option's strike is one of them.
pub proof fn corners_are_strikes(curve: Curve) {
  claim every j in 0..curve.stretches.size {
    every i in 0..j { curve.stretches[i].from < curve.stretches[j].from }
  }

  claim every leg in curve.legs {
    if leg.is_option() {
      any it in curve.stretches { it.from == leg.strike }
    }
  }
}
