// Things that can be read, but that may not be what was meant.
import time { Date }
import ./figures
import ../payoff/curve { Curve, curve_is_exact }
import ../payoff/extremes
import ../payoff/leg { Leg, profit }
import ../payoff/price { ExactPrice }
import ../shorthand/reading { Reading }

pub fn about(curve: Curve, read: Reading, today: Date) -> List<Text> {
  var found = List<Text>()
  if curve.expiry is some(date) and date < today {
    found.push(
      "This date has passed. A day goes before its month and a year after it, as in 19Mar27."
    )
  }

  if has_undated_stock(curve, read) and read.legs().any(leg => leg.expiry != curve.expiry) {
    found.push(
      "Shares with no date are counted here, with the earliest option. Giving them a date moves them."
    )
  }

  count = unpriced_count(curve, read)
  if count > 0 {
    found.push(
      "These figures leave out the premium of {count.with_noun("leg", "legs")}. Add one after an @."
    )
  }

  if always_gains(curve) {
    found.push("This makes money at any price. Check its premiums, in case they're swapped.")
  }

  found
}

fn always_gains(curve: Curve) -> Bool {
  claim result == every price: ExactPrice { profit(curve.legs, price) > 0 }

  // A tail that falls has come down to zero by this price.
  proof curve_is_exact(curve, ExactPrice {
    top: max(curve.tail().intercept, curve.tail().from),
    bottom: 1,
  })

  extremes.worst(curve) is :limited(least) and least > 0
}

// Only one trade's cards are shown, but a verdict rests on the premiums of both.
pub fn about_verdict(read: Reading, letter: Str) -> Text? {
  count = unpriced(read).size
  if count == 0 { return none }
  "This leaves out the premium of {count.with_noun("leg", "legs")} of {letter}."
}

// Says which dates the page has given a year.
pub fn about_years(dates: [Text]) -> Text? {
  match Set.of(dates).map(it => it) {
    [] => none
    [date] => "The year was written into {date}, so that it keeps the day that it meant."
    several => "The year was written into {figures.listed(several)}, so that each keeps the day that it meant."
  }
}

// Whether the curve has shares that were put there to be with its options.
fn has_undated_stock(curve: Curve, read: Reading) -> Bool {
  curve.has_option()
    and read.orders.any(
      order => order.is_undated_stock and order.legs[0].leg.expiry == curve.expiry
    )
}

// How many of the curve's legs were given no premium.
pub fn unpriced_count(curve: Curve, read: Reading) -> Int {
  unpriced(read).count(leg => leg.expiry == curve.expiry)
}

fn unpriced(read: Reading) -> List<Leg> {
  read.orders
    .filter(order => order.pricing is :missing)
    .flat_map(order => order.legs)
    .map(it => it.leg)
}
