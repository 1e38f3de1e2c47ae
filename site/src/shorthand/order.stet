// Turns a clause into the legs that it stands for.
import ./clause { Clause }
import ./dating { OrderDate }
import ./prices { Quote }
import ./problem { Place, refuse }
import ./structures { Part, Structure }
import ../payoff/leg { Expiry, Leg, Units }
import ../payoff/price { Money, Price, ticks_per_dollar }
import ../payoff/spot { Percent, Spot, whole_spot }

// How many shares one option contract is on.
pub table ContractSize | shares: Int {
  one                  | 1
  ten                  | 10
  hundred              | 100
  thousand             | 1000
}

// With a `net` premium, which is for one share, the order's first leg carries the whole cost.
pub type Pricing = per_leg | net(Quote) | missing

// A leg, with how its prices were written. It has a `premium` only if it was given one of its own.
pub data QuotedLeg { leg: Leg, strike_percent: Percent?, premium: Quote? = none }

pub data Order {
  place: Place,
  legs: List<QuotedLeg>,
  pricing: Pricing,
  // It's for shares, and has no date of its own.
  is_undated_stock: Bool = false,
}

pub fn Order.new(clause: Clause, date: OrderDate, spot: Spot?, size: ContractSize) -> Order {
  check_ticker(clause)
  structure = structure_of(clause)
  if structure == :stock { return stock_order(clause, date, spot) }

  check_dates(clause, structure)
  units = signed_quantity(clause, clause.quantity) * size.shares
  strikes = checked_strikes(clause, structure)
  legs = parts_of(clause, structure).map(part => {
    strike = strikes[part.strike]
    leg = Leg {
      kind: part.kind,
      units: checked_units(clause, units * part.weight),
      strike: strike.price,
      expiry: if structure.is_calendar() { clause.dates[part.date] } else { date.expiry },
    }

    QuotedLeg { leg, strike_percent: strike.percent }
  })

  priced(clause, legs, units)
}

pub fn Order.on(self, expiry: Expiry) -> Order {
  Order { ..self, legs: @legs.map(it => QuotedLeg { ..it, leg: Leg { ..it.leg, expiry } }) }
}

// Any slip in capitals looks like a ticker, as in "SEL 10 100c" or "BUY 100 CLAL".
fn check_ticker(clause: Clause) {
  if clause.late_ticker is some(place) and Structure.named(clause.words) is not some(:stock) {
    refuse(
      place,
      "This is read as a ticker, which goes before the strikes, as in buy 10 AAPL 100c.",
    )
  }

  if clause.has_ticker and clause.side is none {
    refuse(clause.place, "An order with a ticker has to say buy or sell, as in sell 10 AAPL 100c.")
  }
}

fn structure_of(clause: Clause) -> Structure {
  if clause.words.is_empty() {
    refuse(clause.place, "Say what's being traded, as in 100c, 100p or 100/110 cs.")
  }

  Structure.named(clause.words)
    else refuse(clause.place, "“{clause.words.join(" ")}” isn't a known kind of trade.")
}

fn stock_order(clause: Clause, date: OrderDate, spot: Spot?) -> Order {
  if clause.has_unit or clause.strikes.any(it => it.percent is not none) {
    refuse(clause.place, "Stock is counted in shares, as in {Structure.stock.sample()}.")
  }

  // Stock has no strike, so a number by itself is its quantity.
  numbers = [clause.quantity].filter_map(it => it) + prices_of(clause.strikes)
  is_plain = clause.dates.size <= 1 and clause.ratio is none and clause.direction is none
  if numbers.size != 1 or clause.premiums.size > 1 or not is_plain {
    refuse(
      clause.place,
      "Stock needs a number of shares and a price, as in {Structure.stock.sample()}.",
    )
  }

  dealt_at = clause.premiums.first()
    else spot.map(price => Quote { price, percent: whole_spot })
    else refuse(
      clause.place,
      "Stock needs a price, as in @ 98, or a spot to trade at, as in ref 98.",
    )
  leg = Leg {
    kind: :stock,
    units: checked_units(clause, signed_quantity(clause, numbers[0])),
    strike: dealt_at.price,
    expiry: date.expiry,
  }

  Order {
    place: clause.place,
    legs: [QuotedLeg { leg, strike_percent: dealt_at.percent }],
    pricing: :per_leg,
    is_undated_stock: not date.is_own,
  }
}

fn signed_quantity(clause: Clause, written: Price?) -> Int {
  ticks = written else ticks_per_dollar
  if ticks == 0 or ticks % ticks_per_dollar != 0 {
    refuse(clause.place, "A quantity has to be a whole number, from 1 up.")
  }

  quantity = ticks / ticks_per_dollar
  if clause.side == some(:sell) { -quantity } else { quantity }
}

fn checked_units(clause: Clause, units: Int) -> Units {
  Units.of(units) else refuse(clause.place, "A leg can be on at most a billion shares.")
}

fn check_dates(clause: Clause, structure: Structure) {
  if not structure.is_calendar() {
    if clause.dates.size > 1 {
      refuse(clause.place, "Only a calendar has more than one date.")
    }
  } else if clause.dates.size != 2 or clause.dates[0] >= clause.dates[1] {
    refuse(
      clause.place,
      "A calendar needs two dates, the earlier first, as in {structure.sample()}. A month with no year is the next one to come.",
    )
  }
}

// Returns the strikes in rising order.
fn checked_strikes(clause: Clause, structure: Structure) -> List<Quote> {
  count = structure.strike_count()
  if clause.strikes.size != count {
    refuse(clause.place, "Give {count.with_noun("strike", "strikes")}, as in {structure.sample()}.")
  }

  // In "sell 10 calls", the number is more likely to be a quantity than a strike.
  if count == 1 and clause.quantity is none and clause.words.any(it => it.ends_with("s")) {
    refuse(clause.place, "Give both a quantity and a strike, as in 10 x {structure.sample()}.")
  }

  if clause.strikes.any(it => it.price == 0) {
    refuse(clause.place, "A strike has to be above zero.")
  }

  strikes = if is_written_downward(clause, structure) {
    clause.strikes.reversed()
  } else {
    clause.strikes
  }

  rising = prices_of(strikes)
  if rising != rising.sorted() or Set.of(rising).size != count {
    refuse(clause.place, "Give different strikes from low to high, as in {structure.sample()}.")
  }

  strikes
}

// Strikes may go from high to low if each is one leg's, since the premiums can then follow them.
fn is_written_downward(clause: Clause, structure: Structure) -> Bool {
  strikes = prices_of(clause.strikes)
  strikes.size == structure.parts().size and strikes != strikes.sorted()
}

fn prices_of(quotes: [Quote]) -> List<Price> { quotes.map(it => it.price) }

fn parts_of(clause: Clause, structure: Structure) -> List<Part> {
  var parts = structure.parts()
  if clause.ratio is some((bought, sold)) {
    if structure is not :call_spread | :put_spread {
      refuse(clause.place, "A ratio goes with a call spread or a put spread, as in 100/110 1x2 cs.")
    }

    for edit part in parts {
      part.weight *= if part.weight > 0 { bought } else { sold }
    }
  }

  if is_written_downward(clause, structure) { parts.reverse() }
  parts
}

// `units` is the order's own size in shares, which is negative if it's sold.
fn priced(clause: Clause, take legs: List<QuotedLeg>, units: Int) -> Order {
  place = clause.place
  match clause.premiums {
    [] => Order { place, legs, pricing: :missing }
    [premium] if legs.size > 1 => {
      if legs.any(it => it.leg.expiry != legs[0].leg.expiry) {
        refuse(place, "Each date has its own curve, so give each leg's premium, as in @ 3.10/5.40.")
      }

      total = Money(premium.price) * units.abs()
      legs[0].leg.cost = if is_paying(clause) { total } else { -total }
      Order { place, legs, pricing: :net(premium) }
    }
    else => {
      check_leg_premiums(clause, legs.size)
      for i, premium in clause.premiums {
        legs[i].premium = premium
        legs[i].leg.cost = Money(legs[i].leg.units) * premium.price
      }

      Order { place, legs, pricing: :per_leg }
    }
  }
}

// Unless it says cr or db, a buyer pays and a seller receives.
fn is_paying(clause: Clause) -> Bool {
  if clause.direction is some(direction) { direction == :debit } else { clause.side != some(:sell) }
}

fn check_leg_premiums(clause: Clause, leg_count: Int) {
  if clause.premiums.size != leg_count {
    wanted = if leg_count == 1 {
      "one premium"
    } else {
      "one net premium, or one for each of the {leg_count} legs"
    }

    refuse(clause.place, "Give {wanted}.")
  }

  if clause.direction is not none {
    refuse(clause.place, "cr and db are only for the net premium of several legs.")
  }
}
