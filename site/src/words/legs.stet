// Spells out each leg for someone who doesn't know the shorthand.
import ./figures
import ../payoff/leg { Kind, Leg }
import ../payoff/price { Money }
import ../payoff/spot { Percent }
import ../shorthand/order { ContractSize, Order }

pub fn title(leg: Leg, size: ContractSize, ticker: Text? = none) -> Text {
  side = if leg.units > 0 { "Buy" } else { "Sell" }
  (count, kind, at) = if leg.is_option() {
    (leg.units.abs() / size.shares, leg.kind.name, "struck at")
  } else {
    (leg.units.abs(), "share", "at")
  }

  noun = if ticker is some(name) { "{name} {kind}" } else { Text(kind) }
  "{side} {count.with_noun(noun, "{noun}s")} {at} {figures.decimal(leg.strike)}"
}

// What follows a price that was written as a percent.
pub fn percent_note(percent: Percent?) -> Text {
  if percent is some(amount) { " ({figures.percent(amount)} of spot)" } else { "" }
}

pub fn meaning(leg: Leg) -> Text {
  deal = "{shares(leg)} at {figures.dollars(leg.strike)}"
  match (leg.kind, leg.units > 0) {
    (:call, true) => "You may buy {deal}."
    (:call, false) => "You can be made to sell {deal}."
    (:put, true) => "You may sell {deal}."
    (:put, false) => "You can be made to buy {deal}."
    (:stock, true) => "You own the shares, and gain as they rise."
    (:stock, false) => "You owe the shares, and lose as they rise."
  }
}

// It's none for stock, and for a leg whose order has just a net premium.
pub fn premium(order: Order, index: Int) -> Text? {
  leg = order.legs[index]
  if not leg.is_option() { return none }
  match order.pricing {
    :per_leg => payment(leg.cost / leg.units.abs(), leg.cost, order.percents[index].premium)
    :net(_) => none
    :missing => "No premium given, so it counts as $0."
  }
}

pub fn net_premium(order: Order) -> Text? {
  :net(each_share) = order.pricing else return none
  paid = payment(each_share, order.legs[0].cost, order.percents[0].premium)
  "These {order.legs.size} legs together: {paid.lower_ascii()}"
}

fn payment(each_share: Money, total: Money, percent: Percent?) -> Text {
  if total == 0 { return "No premium changes hands{percent_note(percent)}." }
  verb = if total > 0 { "Pay" } else { "Receive" }
  "{verb} {figures.dollars(each_share)} a share{percent_note(percent)}, {figures.dollars(total)} in all."
}

fn shares(leg: Leg) -> Text { leg.units.abs().with_noun("share", "shares") }
