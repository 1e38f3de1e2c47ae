// Spells out each leg for someone who doesn't know the shorthand.
import ./figures
import ../payoff/leg { Kind, Leg }
import ../payoff/price { Money }
import ../payoff/spot { Percent }
import ../shorthand/order { ContractSize, Order, QuotedLeg }
import ../shorthand/prices { Quote }

pub fn title(leg: Leg, size: ContractSize, ticker: Text? = none) -> Text {
  side = if leg.units > 0 { "Buy" } else { "Sell" }
  (count, kind, at) = if leg.is_option() {
    (leg.units.abs() / size.shares, leg.kind.name, "struck at")
  } else {
    (leg.units.abs(), "share", "at")
  }

  noun = if ticker is some(name) { "{name} {kind}" } else { Text(kind) }
  "{side} {count.with_noun(noun, "{noun}s")} {at} {figures.decimal(leg.strike)}"
}

// The title, with any percent that the strike was written as.
pub fn quoted_title(quoted: QuotedLeg, size: ContractSize, ticker: Text?) -> Text {
  "{title(quoted.leg, size, ticker: ticker)}{percent_note(quoted.strike_percent)}"
}

// What follows a price that was written as a percent.
fn percent_note(percent: Percent?) -> Text {
  if percent is some(amount) { " ({figures.percent(amount)} of spot)" } else { "" }
}

pub fn meaning(leg: Leg) -> Text {
  deal = "{shares(leg)} at {figures.dollars(leg.strike)}"
  match (leg.kind, leg.units > 0) {
    (:call, true) => "You may buy {deal}."
    (:call, false) => "You can be made to sell {deal}."
    (:put, true) => "You may sell {deal}."
    (:put, false) => "You can be made to buy {deal}."
    (:stock, true) => "You own the shares, and gain as they rise."
    (:stock, false) => "You owe the shares, and lose as they rise."
  }
}

// It's none for stock, and for a leg whose order has just a net premium.
pub fn premium(quoted: QuotedLeg, order: Order) -> Text? {
  if order.pricing is :missing { return "No premium given, so it counts as $0." }
  payment(try quoted.premium, quoted.leg.cost)
}

pub fn net_premium(order: Order) -> Text? {
  :net(each_share) = order.pricing else return none
  paid = payment(each_share, order.legs[0].leg.cost)
  "These {order.legs.size} legs together: {paid.lower_ascii()}"
}

fn payment(each_share: Quote, total: Money) -> Text {
  note = percent_note(each_share.percent)
  if total == 0 { return "No premium changes hands{note}." }
  verb = if total > 0 { "Pay" } else { "Receive" }
  "{verb} {figures.dollars(each_share.price)} a share{note}, {figures.dollars(total)} in all."
}

fn shares(leg: Leg) -> Text { leg.units.abs().with_noun("share", "shares") }
