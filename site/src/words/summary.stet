// A trade as a few lines of plain text, to paste into a chat with a client.
import ./cautions
import ./figures
import ./legs
import ./names
import ./readback
import ../payoff/curve { Curve }
import ../payoff/moves { Outlook }
import ../payoff/trade
import ../shorthand/order { ContractSize, QuotedLeg }
import ../shorthand/reading { Reading }

pub fn is_ready(read: Reading) -> Bool { read.is_complete() and not read.orders.is_empty() }

pub fn of_trade(read: Reading, size: ContractSize) -> Text? {
  claim (result is none) == (read.orders.is_empty() or not read.problems.is_empty())

  if not is_ready(read) { return none }

  curves = trade.curves(read.legs())
  var lines = [heading(curves, read)]
    + read.orders.flat_map(order => order.legs.map(it => leg_line(it, size, read.ticker)))

  // A client takes a contract to be 100 shares unless they're told otherwise.
  if size != :hundred and read.legs().any(leg => leg.is_option()) {
    lines.push("Contract size: {size.shares.with_noun("share", "shares")}")
  }

  for curve in curves {
    // Dates are never added up, so each has its own figures, as it has its own card.
    if curves.size > 1 { lines.extend(["", date_heading(curve)]) }
    lines.append(figure_lines(curve, read))
  }

  lines.join("\n")
}

fn heading(curves: [Curve], read: Reading) -> Text {
  var line = if curves is [curve] {
    names.of_curve(curve).title
  } else {
    names.across_dates(curves)
  }

  if read.ticker is some(ticker) { line.add(" on {ticker}") }
  if read.spot is some(spot) { line.add(", spot {figures.decimal(spot)}") }
  line
}

fn leg_line(quoted: QuotedLeg, size: ContractSize, ticker: Text?) -> Text {
  date = if quoted.leg.expiry is none { "" } else { ", {figures.expiry(quoted.leg.expiry)}" }
  "{legs.quoted_title(quoted, size, ticker)}{date}"
}

fn date_heading(curve: Curve) -> Text {
  which = if curve.expiry is none { "with no date" } else { "dated {figures.expiry(curve.expiry)}" }
  "Legs {which}, taken alone:"
}

fn figure_lines(curve: Curve, read: Reading) -> List<Text> {
  at_expiry = if read.spot is some(spot) {
    outlook_lines(moves.outlook(spot, curve))
  } else {
    [extremes_line(curve)]
  }

  [premium_line(curve, read), "Break-even: {readback.break_even(curve, none).value}"] + at_expiry
}

fn premium_line(curve: Curve, read: Reading) -> Text {
  premium = readback.premium(curve)
  line = "Net premium: {premium.value}, {premium.note}"
  count = cautions.unpriced_count(curve, read)
  if count == 0 { return line }
  "{line} (leaves out the premium of {count.with_noun("leg", "legs")})"
}

fn extremes_line(curve: Curve) -> Text {
  (profit, loss) = (readback.max_profit(curve), readback.max_loss(curve))
  "At expiry: max profit {profit.value}, max loss {loss.value}"
}

fn outlook_lines(outlook: Outlook) -> List<Text> {
  (low, high) = (figures.decimal(outlook.low), figures.decimal(outlook.high))
  (best, worst) = (figures.signed_dollars(outlook.best), figures.signed_dollars(outlook.worst))
  within = "At expiry, from {low} to {high}: best {best}, worst {worst}"
  match outlook.beyond {
    none => [within]
    some(:limited(least)) => [
      within,
      "Outside that range it can lose up to {figures.dollars(least)}",
    ]
    some(:unlimited) => [within, "Outside that range the loss is unlimited as the price rises"]
  }
}
