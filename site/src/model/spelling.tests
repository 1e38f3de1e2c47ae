// How the list of legs should spell a trade out.
import ./deals { Deal, Position, dollar, positions }
import ./wording { money, number }

pub fn expected_title(leg: Position, contract: Int) -> Text {
  side = if leg.shares < 0 { "Sell" } else { "Buy" }
  if leg.kind == :stock {
    return "{side} {counted(leg.shares, "share")} at {number(leg.strike)}"
  }

  "{side} {counted(leg.shares / contract, leg.kind.name)} struck at {number(leg.strike)}"
}

pub fn expected_meaning(leg: Position) -> Text {
  is_held = leg.shares > 0
  if leg.kind == :stock {
    return if is_held {
      "You own the shares, and gain as they rise."
    } else {
      "You owe the shares, and lose as they rise."
    }
  }

  who = if is_held { "You may" } else { "You can be made to" }
  verb = if is_held == (leg.kind == :call) { "buy" } else { "sell" }
  "{who} {verb} {counted(leg.shares, "share")} at {money(leg.strike)}."
}

pub fn expected_premiums(deal: Deal, contract: Int) -> List<Text> {
  if deal.shape == :stock { return [] }

  legs = positions([deal], contract)
  match deal.written_pricing() {
    :missing => List.filled(legs.size, "No premium given, so it counts as $0.")
    :each_leg => List.filled_by(legs.size, i => payment(deal.premium_of(i), legs[i].paid))
    else => [
      "These {legs.size} legs together: {payment(deal.premium_of(0), legs.sum(it => it.paid)).lower_ascii()}",
    ]
  }
}

fn payment(each_share: Int, paid: i128) -> Text {
  if paid == 0 { return "No premium changes hands." }
  "{if paid < 0 { "Receive" } else { "Pay" }} {money(each_share)} a share, {money(paid)} in all."
}

fn counted(count: i128, noun: Str) -> Text {
  "{number(count * dollar)} {noun}{if count.abs() == 1 { "" } else { "s" }}"
}
