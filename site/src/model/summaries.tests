// What a summary should say after its first line, which has the trade's name.
import ./cards { days_of, expected_cards }
import ./deals { Day, Deal, Position, dollar, positions, price_of }
import ./spelling { expected_title }
import ./trying { corners, far_slope, profit }
import ./wording { money, number, signed_money }

pub fn expected_summary(deals: [Deal], contract: Int, spot: Int? = none) -> Text {
  all_legs = positions(deals, contract)
  var lines = all_legs.map(leg => {
    "{expected_title(leg, contract)}{if leg.day == :undated { "" } else { ", {leg.day.shown}" }}"
  })

  if contract != 100 and all_legs.any(it => it.kind != :stock) {
    lines.push(
      "Contract size: {number(contract * dollar)} share{if contract == 1 { "" } else { "s" }}"
    )
  }

  for i, day in days_of(all_legs) {
    if days_of(all_legs).size > 1 {
      which = if day == :undated { "with no date" } else { "dated {day.shown}" }
      lines.push("\nLegs {which}, taken alone:")
    }

    [paid, by_whom, most, _, least, _, break_even, _] =
      expected_cards(all_legs)[i].figures else panic("a card has four figures")
    lines.push("Net premium: {paid}, {by_whom}{left_out(deals, day)}")
    lines.push("Break-even: {break_even}")
    lines.push(
      if spot is some(price) {
        likely(all_legs.filter(it => it.day == day), price)
      } else {
        "At expiry: max profit {most}, max loss {least}"
      }
    )
  }

  lines.join("\n")
}

fn left_out(deals: [Deal], day: Day) -> Text {
  lacks = deals.flat_map(deal => positions([deal], 1).map(_ => deal.written_pricing() == :missing))
  var count = 0
  for i, leg in positions(deals, 1) {
    if lacks[i] and leg.day == day { count += 1 }
  }

  match count {
    0 => ""
    1 => " (leaves out the premium of 1 leg)"
    else => " (leaves out the premium of {count} legs)"
  }
}

fn likely(legs: [Position], spot: Int) -> Text {
  (low, high) = (price_of(80 * dollar, spot), price_of(120 * dollar, spot))
  tried = List.filled_by(41, i => low + (high - low) * i / 40) + legs.map(it => it.strike)
  made = tried.filter(it => low <= it <= high).map(it => profit(legs, it)).sorted()
  (worst, best) = (made[0], made[made.size - 1])
  line = "At expiry, from {number(low)} to {number(high)}: best {signed_money(best)}, worst {signed_money(worst)}"
  if far_slope(legs) < 0 {
    return "{line}\nOutside that range the loss is unlimited as the price rises"
  }

  max_loss = corners(legs).map(it => -profit(legs, it)).max() else 0
  if max_loss <= 0 or made.any(it => -it >= max_loss) { return line }
  "{line}\nOutside that range it can lose up to {money(max_loss)}"
}
