// Where a line is written makes no difference to a trade whose options each have a date.
import test_tabs { css }
import ./steps { figures, open_both, open_with }

const shares_note =
  "Shares with no date are counted here, with the earliest option. Giving them a date moves them."

fn six_orders(shares: Str) -> List<Text> {
  lines: List<Text> = [shares, "-1 Mar28 105c @ 2", "+1 Jun28 90p @ 3"]
  [[0, 1, 2], [0, 2, 1], [1, 0, 2], [1, 2, 0], [2, 0, 1], [2, 1, 0]].map(
    order => order.map(i => lines[i]).join("\n")
  )
}

test "shares with no date cover the earliest call, in any order" with test_tabs {
  set_time_limit(120s)
  orders = six_orders("+100 shares @ 100")
  tab = open_both("", orders[0])
  for notes in orders {
    tab.type("Shorthand", notes)
    expect tab.texts(css(".expiry-card h2")) == ["Covered call", "Long put"]
    expect figures(tab) == ["$200", "$700", "$9,800", "98", "$300", "$8,700", "$300", "87"]
    expect tab.texts(css("article:nth-of-type(1) .caution")) == [shares_note]
    expect tab.count(css(".caution")) == 1 and tab.texts(css(".verdict h2")) == ["Same payoff"]
  }
}

test "shares with a date of their own keep it, in any order" with test_tabs {
  set_time_limit(120s)
  tab = open_with("")
  for notes in six_orders("+100 Jun28 shares @ 100") {
    tab.type("Shorthand", notes)
    expect figures(tab)
      == ["$200", "$200", "Unlimited", "107", "$300", "Unlimited", "$1,300", "103"]
    expect tab.count(css(".caution")) == 0
  }
}
