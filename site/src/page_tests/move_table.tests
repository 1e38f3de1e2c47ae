// The table of moves from the spot.
import test_tabs { BrowserTab, css }
import ./steps { figures, open_both, open_large, open_with }

with test_tabs

fn column(tab: BrowserTab, number: Int, card: Int = 1) -> List<Text> {
  tab.texts(css("article:nth-of-type({card}) .move-table td:nth-child({number})"))
}

fn headers(tab: BrowserTab) -> List<Text> { tab.texts(css(".move-table th")) }

test "a strangle that's quoted in percents says what happens if the price falls 10%" {
  tab = open_with("buy 10 AAPL Jun28 95/105% strangle @ 4.5% ref 200")
  expect figures(tab) == ["$9,000", "Unlimited", "$9,000", "181 and 219"]
  expect tab.texts(css(".moves")) == ["From spot: −9.5% and +9.5%"]
  expect headers(tab) == ["Move from spot", "Price", "Profit at expiry"]
  expect column(tab, 1).join(" ") == "−20% −10% −5% −2% 0% +2% +5% +10% +20%"
  expect column(tab, 2).join(" ") == "160 180 190 196 200 204 210 220 240"
  expect column(tab, 3).join(" ") == "+$21,000 +$1,000 {"−$9,000 ".repeat(5)}+$1,000 +$21,000"

  tab.click("Check against another trade")
  tab.type("Shorthand for trade B", "buy 10 Jun28 190/210 strangle @ 9")
  expect tab.texts(css(".verdict h2")) == ["Same payoff"] and column(tab, 4) == column(tab, 3)
}

test "the figures and the table use rounded prices, wherever the spot is written" {
  (order, quote) = ("sell 3 Jun28 97.5% p @ 1.25%", "BRK.B spot 187.43")
  tab = open_with(each("{order}\n{quote}", "{quote}\n{order}"))
  expect tab.texts(css(".leg .title, .leg .premium")) == [
    "Sell 3 BRK.B puts struck at 182.7443 (97.5% of spot)",
    "Receive $2.3429 a share (1.25% of spot), $702.87 in all.",
  ]
  expect figures(tab)[1] == "$702.87" and figures(tab)[3] == "180.4014"
  expect tab.texts(css(".moves")) == ["From spot: −3.7%"]
  expect column(tab, 2)[1] == "168.687" and column(tab, 3)[1] == "−$3,514.32"
}

test "the last row states an unlimited loss, however good +20% looks" {
  tab = open_with("+20 Jun28 100c @ 6\n-21 120c @ 1.50\nref 100")
  expect tab.texts(css(".moves")) == ["From spot: +4.4% and +331.5%"]
  expect column(tab, 3)[8] == "+$31,150"
  expect column(tab, 1)[8..] == ["+20%", "The loss is unlimited as the price rises."]
}

test "the table has the other trade just when the graph does" {
  set_time_limit(120s)
  tab = open_both("-1 AAPL Jun28 100c @ 2 ref 100", "")
  for other in ["-1 MSFT Jun28 100c @ 2", "-1 Mar28 100c @ 2", "-1 Jun28 100c @ 2\n95% p"] {
    tab.type("Shorthand for trade B", other)
    expect headers(tab)[2..] == ["A's profit"] and tab.count(css(".rival")) == 0
    expect column(tab, 1)[9] == "A's loss is unlimited as the price rises."
  }

  tab.type("Shorthand for trade B", "+1 Jun28 100/110 cs @ 2.50")
  expect tab.texts(css(".verdict h2")) == ["Different payoffs"]
  expect headers(tab)[2..] == ["A's profit", "B's profit"] and tab.count(css(".rival")) == 1
  expect column(tab, 3)[7] == "−$800" and column(tab, 4)[7] == "+$750"
  expect column(tab, 1)[9] == "A's loss is unlimited as the price rises."
  tab.click("Show B")
  expect tab.count(css(".move-table, .moves")) == 0
}

test "the last row says whose loss is unlimited, whichever trade is shown" {
  (a, b, row) = each(
    ("-", "+", "A's loss is unlimited as the price rises."),
    ("+", "-", "B's loss is unlimited as the price rises."),
    ("-", "-", "A's and B's losses are both unlimited as the price rises."),
    ("+", "+", "+20%"),
  )
  tab = open_both("{a}200c @ 1 ref 100", "{b}300c @ 1 ref 50")
  expect column(tab, 1).last() == row
  tab.click("Show B")
  expect column(tab, 1).last() == row and column(tab, 2)[4] == "50"
  expect headers(tab)[2..] == ["B's profit", "A's profit"]
}

test "each date has its own table, with no total" {
  tab = open_with("buy 10 Mar28/Jun28 atm cal @ 3.10/5.40 ref 100")
  expect column(tab, 3)[7] == "−$6,900" and column(tab, 3, card: 2)[7] == "+$4,600"
  expect column(tab, 1).last() == "The loss is unlimited as the price rises."
  expect column(tab, 1, card: 2).last() == "+20%"
  expect tab.count(css(".move-table")) == 2 and not tab.screen().contains("$2,300")
}

test "the table fits a phone, with both trades in it" {
  tab = open_both("sell 25 SPX Jun28 95/105% strangle @ 1% ref 6012.34", "buy 25 Jun28 6000c @ 90")
  tab.resize(390, 800)
  expect not tab.overflows_horizontally(css("html"))
  expect not tab.overflows_horizontally(css(".move-table"))
}

test "the most dates that a trade can have each get a table, with the largest numbers" {
  set_time_limit(120s)
  lines = List.filled_by(100, i => "-1,000,000 Mar{2030 + i} atm c @ 0.0001%")
  tab = open_large("{lines.join("\n")}\nSPX ref 1,000,000")
  expect tab.count(css(".move-table .unlimited")) == 100
  expect column(tab, 3, card: 100)[8] == "−$199,999,000,000,000"
}
