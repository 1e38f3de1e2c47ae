// A trade that's quoted against its ticker and its spot.
import test_tabs { css }
import ./steps { coordinate, figures, open_both, open_with, pick_example }

with test_tabs

const hidden_tail = "+20 Jun28 100c @ 6\n-21 120c @ 1.50"

test "a ticker shows on every leg and card, wherever it's written" {
  tab = open_with("+100 shares @ 98\n-1 Mar28 105c @ 2\n+2 BRK.B Jun28 90p @ 3")
  titles: List<Text> = [
    "Buy 100 BRK.B shares at 98",
    "Sell 1 BRK.B call struck at 105",
    "Buy 2 BRK.B puts struck at 90",
  ]
  expect tab.texts(css(".leg .title")) == titles
  expect tab.texts(css(".expiry-card .ticker")) == ["BRK.B", "BRK.B"]
  tab.click("Above 105: flat")
  expect tab.texts(css(".slope-note .title")) == titles[..2]

  tab.type("Shorthand", "BUY 10 JUN28 100 CALL @ 4")
  expect tab.count(css(".ticker")) == 0 and figures(tab)[3] == "104"
}

test "a distant spot changes no figure, and is on the graph until it's zoomed" {
  tab = open_with("{hidden_tail}\nref 100")
  before = figures(tab)
  tab.type("Shorthand", "{hidden_tail}\nref 40")
  expect figures(tab) == before
    and before == ["$8,850", "$31,150", "Unlimited", "104.425 and 431.50"]
  expect tab.texts(css(".spot")) == ["Spot 40"]
  expect coordinate(tab, css(".spot-line"), "x1")
    == coordinate(tab, css(".price-tick", text: "40"), "x")
  tab.click("Zoom in")
  expect tab.count(css(".spot, .spot-line")) == 0
}

test "a spot doesn't hold for the other trade" {
  tab = open_both("100c @ 2 ref 90", "100c @ 2")
  tab.click("Show B")
  expect tab.count(css(".spot")) == 0
  tab.type("Shorthand for trade B", "100c @ 2 ref 95")
  expect tab.texts(css(".spot")) == ["Spot 95"] and tab.texts(css(".verdict h2")) == ["Same payoff"]
}

test "a quote that can't be trusted has no figures" {
  tab = open_with("")
  for notes in [
    "+10 AAPL Jun28 100c @ 4\n-10 MSFT 100c @ 5",
    "+1 100c ref 200\nref 201",
    "+1 100c ref 0",
    "+1 95% p",
    "+100 shares",
    "+1 95%/105 strangle ref 200",
    "+1 200% c ref 600,000",
    "SEL 10 100c",
  ] {
    tab.type("Shorthand", notes)
    expect tab.count(css(".problems li")) == 1 and figures(tab).is_empty()
  }
}

test "the list of legs has each percent beside its price" {
  tab = open_with(
    "buy 10 AAPL Jun28 95/105% strangle @ 4.5% ref 200\n110%/atm cs @ 0/1.25%\n5 shares\n190p @ 3"
  )
  expect tab.texts(css(".leg .title")) == [
    "Buy 10 AAPL puts struck at 190 (95% of spot)",
    "Buy 10 AAPL calls struck at 210 (105% of spot)",
    "Sell 1 AAPL call struck at 220 (110% of spot)",
    "Buy 1 AAPL call struck at 200 (100% of spot)",
    "Buy 5 AAPL shares at 200 (100% of spot)",
    "Buy 1 AAPL put struck at 190",
  ]
  expect tab.texts(css(".legs .premium")) == [
    "These 2 legs together: pay $9 a share (4.5% of spot), $9,000 in all.",
    "No premium changes hands (0% of spot).",
    "Pay $2.50 a share (1.25% of spot), $250 in all.",
    "Pay $3 a share, $300 in all.",
  ]
}

test "an example and the guide teach it" {
  tab = open_with("")
  pick_example(tab, "Quoted in percents")
  expect tab.texts(css(".ticker, .spot")) == ["AAPL", "Spot 200"]
    and figures(tab)[3] == "181 and 219"
  tab.click("How to write it")
  expect ["Ticker", "Spot", "Percents"].all(it => tab.texts(css(".guide dt")).has(it))
}
