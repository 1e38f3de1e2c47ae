// A trade that's quoted against its ticker and its spot.
import test_tabs { css }
import ./steps { figures, open_with }

with test_tabs

test "a ticker shows on every leg and card, wherever it's written" {
  tab = open_with("+100 shares @ 98\n-1 Mar28 105c @ 2\n+2 BRK.B Jun28 90p @ 3")
  titles: List<Text> = [
    "Buy 100 BRK.B shares at 98",
    "Sell 1 BRK.B call struck at 105",
    "Buy 2 BRK.B puts struck at 90",
  ]
  expect tab.texts(css(".leg .title")) == titles
  expect tab.texts(css(".expiry-card .ticker")) == ["BRK.B", "BRK.B"]
  tab.click("Above 105: flat")
  expect tab.texts(css(".slope-note .title")) == titles[..2]

  tab.type("Shorthand", "BUY 10 JUN28 100 CALL @ 4")
  expect tab.count(css(".ticker")) == 0 and figures(tab)[3] == "104"
}
