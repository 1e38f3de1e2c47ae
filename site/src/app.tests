// What the page reads back for one trade. page_tests/ has a file for each other subject.
import test_tabs { css, open_tab }
import ./page_tests/steps { figures, open_large, open_with }

with test_tabs

test "the first screen reads back a ratio spread, and its unlimited loss" {
  tab = open_tab("/")
  expect tab.texts(css(".expiry-card h2")) == ["Call ratio spread"]
  expect figures(tab) == ["$1,500", "$8,500", "Unlimited", "101.50 and 118.50"]
  expect tab.texts(css(".figures .note")) == ["you pay", "at 110", "as the price rises", "exactly"]
  expect tab.texts(css(".loss-warning")) == [
    "Unlimited loss. Above 110, each $1 rise costs another $1,000, with no limit. The profit is gone at 118.50.",
  ]
}

test "every leg is numbered and spelled out" {
  tab = open_with("sell 2 Jun27 90/100 ps @ 3\n+120c")
  expect tab.texts(css(".leg .leg-number")) == ["1", "2", "3"]
  expect tab.texts(css(".leg .title"))
    == ["Buy 2 puts struck at 90", "Sell 2 puts struck at 100", "Buy 1 call struck at 120"]
  expect tab.texts(css(".leg .expiry")) == List.filled(3, "18 Jun 2027")
  expect tab.texts(css(".legs .premium")) == [
    "These 2 legs together: receive $3 a share, $600 in all.",
    "No premium given, so it counts as $0.",
  ]
  expect not tab.is_visible(css(".loss-warning"))
}

test "the contract size decides whether shares cover a call" {
  tab = open_with("+100 shares @ 98\n-1 105c @ 2")
  expect figures(tab) == ["$200", "$900", "$9,600", "96"]
  tab.type("Contract size", "1,000 shares a contract")
  expect figures(tab) == ["$2,000", "$2,700", "Unlimited", "78 and 108"]
  expect tab.is_visible("Sell 1 call struck at 105")
}

test "each expiry has its own card" {
  tab = open_with("buy Mar27/Jun27 100 call cal @ 3/5")
  expect tab.texts(css(".preview h2")) == ["Long call calendar", "Short call", "Long call"]
  expect tab.texts(css(".expiry-card header .badge")) == ["19 Mar 2027", "18 Jun 2027"]
  expect figures(tab) == ["$300", "$300", "Unlimited", "103", "$500", "Unlimited", "$500", "105"]
  expect tab.texts(css(".loss-warning b")) == ["Taken alone, these legs have an unlimited loss."]
  expect tab.texts(css(".dates li"))
    == ["19 Mar 2027: Short call, unlimited loss", "18 Jun 2027: Long call"]
}

test "an unlimited loss on a later date is stated on its card, on its graph and in the list" {
  tab = open_with("+Mar27 100c -Jun27 100c -2 Sep27 110c")
  expect tab.texts(css(".dates li")) == [
    "19 Mar 2027: Long call",
    "18 Jun 2027: Short call, unlimited loss",
    "17 Sep 2027: Short call, unlimited loss",
  ]
  expect tab.texts(css(".tail")) == ["Unlimited profit →", "Unlimited loss →", "Unlimited loss →"]

  warnings = [1, 2, 3].map(card => tab.texts(css("article:nth-of-type({card}) .loss-warning")))
  alone = "Taken alone, these legs have an unlimited loss."
  expect warnings[0].is_empty()
  expect warnings[1] == ["{alone} Above 100, each $1 rise costs another $100, with no limit."]
  expect warnings[2] == ["{alone} Above 110, each $1 rise costs another $200, with no limit."]
}

test "an iron condor can have a broken wing" {
  tab = open_with("sell Jun28 80/95/105/110 ic @ 2")
  expect tab.texts(css(".expiry-card h2")) == ["Short iron condor, broken wing"]
  expect figures(tab)[1..] == ["$200", "$1,300", "93 and 107"]
}

test "every break-even is listed, however many there are" {
  tab = open_with("90/100/110 fly @ 2\n120/130/140 fly @ 1\n150c @ 0")
  expect figures(tab)[3] == "93, 107, 123, 137 and 153"
  expect tab.texts(css(".outcome")) == [
    "It makes money between 93 and 107, between 123 and 137 or above 153. It loses money below 93, between 107 and 123 or between 137 and 153.",
  ]
}

test "there are no figures while a line can't be read" {
  tab = open_with("buy 100c @ 4\nsell 2 110k @ 1")
  expect tab.texts(css(".problems li")) == ["Line 2: “k” isn't a known kind of trade."]
  expect figures(tab).is_empty() and tab.count(css(".graph")) == 0
  tab.type("Shorthand", "buy 100c @ 4\nsell 2 110c @ 1")
  expect tab.count(css(".problems li")) == 0 and figures(tab)[2] == "Unlimited"
}

test "a line that's refused for its kind of trade still passes on its ticker and its date" {
  tab = open_with("buy AAPL Jun28 100 wibble\nsell 110c @ 1")
  expect figures(tab).is_empty()
  expect tab.texts(css(".leg .title, .leg .expiry"))
    == ["Sell 1 AAPL call struck at 110", "16 Jun 2028"]

  tab.type("Shorthand", "buy AAPL Jun28 100 wibble\nsell MSFT 110c @ 1")
  expect tab.texts(css(".problems li")) == [
    "Line 1: “wibble” isn't a known kind of trade.",
    "Line 2: A trade has one ticker, but this one has both AAPL and MSFT.",
  ]
}

test "only the first three problems are listed" {
  tab = open_with("100c @ -1\nbuy 10 100c AAPL\nMar28 100c Jun28\n100c @ 4 110c\nref 0")
  expect tab.texts(css(".problems li")) == [
    "Line 1: A premium has no sign. Write a credit as @ 0.50 cr.",
    "Line 2: This is read as a ticker, which goes before the strikes, as in buy 10 AAPL 100c.",
    "Line 3: This order already has a date.",
  ]
}

test "what follows a premium or a spot, and a refused word, each get their own message" {
  (notes, message) = each(
    ("100c @ 4 110c", "The premium ends an order. Start the next with buy, sell or a new line."),
    (
      "buy 10 100c @ 4 ref 100 Jun28",
      "A spot is one price in dollars. It stands alone, or at the end of an order.",
    ),
    (
      "buy 10 BEAR call spread 100/110 @ 3",
      "“BEAR” isn't part of the shorthand. A bear spread is sell 100/110 cs or buy 90/100 ps. A ticker of that name needs a $, as in $BEAR.",
    ),
  )
  expect open_with(notes).texts(css(".problems li")) == ["Line 1: {message}"]
}

test "a ticker in lower case has no figures, and the page asks for capitals" {
  tab = open_with(each("buy 10 aapl Jun28 200c @ 2", "buy 10 aapl 200c"))
  expect tab.texts(css(".problems li"))
    == ["Line 1: “aapl” isn't part of the shorthand. A ticker goes in capitals, as in AAPL."]
  expect figures(tab).is_empty()
}

test "a bear call spread in capitals has no figures, and $BULL is still a ticker" {
  tab = open_with("buy 10 BEAR call spread 100/110 @ 3")
  expect figures(tab).is_empty() and tab.has_text(css(".problems li"), "Line 1: “BEAR”")
  tab.type("Shorthand", "buy 10 $BULL Jun28 100/110 cs @ 3 # bear in mind, Sep28")
  expect tab.texts(css(".expiry-card h2, .expiry-card header .badge"))
    == ["Bull call spread", "BULL", "16 Jun 2028"]
  expect figures(tab)[1..3] == ["$7,000", "$3,000"]
}

test "a sale's date after a comma has no figures, and in its place shows the unlimited loss" {
  tab = open_with("buy 10 Jun28 100c @ 4\nsell 10 110c @ 1, Sep28")
  expect figures(tab).is_empty() and tab.has_text(css(".problems li"), "Line 2: This date")
  for sale in [
    ", Sep28, sell 10 110c @ 1",
    "\nSep28\nsell 10 110c @ 1",
    "\nsell 10 110c Sep28 @ 1",
  ] {
    tab.type("Shorthand", "buy 10 Jun28 100c @ 4{sale}")
    expect tab.texts(css(".preview h2"))[0] == "Short call diagonal"
    expect tab.texts(css(".expiry-card header .badge")) == ["16 Jun 2028", "15 Sep 2028"]
    expect figures(tab)[6] == "Unlimited"
  }
}

test "shorthand that could mean two things has no figures" {
  tab = open_tab("/")
  for notes in [
    "Mar -100c Jun +100c",
    "Mar27.5c",
    "Mar–27 100c",
    "-100c,\n110c",
    "5 lots sh @ 98",
  ] {
    tab.type("Shorthand", notes)
    expect tab.count(css(".problems li")) == 1 and figures(tab).is_empty()
  }
}

test "no date has figures while any line can't be read, even a line about another date" {
  tab = open_with("what\n-Mar27 100c @ 2\n+Jun27 100c @ 5")
  expect tab.texts(css(".preview .notice")).map(it => Text(it.cut('.').0))
    == ["Line 1 can't be read yet"]
  expect tab.count(css(".expiry-card, .dates, .preview text")) == 0
  tab.type("Shorthand", "-Mar27 100c @ 2\n+Jun27 100c @ 5")
  expect tab.count(css(".expiry-card")) == 2 and tab.count(css(".dates")) == 1
}

test "a gain and a loss are told apart by their colors" {
  tab = open_with("100/110 cs @ 4\n-Jun27 100c @ 2")
  expect tab.texts(css(".figures [data-tone=gain] .value")) == ["$600", "$200"]
  expect tab.texts(css(".figures [data-tone=loss] .value")) == ["$400", "Unlimited"]
}

test "an empty pad says how to start" {
  expect open_with("# nothing yet").is_visible("Type a trade to see its payoff")
}

test "a missing premium and a date in the past are pointed out" {
  tab = open_with("Mar19 100c @ 1\nJun98 90/100 ps")
  expect tab.texts(css(".caution")) == [
    "This date has passed. A day goes before its month and a year after it, as in 19Mar27.",
    "These figures leave out the premium of 2 legs. Add one after an @.",
  ]
}

test "swapped premiums that look like free money are pointed out" {
  tab = open_with("buy 10 Mar28 95/100 ps @ 4/2")
  expect tab.texts(css(".caution"))
    == ["This makes money at any price. Check its premiums, in case they're swapped."]
  tab.type("Shorthand", "buy 10 Mar28 95/100 ps @ 2/4")
  expect tab.count(css(".caution")) == 0
}

test "the guide adds a line to the pad" {
  tab = open_with("# mine")
  tab.click("How to write it")
  expect tab.texts(css(".anatomy code")).join(" ") == "sell 10 Mar 100/110 cs @ 2.85"
  tab.click("Add iron condor")
  expect tab.value("Shorthand") == "# mine\nbuy 90/95/105/110 ic"
  expect tab.texts(css(".expiry-card h2")) == ["Long iron condor"] and tab.count(css("dialog")) == 0
}

test "the page and its table fit a phone" {
  tab = open_with("sell 50 Jun27 90/95/105/110 ic @ 2.10\n-1 120c @ 0.25")
  tab.resize(390, 800)
  tab.click("Check against another trade")
  expect not tab.overflows_horizontally(css("html"))
  expect not tab.overflows_horizontally(css(".slope-table"))
}

test "random clicking and typing breaks nothing" {
  set_time_limit(120s)
  open_tab("/").run_random_steps(60)
}

test "the largest trade is shown" {
  set_time_limit(120s)
  lines =
    List.filled_by(100, i => "{if i % 2 == 0 { "+" } else { "-" }}1,000,000 {999_901 + i}c @ 0")
  tab = open_large(lines.join("\n"))
  expect figures(tab) == ["$0", "$50,000,000,000", "$0", "999,901 or below"]
  expect tab.count(css(".leg")) == 100

  // The table draws only the rows that are in view.
  tab.scroll_by(css(".slope-table"), 0.0, 10_000.0)
  expect tab.texts(css(".slope-table .row-link")).last() == "Above 1,000,000"
}

test "the last of the most dates that a trade can have still states its unlimited loss" {
  set_time_limit(120s)
  lines = List.filled_by(100, i => "{if i == 99 { "-" } else { "+" }}Mar{2030 + i} 100c @ 1")
  tab = open_with("")
  tab.paste("Shorthand", lines.join("\n"))
  expect tab.count(css(".expiry-card")) == 100 and tab.count(css(".dates li")) == 100
  expect tab.texts(css(".dates li:last-child")) == ["18 Mar 2129: Short call, unlimited loss"]
  expect tab.count(css("article:last-of-type .loss-warning")) == 1

  tab.click("Check against another trade")
  tab.type("Shorthand for trade B", "Mar30 100c @ 1")
  expect tab.texts(css(".verdict p:last-child"))
    == ["18 Mar 2129: Only A has legs here. A has an unlimited loss."]
}
