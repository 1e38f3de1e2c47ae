// Checking one trade against another.
import test_tabs { BrowserTab, css }
import ./steps { figures, open_both, open_with, read_line }

with test_tabs

fn verdict(tab: BrowserTab) -> List<Text> { tab.texts(css(".verdict > *")) }

test "the verdict follows each edit" {
  tab = open_both("+100 shares @ 98 -105c @ 2", "-105p @ 9")
  expect verdict(tab) == ["Same payoff", "A and B come to the same amount at every price."]
  tab.type("Shorthand for trade B", "-105p @ 8.75")
  expect verdict(tab) == ["Same shape, at a different cost", "A is $25 better off at every price."]
  tab.type("Shorthand for trade B", "-105 straddle @ 11")
  expect verdict(tab) == [
    "Different payoffs",
    "Above 105, their slopes differ. At 106, A makes $900 and B makes $1,000. B has an unlimited loss.",
  ]
}

test "a verdict says that the trade which isn't shown has no premium" {
  tab = open_both("100c @ 2", "100c")
  expect verdict(tab)[1] == "B is $200 better off at every price."
  expect tab.is_visible("This leaves out the premium of 1 leg of B.")
}

test "shares have the same payoff as their synthetic" {
  tab = open_both("100 shares @ 98", "Mar 100 synthetic @ 2 cr")
  expect verdict(tab) == ["Same payoff", "A and B come to the same amount at every price."]
}

test "shares alone are compared as they would be with the other trade's date" {
  set_time_limit(120s)
  (shares, dated, other) = each(
    ("100 sh @ 98", "100 Jun sh @ 98", "Jun 100 synthetic @ 0"),
    ("-50 sh @ 98, -50 sh @ 99", "Jun, -50 sh @ 98, -50 sh @ 99", "Jun 100p @ 3, Sep 90p @ 1"),
    ("100 sh @ 98", "100 Jun sh @ 98", "Sep 90p @ 1, Jun 100p @ 3"),
    ("100 sh @ 98", "100 Mar sh @ 98", "100 sh @ 98, -Mar 105c @ 2"),
  )

  (pad, other_pad) =
    each(("Shorthand", "Shorthand for trade B"), ("Shorthand for trade B", "Shorthand"))

  tab = open_both("", "")
  tab.type(other_pad, other)
  tab.type(pad, dated)
  expected = tab.texts(css(".verdict, .legs, .preview"))
  tab.type(pad, shares)
  expect tab.texts(css(".verdict, .legs, .preview")) == expected
}

test "a trade borrows a date only for shares that have none, and only while it's compared" {
  tab = open_both("100 Sep sh @ 98", "Jun 100c @ 1")
  expect tab.texts(css(".expiry-card header .badge")) == ["17 Sep 2027"]
  tab.type("Shorthand", "100 sh @ 98, -105c @ 2")
  expect tab.texts(css(".expiry-card header .badge")) == ["No date"]
  tab.type("Shorthand", "100 sh @ 98")
  tab.click("Stop comparing")
  expect tab.texts(css(".expiry-card header .badge")) == ["No date"]
}

test "options with no date aren't compared with dated ones, but their unlimited loss is named" {
  tab = open_both("-1 100c @ 2", "-1 Mar28 100c @ 2")
  expect verdict(tab) == [
    "Not compared yet",
    "A needs a date on each of its options, to be compared with B.",
    "No date: A has an unlimited loss.",
    "17 Mar 2028: B has an unlimited loss.",
  ]

  (pad, notes) = each(("Shorthand", "-1 Mar28 100c @ 2"), ("Shorthand for trade B", "-1 100c @ 2"))
  tab.type(pad, notes)
  expect verdict(tab)[0] == "Same payoff"
}

test "one option with no date holds back the verdict on every date" {
  tab = open_both("Mar28 100c @ 2", "90p @ 1, Mar28 100c @ 3")
  expect verdict(tab)
    == ["Not compared yet", "B needs a date on each of its options, to be compared with A."]
}

test "trades on different tickers aren't compared or drawn together, even if a date is missing" {
  (date, shown) = each(("Jun28", "16 Jun 2028"), ("", "No date"))
  tab = open_both("-1 AAPL Jun28 100c @ 2", "")
  axis = tab.texts(css(".price-tick"))
  tab.type("Shorthand for trade B", "-1 MSFT {date} 400c @ 2")
  expect verdict(tab) == [
    "Different tickers",
    "A is on AAPL and B is on MSFT, so their payoffs aren't compared.",
    "16 Jun 2028: A has an unlimited loss.",
    "{shown}: B has an unlimited loss.",
  ]
  expect tab.count(css(".rival, .legend")) == 0 and tab.texts(css(".price-tick")) == axis
  tab.click("Show B")
  expect tab.count(css(".rival, .legend")) == 0 and tab.texts(css(".ticker")) == ["MSFT"]
}

test "trades are compared date by date" {
  tab = open_both("+Mar27 100c +Jun27 100p", "+Mar27 100c +Sep27 100p")
  expect verdict(tab) == [
    "Different payoffs",
    "19 Mar 2027: A and B come to the same amount at every price.",
    "18 Jun 2027: Only A has legs here.",
    "17 Sep 2027: Only B has legs here.",
  ]
  expect tab.count(css(".payoff")) == 2 and tab.count(css(".rival")) == 1
}

test "an unlimited loss is stated on the line of each date that has one" {
  tab = open_both("+Mar27 100c -Jun27 100c -Sep27 100c", "+Mar27 100c -Sep27 100c -Dec27 100c")
  expect verdict(tab) == [
    "Different payoffs",
    "19 Mar 2027: A and B come to the same amount at every price.",
    "18 Jun 2027: Only A has legs here. A has an unlimited loss.",
    "17 Sep 2027: A and B come to the same amount at every price. Both have an unlimited loss.",
    "17 Dec 2027: Only B has legs here. B has an unlimited loss.",
  ]
}

test "both trades are read at the chosen contract size" {
  tab = open_both("100c @ 2", "100c @ 2")
  tab.click("Show B")
  for (size, premium) in [("1 share", "$2"), ("10 shares", "$20"), ("1,000 shares", "$2,000")] {
    tab.type("Contract size", "{size} a contract")
    expect verdict(tab)[0] == "Same payoff" and figures(tab)[0] == premium
  }
}

test "either trade can be shown, with the other drawn over it" {
  tab = open_both("100/110 cs @ 4", "110/120 cs @ 2")
  expect read_line(tab, ".rival", (100, 120), ("+$500", 5))
    == [(92, -2), (110, -2), (120, 8), (128, 8)]
  expect tab.texts(css(".legend")) == ["Trade B"] and figures(tab)[3] == "104"

  tab.click("Above 110: flat")
  tab.click("Show B")
  expect tab.count(css(".driver")) == 0
  expect read_line(tab, ".rival", (100, 120), ("+$500", 5))
    == [(92, -4), (100, -4), (110, 6), (128, 6)]
  expect tab.texts(css(".legend")) == ["Trade A"] and figures(tab)[3] == "112"
  expect tab.texts(css(".leg .title")) == ["Buy 1 call struck at 110", "Sell 1 call struck at 120"]
}

test "there's no verdict on a pad that's empty or half written" {
  tab = open_both("100c", "")
  expect tab.is_focused("Shorthand for trade B")
  expect tab.is_visible("Write a trade in each pad, to see if they have the same payoff.")
  tab.type("Shorthand for trade B", "100c\nsell")
  expect tab.is_visible("The trades will be compared once every line can be read.")
  expect verdict(tab).is_empty() and tab.count(css(".rival")) == 0
}

test "there's no verdict while the first pad is empty or half written either" {
  tab = open_both("", "100c")
  expect tab.is_visible("Write a trade in each pad, to see if they have the same payoff.")
  tab.type("Shorthand", "100c\nsell")
  expect tab.is_visible("The trades will be compared once every line can be read.")
  expect verdict(tab).is_empty()

  tab.click("Show B")
  expect figures(tab)[1] == "Unlimited" and tab.count(css(".rival")) == 0
}

test "trade B has no figures while one of its own lines can't be read" {
  tab = open_both("100c", "90p\nsell")
  expect figures(tab).size == 4
  tab.click("Show B")
  expect figures(tab).is_empty() and tab.has_text(css(".preview .notice"), "Line 2 can't be read")
}

test "a slope of trade B marks its shorthand, and not the same leg of trade A" {
  tab = open_both("+100c", "+90p\nbuy 100c")
  tab.click("Show B")
  tab.click("Above 100: +$100 per $1")
  expect tab.texts(css(".is-marked")).join("") == "buy100c"
}

test "closing the second pad goes back to the first trade, and loses nothing" {
  tab = open_both("100c", "90p")
  tab.click("Show B")
  tab.click("Stop comparing")
  expect tab.texts(css(".expiry-card h2")) == ["Long call"] and tab.count(css(".rival")) == 0
  tab.click("Check against another trade")
  expect tab.value("Shorthand for trade B") == "90p"
}

test "the guide adds to the trade that's shown" {
  tab = open_both("100c", "90p")
  tab.click("Show B")
  tab.click("How to write it")
  tab.click("Add call")
  expect tab.value("Shorthand") == "100c" and tab.value("Shorthand for trade B") == "90p\nbuy 100c"
}
