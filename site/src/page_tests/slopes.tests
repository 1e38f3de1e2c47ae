// Picking a slope, and the table of slopes.
import test_tabs { BrowserTab, css }
import ./steps { open_with, pick_example, read_line }

with test_tabs

const spread_and_put = "+2 100c @ 4, -2 110c @ 1\n-1 90p @ 2"

fn highlighted(tab: BrowserTab) -> List<Text> { tab.texts(css(".driver .leg-number")) }

test "clicking a slope highlights the legs that produce it, and their shorthand" {
  tab = open_with(spread_and_put)
  tab.click("From 100 to 110: +$200 per $1")
  expect highlighted(tab) == ["1"]

  // The pad colors each word and number separately, and the pieces come without their spaces.
  expect tab.texts(css(".is-marked")).join("") == "+2100c@4"
  expect tab.texts(css(".explanation")) == ["From 100 to 110, each $1 rise adds $200."]
  expect read_line(tab, ".highlight", (100, 110), ("+$1k", 10)) == [(100, -4), (110, 16)]

  tab.click("Below 90: +$100 per $1")
  expect highlighted(tab) == ["3"]
  expect tab.texts(css(".slope-note .leg-number")) == ["3"]
}

test "a flat slope has legs that cancel, or none" {
  tab = open_with(spread_and_put)
  tab.click("Above 110: flat")
  expect highlighted(tab) == ["1", "2"]
  expect tab.texts(css(".slope-note b")) == ["+$200 per $1", "−$200 per $1"]
  expect tab.is_visible("Above 110, the line is flat, because these legs cancel out.")

  tab.click("From 90 to 100: flat")
  expect highlighted(tab).is_empty()
  expect tab.is_visible(
    "From 90 to 100, every option expires worthless, so only the premiums count."
  )
}

test "a second click or Escape lets go" {
  tab = open_with("-100c")
  tab.double_click("Above 100: −$100 per $1")
  expect highlighted(tab).is_empty()
  tab.click("Above 100: −$100 per $1")
  expect tab.is_visible("Above 100, each $1 rise costs $100.")
  tab.press("escape")
  expect highlighted(tab).is_empty()
}

test "a slope highlights only the legs of its own date" {
  tab = open_with("+Mar27 100c +2 Jun27 100c")
  tab.click("Above 100: +$200 per $1")
  expect highlighted(tab) == ["2"] and tab.count(css(".highlight")) == 1
}

test "the highlight follows an edit, and goes with its corner" {
  tab = open_with("+100c")
  tab.click("Above 100: +$100 per $1")
  tab.type("Shorthand", "+90p +3 100c")
  expect highlighted(tab) == ["2"]
  tab.type("Shorthand", "+90p +3 100c\n?")
  expect highlighted(tab).is_empty() and tab.texts(css(".is-marked")) == ["?"]
  tab.type("Shorthand", "+90p +3 101c")
  expect highlighted(tab).is_empty()
}

test "a picked slope outlasts a change of contract size, but not an example" {
  notes = "buy 10 100c @ 4\nsell 20 110c @ 1"
  tab = open_with(notes)
  tab.click("Above 110: −$1,000 per $1")
  tab.type("Contract size", "10 shares a contract")
  expect highlighted(tab) == ["1", "2"]
  expect tab.texts(css(".explanation")) == ["Above 110, each $1 rise costs $100."]

  // This example has a corner at 110 too.
  pick_example(tab, "Ratio spread")
  expect highlighted(tab).is_empty() and tab.value("Contract size") == "hundred"
  expect tab.is_visible("The example replaced your notes.")
  tab.click("Undo")
  expect tab.value("Shorthand") == notes and tab.value("Contract size") == "ten"
}

// The example above is on another date, which is enough to lose the slope.
test "nor does it outlast an example that has the same slope on the same date" {
  tab = open_with("buy Mar 110c")
  tab.click("Above 110: +$100 per $1")
  expect highlighted(tab) == ["1"]
  pick_example(tab, "Ratio spread")
  expect highlighted(tab).is_empty()
}

test "the table has the profit at each corner, and picks a slope too" {
  tab = open_with("+2 100c @ 4, -3 110c @ 1\n-1 90p @ 2")
  expect tab.texts(css(".slope-table td")) == [
    "Below 90", "−$9,300", "−$300", "+$100 per $1",
    "From 90 to 100", "−$300", "−$300", "flat",
    "From 100 to 110", "−$300", "+$1,700", "+$200 per $1",
    "Above 110", "+$1,700", "Unlimited loss", "−$100 per $1",
  ]
  tab.click("Above 110")
  expect highlighted(tab) == ["1", "2"]
}

test "on a phone, each amount is on one line with its sign" {
  (notes, loss, fits) = each(
    ("sell 250 SPX Jun28 5800p @ 117.85", "−$142,053,750", true),
    ("sell 250 SPX Jun28 5800c @ 117.85", "−$25,000", true),
    ("sell 1,000,000 999,999 straddle @ 1", "−$99,999,800,000,000", false),
  )
  tab = open_with(notes)
  tab.resize(390, 800)
  expect tab.texts(css(".slope-table .amount")).has(loss)

  // A line is about 18 pixels high.
  expect tab.bounding_boxes(css(".slope-table .amount")).all(it => it.height < 24.0)
  expect tab.overflows_horizontally(css(".slope-table")) != fits
  expect not tab.overflows_horizontally(css("html"))
}
