// The menu of examples.
import test_tabs { css, open_tab, wait }
import ./steps { open_with, pick_example }
import ../examples
import ../shorthand/samples

with test_tabs

test "every example reads back as what it's called" {
  tab = open_tab("/")
  var titles = List<Text>()
  for example in examples.all(samples.today) {
    pick_example(tab, example.title)
    titles.push(tab.texts(css(".verdict h2, .preview h2"))[0])
  }

  expect titles == [
    "Call ratio spread",
    "Short iron condor",
    "Long straddle",
    "Long strangle",
    "Collared stock",
    "Custom combination",
    "Call ratio spread",
    "Long call calendar",
    "Same payoff",
    "Same shape, at a different cost",
  ]
  expect not tab.is_visible("Undo")
}

test "the calendar example and the guide's calendar can be read in April" {
  wait(24h * 40)
  tab = open_tab("/")
  pick_example(tab, "Calendar")
  expect tab.texts(css(".preview h2")).first() == "Long call calendar"

  tab.type("Shorthand", "")
  tab.click("How to write it")
  tab.click("Add put calendar")
  expect tab.texts(css(".preview h2")).first() == "Long put calendar"
}

test "Undo brings back one's own notes, even after a second example" {
  tab = open_with("my own 100c")
  for title in ["Straddle", "Covered call or short put"] { pick_example(tab, title) }

  tab.click("Undo")
  expect tab.value("Shorthand") == "my own 100c" and tab.is_visible("Check against another trade")
}

test "an example that's opened over trade B is the one that's shown" {
  tab = open_with("100c")
  tab.click("Check against another trade")
  tab.click("Show B")
  pick_example(tab, "Straddle")
  expect tab.texts(css(".expiry-card h2")) == ["Long straddle"]
}
