import test_tabs { css, open_tab }
import ./examples
import ./steps { figures, open_with }

with test_tabs

test "the notes are still there after a reload" {
  tab = open_with("-90p @ 2")
  tab.type("Contract size", "10 shares a contract")
  tab.click("Check against another trade")
  tab.type("Shorthand for trade B", "half writ")
  tab.reload()
  expect figures(tab) == ["$20", "$20", "$880", "88"]
  expect tab.value("Shorthand for trade B") == "half writ"
}

test "typing in one tab leaves another's notes alone" {
  first = open_with("100c")
  second = open_tab("/")
  second.type("Shorthand", "90p")
  expect first.value("Shorthand") == "100c"
  expect open_tab("/").value("Shorthand") == "90p"
}

test "every example reads back as what it's called" {
  tab = open_tab("/")
  var titles = List<Text>()
  for example in examples.all {
    tab.click("Examples")
    tab.click(example.title)
    titles.push(tab.texts(css(".verdict h2, .preview h2"))[0])
  }

  expect titles == [
    "Call ratio spread",
    "Short iron condor",
    "Long straddle",
    "Collared stock",
    "Custom combination",
    "Call ratio spread",
    "Long call calendar",
    "Same payoff",
    "Same shape, at a different cost",
  ]
  expect not tab.is_visible("Undo")
}

test "Undo brings back one's own notes, even after a second example" {
  tab = open_with("my own 100c")
  for title in ["Straddle", "Covered call or short put"] {
    tab.click("Examples")
    tab.click(title)
  }

  tab.click("Undo")
  expect tab.value("Shorthand") == "my own 100c" and tab.is_visible("Check against another trade")
}
