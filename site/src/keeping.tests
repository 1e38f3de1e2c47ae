import test_tabs { BrowserTab, css, open_tab }
import ./examples
import ./steps { figures, open_with }

with test_tabs

test "the notes are still there after a reload" {
  tab = open_with("-90p @ 2")
  tab.type("Contract size", "10 shares a contract")
  tab.click("Check against another trade")
  tab.type("Shorthand for trade B", "half writ")
  tab.reload()
  expect figures(tab) == ["$20", "$20", "$880", "88"]
  expect tab.value("Shorthand for trade B") == "half writ"
}

test "typing in one tab leaves another's notes alone" {
  first = open_with("100c")
  second = open_tab("/")
  second.type("Shorthand", "90p")
  expect first.value("Shorthand") == "100c"
  expect open_tab("/").value("Shorthand") == "90p"
}

test "every example reads back as what it's called" {
  tab = open_tab("/")
  var titles = List<Text>()
  for example in examples.all {
    tab.click("Examples")
    tab.click(example.title)
    titles.push(tab.texts(css(".verdict h2, .preview h2"))[0])
  }

  expect titles == [
    "Call ratio spread",
    "Short iron condor",
    "Long straddle",
    "Collared stock",
    "Custom combination",
    "Call ratio spread",
    "Long call calendar",
    "Same payoff",
    "Same shape, at a different cost",
  ]
  expect not tab.is_visible("Undo")
}

test "Undo brings back one's own notes, even after a second example" {
  tab = open_with("my own 100c")
  for title in ["Straddle", "Covered call or short put"] {
    tab.click("Examples")
    tab.click(title)
  }

  tab.click("Undo")
  expect tab.value("Shorthand") == "my own 100c" and tab.is_visible("Check against another trade")
}

fn copied_address(tab: BrowserTab) -> Text {
  tab.click("Copy link")
  link = tab.copied() else panic("the link should be copied")
  "/#{link.cut('#').1 else panic("a link has a fragment")}"
}

test "a link opens the same trade for someone else, who can then edit it" {
  notes = "# 50% off, & “more”\n+2 100c @ 4"
  sender = open_with(notes)
  sender.type("Contract size", "10 shares a contract")
  friend = open_tab(copied_address(sender), browser: "friend")
  expect friend.value("Shorthand") == notes and figures(friend)[0] == "$80"

  friend.type("Shorthand", "90p")
  friend.reload()
  expect friend.value("Shorthand") == "90p" and friend.address() == "/"
}

test "a link leaves out a trade that was put away, and offers back what it replaces" {
  tab = open_with("100c")
  tab.click("Check against another trade")
  tab.type("Shorthand for trade B", "secret")
  expect copied_address(tab).contains("secret")
  tab.click("Stop comparing")
  address = copied_address(tab)
  expect not address.contains("secret")

  tab.type("Shorthand", "90p")
  opened = open_tab(address)
  expect opened.value("Shorthand") == "100c"
  opened.click("Undo")
  expect opened.value("Shorthand") == "90p"
}

test "a damaged link leaves the notes as they were" {
  _ = open_with("90p")
  tab = open_tab("/#%7B%22first%22:%22100")
  expect tab.is_visible("That link is damaged, so your own notes are shown.")
  expect tab.value("Shorthand") == "90p"
}
