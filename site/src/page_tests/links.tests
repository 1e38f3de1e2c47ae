// Copying a link, and following one.
import test_tabs { css, open_tab }
import ./steps { copied_address, figures, open_with }

with test_tabs

test "a link opens the same trade for someone else, who can then edit it" {
  notes = "# 50% off, & “more”\n+2 100c @ 4"
  sender = open_with(notes)
  sender.type("Contract size", "10 shares a contract")
  friend = open_tab(copied_address(sender), browser: "friend")
  expect friend.value("Shorthand") == notes and figures(friend)[0] == "$80"

  friend.type("Shorthand", "90p")
  friend.reload()
  expect friend.value("Shorthand") == "90p" and friend.address() == "/"
}

test "a link to a comparison opens both trades" {
  sender = open_with("100c @ 2")
  sender.click("Check against another trade")
  sender.type("Shorthand for trade B", "100c @ 3")
  friend = open_tab(copied_address(sender), browser: "friend")
  expect friend.texts(css(".verdict p")) == ["A is $100 better off at every price."]
}

test "a link leaves out a trade that was put away, and offers back what it replaces" {
  tab = open_with("100c")
  tab.click("Check against another trade")
  tab.type("Shorthand for trade B", "secret")
  expect copied_address(tab).contains("secret")
  tab.click("Stop comparing")
  address = copied_address(tab)
  expect not address.contains("secret")

  tab.type("Shorthand", "90p")
  opened = open_tab(address)
  expect opened.value("Shorthand") == "100c"
  opened.click("Undo")
  expect opened.value("Shorthand") == "90p"
}

test "a damaged link leaves the notes as they were" {
  _ = open_with("90p")
  tab = open_tab("/#%7B%22first%22:%22100")
  expect tab.is_visible("That link is damaged, so your own notes are shown.")
  expect tab.value("Shorthand") == "90p"
}
