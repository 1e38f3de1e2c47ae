// Undo and redo in a pad are the browser's own, and never make up a trade.
import json
import test_tabs { BrowserTab, css }
import ./notes { Notes }
import ./steps { figures, open_with }

with test_tabs

const long_call = "buy 10 100c @ 4"
const ratio_spread = "{long_call}\nsell 20 110c @ 1"

fn open_with_sale_deleted() -> BrowserTab {
  tab = open_with(ratio_spread)
  tab.press("shift+home")
  tab.press("backspace")
  expect tab.value("Shorthand") == "{long_call}\n"
  tab
}

fn follow_link(tab: BrowserTab, notes: Notes) {
  fragment: Href = "#{json.encode(notes)}"
  tab.visit("/{fragment}")
}

fn expect_undo_to_do_nothing(tab: BrowserTab, text: Str, max_loss: Str) {
  tab.click("Shorthand")
  for key in List.filled(5, "ctrl+z") + List.filled(5, "ctrl+shift+z") {
    tab.press(key)
    expect tab.value("Shorthand") == text and figures(tab)[2] == max_loss
  }
}

test "undo doesn't add a deleted line to a link's trade" {
  tab = open_with_sale_deleted()
  follow_link(tab, Notes { first: "buy 5 90p @ 2" })
  expect_undo_to_do_nothing(tab, "buy 5 90p @ 2", "$1,000")
}

test "undo doesn't add a deleted line to an example" {
  tab = open_with_sale_deleted()
  tab.click("Examples")
  tab.click("Straddle")
  expect_undo_to_do_nothing(
    tab,
    "# A big move, either way\nbuy 2 Sep 250 straddle @ 18.40",
    "$3,680",
  )
}

test "undo doesn't add a deleted line to the guide's" {
  tab = open_with_sale_deleted()
  tab.click("How to write it")
  tab.click("Add put")
  expect_undo_to_do_nothing(tab, "{long_call}\nbuy 100p", "$4,000")
}

test "undo brings back a deleted line, and redo deletes it again" {
  tab = open_with_sale_deleted()
  tab.press("ctrl+z")
  expect tab.value("Shorthand") == ratio_spread and figures(tab)[2] == "Unlimited"
  tab.press("ctrl+shift+z")
  expect tab.value("Shorthand") == "{long_call}\n" and figures(tab)[2] == "$4,000"
}
