// Notes that an example, a link or another tab replaced can be got back.
import test_tabs { css, open_tab, wait }
import ./steps { kept_notes, open_with, pick_example }

with test_tabs

test "one's own notes outlast the Undo of an example or a link" {
  tab = open_with("-90p @ 2")
  if each(true, false) {
    pick_example(tab, "Straddle")
  } else {
    tab.visit("/#%7B%22first%22:%22100c%22%7D")
  }

  wait(21s)
  expect not tab.is_visible("Undo") and kept_notes().has("-90p @ 2")
}

test "Undo doesn't lose what was typed over the example" {
  tab = open_with("-90p @ 2")
  pick_example(tab, "Straddle")
  tab.type("Shorthand", "+95c @ 3")
  tab.click("Undo")
  expect kept_notes() == ["-90p @ 2", "+95c @ 3"]
}

test "a click in a tab that was left open doesn't lose the work of one that's been closed" {
  stale = open_tab("/")
  open_with("-90p @ 2").close()
  stale.click("Check against another trade")
  expect kept_notes().has("-90p @ 2")
}

test "earlier notes come back with both trades and their contract size" {
  tab = open_with("-90p @ 2")
  tab.type("Contract size", "10 shares a contract")
  tab.click("Check against another trade")
  tab.type("Shorthand for trade B", "-90p @ 3")
  pick_example(tab, "Straddle")
  tab.reload()
  tab.click("Earlier notes")
  expect tab.texts(css(".earlier pre")) == ["-90p @ 2", "-90p @ 3"]
  tab.click("Open")
  expect tab.texts(css(".verdict p")) == ["B is $10 better off at every price."]

  // They're off the list, and an example isn't put on it.
  expect not tab.is_visible("Earlier notes") and tab.is_focused("Shorthand")
}

test "a tab can take back its own notes after another tab has saved" {
  tab = open_with("-90p @ 2")
  open_with("100c").close()
  tab.click("Earlier notes")
  tab.click("Open")
  expect kept_notes() == ["-90p @ 2", "100c"]
}

test "earlier notes can be deleted, and that can be undone" {
  tab = open_with("-90p @ 2")
  other = open_with("100c")
  other.click("Earlier notes")
  other.click("Delete")
  expect other.count(css(".earlier li")) == 0 and not tab.is_visible("Earlier notes")
  other.click("Undo")
  expect other.texts(css(".earlier pre")) == ["-90p @ 2"]
}
