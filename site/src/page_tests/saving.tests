// The notes are saved in the browser, and each tab edits its own copy.
import test_tabs { css, open_tab }
import ./steps { figures, open_with }

with test_tabs

test "the notes are still there after a reload" {
  tab = open_with("-90p @ 2")
  tab.type("Contract size", "10 shares a contract")
  tab.click("Check against another trade")
  tab.type("Shorthand for trade B", "half writ")
  tab.reload()
  expect figures(tab) == ["$20", "$20", "$880", "88"]
  expect tab.value("Shorthand for trade B") == "half writ"
}

test "typing in one tab leaves another's notes alone" {
  first = open_with("100c")
  second = open_tab("/")
  second.type("Shorthand", "90p")
  expect first.value("Shorthand") == "100c"
  expect open_tab("/").value("Shorthand") == "90p"
}

test "when tabs take turns, each keeps its own notes and the latest edit is saved" {
  set_time_limit(120s)
  tabs = [open_with("100c"), open_tab("/"), open_tab("/")]
  for (which, notes) in [(1, "90p"), (2, "80p"), (0, "90p"), (1, "100c"), (2, "100c"), (0, "70p")] {
    tabs[which].type("Shorthand", notes)
    reader = open_tab("/")
    expect reader.value("Shorthand") == notes
    reader.close()
  }

  expect tabs.map(it => it.value("Shorthand")) == ["70p", "100c", "100c"]
  tabs[1].reload()
  expect tabs[1].value("Shorthand") == "70p"
}

test "notes that can't be saved still work, and the page says so" {
  tab = open_with("100c")
  tab.set_storage_full(true)
  tab.type("Shorthand", "90p @ 2")
  expect figures(tab)[3] == "88"
  expect tab.has_text(css("body"), "Your changes couldn't be saved on this device.")
}
