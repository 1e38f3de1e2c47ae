import test_tabs { BrowserTab, css, open_blank_tab, open_tab, wait }
import ./examples
import ./shorthand/samples
import ./steps { copied_address, figures, kept_notes, open_with, pick_example }

with test_tabs

test "the notes are still there after a reload" {
  tab = open_with("-90p @ 2")
  tab.type("Contract size", "10 shares a contract")
  tab.click("Check against another trade")
  tab.type("Shorthand for trade B", "half writ")
  tab.reload()
  expect figures(tab) == ["$20", "$20", "$880", "88"]
  expect tab.value("Shorthand for trade B") == "half writ"
}

test "typing in one tab leaves another's notes alone" {
  first = open_with("100c")
  second = open_tab("/")
  second.type("Shorthand", "90p")
  expect first.value("Shorthand") == "100c"
  expect open_tab("/").value("Shorthand") == "90p"
}

test "when tabs take turns, each keeps its own notes and the latest edit is saved" {
  set_time_limit(120s)
  tabs = [open_with("100c"), open_tab("/"), open_tab("/")]
  for (which, notes) in [(1, "90p"), (2, "80p"), (0, "90p"), (1, "100c"), (2, "100c"), (0, "70p")] {
    tabs[which].type("Shorthand", notes)
    reader = open_tab("/")
    expect reader.value("Shorthand") == notes
    reader.close()
  }

  expect tabs.map(it => it.value("Shorthand")) == ["70p", "100c", "100c"]
  tabs[1].reload()
  expect tabs[1].value("Shorthand") == "70p"
}

test "notes that can't be saved still work, and the page says so" {
  tab = open_with("100c")
  tab.set_storage_full(true)
  tab.type("Shorthand", "90p @ 2")
  expect figures(tab)[3] == "88"
  expect tab.has_text(css("body"), "Your changes couldn't be saved on this device.")
}

// A test starts just after 09:00 UTC on 1 March 2027, when it's still February in Pago Pago.
test "a date with no year is counted from the reader's own day" {
  (zone, date) = each(("Pacific/Pago_Pago", "28 Feb 2027"), ("Europe/London", "28 Feb 2028"))
  tab = open_blank_tab()
  tab.set_time_zone(zone)
  tab.visit("/")
  tab.type("Shorthand", "28Feb 100c")
  expect tab.texts(css(".leg .expiry")) == [date]
}

test "a saved month keeps its day once it has passed, whether or not it has a year" {
  tab = open_with("Mar 100c @ 1\nMar27 90p @ 1")
  expect tab.texts(css(".leg .expiry")) == ["19 Mar 2027", "19 Mar 2027"]
  tab.close()
  wait(24h * 19)
  expect open_tab("/").texts(css(".leg .expiry")) == ["19 Mar 2027", "19 Mar 2027"]
}

test "a tab that's left open overnight says that a date has passed" {
  tab = open_with("1Mar27 100c @ 1")
  expect tab.count(css(".caution")) == 0
  wait(16h)
  expect tab.has_text(css(".caution"), "This date has passed.")
}

fn open_in(zone: Str) -> BrowserTab {
  tab = open_blank_tab()
  tab.set_time_zone(zone)
  tab.visit("/")
  tab
}

// These waits end a few minutes before the first midnight in Tokyo or New York, or after it.
test "a tab that's been left open shows what a new one would" {
  set_time_limit(120s)
  (zone, waited) = each(
    ("Asia/Tokyo", 6h - 3m),
    ("Asia/Tokyo", 6h + 3m),
    ("America/New_York", 20h - 3m),
    ("America/New_York", 20h + 3m),
  )

  tab = open_in(zone)
  tab.type("Shorthand", "1Mar 100c @ 1\n1Mar27 90p @ 1")
  wait(waited)
  expect tab.texts(css(".legs, .preview")) == open_in(zone).texts(css(".legs, .preview"))
}

test "every example reads back as what it's called" {
  tab = open_tab("/")
  var titles = List<Text>()
  for example in examples.all(samples.today) {
    pick_example(tab, example.title)
    titles.push(tab.texts(css(".verdict h2, .preview h2"))[0])
  }

  expect titles == [
    "Call ratio spread",
    "Short iron condor",
    "Long straddle",
    "Long strangle",
    "Collared stock",
    "Custom combination",
    "Call ratio spread",
    "Long call calendar",
    "Same payoff",
    "Same shape, at a different cost",
  ]
  expect not tab.is_visible("Undo")
}

test "the calendar example and the guide's calendar can be read in April" {
  wait(24h * 40)
  tab = open_tab("/")
  pick_example(tab, "Calendar")
  expect tab.texts(css(".preview h2")).first() == "Long call calendar"

  tab.type("Shorthand", "")
  tab.click("How to write it")
  tab.click("Add put calendar")
  expect tab.texts(css(".preview h2")).first() == "Long put calendar"
}

test "Undo brings back one's own notes, even after a second example" {
  tab = open_with("my own 100c")
  for title in ["Straddle", "Covered call or short put"] { pick_example(tab, title) }

  tab.click("Undo")
  expect tab.value("Shorthand") == "my own 100c" and tab.is_visible("Check against another trade")
}

test "an example that's opened over trade B is the one that's shown" {
  tab = open_with("100c")
  tab.click("Check against another trade")
  tab.click("Show B")
  pick_example(tab, "Straddle")
  expect tab.texts(css(".expiry-card h2")) == ["Long straddle"]
}

test "a link opens the same trade for someone else, who can then edit it" {
  notes = "# 50% off, & “more”\n+2 100c @ 4"
  sender = open_with(notes)
  sender.type("Contract size", "10 shares a contract")
  friend = open_tab(copied_address(sender), browser: "friend")
  expect friend.value("Shorthand") == notes and figures(friend)[0] == "$80"

  friend.type("Shorthand", "90p")
  friend.reload()
  expect friend.value("Shorthand") == "90p" and friend.address() == "/"
}

test "a link to a comparison opens both trades" {
  sender = open_with("100c @ 2")
  sender.click("Check against another trade")
  sender.type("Shorthand for trade B", "100c @ 3")
  friend = open_tab(copied_address(sender), browser: "friend")
  expect friend.texts(css(".verdict p")) == ["A is $100 better off at every price."]
}

test "a link leaves out a trade that was put away, and offers back what it replaces" {
  tab = open_with("100c")
  tab.click("Check against another trade")
  tab.type("Shorthand for trade B", "secret")
  expect copied_address(tab).contains("secret")
  tab.click("Stop comparing")
  address = copied_address(tab)
  expect not address.contains("secret")

  tab.type("Shorthand", "90p")
  opened = open_tab(address)
  expect opened.value("Shorthand") == "100c"
  opened.click("Undo")
  expect opened.value("Shorthand") == "90p"
}

test "a damaged link leaves the notes as they were" {
  _ = open_with("90p")
  tab = open_tab("/#%7B%22first%22:%22100")
  expect tab.is_visible("That link is damaged, so your own notes are shown.")
  expect tab.value("Shorthand") == "90p"
}

test "one's own notes outlast the Undo of an example or a link" {
  tab = open_with("-90p @ 2")
  if each(true, false) {
    pick_example(tab, "Straddle")
  } else {
    tab.visit("/#%7B%22first%22:%22100c%22%7D")
  }

  wait(21s)
  expect not tab.is_visible("Undo") and kept_notes().has("-90p @ 2")
}

test "Undo doesn't lose what was typed over the example" {
  tab = open_with("-90p @ 2")
  pick_example(tab, "Straddle")
  tab.type("Shorthand", "+95c @ 3")
  tab.click("Undo")
  expect kept_notes() == ["-90p @ 2", "+95c @ 3"]
}

test "a click in a tab that was left open doesn't lose the work of one that's been closed" {
  stale = open_tab("/")
  open_with("-90p @ 2").close()
  stale.click("Check against another trade")
  expect kept_notes().has("-90p @ 2")
}

test "earlier notes come back with both trades and their contract size" {
  tab = open_with("-90p @ 2")
  tab.type("Contract size", "10 shares a contract")
  tab.click("Check against another trade")
  tab.type("Shorthand for trade B", "-90p @ 3")
  pick_example(tab, "Straddle")
  tab.reload()
  tab.click("Earlier notes")
  expect tab.texts(css(".earlier pre")) == ["-90p @ 2", "-90p @ 3"]
  tab.click("Open")
  expect tab.texts(css(".verdict p")) == ["B is $10 better off at every price."]

  // They're off the list, and an example isn't put on it.
  expect not tab.is_visible("Earlier notes") and tab.is_focused("Shorthand")
}

test "a tab can take back its own notes after another tab has saved" {
  tab = open_with("-90p @ 2")
  open_with("100c").close()
  tab.click("Earlier notes")
  tab.click("Open")
  expect kept_notes() == ["-90p @ 2", "100c"]
}

test "earlier notes can be deleted, and that can be undone" {
  tab = open_with("-90p @ 2")
  other = open_with("100c")
  other.click("Earlier notes")
  other.click("Delete")
  expect other.count(css(".earlier li")) == 0 and not tab.is_visible("Earlier notes")
  other.click("Undo")
  expect other.texts(css(".earlier pre")) == ["-90p @ 2"]
}
