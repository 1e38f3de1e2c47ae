// Undo and redo in a pad are the browser's own, and never make up a trade.
import random
import test_tabs { BrowserTab, open_tab, wait }
import ./steps { figures, follow_link, open_both, open_with, pick_example }
import ../notes { Notes }

with test_tabs

const long_call = "buy 10 100c @ 4"
const ratio_spread = "{long_call}\nsell 20 110c @ 1"

fn open_with_sale_deleted() -> BrowserTab {
  tab = open_with(ratio_spread)
  tab.press("shift+home")
  tab.press("backspace")
  expect tab.value("Shorthand") == "{long_call}\n"
  tab
}

fn expect_undo_to_do_nothing(tab: BrowserTab, text: Str, max_loss: Str) {
  tab.click("Shorthand")
  for key in List.filled(5, "ctrl+z") + List.filled(5, "ctrl+shift+z") {
    tab.press(key)
    expect tab.value("Shorthand") == text and figures(tab)[2] == max_loss
  }
}

test "undo doesn't add a deleted line to a link's trade" {
  tab = open_with_sale_deleted()
  follow_link(tab, Notes { first: "buy 5 90p @ 2" })
  expect_undo_to_do_nothing(tab, "buy 5 90p @ 2", "$1,000")
}

test "undo doesn't add a deleted line to an example" {
  tab = open_with_sale_deleted()
  pick_example(tab, "Straddle")
  expect_undo_to_do_nothing(
    tab,
    "# A big move, either way\nbuy 2 Sep 250 straddle @ 18.40",
    "$3,680",
  )
}

test "undo doesn't add a deleted line to the guide's" {
  tab = open_with_sale_deleted()
  tab.click("How to write it")
  tab.click("Add put")
  expect_undo_to_do_nothing(tab, "{long_call}\nbuy 100p", "$4,000")
}

test "undo brings back a deleted line, and redo deletes it again" {
  tab = open_with_sale_deleted()
  tab.press("ctrl+z")
  expect tab.value("Shorthand") == ratio_spread and figures(tab)[2] == "Unlimited"
  tab.press("ctrl+shift+z")
  expect tab.value("Shorthand") == "{long_call}\n" and figures(tab)[2] == "$4,000"
}

test "undo outlasts a change to the notes that leaves the pad's text alone" {
  tab = open_with_sale_deleted()
  tab.type("Contract size", "10 shares a contract")
  tab.click("Check against another trade")
  tab.click("Stop comparing")
  tab.click("Shorthand")
  tab.press("ctrl+z")
  expect tab.value("Shorthand") == ratio_spread
  expect figures(tab) == ["$200", "$800", "Unlimited", "102 and 118"]
}

const pads = ["Shorthand", "Shorthand for trade B"]

// Every way that the page has of changing a pad's text.
type Rewrite = link | example | guide | toast | earlier_notes | year

// All the text that each pad has held.
type Session { tab: BrowserTab, held: List<Set<Text>> = [Set(), Set()] }

fn Session.texts(self) -> List<Text> { pads.map(it => @tab.value(it)) }

fn Session.look(edit self) {
  for i, text in @texts() { @held[i].add(text) }
}

fn Session.edit_pad(edit self, pad: Str, keys: [Str]) {
  @tab.press_in(pad, "ctrl+end")
  for key in keys {
    @tab.press(key)
    @look()
  }
}

fn Session.undo_and_redo(self, pad: Str) {
  @tab.focus(pad)
  for key in List.filled(6, "ctrl+z") + List.filled(6, "ctrl+shift+z") {
    @tab.press(key)
    for i, text in @texts() { expect @held[i].has(text) }
  }
}

fn Session.rewrite(edit self, way: Rewrite, pad: Str) {
  before = @tab.value(pad)
  match way {
    :link => follow_link(@tab, Notes { first: "+90p", second: "+80p", is_comparing: true })
    :example | :toast | :earlier_notes => { pick_example(@tab, "Covered call or short put") }
    :guide => {
      @tab.click(if pad == pads[0] { "Show A" } else { "Show B" })
      @tab.click("How to write it")
      @tab.click("Add put")
    }
    :year => wait(16h)
  }

  expect @tab.value(pad) != before
  @look()

  // These two bring back what the example replaced, so the example is edited first.
  if way is not :toast | :earlier_notes { return }
  @edit_pad(pad, ["shift+home", "backspace"])
  if way == :toast {
    @tab.click("Undo")
  } else {
    @tab.click("Earlier notes")
    @tab.click("Open")
  }

  expect @tab.value(pad) == before
}

const edits: List<List<Text>> = [
  ["7", "c"], ["enter", "9", "p"], ["backspace"], ["home", "tab"], ["shift+home", "backspace"],
  ["shift+left", "shift+left", "5"], ["up", "home", "delete"], ["8", "ctrl+z"],
]

// A session takes seconds in Chromium, so this draws one for each way and each pad.
test "however the page changes a pad, undo and redo give only text that it has held" {
  set_time_limit(120s)
  (way, which) = (each(Rewrite.all), each(0, 1))
  var rng = random.new(2 * Int(way) + which)
  var session = Session { tab: open_tab("/") }
  session.tab.click("Check against another trade")
  session.look()
  for pad in pads {
    session.tab.press_in(pad, "ctrl+a")
    session.tab.paste(pad, "+1Mar 100c\n+1 90p @ 2\n-2 110c @ 1")
  }

  session.look()

  pad = pads[which]
  for _ in 0..3 {
    session.edit_pad(pads[rng.below(2)], edits[rng.below(edits.size)])
  }

  session.edit_pad(pad, ["shift+home", "backspace"])
  session.rewrite(way, pad)
  session.undo_and_redo(pad)

  // New steps go on top of any old ones.
  for _ in 0..2 {
    session.edit_pad(pads[rng.below(2)], edits[rng.below(edits.size)])
  }

  session.undo_and_redo(pad)
}

test "a link leaves the caret in its pad, and typing can be undone there and in the other pad" {
  tab = open_both("100c", "90p")
  tab.press("backspace")
  tab.focus("Shorthand")
  follow_link(tab, Notes { first: "110c @ 1", second: "90", is_comparing: true })
  tab.press("5")
  for (key, first, second) in [
    ("ctrl+z", "110c @ 1", "90"),
    ("ctrl+z", "110c @ 1", "90p"),
    ("ctrl+shift+z", "110c @ 1", "90"),
    ("ctrl+shift+z", "110c @ 15", "90"),
  ] {
    tab.press(key)
    expect pads.map(it => tab.value(it)) == [first, second]
  }
}
