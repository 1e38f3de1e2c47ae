// A date keeps the day that it meant when it was typed. A test starts on 1 March 2027.
import random
import test_tabs { BrowserTab, css, open_blank_tab, open_tab, wait }
import time { Date }
import ./steps {
  copied_address, figures, kept_notes, leg_dates, open_both, open_with, pick_example,
}
import ../shorthand/samples { days_on }

with test_tabs

const first_day = Date { year: 2027, month: 3, day: 1 }
const day = 24h
const two_marches = "-1 Mar 100c @ 3\n+1 Mar28 100c @ 5"

// Stet 56 counts a wait twice on the page's clock if no tab has been opened yet.
fn start_after(time_passed: Duration) {
  open_blank_tab().close()
  wait(time_passed)
}

type Way = same_tab | new_tab | link | earlier_notes

// Leaves the tab's notes for some time, and gets back to them. A link is opened by `reader`.
fn come_back(tab: BrowserTab, way: Way, away: Duration, reader: Str = "client") -> BrowserTab {
  address = if way == :link { copied_address(tab) } else { "/" }
  if way == :earlier_notes { pick_example(tab, "Straddle") }
  if way != :same_tab { tab.close() }
  wait(away)
  if way == :same_tab { return tab }

  later = open_tab(address, browser: if way == :link { reader } else { "tab" })
  if way == :earlier_notes {
    later.click("Earlier notes")
    later.click("Open")
  }

  later
}

test "a month stays as it was typed up to its expiry" {
  set_time_limit(120s)
  tab = come_back(open_with(two_marches), each(Way.all), day * 18)
  expect tab.value("Shorthand") == two_marches and tab.count(css(".years-written, .caution")) == 0
}

test "a month that has passed gets its year, and one that's typed then is the next to come" {
  set_time_limit(120s)
  tab = come_back(open_with(two_marches), each(Way.all), day * 19)
  expect tab.value("Shorthand") == "-1 Mar27 100c @ 3\n+1 Mar28 100c @ 5"
  expect tab.texts(css(".years-written"))
    == ["The year was written into Mar27, so that it keeps the day that it meant."]
  expect tab.texts(css(".expiry-card header .badge")) == ["19 Mar 2027", "17 Mar 2028"]
  expect figures(tab) == ["$300", "$300", "Unlimited", "103", "$500", "Unlimited", "$500", "105"]
  expect tab.texts(css("article:nth-of-type(1) .caution"))
    == ["This date has passed. A day goes before its month and a year after it, as in 19Mar27."]

  longer = "{tab.value("Shorthand")}\n+1 Mar 90p @ 1"
  tab.type("Shorthand", longer)
  tab.reload()
  expect tab.value("Shorthand") == longer
  expect leg_dates(tab) == ["19 Mar 2027", "17 Mar 2028", "17 Mar 2028"]
  expect figures(tab)[6..] == ["$600", "84 and 106"]
}

test "a link keeps the dates of both trades, and leaves a note alone" {
  (days, months) = each((31, "Mar27/Jun"), (122, "Mar27/Jun27"))
  sender = open_both("buy 10 Mar/Jun 100 cal @ 3.10/5.40 # Mar roll", "+1 5Mar 100c @ 2")
  tab = come_back(sender, :link, day * days)
  expect tab.value("Shorthand") == "buy 10 {months} 100 cal @ 3.10/5.40 # Mar roll"
  expect tab.value("Shorthand for trade B") == "+1 5Mar27 100c @ 2"
  expect leg_dates(tab) == ["19 Mar 2027", "18 Jun 2027"]
}

test "a link's month gets its year, and a ticker that looks like a month doesn't" {
  sender = open_with("+500 $MAR shares ref 240\n-5 Mar 105% c @ 2")
  shown = css(".expiry-card h2, .ticker, .figures .value, .figures .moves, .leg .title")
  expected: List<Text> = [
    "Buy 500 MAR shares at 240 (100% of spot)",
    "Sell 5 MAR calls struck at 252 (105% of spot)",
    "Covered call",
    "MAR",
    "$1,000",
    "$7,000",
    "$119,000",
    "238",
    "From spot: −0.8%",
  ]
  expect sender.texts(shown) == expected

  tab = come_back(sender, :link, day * 19)
  expect tab.value("Shorthand") == "+500 $MAR shares ref 240\n-5 Mar27 105% c @ 2"
  expect tab.texts(shown) == expected
}

test "a link from before notes had a day counts from when it's opened" {
  start_after(day * 31)
  tab = open_tab("/#%7B%22first%22:%22%2B1%20Mar%20100c%20@%202%22%7D")
  expect tab.value("Shorthand") == "+1 Mar 100c @ 2" and leg_dates(tab) == ["17 Mar 2028"]

  // These are 17 and 18 March 2028.
  on_expiry = come_back(tab, :new_tab, day * 351)
  expect on_expiry.value("Shorthand") == "+1 Mar 100c @ 2"
  later = come_back(on_expiry, :new_tab, day)
  expect later.value("Shorthand") == "+1 Mar28 100c @ 2" and leg_dates(later) == ["17 Mar 2028"]
}

test "saved and earlier notes from before they had a day count from when each is opened" {
  tab = open_blank_tab()
  tab.store(:local, "notes", `{"first":"Mar 100c"}`)
  tab.store(:local, "earlier", `[{"first":"Mar 90p"}]`)
  tab.visit("/")
  later = come_back(tab, :new_tab, day * 19)
  expect later.value("Shorthand") == "Mar27 100c"
  later.click("Earlier notes")
  later.click("Open")
  expect leg_dates(later) == ["17 Mar 2028"] and later.count(css(".years-written")) == 0
  expect kept_notes() == ["Mar 90p", "Mar27 100c"]
}

test "an example counts from the day when it's picked, and a year doesn't make it one's own" {
  tab = open_tab("/")
  if each(true, false) { pick_example(tab, "Ratio spread") }
  later = come_back(tab, :new_tab, day * 19)
  expect leg_dates(later) == ["19 Mar 2027", "19 Mar 2027"]
  pick_example(later, "Ratio spread")
  expect leg_dates(later) == ["17 Mar 2028", "17 Mar 2028"]
  expect not later.is_visible("Undo") and not later.is_visible("Earlier notes")
}

test "a trade that's put away keeps its dates, and its own pad says so" {
  tab = open_both("Jun 100c", "Mar 100c, 5Mar 90p, Mar 80p")
  tab.click("Stop comparing")
  later = come_back(tab, :new_tab, day * 19)
  expect later.count(css(".years-written")) == 0
  later.click("Check against another trade")
  expect later.texts(css(".years-written"))
    == ["The year was written into Mar27 and 5Mar27, so that each keeps the day that it meant."]

  // It says so for as long as the dates are there.
  later.paste("Shorthand for trade B", "\n70p")
  expect later.count(css(".years-written")) == 1
  later.type("Shorthand for trade B", "Mar 100c")
  expect later.count(css(".years-written")) == 0
}

test "a saved month keeps its day once it has passed, whether or not it has a year" {
  tab = open_with("Mar 100c @ 1\nMar27 90p @ 1")
  expect tab.texts(css(".leg .expiry")) == ["19 Mar 2027", "19 Mar 2027"]
  tab.close()
  wait(24h * 19)
  expect open_tab("/").texts(css(".leg .expiry")) == ["19 Mar 2027", "19 Mar 2027"]
}

test "a tab that's left open overnight says that a date has passed" {
  tab = open_with("1Mar27 100c @ 1")
  expect tab.count(css(".caution")) == 0
  wait(16h)
  expect tab.has_text(css(".caution"), "This date has passed.")
}

test "Undo brings notes back with their dates, though midnight has passed" {
  start_after(15h - 10s)
  tab = open_with("1Mar 100c")
  pick_example(tab, "Straddle")
  wait(12s)
  tab.click("Undo")
  expect tab.value("Shorthand") == "1Mar27 100c"
}

// The page looks at the clock each minute, and next does so 40 seconds after this midnight.
test "a date that's added just after midnight counts from the new day" {
  start_after(15h - 20s)
  tab = open_with("1Mar 100c @ 1, ")
  wait(25s)
  if each(true, false) {
    for key in ["1", "m", "a", "r", "space", "9", "p"] { tab.press(key) }
  } else {
    tab.paste("Shorthand", "1mar 9p")
  }

  wait(1m)
  expect tab.value("Shorthand") == "1Mar27 100c @ 1, 1mar 9p"
  expect leg_dates(tab) == ["1 Mar 2027", "1 Mar 2028"]
}

test "a key that's pressed as years are written in goes where the caret was" {
  start_after(15h - 20s)
  tab = open_with("1Mar 100c\n90p @ 1\n1Mar 80p")
  tab.press("up")
  wait(25s)
  tab.press("5")
  expect tab.value("Shorthand") == "1Mar27 100c\n90p @ 15\n1Mar27 80p"
}

test "notes that are all selected as years are written in can still be typed over" {
  start_after(15h - 20s)
  tab = open_with("1Mar 100c\n1Mar 80p")
  tab.press("ctrl+a")
  wait(25s)
  tab.press("5")
  expect tab.value("Shorthand") == "5"
}

test "an undo that's pressed as years are written in does nothing" {
  start_after(15h - 20s)
  tab = open_with("1Mar 100c\n90p")
  tab.press("shift+home")
  tab.press("backspace")
  wait(25s)
  tab.press("ctrl+z")
  expect tab.value("Shorthand") == "1Mar27 100c\n"
}

test "a click in a pad as years are written in puts the caret there" {
  start_after(15h - 20s)
  tab = open_with("1Mar 100c @ 1")
  tab.focus("Copy link")
  wait(25s)
  tab.click("Shorthand")
  expect tab.value("Shorthand") == "1Mar27 100c @ 1"
  tab.press("5")
  expect tab.value("Shorthand") == "1Mar27 100c @ 15"
}

test "a pad stays where it was scrolled to as years are written in" {
  start_after(15h - 20s)
  tab = open_with("1Mar 100c{"\n".repeat(30)}?")
  before = tab.bounding_box(css(".is-marked"))
  wait(1m)
  expect tab.value("Shorthand").starts_with("1Mar27")
    and tab.bounding_box(css(".is-marked")) == before
}

test "when tabs all write in a year at midnight, none overwrites or doubles another's notes" {
  set_time_limit(120s)
  tabs = [open_with("1Mar 100c"), open_tab("/"), open_with("1Mar 90p"), open_tab("/")]
  wait(16h)
  expect tabs.map(it => it.value("Shorthand"))
    == ["1Mar27 100c", "1Mar27 100c", "1Mar27 90p", "1Mar27 90p"]
  expect kept_notes() == ["1Mar27 90p", "1Mar27 100c"]

  tabs[0].click("Earlier notes")
  tabs[0].click("Open")
  expect kept_notes() == ["1Mar27 100c", "1Mar27 90p"]
}

test "a year is written in, and the saved notes keep their day, while storage is full" {
  tab = open_with("1Mar 100c")
  tab.set_storage_full(true)
  wait(16h)
  expect tab.value("Shorthand") == "1Mar27 100c" and kept_notes() == ["1Mar27 100c"]
}

test "saved notes that can't be read stay where they are until something is typed" {
  tab = open_blank_tab()
  tab.store(:local, "notes", "damaged")
  tab.visit("/")
  wait(16h)
  expect tab.stored(:local, "notes") == "damaged"
}

fn is_third_friday(date: Date) -> Bool { date.weekday() == 5 and date.day is 15..=21 }

// Each line is written without its year, for a day that's drawn first. Half of those are soon, so
// that they pass in a tab that's left open. A session takes seconds in Chromium, so this draws a
// few.
test "every leg keeps the day that it was typed for, however and whenever it's got back to" {
  set_time_limit(120s)
  var rng = random.new(each(0..4))
  var tab = open_both("", "")
  var meant: List<List<Text>> = [[], []]
  var today = 0
  for _ in 0..8 {
    var ahead = today + rng.below(if rng.below(2) == 0 { 2 } else { 330 })
    is_month = rng.below(3) == 0
    while is_month and not is_third_friday(days_on(ahead, from: first_day)) { ahead += 1 }

    date = days_on(ahead, from: first_day)
    month = time.month_names[date.month - 1][..3]
    which = rng.below(2)
    pad = ["Shorthand", "Shorthand for trade B"][which]
    tab.type(pad, "{tab.value(pad)}+1 {if is_month { "" } else { "{date.day}" }}{month} 100c\n")
    meant[which].push("{date.day} {month} {date.year}")

    way = Way.all[rng.below(Way.all.size)]
    days = 1 + rng.below(if way == :same_tab { 2 } else { 400 })
    tab = come_back(tab, way, day * days, reader: "tab")
    today += days
    for i, letter in ["A", "B"] {
      tab.click("Show {letter}")
      expect leg_dates(tab) == meant[i]
    }

    // Time alone has made no second version of the notes.
    expect not tab.is_visible("Earlier notes")
  }
}

test "the most dates that a trade can have all keep their days" {
  set_time_limit(120s)
  dates = List.filled_by(100, i => days_on(i, from: first_day))
  typed = dates.map(it => "{it.day}{time.month_names[it.month - 1][..3]}")
  tab = open_with("")
  tab.paste("Shorthand", typed.map(it => "-{it} 100c @ 1").join("\n"))
  before = leg_dates(tab)
  later = come_back(tab, :link, day * 100)
  expect later.value("Shorthand") == typed.map(it => "-{it}27 100c @ 1").join("\n")
  expect leg_dates(later) == before and later.count(css(".expiry-card .caution")) == 100
}
