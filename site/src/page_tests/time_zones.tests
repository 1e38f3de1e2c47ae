// A date counts from the day in its writer's own time zone.
import test_tabs { BrowserTab, css, open_blank_tab, wait }
import ./steps { copied_address, leg_dates, open_with }

with test_tabs

fn open_in(zone: Str) -> BrowserTab {
  tab = open_blank_tab()
  tab.set_time_zone(zone)
  tab.visit("/")
  tab
}

// A test starts just after 09:00 UTC on 1 March 2027, when it's still February in Pago Pago.
test "a date with no year is counted from the reader's own day" {
  (zone, date) = each(("Pacific/Pago_Pago", "28 Feb 2027"), ("Europe/London", "28 Feb 2028"))
  tab = open_in(zone)
  tab.type("Shorthand", "28Feb 100c")
  expect tab.texts(css(".leg .expiry")) == [date]
}

// These waits end a few minutes before the first midnight in Tokyo or New York, or after it.
test "a tab that's been left open shows what a new one would" {
  set_time_limit(120s)
  (zone, waited) = each(
    ("Asia/Tokyo", 6h - 3m),
    ("Asia/Tokyo", 6h + 3m),
    ("America/New_York", 20h - 3m),
    ("America/New_York", 20h + 3m),
  )

  tab = open_in(zone)
  tab.type("Shorthand", "1Mar 100c @ 1\n1Mar27 90p @ 1")
  wait(waited)
  expect tab.texts(css(".legs, .preview")) == open_in(zone).texts(css(".legs, .preview"))
}

test "a link keeps its dates for a reader whose day is behind the sender's" {
  address = copied_address(open_with("28Feb 100c"))
  tab = open_blank_tab(browser: "client")
  tab.set_time_zone("Pacific/Pago_Pago")
  tab.visit(address)
  for _ in 0..2 {
    expect tab.value("Shorthand") == "28Feb28 100c" and leg_dates(tab) == ["28 Feb 2028"]
    expect tab.count(css(".years-written")) == 1
    wait(3h)
  }
}
