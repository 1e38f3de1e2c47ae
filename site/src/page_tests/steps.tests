// Steps and questions that the page tests share.
import json
import test_tabs { BrowserTab, css, open_tab }
import ../notes { Notes }

pub fn open_with(notes: Str) -> BrowserTab {
  tab = open_tab("/")
  tab.type("Shorthand", notes)
  tab
}

pub fn open_both(first: Str, second: Str) -> BrowserTab {
  tab = open_with(first)
  tab.click("Check against another trade")
  tab.type("Shorthand for trade B", second)
  tab
}

// The largest contract makes the largest figures, and pasting is quicker than typing.
pub fn open_large(notes: Str) -> BrowserTab {
  tab = open_with("")
  tab.type("Contract size", "1,000 shares a contract")
  tab.paste("Shorthand", notes)
  tab
}

pub fn follow_link(tab: BrowserTab, notes: Notes) {
  fragment: Href = "#{json.encode(notes)}"
  tab.visit("/{fragment}")
}

pub fn pick_example(tab: BrowserTab, title: Str) {
  tab.click("Examples")
  tab.click(title)
}

pub fn copied_address(tab: BrowserTab) -> Text {
  tab.click("Copy link")
  link = tab.copied() else panic("the link should be copied")
  "/#{link.cut('#').1 else panic("a link has a fragment")}"
}

// All the shorthand that someone who opens the page afresh can get back.
pub fn kept_notes() -> List<Text> {
  tab = open_tab("/")
  pad = tab.value("Shorthand")
  if tab.is_visible("Earlier notes") { tab.click("Earlier notes") }
  kept = [pad] + tab.texts(css(".earlier pre"))
  tab.close()
  kept
}

// The net premium, max profit, max loss and break-even of each expiry.
pub fn figures(tab: BrowserTab) -> List<Text> { tab.texts(css(".figures .value")) }

pub fn leg_dates(tab: BrowserTab) -> List<Text> { tab.texts(css(".leg .expiry")) }

// Reads a line off the graph as a person would, by its axes. Each of those is given as two of its
// labels and what they stand for.
pub fn read_line(
  tab: BrowserTab,
  line: Str,
  prices: (Int, Int),
  profit: (Str, Int),
) -> List<(Int, Int)> {
  x_of =
    [prices.0, prices.1].map(price => coordinate(tab, css(".price-tick", text: "{price}"), "x"))
  y_of = ["$0", profit.0].map(label => coordinate(tab, css(".profit-tick", text: label), "y"))
  points = tab.attribute(css(line), "points") else panic("the line should be drawn")
  points.split(' ').map(point => {
    (x, y) = point.cut(',')
    price = F64(prices.0) + F64(prices.1 - prices.0) * (number(x) - x_of[0]) / (x_of[1] - x_of[0])
    made = F64(profit.1) * (number(y else "") - y_of[0]) / (y_of[1] - y_of[0])
    (whole(price), whole(made))
  })
}

pub fn coordinate(tab: BrowserTab, target: Str, name: Str) -> F64 {
  number(tab.attribute(target, name) else "")
}

fn number(text: Str) -> F64 { text.to_float() else panic("“{text}” should be a number") }

fn whole(value: F64) -> Int { value.round().to_int() else panic("it should be finite") }
