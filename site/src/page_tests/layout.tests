// An index trade can be read in either pad, and a card's numbers in a window of any width.
import random
import test_tabs { BoundingBox, BrowserTab, css }
import ./steps { figures, open_both, open_large, open_with }

with test_tabs

test "an index iron condor can be seen from its side to its premium" {
  (pad, letter) = each(("Shorthand", "A"), ("Shorthand for trade B", "B"))
  tab = open_both("", "")
  tab.resize(1366, 800)
  tab.type(pad, "sell 25 Jun28 5800/5850/6150/6200 iron condor @ 17.85")
  expect not tab.overflows_horizontally(css(".code-field"))
  tab.click("Show {letter}")
  expect figures(tab)[2] == "$80,375"
}

// A test's browser draws no scroll bars, but the pad and its column may each need one.
const scroll_bars = 34.0

test "a line of 60 characters is in view, with a mistake at either end marked in its place" {
  set_time_limit(120s)
  pad = each("Shorthand", "Shorthand for trade B")
  tab = open_both("", "")
  tab.resize(1366, 800)

  // The numbers of a hundred lines take more room.
  above = "\n".repeat(each(0, 99))
  marks = ["?{"W".repeat(59)}", "{"W".repeat(59)}?"].map(line => {
    tab.type(pad, "")
    tab.paste(pad, "{above}{line}")
    expect not tab.overflows_horizontally(css(".code-field"))
    tab.bounding_box(css(".is-marked"))
  })

  field = tab.bounding_box(css(".has-problems .code-field"))
  (first, last) = (marks[0], marks[1])
  expect field.x <= first.x and last.x + last.width + scroll_bars <= field.x + field.width
  expect (last.x - first.x - 59.0 * first.width).abs() < 2.0 and last.y == first.y
}

test "a break-even in sixtieths is a decimal everywhere, with its fraction under the figure" {
  tab = open_with("sell 3 Mar28 5800/6150 strangle @ 17.85\nbuy 2 5000p @ 1.10")
  tab.resize(1366, 800)
  (low, high) = ("≈ 5,782.8833", "≈ 6,167.1167")
  expect figures(tab)[3] == "{low} and {high}"
  expect tab.texts(css(".figures .note"))[3] == "exactly 5,782 53/60 and 6,167 7/60"
  expect tab.texts(css(".outcome"))
    == ["It makes money between {low} and {high}. It loses money below {low} or above {high}."]
  expect tab.texts(css(".loss-warning"))[0].ends_with("The profit is gone at {high}.")
  expect tab.texts(css(".break-even")) == [low, high]
}

test "all four strikes of an index iron condor are labeled over their corners, with no overlap" {
  strikes = each("5,800/5,850/6,150/6,200", "5,845/5,850/6,150/6,155")
  tab = open_with("sell 25 Jun28 {strikes} ic @ 17.85")
  tab.resize(1366, 800)
  expect tab.texts(css(".strike")).join("/") == strikes

  (boxes, corners) = (tab.bounding_boxes(css(".strike")), tab.bounding_boxes(css(".corner")))
  for i, box in boxes {
    expect (box.x + box.width / 2.0 - corners[i].x - corners[i].width / 2.0).abs() < 1.0
    for left in boxes[..i] {
      expect left.x + left.width < box.x or (left.y - box.y).abs() >= box.height
    }
  }
}

const figure_line_height = 32.0

test "a large amount is on one line of its card" {
  set_time_limit(120s)
  (notes, contract, amounts) = each(
    ("sell 250 SPX Jun28 5800p @ 117.85", "100", "$2,946,250 $142,053,750"),
    ("sell 2500 NDX Jun28 19500/21500 strangle @ 1117.8525 ref 20512.37", "100", "$279,463,125"),
    ("sell 1,000,000 1,000,000p @ 0.0001", "1,000", "$999,999,999,900,000"),
  )
  tab = open_with(notes)
  tab.type("Contract size", "{contract} shares a contract")
  for width in [320, 360, 390, 1100, 1366] {
    tab.resize(width, 800)
    expect not tab.overflows_horizontally(css("html"))
    for amount in amounts.split(' ') {
      boxes = tab.bounding_boxes(css(".figures .value", text: amount))
      expect boxes.all(it => it.height < 1.5 * figure_line_height)
    }
  }
}

fn expect_apart_and_within(boxes: [BoundingBox], outer: BoundingBox) {
  slack = 0.5
  for i, box in boxes {
    expect outer.x <= box.x + slack and box.x + box.width <= outer.x + outer.width + slack
    for other in boxes[..i] {
      expect other.x + other.width <= box.x + slack or other.y + other.height <= box.y + slack
    }
  }
}

fn expect_whole_figures(tab: BrowserTab, width: Int) {
  tab.resize(width, 800)
  expect not tab.overflows_horizontally(css("html, .figures, .figures dd"))
  expect_apart_and_within(
    tab.bounding_boxes(css(".figures > div")),
    tab.bounding_box(css(".figures")),
  )

  // A word that was split would be as tall as two lines.
  words = tab.bounding_boxes(css(".figures .word"))
  expect_apart_and_within(words, tab.bounding_box(css(".figures")))
  expect words.all(it => it.height <= figure_line_height)

  // Each of the first three figures is one word.
  expect tab.bounding_boxes(css(".figures .value"))[..3]
    .all(it => it.height < 1.5 * figure_line_height)
}

test "figures of every length are whole and apart, in a window of any width" {
  set_time_limit(120s)
  digits = each(0..=6)
  var rng = random.new(digits)
  drawn = List.filled_by(3, _ => 1 + rng.below(10.pow(digits)))
  tab = open_large("sell {drawn[0]} {drawn[1]}p @ {drawn[2] - 1}.0001\n+3 shares @ 0.0007 ref 0.01")
  for width in [320, 960, 1100] + List.filled_by(5, _ => 320 + rng.below(1601)) {
    expect_whole_figures(tab, width)
  }
}

// These give the longest amounts, break-even, move from the spot and fraction.
test "so are the longest figures that the limits allow" {
  set_time_limit(120s)
  (order, last) = each(
    ("+1,000,000 1,000,000p @ 1,000,000", "+3 shares @ 0.0001 ref 0.0001"),
    ("-1,000,000 999,999.9999p @ 333,333.3333", "+1 share @ 0.0001"),
    ("+1,000,000 1,000,000c @ 999,999.9999", "+1 share @ 0.0001 ref 0.0001"),
  )
  tab = open_large("{"{order}\n".repeat(99)}{last}")
  for width in [320, 390, 640, 960, 1100, 1366, 1920] { expect_whole_figures(tab, width) }
}
