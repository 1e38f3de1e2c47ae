// What a graph shows, and pointing at it and zooming it.
import test_tabs { css }
import ./steps { coordinate, open_with, read_line }

with test_tabs

test "the line goes through the payoff's corners" {
  tab = open_with("+100c @ 4 -2 110c @ 1 +120c @ 3")
  tab.type("Contract size", "1 share a contract")
  expect read_line(tab, ".payoff", (100, 120), ("+$4", 4))
    == [(92, -5), (100, -5), (110, 5), (120, -5), (128, -5)]
  expect read_line(tab, ".gains", (100, 120), ("+$4", 4)).filter(it => it.1 != 0) == [(110, 5)]
  expect read_line(tab, ".losses", (100, 120), ("+$4", 4)).filter(it => it.1 != 0).map(it => it.0)
    == [92, 100, 120, 128]
  expect tab.texts(css(".strike")) == ["100", "110", "120"]
  expect tab.texts(css(".break-even")) == ["105", "115"]
  expect tab.count(css(".tail")) == 0
}

test "a break-even's dot is at its price, on the zero line" {
  tab = open_with("90p @ 6")
  expect tab.texts(css(".break-even")) == ["84"]
  expect coordinate(tab, css(".crossing"), "cx")
    == coordinate(tab, css(".price-tick", text: "84"), "x")
  expect coordinate(tab, css(".crossing"), "cy") == coordinate(tab, css(".zero"), "y1")
}

test "an unlimited loss is stated though the graph shows only profit" {
  tab = open_with("+10 100c @ 0 -11 200c @ 0")
  expect read_line(tab, ".payoff", (100, 200), ("+$100k", 100))
    == [(60, 0), (100, 0), (200, 100), (240, 96)]
  expect tab.texts(css(".tail")) == ["Unlimited loss →"]
  expect tab.is_visible("Breaks even at 1,200 →") and tab.is_visible(css(".loss-warning"))
}

test "each expiry's graph has only its own legs" {
  tab = open_with("-Mar27 100c @ 2 +Jun27 110p @ 12")
  expect tab.count(css(".payoff")) == 2
  expect tab.texts(css(".strike")) == ["100", "110"]
  expect tab.texts(css(".break-even")) == ["102", "98"]
}

test "the pointer reads off the exact profit" {
  tab = open_with("+3 100c @ 1.25 -3 110c @ 0")
  tab.point_at(css(".plot"), coordinate(tab, css(".price-tick", text: "104"), "x"), 50.0)
  expect tab.texts(css(".probe")) == ["+$825 at 104"]

  // The dot is on the line, which is at −$375 on its left and climbs by $300 for each $1.
  (dot, plot) = (tab.bounding_box(css(".probe")), tab.bounding_box(css(".plot")))
  zero = coordinate(tab, css(".zero"), "y1")
  thousand = coordinate(tab, css(".profit-tick", text: "+$1k"), "y")
  expect (dot.y + dot.height / 2.0 - plot.y - (zero + (thousand - zero) * 0.825)).abs() < 1.0

  tab.hover("Shorthand")
  expect tab.count(css(".probe")) == 0
}

test "the arrow keys read off the profit too" {
  tab = open_with("+3 100c @ 1.25 -3 110c @ 0")
  tab.focus("From 100 to 110: +$300 per $1")
  tab.press("right")
  expect tab.texts(css(".probe")) == ["+$1,125 at 105"]
  tab.press("left")
  expect tab.texts(css(".probe")) == ["+$1,095 at 104.90"]

  // They start again from the middle of the next slope.
  tab.press("tab")
  expect tab.count(css(".probe")) == 0
  tab.press("left")
  expect tab.texts(css(".probe")) == ["+$2,625 at 112"]
}

test "the keys reach every reading that the pointer does, from edge to edge" {
  set_time_limit(120s)
  (notes, band) = each(("100c", "Below 100: flat"), ("+10p @ 1 -3 70c @ 2", "From 10 to 70: flat"))
  tab = open_with(notes)
  tab.hover(css(".plot"))
  width = tab.bounding_box(css(".plot")).width
  pointed = List.filled_by(21, i => {
    tab.point_at(css(".plot"), 1.0 + (width - 2.0) * F64(i) / 20.0, 50.0)
    tab.texts(css(".probe"))
  })

  tab.hover("Shorthand")
  tab.focus(band)
  var keyed = List<List<Text>>()
  for key in ["left", "right"] {
    loop {
      tab.press(key)
      reading = tab.texts(css(".probe"))
      if keyed.last() == reading { break }
      keyed.push(reading)
    }
  }

  expect pointed.filter(it => it.size != 1 or not keyed.has(it)) == []
}

test "zooming in on a picked slope keeps the unlimited loss stated" {
  tab = open_with("+100c @ 1 -2 200c @ 0")
  tab.click("Below 100: flat")
  for _ in 0..3 { tab.click("Zoom in") }
  expect tab.texts(css(".strike")).is_empty()
  expect tab.texts(css(".beyond")) == ["Breaks even at 101 →"]
  expect tab.texts(css(".tail")) == ["Unlimited loss →"] and tab.is_visible(css(".loss-warning"))

  tab.click(css(".zoom button:last-child"))
  expect tab.texts(css(".strike")) == ["100", "200"]
}

test "zooming out finds a distant break-even, and a new strike fits the graph again" {
  tab = open_with("+10 100c @ 0 -11 200c @ 0")
  for _ in 0..3 { tab.click("Zoom out") }
  expect tab.texts(css(".break-even")) == ["1,200"]
  tab.type("Shorthand", "+50p @ 0")
  expect tab.texts(css(".price-tick")).has("54")
}

test "an unlimited profit is marked as one" {
  expect open_with("100c @ 4").texts(css(".tail")) == ["Unlimited profit →"]
}

test "a break-even that's zoomed past on the left is pointed to" {
  tab = open_with("+100c @ 1 -2 200c @ 0")
  tab.click("Above 200: −$100 per $1")
  for _ in 0..3 { tab.click("Zoom in") }
  expect tab.texts(css(".beyond")) == ["← Breaks even at 101"]
  expect tab.texts(css(".break-even")) == ["299"]
}

test "a break-even off the left follows the caption, and one off the right is beside the buttons" {
  tab = open_with("buy 100 straddle @ 10")
  tab.resize(1366, 800)
  tab.click("Zoom in")
  expect tab.texts(css(".beyond")) == ["← Breaks even at 90", "Breaks even at 110 →"]

  caption = tab.bounding_box(css("figcaption span", text: "Price at expiry"))
  (notes, buttons) = (tab.bounding_boxes(css(".beyond")), tab.bounding_box(css(".zoom")))
  gap = 20.0
  expect (caption.x + caption.width + gap - notes[0].x).abs() < 1.0
  expect (notes[1].x + notes[1].width + gap - buttons.x).abs() < 1.0
  expect notes[0].x + notes[0].width + 2.0 * gap < notes[1].x
}

test "the pointer reads off a later date's own profit" {
  tab = open_with("+Mar27 100c @ 1 -2 Jun27 100c @ 4")
  card = "article:nth-of-type(2)"
  tab.hover(css("{card} .plot"))
  tab.point_at(
    css("{card} .plot"),
    coordinate(tab, css("{card} .price-tick", text: "105"), "x"),
    50.0,
  )
  expect tab.texts(css(".probe")) == ["−$200 at 105"]
}
