// Types generated trades into the page, and compares all that it shows with the model.
import random
import test_tabs { BoundingBox, BrowserTab, css, wait }
import ../model/cards { Card, days_of, expected_cards }
import ../model/deals { Day, Deal, Position, Pricing, Shape, Side, dollar, positions, shorthand }
import ../model/spelling { expected_meaning, expected_premiums, expected_title }
import ../model/summaries { expected_summary }
import ../model/trying { corners, far_slope, profit, slope }
import ../model/verdicts { Rewrite, beside, expected_cautions, expected_verdict, rewritten }
import ../page_tests/steps { coordinate, open_with }

with test_tabs

table Contract | shares: Int | label: Str {
  one          | 1           | "1 share a contract"
  ten          | 10          | "10 shares a contract"
  hundred      | 100         | "100 shares a contract"
  thousand     | 1000        | "1,000 shares a contract"
}

// A trade takes seconds in Chromium, so this draws a few. shorthand_to_words.tests draws thousands.
test "the page shows what the model does" {
  set_time_limit(120s)
  seed = each(0..10)
  deals = draw_deals(seed, count: 1 + seed % 4)
  rewrites: List<Rewrite> = [
    :copied,
    :as_puts,
    :repriced(4),
    :extended(draw_deals(100 + seed)[0]),
    :unrelated(draw_deals(200 + seed, count: 3)),
  ]

  expect_right_page(deals, rewritten(deals, rewrites[seed % 5]), Contract.all[seed / 3])
}

fn draw_deals(seed: Int, count: Int = 1) -> List<Deal> {
  var rng = random.new(seed)
  List.filled_by(count, _ => Deal {
    shape: Shape.all[rng.below(Shape.all.size)],
    side: Side.all[rng.below(Side.all.size)],
    count: 1 + rng.below(4),
    day: Day.all[rng.below(Day.all.size)],
    lowest: 1 + rng.below(4),
    has_wide_wing: rng.below(2) == 0,
    is_downward: rng.below(2) == 0,
    ratio: (1 + rng.below(4), 1 + rng.below(4)),
    pricing: Pricing.all[rng.below(Pricing.all.size)],
    premium: rng.below(8),
  })
}

test "the page shows three dates, with losses and many break-evens on the later ones" {
  set_time_limit(120s)
  first = [
    Deal { shape: :stock, count: 3, lowest: 2 },
    Deal { shape: :put_spread, day: :march, ratio: (2, 3), pricing: :credit, premium: 3 },
    Deal { shape: :call_fly, day: :april, count: 2, pricing: :net, premium: 5 },
    Deal {
      shape: :call_spread,
      count: 3,
      lowest: 4,
      ratio: (3, 4),
      has_wide_wing: true,
      pricing: :net,
    },
    Deal { shape: :strangle, side: :minus, day: :january, lowest: 3, premium: 2 },
  ]

  second = first[..4] + [Deal { shape: :call_calendar, side: :sell, day: :april, lowest: 2 }]
  expect expected_cards(positions(first, 10)).map(it => it.warning is not none)
    == [false, true, true]
  expect_right_page(first, second, :ten)
}

test "the page compares shares alone on the other trade's earliest date" {
  set_time_limit(120s)
  expect_right_page([Deal { shape: :put_calendar, day: :april }], [Deal { shape: :stock }], :one)
}

fn expect_right_page(first: [Deal], second: [Deal], contract: Contract) {
  a = positions(beside(first, second), contract.shares)
  b = positions(beside(second, first), contract.shares)
  tab = open_with("")
  tab.paste("Shorthand", shorthand(first))
  tab.type("Contract size", contract.label)
  expect_right_trade(tab, first, contract.shares, rival: [])

  tab.click("Check against another trade")
  tab.paste("Shorthand for trade B", shorthand(second))
  expect tab.texts(css(".verdict > *")) == expected_verdict(a, b)
  expect tab.texts(css(".writing .caution")) == expected_cautions(first, second)

  tab.click("Show B")
  expect_right_trade(tab, beside(second, first), contract.shares, rival: a)
  expect tab.texts(css(".verdict > *")) == expected_verdict(a, b)
  expect tab.texts(css(".writing .caution")) == expected_cautions(first, second)
}

fn expect_right_trade(tab: BrowserTab, deals: [Deal], contract: Int, rival: [Position] = []) {
  all_legs = positions(deals, contract)
  expect tab.texts(css(".leg .title")) == all_legs.map(it => expected_title(it, contract))
  expect tab.texts(css(".leg .meaning")) == all_legs.map(it => expected_meaning(it))
  expect tab.texts(css(".leg .expiry"))
    == all_legs.filter(it => it.day != :undated).map(it => Text(it.day.shown))
  expect tab.texts(css(".legs .premium")) == deals.flat_map(it => expected_premiums(it, contract))

  expected = expected_cards(all_legs)
  expect tab.count(css(".expiry-card")) == expected.size
  expect tab.texts(css(".dates li"))
      .map(it => (Text(it.cut(':').0), it.ends_with(", unlimited loss")))
    == if expected.size > 1 { expected.map(it => (it.date, it.warning is not none)) } else { [] }

  for i, day in days_of(all_legs) {
    card = "article:nth-of-type({i + 1})"
    legs = all_legs.filter(it => it.day == day)
    expect read_card(tab, card, is_alone: expected.size == 1) == as_read(expected[i])
    expect tab.texts(css("{card} .tail")) == match far_slope(legs).clamp(-1, 1) {
      -1 => ["Unlimited loss →"]
      1 => ["Unlimited profit →"]
      else => List<Text>()
    }

    expect_graph(tab, card, legs, rival.filter(it => it.day == day))
    expect_highlights(tab, card, all_legs, legs, contract)
  }

  tab.click("Copy summary")
  expect tab.copied() == "{tab.texts(css(".preview h2"))[0]}\n{expected_summary(deals, contract)}"

  // The toast could cover the next thing to be clicked.
  wait(10s)
}

fn read_card(tab: BrowserTab, card: Str, is_alone: Bool = true) -> Card {
  heading = if is_alone {
    "Unlimited loss. "
  } else {
    "Taken alone, these legs have an unlimited loss. "
  }

  // The outcome comes after the idea of any familiar combination, and also describes the graph.
  outcome = tab.texts(css("{card} .outcome"))[0]
  sentences = outcome[outcome.find_bytes("It ") else 0..]
  expect tab.attribute(css("{card} .plot svg"), "aria-label").map(it => plain(it))
    == "Profit at expiry. {sentences}"

  Card {
    date: tab.texts(css("{card} header .badge"))[0],
    figures: tab.texts(css("{card} .figures dd")),
    outcome: sentences,
    warning: tab.texts(css("{card} .loss-warning"))
      .first()
      .map(it => Text(it.strip_prefix(heading) else "")),
    slopes: tab.texts(css("{card} .slope-table td")),
  }
}

// A test reads the page's no-break spaces as plain ones.
fn plain(text: Str) -> Text { text.replace("\u{a0}", " ") }

fn as_read(card: Card) -> Card {
  Card {
    ..card,
    figures: card.figures.map(it => plain(it)),
    outcome: plain(card.outcome),
    warning: card.warning.map(it => plain(it)),
  }
}

// Picks each slope of a card in turn, whose legs are `legs`.
fn expect_highlights(
  tab: BrowserTab,
  card: Str,
  all_legs: [Position],
  legs: [Position],
  contract: Int,
) {
  for corner in corners(legs) {
    tab.click(css("{card} .row-link", text: cards.stretch_above(legs, corner)))
    moving = List
      .filled_by(all_legs.size, i => i)
      .filter(i => legs.has(all_legs[i]) and slope([all_legs[i]], corner) != 0)
    expect tab.texts(css(".driver .leg-number")) == moving.map(i => "{i + 1}")
    expect tab.texts(css("{card} .explanation")) == [cards.explanation(legs, corner)]
    expect tab.texts(css(".slope-note li > *")) == moving.flat_map(i => [
      "{i + 1}",
      expected_title(all_legs[i], contract),
      cards.rate([all_legs[i]], corner),
    ])
  }
}

// Everything on a graph is read by its own axes, to within half a pixel.
fn expect_graph(tab: BrowserTab, card: Str, legs: [Position], rival: [Position]) {
  graph = Graph {
    area: tab.bounding_box(css("{card} .plot")),
    across: read_axis(tab, "{card} .price-tick", "x"),
    up: read_axis(tab, "{card} .profit-tick", "y"),
  }

  expect_line(tab, "{card} .payoff", graph, legs)
  if rival.is_empty() {
    expect tab.count(css("{card} .rival")) == 0
  } else {
    expect_line(tab, "{card} .rival", graph, rival)
  }

  // The button for each slope is under that slope.
  edges = graph.prices(legs).map(it => graph.area.x + graph.across.pixel(it))
  for i, corner in corners(legs) {
    label = "{cards.stretch_above(legs, corner)}: {cards.rate(legs, corner)}"
    band = tab.bounding_box(css("{card} .band[aria-label='{label}']"))
    expect is_near(band.x, edges[i]) and is_near(band.x + band.width, edges[i + 1])
  }

  // Each break-even that's a single price has a dot, if it's in view.
  places = cards.single_break_evens(legs)
    .map(it => graph.across.pixel(it.top / it.bottom))
    .filter(it => -0.5 < it < graph.area.width + 0.5)
  expect tab.count(css("{card} .crossing")) == places.size
  for i, place in places {
    dot = tab.bounding_boxes(css("{card} .crossing"))[i]
    expect is_near(dot.x + dot.width / 2.0, graph.area.x + place)
  }
}

fn expect_line(tab: BrowserTab, line: Str, graph: Graph, legs: [Position]) {
  drawn = tab.attribute(css(line), "points") else panic("the line should be drawn")
  points = drawn.split(' ').map(it => it.split(',').map(part => amount(part)))
  expect points.size == graph.prices(legs).size
  for i, price in graph.prices(legs) {
    (x, y) = (points[i][0], points[i][1])
    expect is_near(x, graph.across.pixel(price)) and is_near(y, graph.up.pixel(profit(legs, price)))
    expect 0.0 <= y <= graph.area.height
  }
}

fn is_near(a: F64, b: F64) -> Bool { (a - b).abs() < 0.5 }

type Graph { area: BoundingBox, across: Axis, up: Axis }

// The prices at the left edge, at each strike and at the right edge.
fn Graph.prices(self, legs: [Position]) -> List<i128> {
  [@across.value(0.0)] + corners(legs)[1..] + [@across.value(@area.width)]
}

type Axis { zero: F64, per_unit: F64 }

fn Axis.pixel(self, value: i128) -> F64 { @zero + F64(value) * @per_unit }

fn Axis.value(self, pixel: F64) -> i128 {
  ((pixel - @zero) / @per_unit).round().to_int() else panic("an axis has a scale")
}

fn read_axis(tab: BrowserTab, ticks: Str, name: Str) -> Axis {
  labels = tab.texts(css(ticks))
  ends = [labels[0], labels[labels.size - 1]]
  values = ends.map(it => amount(it) * F64(dollar))
  pixels = ends.map(it => coordinate(tab, css(ticks, text: it), name))
  per_unit = (pixels[1] - pixels[0]) / (values[1] - values[0])
  Axis { zero: pixels[0] - values[0] * per_unit, per_unit }
}

// Reads 1,250, 32.50 or −$1.5k.
fn amount(label: Str) -> F64 {
  label
      .replace("−", "-")
      .replace("$", "")
      .replace(",", "")
      .replace("k", "e3")
      .replace("m", "e6")
      .to_float()
    else panic("“{label}” should be a number")
}
