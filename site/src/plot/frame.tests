import ./labels
import ../payoff/curve { Curve }
import ../payoff/samples { dollars }
import ../shorthand/samples as shorthand { curve_of }

fn frame_of(curve: Curve, width: F64 = 550.0) -> Frame {
  prices = range.fit([curve])
  Frame(prices, prices.trace(curve), width, 360.0)
}

test "a graph has room round its strikes and break-evens" {
  expect range.fit([curve_of("100 straddle @ 5")]) == Range { low: dollars(91), high: dollars(109) }
  expect range.fit([curve_of("100c")]) == Range { low: dollars(90), high: dollars(110) }
  expect range.fit([curve_of("1/101 cs")]) == Range { low: 0, high: dollars(141) }
}

test "a break-even that's far away is pointed to, and not drawn" {
  curve = curve_of("+10 100c -11 200c @ 0")
  expect frame_of(curve).range.high == dollars(240)
  expect labels.beyond(frame_of(curve), curve)
    == [labels.Pointer { text: "Breaks even at 1,200 →", is_rightward: true }]
}

test "the nearest break-even on each side is the one that's pointed to" {
  curve = curve_of("90/100/110 fly @ 2, 120/130/140 fly @ 1")
  frame = Frame { ..frame_of(curve), range: Range { low: dollars(110), high: dollars(120) } }
  expect labels.beyond(frame, curve).map(it => (it.text, it.is_rightward))
    == [("← Breaks even at 107", false), ("Breaks even at 123 →", true)]
}

test "the axes have round numbers" {
  frame = frame_of(curve_of("1000 100 straddle @ 5"))
  expect labels.axis_prices(frame).map(it => it.text)
    == ["92", "94", "96", "98", "100", "102", "104", "106", "108"]
  expect frame.profit_ticks().map(it => labels.axis_profit(it))
    == ["−$6k", "−$4k", "−$2k", "$0", "+$2k", "+$4k"]
}

test "the shading changes color where the line crosses zero" {
  frame = Frame {
    range: Range { low: 0, high: 10 },
    least: -10,
    most: 10,
    width: 100.0,
    height: 20.0,
  }

  (gains, losses) = frame.areas([Pixel { x: 0.0, y: 12.0 }, Pixel { x: 100.0, y: 4.0 }])
  expect path(gains) == "0.0,10.0 0.0,10.0 25.0,10.0 100.0,4.0 100.0,10.0"
  expect path(losses) == "0.0,10.0 0.0,12.0 25.0,10.0 100.0,10.0 100.0,10.0"
}

test "a strike that would overlap is raised, and left out if it would overlap there too" {
  curve = curve_of("100c, 101c, 102c, 200c")
  expect labels.strikes(frame_of(curve), curve).map(it => (it.text, it.is_raised))
    == [("100", false), ("101", true), ("200", false)]
}

test "the smallest and the largest trades can be framed" {
  curve = curve_of(
    each(
      "1 share @ 0",
      "0.0001c",
      "+100c -100c",
      "1,000,000 0.0001/1,000,000 strangle @ 1,000,000",
    ),
    size: :thousand,
  )
  frame = frame_of(curve, width: each(1.0, 4000.0))
  expect frame.profit_ticks().has(0) and frame.price_ticks().size < 100
}

test "a graph can be zoomed to either limit" (steps: List<Bool>) {
  curve = curve_of(each("0.0001c", "100 straddle @ 5", "1,000,000p"))
  var prices = range.fit([curve])
  for is_in in steps {
    for _ in 0..12 {
      prices = if is_in { prices.narrowed(curve.tail()) } else { prices.widened() }
    }
  }

  frame = Frame(prices, prices.trace(curve), 900.0, 360.0)
  expect prices.low <= frame.price_near(each(-5.0, 450.0, 905.0)) <= prices.high
}

expect [1500, -20_000, 2_500_000, 250].map(it => labels.axis_profit(dollars(it)))
  == ["+$1.5k", "−$20k", "+$2.5m", "+$250"]

expect [500_000_000, 2_000_000_000, -1_250_000_000_000].map(it => labels.axis_profit(dollars(it)))
  == ["+$500m", "+$2bn", "−$1.25tn"]

test "a frame has room for the highest and lowest points, wherever they are" {
  curve = curve_of(each("100p @ 1", "-100p @ 1", "100c @ 1", "-100c @ 1", "-100 straddle @ 1"))
  frame = frame_of(curve)
  expect frame.line(curve).all(it => 0.0 < it.y < frame.height)
}

test "a price on the axis is never moved from its place" {
  frame = frame_of(curve_of("100c @ 5.4"))
  expect labels.axis_prices(frame)[0] == labels.Label { text: "98", x: frame.x(dollars(98)) }
}
