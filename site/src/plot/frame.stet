// Places prices and profits on a graph, in pixels. Only drawing uses floats.
import ./range { Point, Range }
import ../payoff/curve { Curve, Stretch }
import ../payoff/price { ExactPrice, Money, Price, ticks_per_dollar }

pub data Pixel { x: F64, y: F64 }

// `least` and `most` are the profits at the bottom edge and at the top.
pub data Frame { range: Range, least: Money, most: Money, width: F64, height: F64 }

// The frame has room for all these points, and for the line of zero profit.
pub fn Frame.new(range: Range, points: [Point], width: F64, height: F64) -> Frame {
  profits = points.map(it => it.profit) + [0]
  (least, most) = (profits.min() else 0, profits.max() else 0)
  room = if least == most { ticks_per_dollar } else { (most - least) / 7 + 1 }
  Frame { range, least: least - room, most: most + room, width, height }
}

pub fn Frame.x(self, price: Price) -> F64 { @exact_x(ExactPrice.whole(price)) }

pub fn Frame.exact_x(self, price: ExactPrice) -> F64 {
  (F64(price.top) / F64(price.bottom) - F64(@range.low)) / F64(@range.width()) * @width
}

pub fn Frame.y(self, profit: Money) -> F64 { F64(@most - profit) / F64(@most - @least) * @height }

pub fn Frame.pixel(self, point: Point) -> Pixel {
  Pixel { x: @x(point.price), y: @y(point.profit) }
}

pub fn Frame.line(self, curve: Curve) -> List<Pixel> { @range.trace(curve).map(it => @pixel(it)) }

// The ends of as much of a stretch as shows, or none if it's off the graph.
pub fn Frame.ends(self, stretch: Stretch) -> (Pixel, Pixel)? {
  (from, to) = (max(stretch.from, @range.low), min(stretch.to else @range.high, @range.high))
  if from >= to { return none }
  (
    @pixel(Point { price: from, profit: stretch.profit_at(from) }),
    @pixel(Point { price: to, profit: stretch.profit_at(to) }),
  )
}

// A round price near a pixel, so that the pointer can land on one that's worth reading.
pub fn Frame.price_near(self, x: F64) -> Price {
  step = @price_step()
  price = F64(@range.low) + x / @width * F64(@range.width())
  steps = (price / F64(step)).round().to_int_clamped(@range.low.ceil_div(step), @range.high / step)
  steps * step
}

// The pixel that's a number of those round prices to the right of another, or to the left.
pub fn Frame.stepped(self, x: F64, steps: Int) -> F64 {
  @x(@price_near(x)) + F64(steps * @price_step()) / F64(@range.width()) * @width
}

fn Frame.price_step(self) -> Int { Int(round_step(@range.width() / 200)) }

// Round prices for the axis, about 55 pixels apart or more.
pub fn Frame.price_ticks(self) -> List<Price> {
  round_numbers(@range.low, @range.high, @width / 55.0).map(it => Price(it))
}

pub fn Frame.profit_ticks(self) -> List<Money> { round_numbers(@least, @most, @height / 42.0) }

fn round_numbers(low: i128, high: i128, most: F64) -> List<i128> {
  step = round_step((high - low) / most.to_int_clamped(2, 1000))
  var found = List<i128>()
  var number = low / step * step
  while number <= high {
    if number >= low { found.push(number) }
    number += step
  }

  found
}

// The first of 1, 2, 5, 10, 20, 50 and so on that's at least this large.
fn round_step(least: i128) -> i128 {
  var power: i128 = 1
  loop {
    for factor in [1, 2, 5] {
      if factor * power >= least { return factor * power }
    }

    power *= 10
  }
}

pub fn path(pixels: [Pixel]) -> Text {
  pixels.map(it => "{it.x.to_fixed(1)},{it.y.to_fixed(1)}").join(" ")
}

// The outlines of the areas between a line and zero, for its gains and then for its losses.
pub fn Frame.areas(self, line: [Pixel]) -> (List<Pixel>, List<Pixel>) {
  zero = @y(0)
  var outline: List<Pixel> = [Pixel { x: 0.0, y: zero }]
  for next in line + [Pixel { x: @width, y: zero }] {
    last = outline[outline.size - 1]
    if (last.y - zero) * (next.y - zero) < 0.0 {
      share = (zero - last.y) / (next.y - last.y)
      outline.push(Pixel { x: last.x + (next.x - last.x) * share, y: zero })
    }

    outline.push(next)
  }

  (
    outline.map(it => Pixel { ..it, y: min(it.y, zero) }),
    outline.map(it => Pixel { ..it, y: max(it.y, zero) }),
  )
}
