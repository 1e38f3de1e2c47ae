// The prices at which a curve makes a given profit. Where that's zero, they are its break-evens.
import ./curve { Curve, Stretch, curve_is_exact }
import ./leg { profit }
import ./price { ExactPrice, Money, Price }

// The prices from one to another, with both ends. It's a single price if they're equal, and it goes
// on for ever if there's no `to`.
pub data Span { from: ExactPrice, to: ExactPrice? }

pub fn Span.is_point(self) -> Bool { @to == some(@from) }

pub spec fn Span.covers(self, price: ExactPrice) -> Bool {
  is_at_most(@from, price) and if @to is some(end) { is_at_most(price, end) }
}

pub spec fn is_at_most(a: ExactPrice, b: ExactPrice) -> Bool {
  a.top * b.bottom <= b.top * a.bottom
}

pub spec fn is_below(a: ExactPrice, b: ExactPrice) -> Bool { a.top * b.bottom < b.top * a.bottom }

// A span that isn't a point has some width, so one price is never shown as "100 to 100".
pub spec fn Span.is_proper(self) -> Bool {
  if @to is some(end) { end == @from or is_below(@from, end) }
}

// Each span ends before the next one starts.
pub spec fn are_rising(spans: [Span]) -> Bool {
  (every span in spans { span.is_proper() }) and every i in 1..spans.size {
    spans[i - 1].to is some(end) and is_below(end, spans[i].from)
  }
}

pub spec fn is_among(price: ExactPrice, spans: [Span]) -> Bool {
  any span in spans { span.covers(price) }
}

pub fn break_evens(curve: Curve) -> List<Span> {
  // Every break-even is listed, and nothing else is.
  claim every price: ExactPrice { is_among(price, result) == (profit(curve.legs, price) == 0) }
  claim are_rising(result)

  prices_making(curve, 0)
}

pub fn prices_making(curve: Curve, level: Money) -> List<Span> {
  claim every price: ExactPrice {
    is_among(price, result) == (profit(curve.legs, price) == level * price.bottom)
  }

  claim are_rising(result)

  var spans = List<Span>()
  for at, stretch in curve.stretches {
    invariant every price: ExactPrice {
      is_among(price, spans) == any done in curve.stretches[..at] { makes(done, price, level) }
    }

    // The spans keep rising because none so far goes past the start of this stretch.
    invariant if at < curve.stretches.size and spans.last() is some(last) {
      last.ends_by(curve.stretches[at].from)
    }

    if solve(stretch, level) is some(span) {
      proof if spans.last() is some(last) { corner_parts_spans(last, stretch.from, span) }
      append(edit spans, span)
    }
  }

  prove every price: ExactPrice {
    is_among(price, spans) == (profit(curve.legs, price) == level * price.bottom)
  } by {
    curve_is_exact(curve, price)
  }

  spans
}

// A span that reaches a corner spells it as a whole price, which is how `append` knows to join two.
spec fn Span.ends_by(self, corner: Price) -> Bool {
  @to is some(end) and (end == ExactPrice.whole(corner) or end.top < corner * end.bottom)
}

spec fn Span.starts_from(self, corner: Price) -> Bool {
  @from == ExactPrice.whole(corner) or corner * @from.bottom < @from.top
}

proof fn corner_parts_spans(first: Span, corner: Price, second: Span) {
  require first.ends_by(corner) and second.starts_from(corner)
  claim first.to is some(end) and (end == second.from or is_below(end, second.from))
}

spec fn makes(stretch: Stretch, price: ExactPrice, level: Money) -> Bool {
  stretch.covers(price) and stretch.height(price) == level * price.bottom
}

// The part of one stretch that's at the level.
fn solve(stretch: Stretch, level: Money) -> Span? {
  require if stretch.to is some(end) { stretch.from < end }
  claim if result is some(span) { span.is_proper() and span.starts_from(stretch.from) }
  claim if result is some(span) and stretch.to is some(end) { span.ends_by(end) }
  claim every price: ExactPrice {
    (result is some(span) and span.covers(price)) == makes(stretch, price, level)
  }

  if stretch.slope == 0 {
    if stretch.intercept != level { return none }
    return Span { from: ExactPrice.whole(stretch.from), to: stretch.to.map(ExactPrice.whole) }
  }

  root = try crossing(stretch, level)

  // A sloping line meets a level just once.
  prove every price: ExactPrice {
    makes(stretch, price, level) == (root.top * price.bottom == price.top * root.bottom)
  } by {
    crosses_once(stretch, level, root, price)
  }

  Span { from: root, to: root }
}

proof fn crosses_once(stretch: Stretch, level: Money, root: ExactPrice, price: ExactPrice) {
  require stretch.slope != 0 and makes(stretch, root, level)
  claim makes(stretch, price, level) == (root.top * price.bottom == price.top * root.bottom)

  // The price's height above the level is in proportion to its distance from the root.
  prove (stretch.height(price) - level * price.bottom) * root.bottom
    == stretch.slope * (price.top * root.bottom - root.top * price.bottom)
}

// A crossing at a corner is given as a whole price, so that both stretches spell it the same way.
fn crossing(stretch: Stretch, level: Money) -> ExactPrice? {
  require stretch.slope != 0
  require if stretch.to is some(end) { stretch.from < end }
  claim if result is some(root) { makes(stretch, root, level) }
  claim if result is none {
    every price: ExactPrice { not makes(stretch, price, level) }
  }

  if stretch.starting_profit() == level { return ExactPrice.whole(stretch.from) }
  if stretch.to is some(end) and stretch.profit_at(end) == level { return ExactPrice.whole(end) }

  climb = level - stretch.intercept
  (top, bottom) = if stretch.slope > 0 { (climb, stretch.slope) } else { (-climb, -stretch.slope) }
  if top < stretch.from * bottom { return none }
  if stretch.to is some(end) and top > end * bottom { return none }
  ExactPrice { top, bottom }
}

// A span that starts where the last one ends is joined to it.
fn append(edit spans: List<Span>, span: Span) {
  proved require span.is_proper() and are_rising(spans)
  proved require if spans.last() is some(last) {
    last.to is some(end) and (end == span.from or is_below(end, span.from))
  }

  claim are_rising(spans) and spans.last() is some(last) and last.to == span.to
  claim every price: ExactPrice {
    is_among(price, spans) == (is_among(price, old spans) or span.covers(price))
  }

  if spans.last() is some(last) and last.to == some(span.from) {
    spans[spans.size - 1] = joined(last, span)
  } else {
    spans.push(span)
  }
}

fn joined(first: Span, second: Span) -> Span {
  proved require first.to == some(second.from) and first.is_proper() and second.is_proper()
  claim result.is_proper()
  claim every price: ExactPrice {
    result.covers(price) == (first.covers(price) or second.covers(price))
  }

  Span { from: first.from, to: second.to }
}
