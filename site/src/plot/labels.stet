// The words on a graph. One that would cover another is left out, since the figures and the table
// have them all.
import ./frame { Frame }
import ../payoff/curve { Curve }
import ../payoff/levels
import ../payoff/price { ExactPrice, Money, Price, ticks_per_dollar }
import ../payoff/spot { Spot }
import ../words/figures

// This is a little more than a digit takes.
const pixels_per_character = 7.0

// How far a label may reach into the margin on the right.
const overhang = 18.0

// `x` is the middle of the text.
pub data Label { text: Text, x: F64, is_raised: Bool = false }

pub fn Label.width(self) -> F64 { F64(@text.char_count()) * pixels_per_character + 12.0 }

fn Label.within(self, frame: Frame) -> Label {
  half = @width() / 2.0
  Label { ..self, x: max(min(@x, frame.width - half), half) }
}

pub fn axis_prices(frame: Frame) -> List<Label> {
  spaced(frame, frame.price_ticks().map(it => Label { text: figures.decimal(it), x: frame.x(it) }))
}

pub fn corners(frame: Frame, curve: Curve) -> List<Price> {
  curve.stretches[1..].map(it => it.from).filter(it => frame.range.has(ExactPrice.whole(it)))
}

// A strike that has no room beside the one before goes in a second row.
pub fn strikes(frame: Frame, curve: Curve) -> List<Label> {
  all = corners(frame, curve).map(it => Label { text: figures.decimal(it), x: frame.x(it) })
  lower = spaced(frame, all)
  upper = spaced(frame, all.filter(it => not lower.has(it)))
  (lower + upper.map(it => Label { ..it, is_raised: true })).sorted_by(it => it.x)
}

// It's none if the spot has been zoomed out of view.
pub fn of_spot(frame: Frame, spot: Spot) -> Label? {
  if not frame.range.has(ExactPrice.whole(spot)) { return none }
  Label { text: "Spot {figures.decimal(spot)}", x: frame.x(spot) }.within(frame)
}

pub fn crossings(frame: Frame, curve: Curve) -> List<ExactPrice> {
  levels.break_evens(curve)
    .filter(it => it.is_point() and frame.range.has(it.from))
    .map(it => it.from)
}

// Each label goes beside its crossing, on the side that the line leaves empty.
pub fn break_evens(frame: Frame, curve: Curve) -> List<Label> {
  is_above = are_break_evens_above(frame, curve)
  labels = crossings(frame, curve).map(price => {
    label = Label { text: figures.nearest(price), x: frame.exact_x(price) }
    is_left = (curve.stretch_at(price).slope > 0) == is_above
    half = label.width() / 2.0
    x = if is_left { label.x - half } else { label.x + half }
    Label { ..label, x }.within(frame)
  })

  spaced(frame, labels)
}

// Going above the zero line for a peak and below it for a valley keeps a pair of labels apart.
pub fn are_break_evens_above(frame: Frame, curve: Curve) -> Bool {
  curve.profit_at(frame.range.low) <= 0
}

// Drops each label that would stick far out of the graph, or overlap the one before.
fn spaced(frame: Frame, labels: [Label]) -> List<Label> {
  var kept = List<Label>()
  for label in labels {
    half = label.width() / 2.0
    if label.x + half > frame.width + overhang { continue }
    if kept.last() is some(last) and label.x - half < last.x + last.width() / 2.0 { continue }
    kept.push(label)
  }

  kept
}

// A round amount, in short: $250, −$5k or $1.5m.
pub fn axis_profit(profit: Money) -> Text {
  for (size, suffix) in [
    (1_000_000_000_000, "tn"), (1_000_000_000, "bn"), (1_000_000, "m"), (1000, "k"),
  ] {
    if profit.abs() >= Money(size) * ticks_per_dollar {
      return "{figures.sign(profit)}${figures.short_decimal(profit / size)}{suffix}"
    }
  }

  figures.signed_dollars(profit)
}

// A note under the graph, which points off one side of it.
pub data Pointer { text: Text, is_rightward: Bool }

// Points to the nearest break-even that lies off each side of the graph.
pub fn beyond(frame: Frame, curve: Curve) -> List<Pointer> {
  hidden = levels.break_evens(curve).filter(it => it.is_point() and not frame.range.has(it.from))
  var notes = List<Pointer>()
  if hidden.last_where(it => frame.exact_x(it.from) < 0.0) is some(left) {
    text = "← Breaks even at {figures.nearest(left.from)}"
    notes.push(Pointer { text, is_rightward: false })
  }

  if hidden.first_where(it => frame.exact_x(it.from) > 0.0) is some(right) {
    text = "Breaks even at {figures.nearest(right.from)} →"
    notes.push(Pointer { text, is_rightward: true })
  }

  notes
}
