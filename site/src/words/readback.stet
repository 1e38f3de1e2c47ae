// What a curve means, in plain language.
import ./figures
import ../payoff/curve { Curve, Stretch }
import ../payoff/extremes
import ../payoff/levels { Span }
import ../payoff/price { ExactPrice, Money, ticks_per_dollar }
import ../payoff/spot { Spot }
import ../payoff/zones

pub type Tone = neutral | gain | loss

pub fn tone_of(amount: Money) -> Tone {
  if amount > 0 { :gain } else if amount < 0 { :loss } else { :neutral }
}

pub data Figure {
  key label: Text,
  value: Text,
  note: Text,
  tone: Tone = :neutral,
  moves: Text? = none,
}

pub fn key_figures(curve: Curve, spot: Spot? = none) -> List<Figure> {
  [premium(curve), max_profit(curve), max_loss(curve), break_even(curve, spot)]
}

pub fn premium(curve: Curve) -> Figure {
  note = match tone_of(-curve.cost()) {
    :gain => "you receive"
    :loss => "you pay"
    :neutral => "nothing either way"
  }

  Figure { label: "Net premium", value: figures.dollars(curve.cost()), note }
}

pub fn max_profit(curve: Curve) -> Figure {
  label = "Max profit"
  match extremes.best(curve) {
    :unlimited => Figure { label, value: "Unlimited", note: "as the price rises", tone: :gain }
    :limited(most) if most < 0 => Figure {
      label,
      value: "None",
      note: "loses at least {figures.dollars(most)}",
    }
    :limited(most) => extreme(label, curve, most)
  }
}

pub fn max_loss(curve: Curve) -> Figure {
  label = "Max loss"
  match extremes.worst(curve) {
    :unlimited => Figure { label, value: "Unlimited", note: "as the price rises", tone: :loss }
    :limited(least) if least > 0 => Figure {
      label,
      value: "None",
      note: "makes at least {figures.dollars(least)}",
    }
    :limited(least) => extreme(label, curve, least)
  }
}

fn extreme(label: Str, curve: Curve, amount: Money) -> Figure {
  places = levels.prices_making(curve, amount).map(it => "at {figures.span(it)}")
  Figure {
    label,
    value: figures.dollars(amount),
    note: figures.listed(places),
    tone: tone_of(amount),
  }
}

pub fn break_even(curve: Curve, spot: Spot?) -> Figure {
  spans = levels.break_evens(curve)
  if spans.is_empty() {
    return Figure { label: "Break-even", value: "None", note: "at any price" }
  }

  value = figures.listed(spans.map(it => figures.span(it)))
  moves = if spot is some(price) { moves_to(spans, price) } else { none }
  Figure { label: "Break-even", value, note: exact_spelling(spans), moves }
}

// Gives the fractions, if any break-even is shown rounded.
fn exact_spelling(spans: [Span]) -> Text {
  if spans.all(it => figures.is_whole_ticks(it.from)) { return "exactly" }

  points = spans.filter(it => it.is_point())
  "exactly {figures.listed(points.map(it => figures.exact(it.from)))}"
}

// The break-evens again, in the same order. It's none if the figure names no price.
fn moves_to(all: [Span], spot: Spot) -> Text? {
  spans = all.filter(it => it.from.top > 0 or it.to is not none)
  if spans.is_empty() { return none }
  "From spot: {figures.listed(spans.map(it => figures.span_of_moves(it, spot)))}"
}

// It's none just when the loss has a limit.
pub fn unlimited_loss(curve: Curve) -> Text? {
  claim (result is not none) == (extremes.net_upside(curve) < 0)

  if extremes.worst(curve) is not :unlimited { return none }
  unlimited_loss_words(curve)
}

fn unlimited_loss_words(curve: Curve) -> Text {
  tail = curve.tail()
  place = if tail.from == 0 { "At any price" } else { "Above {figures.decimal(tail.from)}" }
  growth = "{place}, each $1 rise costs another {per_dollar(tail.slope)}, with no limit."
  if tail.starting_profit() <= 0 { return growth }

  last =
    levels.break_evens(curve).last() else panic("a falling line that starts above zero crosses it")
  "{growth} The profit is gone at {figures.nearest(last.from)}."
}

// Where the trade makes money and where it loses, as a sentence for each that happens.
pub fn outcome(curve: Curve) -> Text {
  found = zones.of_curve(curve)
  if found.is_empty() { return "It breaks even at every price." }

  sentences = [(true, "makes"), (false, "loses")].filter_map(((is_gain, verb)) => {
    places = found.filter(it => it.is_gain == is_gain).map(it => between(it.from, it.to))
    if places.is_empty() {
      none
    } else {
      "It {verb} money {figures.listed(places, last_word: "or")}."
    }
  })

  sentences.join(" ")
}

fn between(from: ExactPrice?, to: ExactPrice?) -> Text {
  match (from, to) {
    (none, none) => "at any price"
    (none, some(high)) => "below {figures.nearest(high)}"
    (some(low), none) => "above {figures.nearest(low)}"
    (some(low), some(high)) => "between {figures.nearest(low)} and {figures.nearest(high)}"
  }
}

// A slope is a number of shares, and so it's also the dollars that a rise of $1 is worth.
pub fn per_dollar(slope: i128) -> Text { figures.dollars(slope * ticks_per_dollar) }
