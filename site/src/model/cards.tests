// What the card of each expiry should say.
import ./deals { Day, Position, dollar }
import ./trying {
  Fraction, corners, far_price, far_slope, fraction, last_corner, profit, runs, slope,
}
import ./wording { money, number, rounded, series, signed_money }

// Each figure is followed by its note, and `slopes` has the table's cells.
pub data Card { date: Text, figures: List<Text>, outcome: Text, warning: Text?, slopes: List<Text> }

pub fn days_of(legs: [Position]) -> List<Day> {
  Day.all.filter(day => legs.any(it => it.day == day))
}

pub fn expected_cards(all_legs: [Position]) -> List<Card> {
  days_of(all_legs).map(day => {
    legs = all_legs.filter(it => it.day == day)
    Card {
      date: day.shown,
      figures: premium(legs) + most(legs, 1) + most(legs, -1) + break_even(legs),
      outcome: outcome(legs),
      warning: warning(legs),
      slopes: slopes(legs),
    }
  })
}

fn premium(legs: [Position]) -> List<Text> {
  paid = legs.sum(it => it.paid)
  [money(paid), ["you receive", "nothing either way", "you pay"][Int(paid.clamp(-1, 1)) + 1]]
}

// The answer to "how much can I make?", or with a `sign` of -1, "how much can I lose?".
fn most(legs: [Position], sign: i128) -> List<Text> {
  if sign * far_slope(legs) > 0 { return ["Unlimited", "as the price rises"] }

  highest = corners(legs).map(it => sign * profit(legs, it)).max() else 0
  if highest < 0 {
    return ["None", "{if sign > 0 { "loses" } else { "makes" }} at least {money(highest)}"]
  }

  places = runs(legs, sign * highest).filter(it => it.sign == 0)
  [money(highest), series(places.map(it => "at {wording.with_ends(it)}"), "and")]
}

fn break_even(legs: [Position]) -> List<Text> {
  found = runs(legs, 0).filter(it => it.sign == 0)
  if found.is_empty() { return ["None", "at any price"] }

  points = single_break_evens(legs)
  note = if points.any(it => it.bottom > 1) {
    "exactly {series(points.map(it => wording.in_full(it)), "and")}"
  } else {
    "exactly"
  }

  [series(found.map(it => wording.with_ends(it)), "and"), note]
}

pub fn single_break_evens(legs: [Position]) -> List<Fraction> {
  runs(legs, 0)
    .filter(it => it.sign == 0 and it.to == some(it.from else fraction(0, 1)))
    .filter_map(it => it.to)
}

fn outcome(legs: [Position]) -> Text {
  var sentences = List<Text>()
  for (sign, verb) in [(1, "makes"), (-1, "loses")] {
    places = runs(legs, 0).filter(it => it.sign == sign).map(it => wording.without_ends(it))
    if not places.is_empty() { sentences.push("It {verb} money {series(places, "or")}.") }
  }

  if sentences.is_empty() { "It breaks even at every price." } else { sentences.join(" ") }
}

fn warning(legs: [Position]) -> Text? {
  if far_slope(legs) >= 0 { return none }

  place = wording.stretch(last_corner(legs), none)
  growth = "{place}, each $1 rise costs another {money(far_slope(legs) * dollar)}, with no limit."
  if profit(legs, last_corner(legs)) <= 0 { return growth }

  losing = runs(legs, 0).last()?.from else panic("the loss starts somewhere")
  "{growth} The profit is gone at {rounded(losing)}."
}

pub fn rate(legs: [Position], corner: i128) -> Text {
  gain = slope(legs, corner) * dollar
  if gain == 0 { "flat" } else { "{signed_money(gain)} per $1" }
}

fn slopes(legs: [Position]) -> List<Text> {
  var cells = List<Text>()
  all = corners(legs)
  for i, from in all {
    to = all.get(i + 1).map(it => it)
    end = if to is none and far_slope(legs) != 0 {
      if far_slope(legs) > 0 { "Unlimited profit" } else { "Unlimited loss" }
    } else {
      signed_money(profit(legs, to else far_price))
    }

    cells.extend([
      wording.stretch(from, to),
      signed_money(profit(legs, from)),
      end,
      rate(legs, from),
    ])
  }

  cells
}

// What's said of the slope that starts at a corner, once it's picked.
pub fn explanation(legs: [Position], corner: i128) -> Text {
  gain = slope(legs, corner) * dollar
  why = if gain != 0 {
    "each $1 rise {if gain < 0 { "costs" } else { "adds" }} {money(gain)}"
  } else if legs.any(it => slope([it], corner) != 0) {
    "the line is flat, because these legs cancel out"
  } else {
    "every option expires worthless, so only the premiums count"
  }

  "{stretch_above(legs, corner)}, {why}."
}

pub fn stretch_above(legs: [Position], corner: i128) -> Text {
  wording.stretch(corner, corners(legs).filter(it => it > corner).min())
}
