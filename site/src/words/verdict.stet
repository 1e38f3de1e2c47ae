// Puts the comparison of trades A and B into words.
import ./figures
import ./readback
import ./slopes
import ../payoff/compare { Comparison }
import ../payoff/curve { Curve }
import ../payoff/extremes
import ../payoff/price { Money }

// The trades are only as alike as they are on their least alike date.
pub table Likeness | title: Str {
  same             | "Same payoff"
  same_shape       | "Same shape, at a different cost"
  different        | "Different payoffs"
}

pub fn likeness(dates: [Comparison]) -> Likeness {
  claim (result == :same) == every it in dates { it.verdict == :same }
  claim (result == :different) == any it in dates { it.verdict == :different }

  if dates.any(it => it.verdict == :different) { return :different }
  if dates.all(it => it.verdict == :same) { :same } else { :same_shape }
}

pub fn detail(date: Comparison) -> Text {
  match date.verdict {
    :same => "A and B come to the same amount at every price."
    :shifted(gap) =>
      "{if gap > 0 { "A" } else { "B" }} is {figures.dollars(gap)} better off at every price."
    :different if date.second.legs.is_empty() => alone("A", date.first)
    :different if date.first.legs.is_empty() => alone("B", date.second)
    :different => parting(date)
  }
}

// The page spells out one trade at a time, and this keeps the other's unlimited loss in sight.
pub fn unlimited_losses(date: Comparison) -> Text? {
  // A trade is named just when its loss has no limit.
  spec is_both = result == "Both have an unlimited loss."
  claim (is_both or result == "A has an unlimited loss.") == (extremes.net_upside(date.first) < 0)
  claim (is_both or result == "B has an unlimited loss.") == (extremes.net_upside(date.second) < 0)
  claim (result is none)
    == (extremes.net_upside(date.first) >= 0 and extremes.net_upside(date.second) >= 0)

  match (extremes.worst(date.first), extremes.worst(date.second)) {
    (:unlimited, :unlimited) => "Both have an unlimited loss."
    (:unlimited, _) => "A has an unlimited loss."
    (_, :unlimited) => "B has an unlimited loss."
    else => none
  }
}

fn alone(letter: Str, curve: Curve) -> Text {
  advice = if curve.expiry is none { " Give them a date to compare them." } else { "" }
  "Only {letter} has legs here.{advice}"
}

// Says where the slopes first differ, and shows the difference at one end of that stretch.
fn parting(date: Comparison) -> Text {
  (stretch, price) = date.parting()
  first = result_words(date.first.profit_at(price))
  second = result_words(date.second.profit_at(price))
  "{slopes.prices(stretch)}, their slopes differ. At {figures.decimal(price)}, A {first} and B {second}."
}

fn result_words(profit: Money) -> Text {
  match readback.tone_of(profit) {
    :gain => "makes {figures.dollars(profit)}"
    :loss => "loses {figures.dollars(profit)}"
    :neutral => "breaks even"
  }
}
