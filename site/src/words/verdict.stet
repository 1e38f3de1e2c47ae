// Puts the comparison of trades A and B into words.
import ./figures
import ./readback
import ./slopes
import ../notes { Trade }
import ../payoff/compare { Comparison }
import ../payoff/curve { Curve }
import ../payoff/extremes
import ../payoff/price { Money }
import ../shorthand/reading { Reading }

// The trades are only as alike as they are on their least alike date.
pub table Likeness  | title: Str {
  same              | "Same payoff"
  same_shape        | "Same shape, at a different cost"
  different         | "Different payoffs"
  not_compared      | "Not compared yet"
  different_tickers | "Different tickers"
}

// If there's a `reason` not to compare the trades, the dates only give their unlimited losses.
pub data Finding { likeness: Likeness, reason: Text?, dates: List<Comparison> }

pub fn between(first: Reading, second: Reading) -> Finding {
  spec are_apart = first.ticker is some(a) and second.ticker is some(b) and a != b
  claim (result.likeness == :different_tickers) == are_apart

  // Legs on different tickers are never set against each other.
  claim if are_apart {
    result.reason is not none
      and every it in result.dates { it.first.legs.is_empty() or it.second.legs.is_empty() }
  }

  claim if not are_apart {
    result.dates == compare.compare(first.legs(), second.legs())
      and result.likeness == likeness(result.dates)
  }

  if first.different_tickers(second) is some((a, b)) {
    return Finding {
      likeness: :different_tickers,
      reason: "A is on {a} and B is on {b}, so their payoffs aren't compared.",
      dates: compare.compare(first.legs(), []) + compare.compare([], second.legs()),
    }
  }

  dates = compare.compare(first.legs(), second.legs())
  Finding { likeness: likeness(dates), reason: date_advice(dates), dates }
}

fn likeness(dates: [Comparison]) -> Likeness {
  spec is_compared = needing_date(dates) is none
  claim result != :different_tickers
  claim (result == :not_compared) == (not is_compared)
  claim (result == :same) == (is_compared and every it in dates { it.verdict == :same })
  claim (result == :different) == (is_compared and any it in dates { it.verdict == :different })

  if needing_date(dates) is not none { return :not_compared }
  if dates.any(it => it.verdict == :different) { return :different }
  if dates.all(it => it.verdict == :same) { :same } else { :same_shape }
}

// If both trades have options, and just one has any with no date, they may or may not expire
// together. This is that one.
fn needing_date(dates: [Comparison]) -> Trade? {
  spec a_has = any it in dates { holds_option(it.first) }
  spec b_has = any it in dates { holds_option(it.second) }
  spec a_lacks = any it in dates { it.first.expiry is none and holds_option(it.first) }
  spec b_lacks = any it in dates { it.second.expiry is none and holds_option(it.second) }
  claim (result is some(:first)) == (a_lacks and b_has and not b_lacks)
  claim (result is some(:second)) == (b_lacks and a_has and not a_lacks)

  if not dates.any(it => it.first.has_option()) or not dates.any(it => it.second.has_option()) {
    return none
  }

  undated = dates.filter(it => it.first.expiry is none)
  match (undated.any(it => it.first.has_option()), undated.any(it => it.second.has_option())) {
    (true, false) => :first
    (false, true) => :second
    else => none
  }
}

spec fn holds_option(curve: Curve) -> Bool {
  any leg in curve.legs { leg.kind != :stock }
}

fn date_advice(dates: [Comparison]) -> Text? {
  which = try needing_date(dates)
  "{which.letter} needs a date on each of its options, to be compared with {which.other().letter}."
}

pub fn detail(date: Comparison) -> Text {
  match date.verdict {
    :same => "A and B come to the same amount at every price."
    :shifted(gap) =>
      "{if gap > 0 { "A" } else { "B" }} is {figures.dollars(gap)} better off at every price."
    :different if date.second.legs.is_empty() => alone("A", date.first)
    :different if date.first.legs.is_empty() => alone("B", date.second)
    :different => parting(date)
  }
}

// The page spells out one trade at a time, and this keeps the other's unlimited loss in sight.
pub fn unlimited_losses(date: Comparison) -> Text? {
  // A trade is named just when its loss has no limit.
  spec is_both = result == "Both have an unlimited loss."
  claim (is_both or result == "A has an unlimited loss.") == (extremes.net_upside(date.first) < 0)
  claim (is_both or result == "B has an unlimited loss.") == (extremes.net_upside(date.second) < 0)
  claim (result is none)
    == (extremes.net_upside(date.first) >= 0 and extremes.net_upside(date.second) >= 0)

  match (extremes.worst(date.first), extremes.worst(date.second)) {
    (:unlimited, :unlimited) => "Both have an unlimited loss."
    (:unlimited, _) => "A has an unlimited loss."
    (_, :unlimited) => "B has an unlimited loss."
    else => none
  }
}

// The last row of a table of moves. `shown` is the trade that has the curve, if there are two.
pub fn beyond_the_moves(curve: Curve, rival: Curve?, shown: Trade?) -> Text? {
  claim (result is not none)
    == (extremes.net_upside(curve) < 0 or (rival is some(other) and extremes.net_upside(other) < 0))

  is_own = extremes.worst(curve) is :unlimited
  is_rivals = rival is some(other) and extremes.worst(other) is :unlimited
  if not is_own and not is_rivals { return none }
  if is_own and is_rivals {
    return "A's and B's losses are both unlimited as the price rises."
  }

  loser = if is_own { shown } else { shown?.other() }
  "{if loser is some(which) { "{which.letter}'s" } else { "The" }} loss is unlimited as the price rises."
}

fn alone(letter: Str, curve: Curve) -> Text {
  advice = if curve.expiry is none { " Give them a date to compare them." } else { "" }
  "Only {letter} has legs here.{advice}"
}

// Says where the slopes first differ, and shows the difference at one end of that stretch.
fn parting(date: Comparison) -> Text {
  (stretch, price) = date.parting()
  first = result_words(date.first.profit_at(price))
  second = result_words(date.second.profit_at(price))
  "{slopes.prices(stretch)}, their slopes differ. At {figures.decimal(price)}, A {first} and B {second}."
}

fn result_words(profit: Money) -> Text {
  match readback.tone_of(profit) {
    :gain => "makes {figures.dollars(profit)}"
    :loss => "loses {figures.dollars(profit)}"
    :neutral => "breaks even"
  }
}
