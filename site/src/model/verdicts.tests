// What the comparison of two trades should say.
import ./cards { days_of }
import ./deals { Day, Deal, Deals, Position, Rung, dollar, earliest_option, positions }
import ./trying { corners, far_price, far_slope, profit, slope }
import ./wording { money, number }

// Two trades that are drawn apart are hardly ever alike, so most second trades are made from the
// first.
pub type Rewrite = copied | as_puts | repriced(Rung) | extended(Deal) | unrelated(Deals)

pub fn rewritten(deals: [Deal], rewrite: Rewrite) -> List<Deal> {
  match rewrite {
    :copied => deals
    :as_puts => deals.flat_map(it => {
      if it.shape == :call {
        [Deal { ..it, shape: :put }, Deal { ..it, shape: :synthetic }]
      } else {
        [it]
      }
    })
    :repriced(premium) => [Deal { ..deals[0], premium }] + deals[1..]
    :extended(deal) => deals + [deal]
    :unrelated(others) => others
  }
}

// A trade as it's compared with another. If it's only shares, it starts on the date of the
// other's earliest option.
pub fn beside(deals: [Deal], others: [Deal]) -> List<Deal> {
  if deals.any(it => it.shape != :stock) or deals[0].day != :undated { return deals }

  day = earliest_option(positions(others, 1)) else :undated
  [Deal { ..deals[0], day }] + deals[1..]
}

// The heading, and then a line for each date.
pub fn expected_verdict(first: [Position], second: [Position]) -> List<Text> {
  (a_starts, b_starts) = (earliest_option(first), earliest_option(second))
  if a_starts is some(a_day)
      and b_starts is some(b_day)
      and (a_day == :undated) != (b_day == :undated) {
    return held_back(first, second, if a_day == :undated { ("A", "B") } else { ("B", "A") })
  }

  var lines = List<Text>()
  var leads = List<i128?>()
  days = days_of(first + second)
  for day in days {
    (a, b) = (first.filter(it => it.day == day), second.filter(it => it.day == day))
    date = if days.size > 1 { "{day.shown}: " } else { "" }
    lines.push("{date}{detail(a, b, day)}{losses(a, b)}")
    leads.push(steady_lead(a, b))
  }

  heading = if leads.any(it => it is none) {
    "Different payoffs"
  } else if leads.any(it => it != some(0)) {
    "Same shape, at a different cost"
  } else {
    "Same payoff"
  }

  [Text(heading)] + lines
}

// In place of a verdict comes which trade needs a date, and then only the unlimited losses.
fn held_back(first: [Position], second: [Position], letters: (Str, Str)) -> List<Text> {
  var lines: List<Text> = [
    "Not compared yet",
    "{letters.0} needs a date on each of its options, to be compared with {letters.1}.",
  ]

  for day in days_of(first + second) {
    named = losses(first.filter(it => it.day == day), second.filter(it => it.day == day))
    if not named.is_empty() { lines.push("{day.shown}:{named}") }
  }

  lines
}

// A on AAPL and B on MSFT have nothing in common, so each only has its own unlimited losses.
pub fn expected_apart(first: [Position], second: [Position]) -> List<Text> {
  var lines: List<Text> = [
    "Different tickers",
    "A is on AAPL and B is on MSFT, so their payoffs aren't compared.",
  ]
  for (letter, legs) in [("A", first), ("B", second)] {
    for day in days_of(legs) {
      if far_slope(legs.filter(it => it.day == day)) < 0 {
        lines.push("{day.shown}: {letter} has an unlimited loss.")
      }
    }
  }

  lines
}

// Whichever trade is shown, a verdict says of each how many of its legs were counted as free.
pub fn expected_cautions(first: [Deal], second: [Deal]) -> List<Text> {
  var lines = List<Text>()
  for (letter, deals) in [("A", first), ("B", second)] {
    count = positions(deals.filter(it => it.written_pricing() == :missing), 1).size
    noun = if count == 1 { "leg" } else { "legs" }
    if count > 0 {
      lines.push("This leaves out the premium of {count} {noun} of {letter}.")
    }
  }

  lines
}

// How far the first is ahead, if that's the same at every price.
fn steady_lead(a: [Position], b: [Position]) -> i128? {
  leads = (corners(a + b) + [far_price]).map(it => profit(a, it) - profit(b, it))
  if leads.all(it => it == leads[0]) { leads[0] } else { none }
}

fn detail(a: [Position], b: [Position], day: Day) -> Text {
  if steady_lead(a, b) is some(lead) {
    if lead == 0 { return "A and B come to the same amount at every price." }
    return "{if lead < 0 { "B" } else { "A" }} is {money(lead)} better off at every price."
  }

  if a.is_empty() or b.is_empty() {
    advice = if day == :undated { " Give them a date to compare them." } else { "" }
    return "Only {if a.is_empty() { "B" } else { "A" }} has legs here.{advice}"
  }

  all = corners(a + b)
  at = all.find_where(it => slope(a, it) != slope(b, it)) else panic("they part somewhere")
  (from, to) = (all[at], all.get(at + 1).map(it => it))
  price = [to else (from + dollar), from].first_where(it => profit(a, it) != profit(b, it))
    else panic("lines with different slopes meet only once")
  results = "A {doing(profit(a, price))} and B {doing(profit(b, price))}"
  "{wording.stretch(from, to)}, their slopes differ. At {number(price)}, {results}."
}

fn doing(amount: i128) -> Text {
  if amount == 0 { return "breaks even" }
  "{if amount < 0 { "loses" } else { "makes" }} {money(amount)}"
}

fn losses(a: [Position], b: [Position]) -> Text {
  match (far_slope(a) < 0, far_slope(b) < 0) {
    (true, true) => " Both have an unlimited loss."
    (true, false) => " A has an unlimited loss."
    (false, true) => " B has an unlimited loss."
    (false, false) => ""
  }
}
