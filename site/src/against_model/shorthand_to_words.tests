// Checks the whole way from shorthand to words against the slow model in model/.
import random
import ../model/cards { Card, expected_cards }
import ../model/deals { Day, Deal, Deals, dollar, positions, shorthand }
import ../model/summaries { expected_summary }
import ../model/trying { corners }
import ../model/verdicts { Rewrite, beside, expected_apart, expected_verdict, rewritten }
import ../model/wording { number }
import ../payoff/curve { Curve }
import ../payoff/trade
import ../shorthand/order { ContractSize }
import ../shorthand/reading { Reading }
import ../shorthand/samples { legs_of, read_notes }
import ../words/figures
import ../words/readback
import ../words/slopes
import ../words/summary
import ../words/verdict

test "shorthand is read as the legs that it stands for" (deals: Deals, size: ContractSize) {
  expect legs_of(shorthand(deals), size: size).map(
    it => (it.kind.name, i128(it.units), i128(it.strike), i128(it.cost), figures.expiry(it.expiry))
  )
    == positions(deals, size.shares)
      .map(it => (it.kind.name, it.shares, it.strike, it.paid, Text(it.day.shown)))
}

fn card_of(curve: Curve) -> Card {
  Card {
    date: figures.expiry(curve.expiry),
    figures: readback.key_figures(curve).flat_map(it => [it.value, it.note]),
    outcome: readback.outcome(curve),
    warning: readback.unlimited_loss(curve),
    slopes: curve.stretches.flat_map(it => [
      slopes.prices(it),
      figures.signed_dollars(it.starting_profit()),
      slopes.ending(it),
      slopes.rate(it.slope),
    ]),
  }
}

fn expect_right_cards(deals: [Deal], size: ContractSize) {
  expect trade.curves(legs_of(shorthand(deals), size: size)).map(it => card_of(it))
    == expected_cards(positions(deals, size.shares))
}

test "each date's figures, sentences and slopes agree with trying prices" (
  deals: Deals,
  size: ContractSize,
) {
  expect_right_cards(deals, size)
}

// Dates share the legs out, and it takes many legs on one curve to cross zero again and again.
test "so do those of many legs on one date" (deals: Deals, size: ContractSize) {
  expect_right_cards(deals.map(it => Deal { ..it, day: :march }), size)
}

test "each slope is explained by what its legs do" (deals: Deals, size: ContractSize) {
  for curve in trade.curves(legs_of(shorthand(deals), size: size)) {
    legs = positions(deals, size.shares).filter(it => it.day.shown == figures.expiry(curve.expiry))
    expect curve.stretches.map(it => slopes.explanation(curve, it))
      == corners(legs).map(it => cards.explanation(legs, it))
  }
}

fn expect_right_summary(deals: [Deal], size: ContractSize, spot: Int? = none) {
  quote = if spot is some(price) { "ref {number(price)}" } else { "" }
  text = summary.of_trade(read_notes("{shorthand(deals)}\n{quote}", size: size), size)
  expect text?.cut('\n').1 == expected_summary(deals, size.shares, spot: spot)
}

test "a summary agrees with trying prices" (deals: Deals, size: ContractSize) {
  expect_right_summary(deals, size)
}

// This reads a summary as a client would, who takes a contract to be 100 shares unless it says not.
test "a summary alone tells how many shares each leg is on" (deals: Deals, size: ContractSize) {
  text = summary.of_trade(read_notes(shorthand(deals), size: size), size) else panic("it has legs")
  lines = text.replace(",", "").lines().map(line => line.split(' ').map(it => Text(it)))
  contract = lines.first_where(it => it[0] == "Contract").map(it => it[2].to_int()) else some(100)
  told = lines.filter(it => it[0] is "Buy" | "Sell").filter_map(words => {
    each_is = if words[2].starts_with("share") { 1 } else { try contract }
    i128(try words[1].to_int()) * each_is * if words[0] == "Buy" { 1 } else { -1 }
  })

  expect told == positions(deals, size.shares).map(it => it.shares)
}

// Most of the drawn strikes are from 10 to 60. At 25 and 50, one is at an end of the range.
type NearStrikes = Int where 5 <= it <= 70

test "so does one with a spot" (deals: Deals, size: ContractSize, whole: NearStrikes, ticks: u8) {
  expect_right_summary(deals, size, spot: whole * dollar + Int(ticks))
  expect_right_summary(deals.map(it => Deal { ..it, day: :march }), size, spot: whole * dollar)
}

fn verdict_words(first: Reading, second: Reading) -> List<Text> {
  found = verdict.between(first, second)
  (heading, dates) = (Text(found.likeness.title), found.dates)
  if found.reason is some(advice) {
    return [heading, advice] + dates.filter_map(it => {
      "{figures.expiry(it.first.expiry)}: {try verdict.unlimited_losses(it)}"
    })
  }

  lines = dates.map(it => {
    date = if dates.size > 1 { "{figures.expiry(it.first.expiry)}: " } else { "" }
    losses = if verdict.unlimited_losses(it) is some(warning) { " {warning}" } else { "" }
    "{date}{verdict.detail(it)}{losses}"
  })

  [heading] + lines
}

test "a comparison agrees with trying prices" (deals: Deals, rewrite: Rewrite, size: ContractSize) {
  others = rewritten(deals, rewrite)
  expect verdict_words(
    read_notes(shorthand(deals), size: size),
    read_notes(shorthand(others), size: size),
  ) == expected_verdict(positions(deals, size.shares), positions(others, size.shares))
}

test "shares alone are compared on the date that the model gives them" (
  shares: Deals,
  others: Deals,
) {
  alone = shares.map(it => Deal { ..it, shape: :stock })
  read = read_notes(shorthand(alone)).compared_with(read_notes(shorthand(others)))
  expect read.legs().map(it => figures.expiry(it.expiry))
    == positions(beside(alone, others), 1).map(it => Text(it.day.shown))
}

type Ticks = Int where 1 <= it <= 1_000_000 * dollar

test "a spot changes no curve, figure or verdict of a trade that's priced in dollars" (
  deals: Deals,
  rewrite: Rewrite,
  spot: Ticks,
  line: u8,
  is_alone: Bool,
) {
  var lines = shorthand(deals).lines().map(it => Text(it))
  lines[Int(line) % deals.size].add("{if is_alone { "\n" } else { " " }}ref {number(spot)}")
  (before, after) = (read_notes(shorthand(deals)), read_notes(lines.join("\n")))
  other = read_notes(shorthand(rewritten(deals, rewrite)))
  expect after.spot == some(spot) and trade.curves(after.legs()) == trade.curves(before.legs())
  expect verdict_words(after, other) == verdict_words(before, other)
}

type FewDays = List<Day> where it.size <= 3

// This asks the model nothing, so it holds whichever date the rules give to shares.
test "if each option has its own date, reordering lines changes no figure and no verdict" (
  drawn: Deals,
  share_days: FewDays,
  others: Deals,
  seed: u16,
) {
  deals = drawn.map(it => Deal {
    ..it,
    shape: if it.shape == :stock { :call } else { it.shape },
    day: if it.day == :undated { :january } else { it.day },
  }) + share_days.map(day => Deal { shape: :stock, day })

  var shuffled = copy deals
  var rng = random.new(seed)
  rng.shuffle(edit shuffled)
  (before, after) = (read_notes(shorthand(deals)), read_notes(shorthand(shuffled)))
  expect trade.curves(after.legs()).map(it => card_of(it))
    == trade.curves(before.legs()).map(it => card_of(it))
  expect verdict.between(before, after).likeness == :same
  for other in [read_notes(shorthand(others)), read_notes("1 share @ 20")] {
    expect verdict_words(after, other.compared_with(after))
      == verdict_words(before, other.compared_with(before))
  }
}

test "leaving the date off a trade never makes it differ from itself" (drawn: Deals) {
  deals =
    drawn.filter(it => it.shape is not :call_calendar | :put_calendar) + [Deal { shape: :call }]
  (undated, dated) =
    (deals.map(it => Deal { ..it, day: :undated }), deals.map(it => Deal { ..it, day: :march }))
  (first, second) = each((undated, dated), (dated, undated))
  expect verdict_words(read_notes(shorthand(first)), read_notes(shorthand(second)))[0]
    == "Not compared yet"
}

test "trades on different tickers are kept apart, however alike" (deals: Deals, rewrite: Rewrite) {
  others = rewritten(deals, rewrite)
  (a, b) = (read_notes("AAPL\n{shorthand(deals)}"), read_notes("{shorthand(others)}\nMSFT"))
  expect verdict_words(a.compared_with(b), b.compared_with(a))
    == expected_apart(positions(deals, 1), positions(others, 1))
  expect a.rival_curves(b).is_empty() and b.rival_curves(a).is_empty()
}

test "one ticker between two trades changes no verdict" (deals: Deals, rewrite: Rewrite) {
  others = rewritten(deals, rewrite)
  (first, second) = each(("AAPL", ""), ("", "AAPL"), ("AAPL", "$AAPL"))
  (a, b) = (read_notes("{first}\n{shorthand(deals)}"), read_notes("{second}\n{shorthand(others)}"))
  expect verdict_words(a, b) == expected_verdict(positions(deals, 1), positions(others, 1))
  expect a.rival_curves(b) == trade.curves(b.legs())
}
