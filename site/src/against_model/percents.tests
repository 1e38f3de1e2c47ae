// Checks trades that are quoted in percents of a spot against the slow model.
import ../model/break_even_moves { expected_moves }
import ../model/cards { days_of }
import ../model/deals { Deals, dollar, positions, price_of, shorthand }
import ../model/trying { far_slope, profit }
import ../model/wording { number }
import ../payoff/moves
import ../payoff/trade
import ../shorthand/reading { Reading }
import ../shorthand/samples { read_notes }
import ../words/readback
import ../words/verdict

// With a spot beyond these, some drawn strikes are refused for being equal or over the limit.
type Ticks = Int where 40 <= it <= 80_000 * dollar

fn quoted(deals: Deals, spot: Int) -> Reading {
  read_notes("{shorthand(deals, unit: "%")}\nSPX ref {number(spot)}")
}

test "percents are read as the legs that they stand for" (deals: Deals, spot: Ticks) {
  read = quoted(deals, spot)
  expect read.legs().map(it => (it.kind.name, i128(it.units), i128(it.strike), i128(it.cost)))
    == positions(deals, 1, spot: spot).map(it => (it.kind.name, it.shares, it.strike, it.paid))
  expect read.orders.flat_map(it => it.legs).filter_map(it => it.strike_percent).map(it => i128(it))
    == positions(deals, 1).map(it => it.strike)
}

test "each date's moves and table agree with trying prices" (
  deals: Deals,
  others: Deals,
  spot: Ticks,
) {
  read = quoted(deals, spot)
  rivals = read.rival_curves(read_notes(shorthand(others)))
  (first, second) = (positions(deals, 1, spot: spot), positions(others, 1))
  for i, day in days_of(first) {
    (a, b) = (first.filter(it => it.day == day), second.filter(it => it.day == day))
    curve = trade.curves(read.legs())[i]
    rival = rivals.first_where(it => it.expiry == curve.expiry)
    expect readback.key_figures(curve, spot: read.spot)[3].moves == expected_moves(a, spot)

    rows = moves.from_spot(spot, curve, rival)
    prices = [80, 90, 95, 98, 100, 102, 105, 110, 120].map(it => price_of(it * dollar, spot))
    expect rows.map(it => (i128(it.price), it.profit)) == prices.map(it => (it, profit(a, it)))
    expect rows.filter_map(it => it.rival_profit)
      == if b.is_empty() { [] } else { prices.map(it => profit(b, it)) }

    last_row = verdict.beyond_the_moves(curve, rival, :first) else ""
    expect last_row.contains("A's") == (far_slope(a) < 0)
    expect last_row.contains("B's") == (far_slope(b) < 0)
  }
}
