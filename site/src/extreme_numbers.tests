// The proofs don't rule out a panic, so this takes the largest and the smallest numbers that can be
// typed through the words and the graph.
import ./payoff/compare
import ./payoff/leg { Kind, Leg }
import ./payoff/moves
import ./payoff/trade
import ./plot/frame { Frame }
import ./plot/labels
import ./plot/range
import ./shorthand/order { ContractSize }
import ./shorthand/samples { legs_of, read_notes }
import ./words/names
import ./words/readback
import ./words/verdict

const prices = ["0.0001", "0.0002", "0.0021", "1", "333,333.3333", "999,999.9999", "1,000,000"]
const quantities = ["1", "2", "3", "999,983", "999,999", "1,000,000"]

type Line { is_sold: Bool, kind: Kind, quantity: u8, strike: u8, premium: u8 }
type Lines = List<Line> where it.size <= 100

fn pick(choices: [Str], index: u8) -> Text { choices[Int(index) % choices.size] }

fn legs_from(lines: [Line], size: ContractSize) -> List<Leg> {
  written = lines.map(it => {
    start = "{if it.is_sold { "sell" } else { "buy" }} {pick(quantities, it.quantity)}"
    strike = if it.kind == :stock { "" } else { pick(prices, it.strike) }
    "{start} {strike} {it.kind.name} @ {pick(prices, it.premium)}"
  })

  legs_of(written.join("\n"), size: size)
}

test "extreme trades can be put in words and compared" (a: Lines, b: Lines, size: ContractSize) {
  for date in compare.compare(legs_from(a, size), legs_from(b, size)) {
    expect [verdict.detail(date), readback.outcome(date.first)].all(it => it.ends_with("."))
    expect not names.of_curve(date.first).title.is_empty()
    expect (readback.key_figures(date.first)[2].value == "Unlimited")
      == (readback.unlimited_loss(date.first) is not none)
  }
}

test "extreme trades can be drawn at any zoom" (lines: Lines, size: ContractSize, zooms_in: Bool) {
  for curve in trade.curves(legs_from(lines, size)) {
    var shown = range.fit([curve])
    for _ in 0..40 {
      frame = Frame(shown, shown.trace(curve), 300.0, 320.0)
      expect [-5.0, 150.0, 305.0].all(x => shown.low <= frame.price_near(x) <= shown.high)
      expect labels.break_evens(frame, curve).all(it => 0.0 <= it.x <= frame.width)
      ticks = frame.profit_ticks().map(it => labels.axis_profit(it))
      expect ticks.has("$0") and Set.of(ticks).size == ticks.size
      shown = if zooms_in { shown.narrowed(curve.tail()) } else { shown.widened() }
    }
  }
}

test "extreme trades can be measured from any spot" (lines: Lines, size: ContractSize, price: u8) {
  spot = read_notes("ref {pick(prices, price)}").spot else panic("that's a spot")
  for curve in trade.curves(legs_from(lines, size)) {
    expect moves.from_spot(spot, curve, curve).all(it => it.rival_profit == some(it.profit))
    outlook = moves.outlook(spot, curve)
    expect moves.from_spot(spot, curve, none).all(it => outlook.worst <= it.profit <= outlook.best)
    figure = readback.key_figures(curve, spot: spot)[3]
    expect (figure.moves is none) == (figure.value is "None" | "any price")

    shown = range.fit([curve], spot: spot)
    frame = Frame(shown, shown.trace(curve), 300.0, 320.0)
    expect labels.of_spot(frame, spot) is some(label) and 0.0 < label.x < frame.width
  }
}
