// How to write the shorthand.
import icons { Icon }
import widgets/dialog
import ../desk/clock
import ../desk/pads
import ../desk/trades
import ../shorthand/structures { Structure }

const anatomy = [
  ("sell", "side"), ("10", "quantity"), ("Mar", "expiry"), ("100/110", "strikes"), ("cs", "kind"),
  ("@ 2.85", "premium"),
]

const rules = [
  (
    "Options",
    "A call is the right to buy at the strike price, and a put is the right to sell at it. The premium is what that right costs.",
  ),
  (
    "Side",
    "buy or +, sell or -. Without a side you buy, and without a quantity it's one contract. Stock is counted in shares.",
  ),
  (
    "Expiry",
    "Mar is the next third Friday in March, and Mar27 is that of 2027. For another day, write 5Mar, 5Mar27 or 2027-03-05. A date carries on to the options after it. Once it has passed, its year is written in for you.",
  ),
  ("Shares", "Unless they have a date of their own, they go with the trade's earliest option."),
  (
    "Premium",
    "It's for one share. Give a net premium, which a buyer pays and a seller receives unless you add cr or db, or give each leg's in order, as in @ 4.20/1.35.",
  ),
  ("Ratio", "100/110 1x2 cs buys one call for every two that it sells."),
  (
    "Ticker",
    "Up to five capitals, as in AAPL or BRK.B, alone or before an order's strikes. That order has to say buy or sell. Put a $ before one that's also shorthand, as in $MAR or $C, and before BULL, BEAR, RATIO or SOLD. A trade has one ticker, and isn't compared with a trade on another.",
  ),
  (
    "Spot",
    "ref 200 or spot 200 is the current price, for the whole trade. Write it alone, after a lone ticker or at the end of an order. Each card then marks it on the graph, gives the move to each break-even, and has a table of the profit after moves from −20% to +20%.",
  ),
  (
    "Percents",
    "With a spot, a strike, a premium or a share price can be a percent of it, as in 95/105% strangle @ 4.5%. Each becomes a price, rounded to four decimals. The strike atm is 100%, and shares with no price trade at the spot.",
  ),
  ("Lines", "Put orders on separate lines or on one. A note goes after a #."),
]

pub view Guide(on.close) {
  fn add(structure: Structure) {
    pads.add_line(trades.shown, "buy {structure.sample_on(clock.today)}")
    on.close()
  }

  <dialog.Sheet side={:right} class="guide" aria-label="How to write it" on.close={on.close()}>
    <header>
      <h2>"How to write it"</h2>
      <button class="ghost icon" aria-label="Close" on.click={on.close()}>
        <Icon name={icons.x}/>
      </button>
    </header>
    <p class="anatomy">
      for i, part in anatomy key i {
        <span><code>{part.0}</code><small>{part.1}</small></span>
      }
    </p>
    <dl>
      for i, rule in rules key i {
        <dt>{rule.0}</dt>
        <dd>{rule.1}</dd>
      }
    </dl>
    <h3 class="caption">"Kinds of trade. Click one to add it."</h3>
    <ul>
      for structure in Structure.all {
        <li>
          <button class="plain" aria-label="Add {structure.label}" on.click={add(structure)}>
            <span>{structure.label}</span>
            <code>{structure.sample_on(clock.today)}</code>
          </button>
        </li>
      }
    </ul>
  </dialog.Sheet>
}
