// Every leg, spelled out in the order that it was typed.
import ../desk/pads
import ../desk/pick
import ../desk/trades
import ../shorthand/order { Order }
import ../words/figures
import ../words/legs

pub view LegList() {
  live orders = trades.read.orders

  if not @orders.is_empty() {
    <section class="legs" aria-label="Legs">
      <h2 class="caption">
        if pads.notes.is_comparing { "Legs of trade {trades.shown.letter}" } else { "Legs" }
      </h2>
      for i, order in @orders key i {
        <OrderLegs order={order} first_number={1 + @orders[..i].sum(it => it.legs.size)}/>
      }
    </section>
  }
}

view OrderLegs(order: Order, first_number: Int) {
  <div class="order panel">
    <ul>
      for i, quoted in order.legs key i {
        leg = quoted.leg
        <li class="leg" class.driver={pick.drivers.has(leg)}>
          <span class="leg-number">"{first_number + i}"</span>
          <div>
            <p class="heading">
              <b class="title">{legs.quoted_title(quoted, pads.notes.size, trades.read.ticker)}</b>
              if leg.expiry is not none { <span class="expiry">{figures.expiry(leg.expiry)}</span> }
            </p>
            <p class="meaning">{legs.meaning(leg)}</p>
            if legs.premium(quoted, order) is some(premium) {
              <p class="premium" class.missing={order.pricing is :missing}>{premium}</p>
            }
          </div>
        </li>
      }
    </ul>
    if legs.net_premium(order) is some(premium) { <p class="premium net">{premium}</p> }
  </div>
}
