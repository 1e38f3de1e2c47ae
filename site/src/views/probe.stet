// The exact profit at the price under the pointer.
import ../payoff/curve { Curve }
import ../payoff/price { Price }
import ../plot/frame { Frame }
import ../words/figures
import ../words/readback

pub view Probe(frame: Frame, curve: Curve, price: Price) {
  live profit = curve.profit_at(price)

  <div
    class="probe"
    class.leftward={frame.x(price) > frame.width / 2.0}
    data-tone={readback.tone_of(@profit).name}
    style.left="{frame.x(price)}px"
    style.top="{frame.y(@profit)}px"
  >
    <p><b>{figures.signed_dollars(@profit)}</b> " at {figures.decimal(price)}"</p>
  </div>
}
