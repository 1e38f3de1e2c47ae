// Explains the picked slope, with each leg's share of it.
import icons { Icon }
import ../desk/pads
import ../desk/pick
import ../desk/trades
import ../payoff/curve { Curve }
import ../words/legs
import ../words/readback
import ../words/slopes

pub view SlopeNote(curve: Curve) {
  live picked = pick.stretch_of(curve)

  <div class="slope-note" class.picked={@picked is not none} aria-live="polite">
    if @picked is some(stretch) {
      <p class="explanation">{slopes.explanation(curve, stretch)}</p>
      <ul>
        for i, leg in trades.read.legs() if pick.drivers.has(leg) key i {
          slope = leg.slope_above(stretch.from)
          <li>
            <span class="leg-number">"{i + 1}"</span>
            <span class="title">
              {legs.title(leg, pads.notes.size, ticker: trades.read.ticker)}
            </span>
            <b data-tone={readback.tone_of(slope).name}>{slopes.rate(slope)}</b>
          </li>
        }
      </ul>
    } else {
      <p class="hint">
        <Icon name={icons.mouse_pointer_click}/> "Click a slope to see which legs produce it."
      </p>
    }
  </div>
}
