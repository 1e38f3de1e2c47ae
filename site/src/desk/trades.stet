// The two trades as they're read, and the curves of the one that's shown.
import ./clock
import ./pads
import ../notes { Trade }
import ../payoff/curve { Curve }
import ../payoff/trade
import ../plot/range
import ../shorthand/reading { Reading }

// The trade that the preview spells out.
pub var shown = Trade.first

pub fn show(which: Trade) { @shown = which }

live first = reading.read(pads.notes.first, clock.today, pads.notes.size)
live second = reading.read(pads.notes.second, clock.today, pads.notes.size)

pub fn reading_of(which: Trade) -> Reading {
  if which == :second { return @second.compared_with(@first) }
  if pads.notes.is_comparing { @first.compared_with(@second) } else { @first }
}

pub live read = reading_of(@shown)
pub live curves = trade.curves(@read.legs())

// The curves of the trade that isn't shown, to draw behind those of the one that is.
live other_curves: List<Curve> = {
  if pads.notes.is_comparing { @read.rival_curves(reading_of(@shown.other())) } else { [] }
}

pub fn rival_of(curve: Curve) -> Curve? {
  @other_curves.first_where(it => it.expiry == curve.expiry)
}

// Every graph shows the same prices, so that they line up.
pub live fit = range.fit(@curves + @other_curves, spot: @read.spot)
