// The slope that has been picked, on a graph or in its table.
import ./trades
import ../payoff/curve { Curve, Stretch }
import ../payoff/leg { Expiry, Leg }
import ../payoff/price { Price }

// A slope is known by where it starts, so it stays picked while a premium or a quantity is edited.
var start: (Expiry, Price)? = none

pub fn stretch_of(curve: Curve) -> Stretch? {
  if not trades.read.is_complete() { return none }
  curve.stretches.first_where(it => @start == some((curve.expiry, it.from)))
}

// The legs that produce the picked slope.
pub live drivers: List<Leg> = trades.curves.flat_map(curve => {
  if stretch_of(curve) is some(stretch) { curve.drivers(stretch) } else { [] }
})

// Picking the same slope again lets go of it.
pub fn toggle(curve: Curve, stretch: Stretch) {
  @start = if stretch_of(curve) == some(stretch) { none } else { (curve.expiry, stretch.from) }
}

pub fn clear() { @start = none }

// The other trade may have a slope that starts at the same place, but nobody picked that one.
task clear_for_other_trade {
  restart on trades.shown

  clear()
}
