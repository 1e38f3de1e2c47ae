// Says what one stretch of a curve does, and why.
import ./figures
import ./readback
import ../payoff/curve { Curve, Stretch }
import ../payoff/price { ticks_per_dollar }

pub fn prices(stretch: Stretch) -> Text {
  from = figures.decimal(stretch.from)
  match stretch.to {
    none => if stretch.from == 0 { "At any price" } else { "Above {from}" }
    some(to) if stretch.from == 0 => "Below {figures.decimal(to)}"
    some(to) => "From {from} to {figures.decimal(to)}"
  }
}

pub fn rate(slope: i128) -> Text {
  if slope == 0 { "flat" } else { "{figures.signed_dollars(slope * ticks_per_dollar)} per $1" }
}

// The profit at the stretch's upper end.
pub fn ending(stretch: Stretch) -> Text {
  if stretch.to is none and stretch.slope > 0 { return "Unlimited profit" }
  if stretch.to is none and stretch.slope < 0 { return "Unlimited loss" }
  figures.signed_dollars(stretch.profit_at(stretch.to else stretch.from))
}

pub fn explanation(curve: Curve, stretch: Stretch) -> Text {
  what = if stretch.slope != 0 {
    "each $1 rise {if stretch.slope > 0 { "adds" } else { "costs" }} {readback.per_dollar(stretch.slope)}."
  } else if curve.drivers(stretch).is_empty() {
    "every option expires worthless, so only the premiums count."
  } else {
    "the line is flat, because these legs cancel out."
  }

  "{prices(stretch)}, {what}"
}
