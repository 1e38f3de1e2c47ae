import ../payoff/trade
import ../shorthand/samples { curve_of, legs_of }

test "a combination is named however it's written" {
  (notes, title) = each(
    ("+7 100c", "Long call"),
    ("-3 110c +1 100c +2 100c", "Bull call spread"),
    ("sell 100/110 cs", "Bear call spread"),
    ("buy 90/100 ps", "Bear put spread"),
    ("sell 90/100 ps", "Bull put spread"),
    ("sell 4 100 straddle", "Short straddle"),
    ("95/105 strangle", "Long strangle"),
    ("95/105 rr", "Risk reversal"),
    ("100 synthetic", "Synthetic long stock"),
    ("90/100 cs, -100/110 cs", "Long call butterfly"),
    ("90/100/115 put fly", "Long put butterfly, broken wing"),
    ("-100 straddle +90/110 strangle", "Short iron butterfly"),
    ("sell 80/90/120/130 ic", "Short iron condor"),
    ("90/95/105/115 condor", "Long call condor, broken wing"),
    ("100/110 2x3 cs", "Call ratio spread"),
    ("sell 90/100 1x2 ps", "Put backspread"),
    ("95/105 box", "Long box"),
    ("+60 shares @ 98 +40 shares @ 99 -105c", "Covered call"),
    ("+100 shares @ 98, 95/105 collar", "Collared stock"),
    ("+100c -100c", "Flat position"),
  )
  expect of_curve(curve_of(notes, size: :hundred)).title == title
}

test "a near miss isn't given a familiar name" {
  notes = each("+99 shares @ 98 -105c", "+2 100c -110c", "+90c -3 100c +110c", "+100c +110c")
  expect of_curve(curve_of(notes, size: :hundred)).title == "Custom combination"
}

test "a trade across dates is named as a whole" {
  (notes, title) = each(
    ("Mar/Jun 100 call cal", "Long call calendar"),
    ("+Mar 100p -Jun 95p", "Short put diagonal"),
    ("-Mar 100c +2 Jun 100c", "Trade with 2 expiries"),
    ("-100c +Jun 100c", "Trade with 2 expiries"),
  )
  expect across_dates(trade.curves(legs_of(notes))) == title
}
