import ../payoff/trade
import ../shorthand/samples { curve_of, legs_of }

test "a combination is named however it's written" {
  (notes, title) = each(
    ("+7 100c", "Long call"),
    ("-3 110c +1 100c +2 100c", "Bull call spread"),
    ("sell 100/110 cs", "Bear call spread"),
    ("buy 90/100 ps", "Bear put spread"),
    ("sell 90/100 ps", "Bull put spread"),
    ("sell 4 100 straddle", "Short straddle"),
    ("95/105 strangle", "Long strangle"),
    ("95/105 rr", "Risk reversal"),
    ("100 synthetic", "Synthetic long stock"),
    ("90/100 cs, -100/110 cs", "Long call butterfly"),
    ("90/100/115 put fly", "Long put butterfly, broken wing"),
    ("85/100/110 fly", "Long call butterfly, broken wing"),
    ("-100 straddle +90/110 strangle", "Short iron butterfly"),
    ("sell 80/90/120/130 ic", "Short iron condor"),
    ("90/95/105/115 condor", "Long call condor, broken wing"),
    ("100/110 2x3 cs", "Call ratio spread"),
    ("sell 90/100 1x2 ps", "Put backspread"),
    ("95/105 box", "Long box"),
    ("+60 shares @ 98 +40 shares @ 99 -105c", "Covered call"),
    ("+100 shares @ 98, 95/105 collar", "Collared stock"),
    ("+100c -100c", "Flat position"),
  )
  expect of_curve(curve_of(notes, size: :hundred)).title == title
}

// Each of these has the legs that are bought, their name, and the name for selling them all.
const sides = [
  ("+1 share @ 9", "Long stock", "Short stock"),
  ("+10c", "Long call", "Short call"),
  ("+10p", "Long put", "Short put"),
  ("+1 share @ 9 -10c", "Covered call", "Protective call"),
  ("+1 share @ 9 +10p", "Protective put", "Covered put"),
  ("+1 share @ 9 +10p -20c", "Collared stock", "Custom combination"),
  ("+1 share @ 9 +10p -10c", "Conversion", "Reversal"),
  ("+10c -20c", "Bull call spread", "Bear call spread"),
  ("+20p -10p", "Bear put spread", "Bull put spread"),
  ("+10c -2 20c", "Call ratio spread", "Call backspread"),
  ("+20p -2 10p", "Put ratio spread", "Put backspread"),
  ("+10c +10p", "Long straddle", "Short straddle"),
  ("+20c +10p", "Long strangle", "Short strangle"),
  ("+10c +20p", "Long guts", "Short guts"),
  ("+10c +2 10p", "Strip", "Custom combination"),
  ("+2 10c +10p", "Strap", "Custom combination"),
  ("+20c -10p", "Risk reversal", "Collar, without stock"),
  ("+10c -10p", "Synthetic long stock", "Synthetic short stock"),
  ("+10c -2 20c +30c", "Long call butterfly", "Short call butterfly"),
  ("+10p -2 20p +30p", "Long put butterfly", "Short put butterfly"),
  ("-10p +20p +20c -30c", "Long iron butterfly", "Short iron butterfly"),
  ("+10c -20c -40c +50c", "Long call condor", "Short call condor"),
  ("+10p -20p -40p +50p", "Long put condor", "Short put condor"),
  ("-10p +20p +40c -50c", "Long iron condor", "Short iron condor"),
  ("+10c -20c -30c", "Call ladder", "Custom combination"),
  ("+30p -20p -10p", "Put ladder", "Custom combination"),
  ("-10p +20c -30c", "Bullish seagull", "Custom combination"),
  ("-10p +20p -30c", "Bearish seagull", "Custom combination"),
  ("+10c -10p -20c +20p", "Long box", "Short box"),
]

fn sold(notes: Str) -> Text { notes.replace("+", "sell ").replace("-", "buy ") }

test "every familiar combination is named, bought or sold" {
  (notes, long, short) = each(sides)
  expect of_curve(curve_of(notes)).title == long and of_curve(curve_of(sold(notes))).title == short
}

// A curve's shape has /, \ or _ for each stretch, from the lowest price up.
table fits(idea: Str) -> Str {
  "Wants the price to rise."                   => `/ _/ /_/ //`
  "Wants the price to fall."                   => `\ \_ \_\ \\`
  "Wants the price to end above the strike."   => `/_`
  "Wants the price to end below the strike."   => `_\`
  "Wants the price to end on the strike."      => `/\`
  "Wants the price to end between the strikes." => `/_\`
  "Wants the price to end above the upper strike." => `_/_`
  "Wants the price to end below the lower strike." => `_\_`
  "Wants the price to end on the middle strike." => `_/\_`
  "Wants the price to end between the inner strikes." => `_/_\_`
  "Wants a rise to the upper strike."          => `_/_ /_/_`
  "Wants a fall to the lower strike."          => `_\_ _\_\`
  "Wants a rise to the upper strike, and no further." => `_/\`
  "Wants a fall to the lower strike, and no further." => `/\_`
  "Wants a rise to between the upper strikes." => `_/_\`
  "Wants a fall to between the lower strikes." => `/_\_`
  "Wants a very large rise."                   => `_\/`
  "Wants a very large fall."                   => `\/_`
  "Wants a big move, in either direction."     => `\/ \_/ _\/_ _\_/_`
  "Wants a big move, and a fall most of all."  => `\/`
  "Wants a big move, and a rise most of all."  => `\/`
  "Wants a move away from the middle strike."  => `_\/_`
  "Gives up any rise past the strike."         => `/_`
  "Gives up any fall past the strike."         => `_\`
  "Insures the shares below the strike."       => `_/`
  "Insures a short sale above the strike."     => `\_`
  "Holds the shares between a floor and a ceiling." => `_/_`
  "Comes to the same amount at any price."     => `__ ___`
  else                                         => ""
}

test "what a combination is said to want fits its curve" {
  notes = each(sides).0
  curve = curve_of(if each(false, true) { sold(notes) } else { notes })
  shape = curve.stretches.map(it => Text([`\`, "_", "/"][Int(it.slope.clamp(-1, 1)) + 1])).join("")
  name = of_curve(curve)
  expect name.title == "Custom combination" or fits(name.idea).split(' ').any(it => it == shape)
}

test "a near miss isn't given a familiar name" {
  notes = each("+99 shares @ 98 -105c", "+2 100c -110c", "+90c -3 100c +110c", "+100c +110c")
  expect of_curve(curve_of(notes, size: :hundred)).title == "Custom combination"
}

test "a trade across dates is named as a whole" {
  (notes, title) = each(
    ("Mar/Jun 100 call cal", "Long call calendar"),
    ("sell Mar/Jun 100 put cal", "Short put calendar"),
    ("-Mar 100c +Jun 95c", "Long call diagonal"),
    ("+Mar 100p -Jun 95p", "Short put diagonal"),
    ("-Mar 100c +2 Jun 100c", "Trade with 2 expiries"),
    ("-Mar 100c +Jun 100p", "Trade with 2 expiries"),
    ("+Mar 100c +Jun 100c", "Trade with 2 expiries"),
    ("-1 Mar share @ 98 +1 Jun share @ 98", "Trade with 2 expiries"),
    ("-Mar 100c +Jun 100c -Jun 110c", "Trade with 2 expiries"),
    ("-Mar 100c +Jun 100c -Sep 100c", "Trade with 3 expiries"),
    ("-100c +Jun 100c", "Trade with 2 expiries"),
  )
  expect across_dates(trade.curves(legs_of(notes))) == title
}
