// Names familiar combinations by what the legs add up to, however they were typed.
import ./figures
import ../payoff/curve { Curve }
import ../payoff/leg { Kind }
import ../payoff/price { Price }

// `idea` says what the holder is hoping for, which is true whatever the premiums are.
pub data Name { title: Text, idea: Text }

// All the legs of one kind and strike, netted. Stock has a strike of zero here.
type Holding { kind: Kind, strike: Price, units: Int }

pub fn of_curve(curve: Curve) -> Name {
  held = holdings(curve)
  shape = pattern(held)
  if winged(shape) is some((title, idea)) {
    return Name { title: if has_uneven_wings(held) { "{title}, broken wing" } else { title }, idea }
  }

  (title, idea) = familiar(shape) else ratio_spread(held) else ("Custom combination", "")
  Name { title, idea }
}

// The name of a trade that has several expiries.
pub fn across_dates(curves: [Curve]) -> Text {
  calendar(curves) else "Trade with {curves.size} expiries"
}

fn calendar(curves: [Curve]) -> Text? {
  [earlier, later] = curves else return none
  [near] = holdings(earlier) else return none
  [far] = holdings(later) else return none
  if earlier.expiry is none or near.kind == :stock { return none }
  if near.kind != far.kind or near.units != -far.units { return none }

  side = if far.units > 0 { "Long" } else { "Short" }
  "{side} {far.kind.name} {if near.strike == far.strike { "calendar" } else { "diagonal" }}"
}

// Stock comes first, and then options by strike, with a put before a call.
fn holdings(curve: Curve) -> List<Holding> {
  var totals = Map<(Kind, Price), Int>()
  for leg in curve.legs {
    totals.get_or_insert((leg.kind, if leg.is_option() { leg.strike } else { 0 }), 0) += leg.units
  }

  totals
    .map((key, units) => Holding { kind: key.0, strike: key.1, units })
    .filter(it => it.units != 0)
    .sorted_by(it => (it.strike, it.kind == :call))
}

fn strikes(held: [Holding]) -> List<Price> {
  Set.of(held.filter(it => it.kind != :stock).map(it => it.strike)).map(it => it).sorted()
}

// Spells the holdings with their size and strikes left out. "+1cA -2cB" buys one call at the lowest
// strike for every two that it sells at the next.
fn pattern(held: [Holding]) -> Text {
  var common: i128 = 0
  for it in held { common = figures.greatest_common_divisor(common, it.units) }

  terms = held.map(it => {
    letter = strikes(held).find(it.strike).map(rank => "{Char(u8.wrap(65 + rank))}") else ""
    "{if it.units > 0 { "+" } else { "" }}{it.units / common}{it.kind.name[..1]}{letter}"
  })

  terms.join(" ")
}

fn has_uneven_wings(held: [Holding]) -> Bool {
  all = strikes(held)
  all[1] - all[0] != all[all.size - 1] - all[all.size - 2]
}

fn ratio_spread(held: [Holding]) -> (Str, Str)? {
  [low, high] = held else return none
  if low.kind != high.kind or (low.units > 0) == (high.units > 0) { return none }

  (near, far) = if low.kind == :call { (low, high) } else { (high, low) }
  if near.units.abs() > far.units.abs() { return none }
  match (low.kind, near.units > 0) {
    (:call, true) => ("Call ratio spread", "Wants a rise to the upper strike, and no further.")
    (:call, false) => ("Call backspread", "Wants a very large rise.")
    (_, true) => ("Put ratio spread", "Wants a fall to the lower strike, and no further.")
    (_, false) => ("Put backspread", "Wants a very large fall.")
  }
}

const rise = "Wants the price to rise."
const fall = "Wants the price to fall."
const move = "Wants a big move, in either direction."
const pin = "Wants the price to end on the middle strike."
const range = "Wants the price to end between the inner strikes."
const above = "Wants the price to end above the strike."
const below = "Wants the price to end below the strike."
const fixed = "Comes to the same amount at any price."

table familiar(pattern: Str) -> (Str, Str)? {
  ""                    => ("Flat position", "The legs cancel each other out.")
  "+1s"                 => ("Long stock", rise)
  "-1s"                 => ("Short stock", fall)
  "+1cA"                => ("Long call", rise)
  "-1cA"                => ("Short call", below)
  "+1pA"                => ("Long put", fall)
  "-1pA"                => ("Short put", above)
  "+1s -1cA"            => ("Covered call", "Gives up any rise past the strike.")
  "+1s +1pA"            => ("Protective put", "Insures the shares below the strike.")
  "-1s -1pA"            => ("Covered put", "Gives up any fall past the strike.")
  "-1s +1cA"            => ("Protective call", "Insures a short sale above the strike.")
  "+1s +1pA -1cB"       => ("Collared stock", "Holds the shares between a floor and a ceiling.")
  "+1cA -1cB"           => ("Bull call spread", "Wants a rise to the upper strike.")
  "-1cA +1cB"           => ("Bear call spread", "Wants the price to end below the lower strike.")
  "-1pA +1pB"           => ("Bear put spread", "Wants a fall to the lower strike.")
  "+1pA -1pB"           => ("Bull put spread", "Wants the price to end above the upper strike.")
  "+1pA +1cA"           => ("Long straddle", move)
  "-1pA -1cA"           => ("Short straddle", "Wants the price to end on the strike.")
  "+1pA +1cB"           => ("Long strangle", move)
  "-1pA -1cB"           => ("Short strangle", "Wants the price to end between the strikes.")
  "+1cA +1pB"           => ("Long guts", move)
  "-1cA -1pB"           => ("Short guts", "Wants the price to end between the strikes.")
  "+2pA +1cA"           => ("Strip", "Wants a big move, and a fall most of all.")
  "+1pA +2cA"           => ("Strap", "Wants a big move, and a rise most of all.")
  "-1pA +1cB"           => ("Risk reversal", rise)
  "+1pA -1cB"           => ("Collar, without stock", fall)
  "-1pA +1cA"           => ("Synthetic long stock", rise)
  "+1pA -1cA"           => ("Synthetic short stock", fall)
  "+1cA -1cB -1cC"      => ("Call ladder", "Wants a rise to between the upper strikes.")
  "-1pA -1pB +1pC"      => ("Put ladder", "Wants a fall to between the lower strikes.")
  "-1pA +1cB -1cC"      => ("Bullish seagull", "Wants a rise to the upper strike.")
  "-1pA +1pB -1cC"      => ("Bearish seagull", "Wants a fall to the lower strike.")
  "-1pA +1cA +1pB -1cB" => ("Long box", fixed)
  "+1pA -1cA -1pB +1cB" => ("Short box", fixed)
  "+1s +1pA -1cA"       => ("Conversion", fixed)
  "-1s -1pA +1cA"       => ("Reversal", fixed)
  else                  => none
}

// The familiar combinations that have two wings, which may be uneven.
table winged(pattern: Str) -> (Str, Str)? {
  "+1cA -2cB +1cC"      => ("Long call butterfly", pin)
  "-1cA +2cB -1cC"      => ("Short call butterfly", "Wants a move away from the middle strike.")
  "+1pA -2pB +1pC"      => ("Long put butterfly", pin)
  "-1pA +2pB -1pC"      => ("Short put butterfly", "Wants a move away from the middle strike.")
  "+1pA -1pB -1cB +1cC" => ("Short iron butterfly", pin)
  "-1pA +1pB +1cB -1cC" => ("Long iron butterfly", move)
  "+1cA -1cB -1cC +1cD" => ("Long call condor", range)
  "-1cA +1cB +1cC -1cD" => ("Short call condor", move)
  "+1pA -1pB -1pC +1pD" => ("Long put condor", range)
  "-1pA +1pB +1pC -1pD" => ("Short put condor", move)
  "+1pA -1pB -1cC +1cD" => ("Short iron condor", range)
  "-1pA +1pB +1cC -1cD" => ("Long iron condor", move)
  else                  => none
}
