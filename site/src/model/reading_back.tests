// A second, smaller model, which goes the other way. The rest of model/ writes the sentences that
// the page should, so it would pass a wrong one if both were worded from the same mistake. This
// reads the page's own sentence as a person would, and works out in floats whether it's true.

pub type Kind = call | put | stock
pub type Small = Int where 1 <= it <= 4

pub data Deal { is_sold: Bool, count: Small, kind: Kind, strike: Small, premium: Small }

pub fn Deal.shorthand(self) -> Text {
  side = if @is_sold { "sell" } else { "buy" }
  if @kind == :stock { return "{side} {@count} shares @ {10 * @strike}" }
  "{side} {@count} {10 * @strike} {@kind.name} @ {@premium}"
}

fn Deal.profit(self, price: F64) -> F64 {
  strike = F64(10 * @strike)
  each_share = match @kind {
    :call => max(price - strike, 0.0) - F64(@premium)
    :put => max(strike - price, 0.0) - F64(@premium)
    :stock => price - strike
  }

  each_share * F64(@count) * if @is_sold { -1.0 } else { 1.0 }
}

pub fn total(deals: [Deal], price: F64) -> F64 {
  var sum = 0.0
  for deal in deals { sum += deal.profit(price) }
  sum
}

// The answer to "how much can I make?", or with a `sign` of -1, "how much can I lose?".
pub fn most(deals: [Deal], sign: F64) -> Text {
  if sign * total(deals, 2000.0) > sign * total(deals, 1000.0) { return "Unlimited" }

  var highest = sign * total(deals, 0.0)
  for price in 1..=50 { highest = max(highest, sign * total(deals, F64(price))) }
  if highest < 0.0 { "None" } else { "${highest.to_int_clamped(0, 1 << 40).with_commas()}" }
}

// Reads 12, 12.50, 12 1/3 or ≈ 12.3456.
fn number(text: Str) -> F64 {
  var sum = 0.0
  for term in text.replace(",", "").replace("≈\u{a0}", "").split_text("\u{a0}") {
    (top, bottom) = term.cut('/')
    sum += (top.to_float() else panic("{text}"))
      / ((bottom else "1").to_float() else panic("{text}"))
  }

  sum
}

// Whether the sentence with this verb takes in the price.
pub fn says(outcome: Str, verb: Str, price: F64) -> Bool {
  (_, some(rest)) = outcome.cut_text("It {verb} money ") else return false
  places = "{rest} ".cut_text(". ").0.replace(", ", " or ")
  places.split_text(" or ").any(place => match place.split(' ').list() {
    ["below", high] => price < number(high)
    ["above", low] => price > number(low)
    ["between", low, "and", high] => number(low) < price < number(high)
    else => place == "at any price"
  })
}
