// Checks the whole way from shorthand to words against a slow model that shares none of that code.
import ../words/readback
import ../shorthand/samples { curve_of }

type Kind = call | put | stock
type Small = Int where 1 <= it <= 4

data Deal { is_sold: Bool, count: Small, kind: Kind, strike: Small, premium: Small }

fn Deal.shorthand(self) -> Text {
  side = if @is_sold { "sell" } else { "buy" }
  if @kind == :stock { return "{side} {@count} shares @ {10 * @strike}" }
  "{side} {@count} {10 * @strike} {@kind.name} @ {@premium}"
}

fn Deal.profit(self, price: F64) -> F64 {
  strike = F64(10 * @strike)
  each_share = match @kind {
    :call => max(price - strike, 0.0) - F64(@premium)
    :put => max(strike - price, 0.0) - F64(@premium)
    :stock => price - strike
  }

  each_share * F64(@count) * if @is_sold { -1.0 } else { 1.0 }
}

fn total(deals: [Deal], price: F64) -> F64 {
  var sum = 0.0
  for deal in deals { sum += deal.profit(price) }
  sum
}

// The answer to "how much can I make?", or with a `sign` of -1, "how much can I lose?".
fn most(deals: [Deal], sign: F64) -> Text {
  if sign * total(deals, 2000.0) > sign * total(deals, 1000.0) { return "Unlimited" }

  var highest = sign * total(deals, 0.0)
  for price in 1..=50 { highest = max(highest, sign * total(deals, F64(price))) }
  if highest < 0.0 { "None" } else { "${highest.to_int_clamped(0, 1 << 40).with_commas()}" }
}

// Reads 12, 12.50, 12 1/3 or ≈ 12.3456.
fn number(text: Str) -> F64 {
  var sum = 0.0
  for term in text.replace(",", "").replace("≈\u{a0}", "").split_text("\u{a0}") {
    (top, bottom) = term.cut('/')
    sum += (top.to_float() else panic("{text}"))
      / ((bottom else "1").to_float() else panic("{text}"))
  }

  sum
}

// Whether the sentence with this verb takes in the price.
fn says(outcome: Str, verb: Str, price: F64) -> Bool {
  (_, some(rest)) = outcome.cut_text("It {verb} money ") else return false
  places = "{rest} ".cut_text(". ").0.replace(", ", " or ")
  places.split_text(" or ").any(place => match place.split(' ').list() {
    ["below", high] => price < number(high)
    ["above", low] => price > number(low)
    ["between", low, "and", high] => number(low) < price < number(high)
    else => place == "at any price"
  })
}

test "the figures and sentences agree with trying each price" (first: Deal, rest: List<Deal>) {
  deals = [first] + rest[..min(rest.size, 8)]
  curve = curve_of(deals.map(it => it.shorthand()).join("\n"))
  shown = readback.key_figures(curve).map(it => it.value)
  expect shown[1] == most(deals, 1.0) and shown[2] == most(deals, -1.0)
  expect (readback.unlimited_loss(curve) is not none) == (shown[2] == "Unlimited")

  outcome = readback.outcome(curve)
  for half_dollars in 0..=120 {
    price = F64(half_dollars) / 2.0
    expect says(outcome, "makes", price) == (total(deals, price) > 0.0)
    expect says(outcome, "loses", price) == (total(deals, price) < 0.0)
  }
}
