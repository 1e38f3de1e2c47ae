// Prices, money and dates as they're shown. Nothing is rounded without saying so.
import ../payoff/leg { Expiry }
import ../payoff/levels { Span }
import ../payoff/price { ExactPrice, Money, ticks_per_dollar }
import ../payoff/spot { Percent, Spot, move_to }
import ../shorthand/dates

// A whole number with commas, and without its sign.
pub fn count(number: i128) -> Text {
  size = number.abs()
  if size < 1000 { "{size}" } else { "{count(size / 1000)},{Int(size % 1000).zero_pad(3)}" }
}

// Gives 100, 102.50 or 1.0825, without a sign.
pub fn decimal(ticks: i128) -> Text {
  whole = count(ticks / ticks_per_dollar)
  rest = Int(ticks.abs() % ticks_per_dollar)
  if rest == 0 { return whole }
  if rest % 100 == 0 { return "{whole}.{(rest / 100).zero_pad(2)}" }
  if rest % 10 == 0 { "{whole}.{(rest / 10).zero_pad(3)}" } else { "{whole}.{rest.zero_pad(4)}" }
}

// Gives 4.5 where `decimal` gives 4.50, for a number that isn't in dollars and cents.
pub fn short_decimal(ticks: i128) -> Text {
  tenth = ticks_per_dollar / 10
  rest = ticks.abs() % ticks_per_dollar
  if rest == 0 or rest % tenth != 0 { return decimal(ticks) }
  "{count(ticks / ticks_per_dollar)}.{rest / tenth}"
}

// The size of an amount, for a sentence that says which way it goes.
pub fn dollars(amount: Money) -> Text { "${decimal(amount)}" }

pub fn signed_dollars(amount: Money) -> Text { "{sign(amount)}{dollars(amount)}" }

pub fn sign(number: i128) -> Str {
  if number > 0 { "+" } else if number < 0 { "−" } else { "" }
}

// Gives 95%, 4.5% or 1.25%.
pub fn percent(amount: Percent) -> Text { "{short_decimal(amount)}%" }

pub fn is_whole_ticks(price: ExactPrice) -> Bool { price.top % price.bottom == 0 }

// A decimal if four places are enough, and otherwise a mixed fraction such as 100 1/3.
pub fn exact(price: ExactPrice) -> Text {
  if is_whole_ticks(price) { return decimal(price.top / price.bottom) }

  per_dollar = price.bottom * ticks_per_dollar
  rest = price.top % per_dollar
  common = greatest_common_divisor(rest, per_dollar)
  fraction = "{rest / common}/{per_dollar / common}"

  // The space doesn't break, so the fraction stays beside its whole part.
  if price.top < per_dollar { fraction } else { "{count(price.top / per_dollar)}\u{a0}{fraction}" }
}

// The nearest decimal with four places, marked if it isn't the price itself.
pub fn nearest(price: ExactPrice) -> Text {
  ticks = (2 * price.top + price.bottom) / (2 * price.bottom)
  if is_whole_ticks(price) { decimal(ticks) } else { "≈\u{a0}{decimal(ticks)}" }
}

pub fn span(prices: Span) -> Text { span_with(prices, it => nearest(it)) }

pub fn span_of_moves(prices: Span, spot: Spot) -> Text {
  span_with(prices, price => {
    tenths = move_to(spot, price)
    "{sign(tenths)}{count(tenths / 10)}.{tenths.abs() % 10}%"
  })
}

fn span_with(prices: Span, spell: fn(ExactPrice) -> Text) -> Text {
  if prices.is_point() { return spell(prices.from) }
  match (prices.from.top == 0, prices.to) {
    (true, none) => "any price"
    (true, some(to)) => "{spell(to)} or below"
    (false, none) => "{spell(prices.from)} or above"
    (false, some(to)) => "{spell(prices.from)} to {spell(to)}"
  }
}

pub fn expiry(date: Expiry) -> Text {
  day = date else return "No date"
  "{day.day} {dates.month_names[day.month - 1][..3]} {day.year}"
}

// Gives "a", "a and b" or "a, b and c".
pub fn listed(items: [Text], last_word: Str = "and") -> Text {
  if items.size <= 1 { return items.join("") }
  "{items[..items.size - 1].join(", ")} {last_word} {items[items.size - 1]}"
}

pub fn greatest_common_divisor(a: i128, b: i128) -> i128 {
  if b == 0 { a.abs() } else { greatest_common_divisor(b, a % b) }
}
