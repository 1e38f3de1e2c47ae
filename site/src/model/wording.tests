// How the page should write a number.
import ./deals { dollar }
import ./trying { Fraction, Run, fraction }

pub fn number(amount: i128) -> Text {
  size = Int(amount.abs())
  var decimals = (size % dollar).zero_pad(4)
  while decimals.size > 2 and decimals.ends_with("0") { decimals.truncate(decimals.size - 1) }
  "{(size / dollar).with_commas()}{if decimals == "00" { "" } else { ".{decimals}" }}"
}

pub fn money(amount: i128) -> Text { "${number(amount)}" }

pub fn signed_money(amount: i128) -> Text {
  "{["−", "", "+"][Int(amount.clamp(-1, 1)) + 1]}{money(amount)}"
}

pub fn in_full(price: Fraction) -> Text {
  if price.bottom == 1 { return number(price.top) }

  Fraction { top, bottom } = fraction(price.top, price.bottom * dollar)
  whole = if top > bottom { "{number(top / bottom * dollar)}\u{a0}" } else { "" }
  "{whole}{top % bottom}/{bottom}"
}

pub fn rounded(price: Fraction) -> Text {
  if price.bottom == 1 { return number(price.top) }

  is_nearer_above = price.top % price.bottom * 2 >= price.bottom
  "≈\u{a0}{number(price.top / price.bottom + if is_nearer_above { 1 } else { 0 })}"
}

// The prices of a run, with its ends.
pub fn with_ends(run: Run) -> Text { ends_as(run, it => rounded(it)) }

pub fn ends_as(run: Run, write: fn(Fraction) -> Text) -> Text {
  from = run.from else fraction(0, 1)
  if run.to == some(from) { return write(from) }
  to = run.to else return if run.from is none { "any price" } else { "{write(from)} or above" }
  if run.from is none { "{write(to)} or below" } else { "{write(from)} to {write(to)}" }
}

pub fn without_ends(run: Run) -> Text {
  from = run.from
    else return if run.to is some(to) { "below {rounded(to)}" } else { "at any price" }
  to = run.to else return "above {rounded(from)}"
  "between {rounded(from)} and {rounded(to)}"
}

// From one corner to the next, if there is one.
pub fn stretch(from: i128, to: i128?) -> Text {
  end = to else return if from == 0 { "At any price" } else { "Above {number(from)}" }
  if from == 0 { "Below {number(end)}" } else { "From {number(from)} to {number(end)}" }
}

pub fn series(items: [Text], last_word: Str) -> Text {
  var text = ""
  for i, item in items {
    if i > 0 {
      text.add(if i == items.size - 1 { " {last_word} " } else { ", " })
    }

    text.add(item)
  }

  text
}
