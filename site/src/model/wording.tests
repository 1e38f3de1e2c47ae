// How the page should write a number.
import ./deals { dollar }
import ./trying { Fraction, Run, fraction }

pub fn number(amount: i128) -> Text {
  size = Int(amount.abs())
  var decimals = (size % dollar).zero_pad(4)
  while decimals.size > 2 and decimals.ends_with("0") { decimals.truncate(decimals.size - 1) }
  "{(size / dollar).with_commas()}{if decimals == "00" { "" } else { ".{decimals}" }}"
}

pub fn money(amount: i128) -> Text { "${number(amount)}" }

pub fn signed_money(amount: i128) -> Text {
  "{["−", "", "+"][Int(amount.clamp(-1, 1)) + 1]}{money(amount)}"
}

pub fn in_full(price: Fraction) -> Text {
  if price.bottom == 1 { return number(price.top) }

  Fraction { top, bottom } = fraction(price.top, price.bottom * dollar)
  whole = if top > bottom { "{number(top / bottom * dollar)}\u{a0}" } else { "" }
  "{whole}{top % bottom}/{bottom}"
}

pub fn rounded(price: Fraction) -> Text {
  if price.bottom == 1 { return number(price.top) }

  is_nearer_above = price.top % price.bottom * 2 >= price.bottom
  "≈\u{a0}{number(price.top / price.bottom + if is_nearer_above { 1 } else { 0 })}"
}

pub fn is_long(price: Fraction) -> Bool {
  in_full(price).cut('/').1 is some(under) and under.size > 2
}

pub fn in_brief(price: Fraction) -> Text {
  if is_long(price) { rounded(price) } else { in_full(price) }
}

// The prices of a run, with its ends.
pub fn with_ends(run: Run) -> Text {
  from = run.from else fraction(0, 1)
  if run.to == some(from) { return in_brief(from) }
  to = run.to else return if run.from is none { "any price" } else { "{in_brief(from)} or above" }
  if run.from is none { "{in_brief(to)} or below" } else { "{in_brief(from)} to {in_brief(to)}" }
}

pub fn without_ends(run: Run) -> Text {
  from = run.from
    else return if run.to is some(to) { "below {in_brief(to)}" } else { "at any price" }
  to = run.to else return "above {in_brief(from)}"
  "between {in_brief(from)} and {in_brief(to)}"
}

// From one corner to the next, if there is one.
pub fn stretch(from: i128, to: i128?) -> Text {
  end = to else return if from == 0 { "At any price" } else { "Above {number(from)}" }
  if from == 0 { "Below {number(end)}" } else { "From {number(from)} to {number(end)}" }
}

pub fn series(items: [Text], last_word: Str) -> Text {
  var text = ""
  for i, item in items {
    if i > 0 {
      text.add(if i == items.size - 1 { " {last_word} " } else { ", " })
    }

    text.add(item)
  }

  text
}
