// Finds out what legs make by trying prices, in exact fractions.
import ./deals { Position, dollar }

// This is always in its lowest terms, so `==` compares values.
pub data Fraction { top: i128, bottom: i128 }

pub fn fraction(top: i128, bottom: i128) -> Fraction {
  var a = top.abs(), b = bottom.abs()
  while b != 0 { (a, b) = (b, a % b) }
  common = if bottom < 0 { -a } else { a }
  Fraction { top: top / common, bottom: bottom / common }
}

fn Position.profit(self, price: Fraction) -> i128 {
  rise = price.top - @strike * price.bottom
  is_used = @kind == :stock or (@kind == :call) == (rise > 0)
  each_share = if not is_used { 0 } else if @kind == :put { -rise } else { rise }
  @shares * each_share - @paid * price.bottom
}

pub fn profit(legs: [Position], price: i128) -> i128 {
  legs.sum(it => it.profit(fraction(price, 1)))
}

// What the legs gain as the price goes up by the smallest step.
pub fn slope(legs: [Position], price: i128) -> i128 {
  profit(legs, price + 1) - profit(legs, price)
}

// Zero and each option's strike, from the lowest.
pub fn corners(legs: [Position]) -> List<i128> {
  Set.of(legs.filter(it => it.kind != :stock).map(it => it.strike) + [0]).map(it => it).sorted()
}

pub fn last_corner(legs: [Position]) -> i128 { corners(legs).last() else 0 }

// This is a long way above every strike.
pub const far_price = 1_000_000 * dollar

pub fn far_slope(legs: [Position]) -> i128 { slope(legs, far_price) }

// Prices in a row at which the profit is above a level, at it or below it, as `sign` says. An end
// is none if the run starts at zero, or goes on for ever.
pub data Run { sign: i128, from: Fraction?, to: Fraction? }

pub fn runs(legs: [Position], level: i128) -> List<Run> {
  var found = List<Run>()
  marks = landmarks(legs, level)
  for i, mark in marks {
    // Between two landmarks the sign can't change, so one price speaks for them all.
    next = marks.get(i + 1) else Fraction { top: 1, bottom: 0 }
    between = fraction(mark.top + next.top, mark.bottom + next.bottom)
    for (price, to) in [(mark, some(mark)), (between, marks.get(i + 1).map(it => it))] {
      sign = (legs.sum(it => it.profit(price)) - level * price.bottom).clamp(-1, 1)
      if found.last()?.sign == some(sign) {
        found[found.size - 1].to = to
      } else {
        found.push(Run { sign, from: if found.is_empty() { none } else { mark }, to })
      }
    }
  }

  found
}

// The corners, and the prices between them at which the profit passes through the level.
fn landmarks(legs: [Position], level: i128) -> List<Fraction> {
  var found = List<Fraction>()
  all = corners(legs)
  for i, corner in all {
    found.push(fraction(corner, 1))
    (short, rate) = (level - profit(legs, corner), slope(legs, corner))
    if short * rate <= 0 { continue }
    price = fraction(corner * rate + short, rate)
    if i + 1 == all.size or price.top < all[i + 1] * price.bottom { found.push(price) }
  }

  found
}
