// Turns numbers that are joined by slashes, such as 100/110 or 95/105%, into prices.
import ./problem { Place, refuse }
import ./tokens { max_number }
import ../payoff/price { Price, ticks_per_dollar }
import ../payoff/spot { Percent, Spot, percent_of }

pub type Unit = unsaid | dollars | percent | at_the_money

pub data Number { value: Price, unit: Unit }

// A price, with the percent of the spot that it was written as, if it was.
pub data Quote { price: Price, percent: Percent? = none }

pub fn resolve(numbers: [Number], spot: Spot?, place: Place) -> List<Quote> {
  if numbers.all(it => it.unit is :unsaid | :dollars) {
    return numbers.map(it => Quote { price: it.value })
  }

  // A last % covers the numbers before it, but the 190 of 190/atm could well be in dollars.
  ends_in_percent = numbers.last()?.unit is some(:percent)
  if numbers.any(it => it.unit == :dollars or (it.unit == :unsaid and not ends_in_percent)) {
    refuse(place, "Give these all in dollars or all as percents, as in 190/210 or 95%/105%.")
  }

  known = spot else refuse(place, "A percent or atm needs a spot. Add one, as in ref 200.")
  numbers.map(it => Quote { price: checked(percent_of(known, it.value), place), percent: it.value })
}

fn checked(price: i128, place: Place) -> Price {
  if price > max_number * ticks_per_dollar {
    refuse(place, "A price can be at most {max_number.with_commas()}, and this comes to more.")
  }

  Price(price)
}
