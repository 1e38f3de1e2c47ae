// Trades to start from. The premiums are made up.
import time { Date }
import ./notes { Notes }
import ./shorthand/dates

pub data Example { key title: Text, point: Text, notes: Notes }

pub fn all(today: Date) -> List<Example> {
  [
    single(
      "Ratio spread",
      "Cheap upside, with a catch",
      "buy 10 Mar 100c @ 4.20\nsell 20 110c @ 1.35",
    ),
    single("Iron condor", "Paid for a quiet month", "sell 5 Jun 90/95/105/110 ic @ 2.10"),
    single("Straddle", "A big move, either way", "buy 2 Sep 250 straddle @ 18.40"),
    single(
      "Quoted in percents",
      "What if it falls 10%?",
      "buy 10 AAPL Jun 95/105% strangle @ 4.5% ref 200",
    ),
    single(
      "Collared stock",
      "A floor and a ceiling",
      "+500 shares @ 98.50\n+5 Dec 90/110 collar @ 2.40/2.15",
    ),
    single("Stepped spread", "A break-even in thirds", "+3 Mar 100c @ 4\n-1 105c @ 2\n-2 110c @ 1"),
    single("Hidden tail", "The loss is off the graph", "+20 Jun 100c @ 6\n-21 120c @ 1.50"),
    single(
      "Calendar",
      "Two dates, two curves",
      "buy 10 {dates.next_quarters(today)} 100 cal @ 3.10/5.40",
    ),
    pair(
      "Covered call or short put",
      "Two ways to one payoff",
      "+100 shares @ 98\n-1 Mar 105c @ 2",
      "-1 Mar 105p @ 9",
    ),
    pair(
      "Butterfly or iron fly",
      "One of them is cheaper",
      "buy 10 Mar 90/100/110 fly @ 3.20",
      "sell 10 Mar 90/100/110 ifly @ 6.95",
    ),
  ]
}

fn single(title: Str, point: Str, trade: Str) -> Example {
  Example { title, point, notes: Notes { first: "# {point}\n{trade}" } }
}

fn pair(title: Str, point: Str, first: Str, second: Str) -> Example {
  Example { title, point, notes: Notes { first, second, is_comparing: true } }
}
