import ../payoff/trade
import ../shorthand/samples { read_notes, today }

fn on_each_date(notes: Str) -> List<List<Text>> {
  read = read_notes(notes)
  trade.curves(read.legs()).map(curve => about(curve, read, today))
}

test "a missing premium is pointed out on the date that lacks it" {
  expect on_each_date("Mar 100c\nJun 90/100 ps @ 1\nSep 100c @ 0, 90/100/110 fly") == [
    ["These figures leave out the premium of 1 leg. Add one after an @."],
    [],
    ["These figures leave out the premium of 3 legs. Add one after an @."],
  ]
}

test "an option that expires today hasn't passed" {
  expect on_each_date("7Jan27 100c @ 1\n8Jan27 100c @ 1").map(it => it.size) == [1, 0]
}

test "shares with no date are pointed out on their card, if the trade has options and other dates" {
  cases: List<(Str, List<Int>)> = [
    ("Jun 100c @ 1\n1 share @ 98\nMar 90p @ 1", [1, 0]),
    ("100c @ 1\nJun 90p @ 1\n1 share @ 98", [1, 0]),
    ("1 Mar share @ 98\nJun 100c @ 1\n1 share @ 98", [0, 1]),
    ("Jun 100c @ 1\n1 share @ 98", [0]),
    ("1 share @ 98\n1 Jun share @ 98", [0, 0]),
  ]
  for (notes, counts) in cases { expect on_each_date(notes).map(it => it.size) == counts }
}

test "only a date that makes money at every price is told to check its premiums" {
  check = "This makes money at any price. Check its premiums, in case they're swapped."
  expect on_each_date("Mar 95/100 ps @ 2/4\nJun 95/100 ps @ 2.0001/2") == [[], [check]]
  expect on_each_date(each("95/100 ps @ 2/2", "95/105 box @ 11", "-100c @ 1,000")) == [[]]
}
