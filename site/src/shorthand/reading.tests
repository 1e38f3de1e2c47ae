import ./samples { legs_of, problems_of, read_notes }
import ../payoff/samples as payoff { june, march }

fn expiries(notes: Str) -> List<Expiry> { legs_of(notes).map(leg => leg.expiry) }

test "a date carries on until the next one" {
  expect expiries("90p\nMar\n100c, 110c\n\n# later\n+1 Jun 100c -1 110c")
    == [none, march, march, june, june]
}

test "a date between two orders is refused if it could be either's" {
  expect read_notes("Mar sell 10 100c Jun buy 10 100c").problems.map(it => it.message)
    == ["This order ends in a date that could be the next one's. Put a comma before or after it."]
  expect not read_notes("+Mar 90p\n-100c Jun +1 share @ 98").is_complete()
}

test "a date that stands apart after its line's last order is refused" {
  (notes, line) = each(
    ("buy 10 Jun28 100c @ 4\nsell 10 110c @ 1, Sep28", 2),
    ("buy 10 100c @ 4, Jun28", 1),
    ("buy 10 100c @ 4, Jun28\nsell 10 110c @ 1", 1),
    ("buy 10 100c @ 4; Jun28,", 1),
    ("buy 10 100c @ 4 and AAPL Jun28", 1),
  )
  expect problems_of(notes) == [
    "{line}: This date is apart from the order before it. Put it before the strikes, or on a line of its own.",
  ]
}

test "a date on a line with no order is for the orders below it, even if there are none" {
  expect expiries("90p\nMar, AAPL,\n100c\n, Jun") == [none, march]
}

test "a calendar's dates don't carry on" {
  expect expiries("Mar/Jun 100 cal; 90p") == [march, june, none]
}

test "stock with no date is valued with the earliest option, and no date carries on to it" {
  expect expiries("1 share @ 98\n-Jun 105c\n+Mar 90p") == [march, june, march]
  expect expiries("+Mar 90p\nJun\n1 share @ 98\n-105c") == [march, march, june]
  expect expiries("+Mar 90p\nJun, +1 share @ 98") == [march, march]
  expect expiries("-105c Jun +1 share @ 98\n+Mar 90p") == [june, march, march]
  expect expiries("Mar/Jun 100 cal\n1 share @ 98") == [march, june, march]
  expect expiries("90p\n-Jun 105c\n1 share @ 98") == [none, june, none]
}

test "stock keeps a date of its own, wherever in its order that's written, and passes it on" {
  stock = each("+1 Jun share @ 98", "+1 share Jun @ 98", "Jun +1 share @ 98")
  expect expiries("+Mar 90p\n{stock}\n-105c") == [march, june, june]
}

test "in a trade of stock alone, a date carries on" {
  expect expiries("1 share @ 97\n1 Jun share @ 98\n1 share @ 99") == [none, june, june]
}

test "each line that can't be read is reported, and gives no legs" {
  reading = read_notes("100c\n110c, what\n120c\n?")
  expect reading.problems.map(it => (it.place.line, it.place.start)) == [(2, 6), (4, 0)]
  expect reading.legs().size == 2 and not reading.is_complete()
}

test "there's a limit on the legs" {
  expect read_notes("100 straddle\n".repeat(50)).is_complete()
  expect read_notes("100 straddle\n".repeat(50) + "90p").problems.map(it => it.place.line) == [51]
}

test "a leg over the limit is refused on one line too" {
  expect read_notes("+100c ".repeat(100)).legs().size == 100
  expect not read_notes("+100c ".repeat(101)).is_complete()
}

const vocabulary: List<Text> = [
  "buy", "-", "2", "0", "100", "1,000,000", "90/100", "90/100/110", "90/95/105/110", "1x9", "x",
  "Mar", "Mar/Jun", "c", "ps", "fly", "ic", "cal", "box", "stock", "@", "@ 1", "@ 1/2", "cr", ",",
  "\n",
]

test "any jumble of shorthand is read or refused" (picks: List<u8>, size: ContractSize) {
  notes = picks.map(pick => vocabulary[Int(pick) % vocabulary.size]).join(" ")
  for problem in read_notes(notes, size: size).problems {
    expect problem.place.start < problem.place.end <= notes.lines()[problem.place.line - 1].size
  }
}

test "so is any jumble with tickers, spots and percents, and no order is passed over" (
  picks: List<u8>,
) {
  words = vocabulary + ["AAPL", "$MAR", "ref", "ref 200", "ref 200", "%", "%", "atm", "/", "\n"]
  notes = picks.map(pick => words[Int(pick) % words.size]).join(" ")
  reading = read_notes(notes)
  places = reading.orders.map(it => it.place) + reading.problems.map(it => it.place)
  expect places.all(it => it.start < it.end <= notes.lines()[it.line - 1].size)
  for index, line in notes.lines() {
    if ["buy", "-", "c", "ps", "fly", "box", "@", "%", "atm"].any(it => line.contains(it)) {
      expect places.any(it => it.line == index + 1)
    }
  }
}

// A line that was dropped in silence could be the one that makes the loss unlimited.
test "every line that says more than a date gives an order or a problem" (picks: List<u8>) {
  notes = picks.map(pick => vocabulary[Int(pick) % vocabulary.size]).join(" ")
  reading = read_notes(notes)
  for index, line in notes.lines() {
    is_ordered = reading.orders.any(it => it.place.line == index + 1)
    is_refused = reading.problems.any(it => it.place.line == index + 1)
    expect not (is_ordered and is_refused)
    if not line.replace("Mar", "").replace(",", "").is_blank() { expect is_ordered or is_refused }
    if is_refused { expect not reading.is_complete() }
  }
}
