// Reading a trade's spot, and the prices that are measured from it.
import ./samples { legs_of, problems_of, read_notes }

test "a spot holds wherever it's written, and changes no leg that's priced in dollars" {
  spot = each("ref 187.43", "spot $187.43", "REF187.43", "SPOT 187.4300")
  notes = each(
    "?\nsell 100c",
    "sell 100c\n?",
    "sell 100c ?",
    "100c Jun ?",
    "sell 90/95 cs @ 2 db ? buy 80p ?",
    "sell 100c, AAPL ?",
    "AAPL Jun ?\nsell 100c",
    "Mar 90p\nJun ? +5 shares @ 98 # ref 5",
  )
  expect legs_of(notes.replace("?", spot)) == legs_of(notes.replace("?", ""))
  expect read_notes(notes.replace("?", spot)).spot == some(1_874_300)
}

test "a spot that isn't one price above zero is refused" {
  spot = each(
    "ref",
    "ref 0",
    "ref -5",
    "ref 5%",
    "ref atm",
    "ref 5/6",
    "ref 5 @ 2",
    "ref 5 AAPL",
    "ref 1,000,001",
  )
  expect problems_of("+1 100c {spot}").size == 1
}

test "two different spots are refused" {
  expect problems_of("+1 100c ref 200\nref 201")
    == ["2: A trade has one spot, but this one has both 200 and 201."]
}

test "a line with a ticker or a spot doesn't let an order that's joined to a sale be bought" {
  notes = each("sell 100c and\n?\n110c", "sell 100c\n?\nand 110c")
  expect problems_of(notes.replace("?", each("ref 100", "AAPL", "AAPL ref 100")))
    == ["3: Say buy or sell for this order too."]
}
