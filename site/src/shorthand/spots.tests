// Reading a trade's spot, and the prices that are measured from it.
import ./samples { legs_of, problems_of, read_notes }

test "a spot holds wherever it's written, and changes no leg that's priced in dollars" {
  spot = each("ref 187.43", "spot $187.43", "REF187.43", "SPOT 187.4300")
  notes = each(
    "?\nsell 100c",
    "sell 100c\n?",
    "sell 100c ?",
    "100c Jun ?",
    "sell 90/95 cs @ 2 db ? buy 80p ?",
    "sell 100c, AAPL ?",
    "AAPL Jun ?\nsell 100c",
    "Mar 90p\nJun ? +5 shares @ 98 # ref 5",
  )
  expect legs_of(notes.replace("?", spot)) == legs_of(notes.replace("?", ""))
  expect read_notes(notes.replace("?", spot)).spot == some(1_874_300)
}

test "a spot that isn't one price above zero is refused" {
  spot = each(
    "ref",
    "ref 0",
    "ref -5",
    "ref 5%",
    "ref atm",
    "ref 5/6",
    "ref 5 @ 2",
    "ref 5 AAPL",
    "ref 1,000,001",
  )
  expect problems_of("+1 100c {spot}").size == 1
}

test "two different spots are refused" {
  expect problems_of("+1 100c ref 200\nref 201")
    == ["2: A trade has one spot, but this one has both 200 and 201."]
}

test "a line with a ticker or a spot doesn't let an order that's joined to a sale be bought" {
  notes = each("sell 100c and\n?\n110c", "sell 100c\n?\nand 110c")
  expect problems_of(notes.replace("?", each("ref 100", "AAPL", "AAPL ref 100")))
    == ["3: Say buy or sell for this order too."]
}

test "a percent of the spot is the same as its price in dollars" {
  (quoted, plain) = each(
    ("10 95/105% strangle @ 4.5%", "10 190/210 strangle @ 9"),
    ("-10 105%/95% strangle @ 1/2 %", "-10 210/190 strangle @ 2/4"),
    ("95%p @ 3, 190p @ 3%", "190p @ 3, 190p @ 6"),
    ("2 ATM straddle", "2 200 straddle"),
    ("atm/110% 1x2 cs @ .5% cr", "200/220 1x2 cs @ 1 cr"),
    ("90/atm/110% fly, 90%/atm ps", "180/200/220 fly, 180/200 ps"),
    ("5 shares, -5 Jun shares, +5 shares @ 99%", "5 sh @ 200, -5 Jun sh @ 200, +5 sh @ 198"),
    ("500,000% c @ 500,000%", "1,000,000c @ 1,000,000"),
  )
  expect legs_of(each("{quoted} ref 200", "ref 200\n{quoted}", "{quoted}\nref 200"))
    == legs_of(plain)
}

test "a percent is rounded to four decimals, a half upward, before it's multiplied" {
  expect legs_of("3 97.5% p @ 1.25% ref 187.43") == legs_of("3 182.7443p @ 2.3429")
  expect legs_of("9 50% c @ 49.9999% ref 0.0001") == legs_of("9 0.0001c @ 0")
}

test "a price that's measured from the spot asks for one" {
  notes = each("+1 95% p", "atm c", "100c @ 2%", "+100 shares", "+100 shares @ 99%")
  expect problems_of(notes).map(it => it.contains("a spot") and it.contains("as in ref")) == [true]
}

test "a spot on a line that can't be read yet isn't asked for again" {
  expect read_notes("95% p\n{each("sell", "€")} ref 200").problems.map(it => it.place.line) == [2]
}

test "a mistake in a percent is explained" {
  (notes, advice) = each(
    ("95%/105 strangle ref 200", "Give these all in dollars or"),
    ("$95/105% strangle ref 200", "Give these all in dollars or"),
    ("190/atm ps ref 200", "Give these all in dollars or"),
    ("atm/210 cs ref 200", "Give these all in dollars or"),
    ("95/105 strangle @ 2%/3 ref 200", "Give these all in dollars or"),
    ("$95% p ref 200", "A price is in dollars or"),
    ("200% c ref 600,000", "A price can be at most"),
    ("100c @ 1,000,000% ref 1,000,000", "A price can be at most"),
    ("1 share @ 100.0001% ref 1,000,000", "A price can be at most"),
    ("49% c ref 0.0001", "A strike has to be above zero"),
    ("99/101% cs ref 0.0001", "Give different strikes"),
    ("100c @ atm ref 200", "A premium has to follow"),
    ("90/95 cs @ 1%/atm ref 200", "A number has to follow"),
    ("50% shares ref 200", "Stock is counted in shares"),
    ("atm shares ref 200", "Stock is counted in shares"),
    ("5% 100c ref 200", "This is one number too many"),
  )
  expect problems_of(notes).map(it => it.starts_with("1: {advice}")) == [true]
}
