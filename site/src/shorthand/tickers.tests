// Reading a trade's ticker.
import ./samples { legs_of, problems_of, read_notes }
import ./structures { Structure }

test "a ticker stands alone or comes before the strikes, and changes no leg" {
  (written, ticker) = each(
    ("F", "F"),
    ("GOOGL", "GOOGL"),
    ("BRK.B", "BRK.B"),
    ("MARA", "MARA"),
    ("$MAR", "MAR"),
    ("$C", "C"),
    ("$SELL", "SELL"),
    ("$BRK.B", "BRK.B"),
  )
  notes = each(
    "?\nsell 10 Jun 100c",
    "sell 10 Jun 100c\n?",
    "sell 10 Jun 100c, ?",
    "? sell 10 Jun 100c",
    "? Jun sell 10 100c",
    "sell ? 10 Jun 100c",
    "-10 ? Jun 100c",
    "sell 10 lots Jun ? 100c # not MSFT",
    "?\nsell 10 Jun calls ? 100",
  ).replace("?", written)
  expect legs_of(notes) == legs_of("sell 10 Jun 100c") and read_notes(notes).ticker == ticker
}

test "a ticker leaves shares their number and their date" {
  shares = each("+5 ? shares", "+5 shares ?", "? +5 shares", "Jun ? +5 shares", "? Jun +5 shares")
  notes = "Mar 90p\n{shares} @ 98"
  expect legs_of(notes.replace("?", "$MAR")) == legs_of(notes.replace("?", ""))
}

test "no word of the shorthand is a ticker, in capitals" {
  named = Structure.all.filter(it => it != :stock).flat_map(structure => {
    dates = if structure.is_calendar() { "mar/jun" } else { "" }
    strikes = ["90", "95", "105", "110"][..structure.strike_count()].join("/")
    structure.names().flat_map(it => ["+2 {dates} {strikes} {it}", "+2 {dates} {strikes} {it}s"])
  })

  others: List<Text> = [
    "buy 10 jun28 100 call @ 4",
    "b 2 x may 100 c at 4 and s 2 lots sept 90 p, long 1 lot april 80 p",
    "short march 90/95 cs @ 2 cr, write 90/95 ps @ 2 db, sell 90/95 rr @ 1 debit",
    "+5 sh @ 9 +5 shs @ 9 +5 share @ 9 +5 stock @ 9",
    "+1 $jun28 90$p",
  ]
  for notes in named + others {
    expect legs_of(notes.upper_ascii()) == legs_of(notes)
    expect read_notes(notes.upper_ascii()).ticker is none
  }
}

test "a slip in capitals isn't traded" {
  notes = each(
    "SEL 10 100c",
    "10 AAPL 100c",
    "SEL 100 shares @ 98",
    "buy 10K 100c",
    "buy 5M shares @ 98",
    "buy JUM28 100c",
    "buy 10 100c AAPL",
    "buy 10 100 AAPL c",
    "buy 10 ABCDEF 100c",
    "buy 10 Aapl 100c",
    "buy 10 $aapl 100c",
    "buy 10 BRK.BB 100c",
    "buy 10 C 100c",
    "sell 10 AAPL calls",
    "sell AAPL",
    "sell 100c, AAPL, 110c",
  )
  expect problems_of(notes).size == 1
}

test "two tickers in a trade are refused wherever they are, with both named" {
  places = ["?", "+10 ? Jun28 100c @ 4", "-10 ? 100c @ 5", "+1 share ? @ 9"]
  (first, second) = each(("AAPL", "MSFT"), ("BRK.A", "BRK.B"))
  notes = "{each(places).replace("?", first)}{each("\n", ", ")}{each(places).replace("?", second)}"
  expect read_notes(notes).problems.map(it => it.message)
    == ["A trade has one ticker, but this one has both {first} and {second}."]
  expect problems_of(notes.replace(second, "${first}")) == []
}

test "a ticker in lower case is named and marked, and capitals mend it" {
  notes = each(
    "buy 10 aapl Jun28 200c @ 2",
    "buy 10 aapl 200c",
    "buy 10 $aapl 200c",
    "buy aapl 10 200c",
    "buy 10 aapl calls 200",
    "+1 90p -10 aapl atm straddle ref 200",
  )
  expect read_notes(notes).problems
      .map(it => (it.message, Text(notes[it.place.start..it.place.end])))
    == [("“aapl” isn't part of the shorthand. A ticker goes in capitals, as in AAPL.", "aapl")]
  expect problems_of(notes.replace("aapl", "AAPL")) == []
}

test "a number is still one too many where capitals wouldn't help" {
  notes = each(
    "buy 100c 4.20",
    "buy 10 calls 100",
    "buy 100c for 4.20",
    "buy 100/110 for 2",
    "buy 10 100 for 2",
    "buy AAPL 10 of 200c",
    "buy 10k 100c",
    "buy 10K 100c",
    "buy 10 JUM28 100c",
    "buy 10 abcdef 100c",
  )
  expect problems_of(notes) == [
    "1: This is one number too many. The quantity goes first, strikes are joined by /, and a premium follows @.",
  ]
}
