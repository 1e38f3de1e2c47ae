import ./problem { Problem }
import ./samples { day }

fn pieces(text: Str) -> List<Piece> { scan(text, 1, day("2027-01-08")).map(it => it.piece) }

test "an order is cut into its pieces, with or without spaces" {
  expected: List<Piece> = [
    :side(:sell), :number(100_000), :times, :number(1_005_000), :word("c"), :at, :number(2500),
  ]
  expect pieces("SELL 10 x 100.5 C at $0.25 # a note") == expected
  expect pieces("−10x100.5c@.25") == expected
}

test "a comma groups thousands or separates orders" {
  expect pieces("1,000, 2") == [:number(10_000_000), :separator, :number(20_000)]
}

test "a number that could be misread is refused" {
  text = each(
    "4,20",
    "0,125",
    "1000,000",
    "1.2.3",
    "1.5,000",
    ".",
    "1.00001",
    "1000000.01",
    "99999999999999999999",
  )
  expect pieces(text) fails Problem { .. }
}

expect pieces("1x2") == [:ratio(1, 2)]
expect pieces("1x2.5") == [:number(10_000), :times, :number(25_000)]

test "each way of writing a date gives the same day" {
  text = each("Mar", "march", "MAR27", "Mar2027", "19Mar", "19mar27", "2027-03-19")
  expect pieces(text) == [:date(day("2027-03-19"))]
}

test "a date with no year is the next one" {
  expect pieces("Jan 8Jan 7Jan 29Feb")
    == ["2027-01-15", "2027-01-08", "2028-01-07", "2028-02-29"].map(it => Piece.date(day(it)))
  expect scan("Jan", 1, day("2027-01-16"))[0].piece == :date(day("2028-01-21"))
}

test "a date that doesn't exist is refused" {
  text = each("30Feb", "29Feb27", "Mar100", "2027-13-01", "2027-03-190")
  expect pieces(text) fails Problem { .. }
}

test "a strange character is pointed at" {
  expect pieces("1 € 2") fails Problem { place: Place { line: 1, start: 2, end: 5 }, .. }
}

test "any text is scanned or refused" (text: Text) {
  _ = pieces(text) catch _ { return }
}
