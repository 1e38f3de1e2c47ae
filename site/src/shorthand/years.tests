import ./reading
import ./samples { day, days_on }

fn in_april(notes: Str) -> Text { write_in(notes, day("2027-03-01"), day("2027-04-01")).text }

test "only the dates that have passed get a year, however they're spelled" {
  written = write_in("MARCH/jun\r\n 5mar Mar28 # Mar\n\n", day("2027-03-01"), day("2027-04-01"))
  expect written.text == "MARCH27/jun\r\n 5mar27 Mar28 # Mar\n\n"
  expect written.dates == ["MARCH27", "5mar27"]
}

test "a line that can't be read yet keeps its dates too" {
  expect in_april("sell 10 Mar 100\n€ 4,20 Mar 100c") == "sell 10 Mar27 100\n€ 4,20 Mar27 100c"
}

test "a year doesn't make a sale of Mar-27, or run into the next number" {
  expect in_april("Mar-27 100c") == "Mar-27 100c" and in_april("Mar-100c") == "Mar27-100c"
  expect in_april("Mar.5c") == "Mar27 .5c" and in_april("Mar,100c") == "Mar27 ,100c"
  expect in_april("Mar, 100c") == "Mar27, 100c"
}

test "a ticker never gets a year" {
  expect in_april("$MAR\n+1 $MAR MAR 100c €") == "$MAR\n+1 $MAR MAR27 100c €"
}

test "a year is written for a reader whose day is behind the writer's" {
  expect write_in("Mar 100c", day("2027-03-20"), day("2027-03-19")).text == "Mar28 100c"
}

test "a year that two digits can't give has four" {
  expect write_in("29Feb", day("2096-03-01"), day("2104-03-01")).text == "29Feb2104"
  expect write_in("Mar", day("1999-01-01"), day("2027-01-01")).text == "Mar1999"
}

// These are joined with nothing between them, so that a date meets every kind of neighbor.
const scraps: List<Text> = [
  "Mar", "5Mar", "dec", "29Feb", "Jun27", "2027-03-19", " ", " ", "\n", "\n", "+", "-", "–", ",",
  ".", "/", "$", "#", "€", "27", "5", "x", "1x2", "100c", ".5p", " 100 cal", " sh @ 9", "\n-Mar",
  " 100c\n", "$MAR", "IBM",
]

// This goes past 2100.
type DaysOn = Int where 0 <= it <= 30_000

fn expect_same_meaning(notes: Str, typed_on: Date, today: Date) {
  text = write_in(notes, typed_on, today).text
  (before, after) = (reading.read(notes, typed_on, :one), reading.read(text, today, :one))

  // Dates end in 9999, so a month that's typed late in that year is refused, and has no day to
  // keep.
  if typed_on.year < 9999 {
    expect after.legs() == before.legs() and after.ticker == before.ticker
    expect after.problems.map(it => it.place.line) == before.problems.map(it => it.place.line)
  }

  // All that was typed is still there, in order, and only digits and spaces have been added.
  var kept = 0
  for byte in text.bytes {
    if notes.bytes.get(kept) == byte { kept += 1 } else { expect byte is '0'..='9' | ' ' }
  }

  expect kept == notes.size
  expect text.lines().map(it => it.cut('#').1) == notes.lines().map(it => it.cut('#').1)
}

test "any notes have the same legs on any other day, and lose nothing" (
  picks: List<u8>,
  typed_on: DaysOn,
  today: DaysOn,
) {
  notes = picks.map(pick => scraps[Int(pick) % scraps.size]).join("")
  expect_same_meaning(notes, days_on(typed_on), days_on(today))
}

test "so does a month with any three scraps after it" {
  for a in scraps {
    for b in scraps {
      for c in scraps {
        expect_same_meaning("Mar{a}{b}{c}", days_on(0), days_on(400))
      }
    }
  }
}

test "any text can have its years written in" (text: Text, typed_on: Date, today: Date) {
  expect_same_meaning("{text}Mar{text}", typed_on, today)
}
